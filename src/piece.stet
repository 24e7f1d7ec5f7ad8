// One garment piece.
import ./geometry { Bounds, edges_of, encloses, find_crossing, Point, Segment }
import ./refusal { Refusal }

const max_points = 2_000

const name_characters =
  ascii_set_where(c => c is 'a'..='z' | 'A'..='Z' | '0'..='9' | '-' | '_' | '.')

pub type Name = Text where 1 <= it.size <= 64 and it.bytes.all(c => name_characters.has(c))

pub type Piece {
  pub readonly name: Name,
  pub readonly edges: List<Segment>,  // The outline, which is closed and doesn't cross itself.
  pub readonly bounds: Bounds,
}

// Cutting files often repeat a point, or end on the one that they began with. Repeats are dropped.
pub fn Piece.new(name: Name, take points: List<Point>) -> Piece {
  var outline = points
  outline.dedup()
  if outline.size > 1 and outline.first() == outline.last() { _ = outline.pop() }
  if outline.size < 3 {
    fail Refusal(:outline, "an outline needs three different points")
  }

  if outline.size > max_points {
    fail Refusal(:too_big, "an outline may have {max_points} points")
  }

  edges = edges_of(outline)
  if find_crossing(edges) is some((one, other)) {
    fail Refusal(:outline, "the edge from {one.in_mm()} meets the edge from {other.in_mm()}")
  }

  Piece { name, edges, bounds: Bounds.around(outline) }
}

// Whether the two pieces have any cloth in common, even a point of their outlines.
pub fn Piece.touches(self, other: Piece) -> Bool {
  if not @bounds.touches(other.bounds) { return false }
  if encloses(@edges, other.edges[0].from) or encloses(other.edges, @edges[0].from) { return true }

  near = @edges.filter(edge => edge.bounds().touches(other.bounds))
  other.edges.any(theirs => {
    theirs.bounds().touches(@bounds) and near.any(ours => ours.touches(theirs))
  })
}
