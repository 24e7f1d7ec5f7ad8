// One garment piece: its outline, and the marks inside it. notch.stet judges its notches.
import ./geometry {
  are_at_one_point, Bounds, Contact, corners_of, edges_of, encloses, find_crossing, is_closed,
  is_simple, loop_through, meet, millimetre, Point, Segment,
}
import ./loose { closes_around }
import ./refusal { Refusal }
import ./rounding {
  brings_together, is_beside_split_segment, meets_split_parts, meets_unsplit_outline,
}
import ./windows { split, Stroke, stroke_count, Windows }

part notch

const max_points = 2_000
const max_marks = 500

const name_characters =
  ascii_set_where(c => c is 'a'..='z' | 'A'..='Z' | '0'..='9' | '-' | '_' | '.')

pub type Name = Text where 1 <= it.size <= 64 and it.bytes.all(c => name_characters.has(c))

// A notch is a slit, which starts on the outline. If it was sent with AFTER, it names its edge.
pub type Mark = drill(Point) | notch(slit: Segment, after: Segment?)

// When a caller wants a notch to be cut.
pub type Timing = with_marks | after_edge

pub type Piece {
  pub readonly name: Name,
  pub readonly edges: List<Segment>,  // the outline
  pub readonly bounds: Bounds,
  pub readonly marks: List<Mark> = [],
}
  claim is_closed(@edges) and is_simple(@edges)
  claim every method {
    @name == old @name and @edges == old @edges and @bounds == old @bounds
  }

  // Each mark is inside the piece, and no notch meets another.
  claim every mark in @marks { is_well_placed(mark, @edges) }
  claim every j, later in @marks {
    every i in 0..j { not do_notches_meet(@marks[i], later) }
  }

  // The bounds have all that's cut, so no mark has to wait for a later window than its outline.
  claim every mark in @marks { is_within(mark, @bounds) }
  claim every edge in @edges { @bounds.has(edge.from) and @bounds.has(edge.to) }

  // They go no further than the outline does, so they fit the bed and the cloth if the piece does.
  claim any edge in @edges { edge.from.x == @bounds.left }
  claim any edge in @edges { edge.from.x == @bounds.right }
  claim any edge in @edges { edge.from.y == @bounds.high }

// No two of its corners are more than a bed apart along the roll.
pub spec fn Piece.fits_bed(self, bed: Int) -> Bool {
  opaque
  every one in @edges {
    every other in @edges { one.from.x - other.from.x <= bed }
  }
}

// The piece has no marks yet, and its edges go through the points in order, and back to the first.
pub spec fn Piece.is_made_from(self, name: Name, points: [Point]) -> Bool {
  @name == name and @edges == loop_through(points) and @marks.is_empty()
}

spec fn is_well_placed(mark: Mark, edges: [Segment]) -> Bool {
  match mark {
    :drill(point) => encloses(edges, point)
    :notch(slit, _) =>
      slit.from != slit.to and encloses(edges, slit.to) and enters_once(slit, edges)
  }
}

spec fn is_within(mark: Mark, bounds: Bounds) -> Bool {
  match mark {
    :drill(point) => bounds.has(point)
    :notch(slit, _) => bounds.has(slit.from) and bounds.has(slit.to)
  }
}

// The slit only meets two edges if it goes through the corner between them.
spec fn enters_once(slit: Segment, edges: [Segment]) -> Bool {
  every one in edges {
    every other in edges {
      if one != other and meet(one, slit) and meet(other, slit) {
        any corner: Point { slit.has(corner) and one.has(corner) and other.has(corner) }
      }
    }
  }
}

spec fn do_notches_meet(a: Mark, b: Mark) -> Bool {
  a is :notch(one, _) and b is :notch(other, _) and meet(one, other)
}

// The piece has one more mark, which is a notch from within a millimetre of `near` to `tip`.
pub spec fn Piece.is_notched(self, before: Piece, near: Point, tip: Point, timing: Timing) -> Bool {
  @marks.last() is some(:notch(slit, after))
    and @marks == before.marks + [:notch(slit, after)]
    and slit.to == tip
    and Segment { from: slit.from, to: near }.squared_length() <= millimetre * millimetre
    and (after is none) == (timing is :with_marks)
}

pub spec fn Piece.has_notch_to(self, tip: Point) -> Bool {
  any mark in @marks { mark is :notch(slit, _) and slit.to == tip }
}

// They have the same outline and marks, though different notches may have been sent with AFTER.
pub spec fn Piece.is_like(self, other: Piece) -> Bool {
  @edges == other.edges
    and @bounds == other.bounds
    and @marks.size == other.marks.size
    and every i, mark in @marks { without_after(mark) == without_after(other.marks[i]) }
}

spec fn without_after(mark: Mark) -> Mark {
  if mark is :notch(slit, _) { :notch(slit, none) } else { mark }
}

pub fn Piece.new(name: Name, points: [Point]) -> Piece {
  spec asked = loop_through(points)
  claim succeeds == (3 <= asked.size <= max_points and is_simple(asked))
  claim if succeeds { result.is_made_from(name, points) }

  outline = corners_of(points)
  if outline.size < 3 {
    fail Refusal(:outline, "an outline needs three different points")
  }

  if outline.size > max_points {
    fail Refusal(:too_big, "an outline may have {max_points} points")
  }

  edges = edges_of(outline)
  prove edges == loop_through(points)
  if find_crossing(edges) is some((one, other)) {
    fail Refusal(:outline, "the edge from {one.in_mm()} meets the edge from {other.in_mm()}")
  }

  Piece { name, edges, bounds: Bounds.around(outline) }
}

// Whether the point is inside the piece, and not on its outline.
fn Piece.has_inside(self, point: Point) -> Bool { @bounds.has(point) and encloses(@edges, point) }

// The outlines have no point in common, and neither begins inside the other.
pub spec fn are_apart(a: Piece, b: Piece) -> Bool {
  (every ours in a.edges {
    every theirs in b.edges { not meet(ours, theirs) }
  })
    and not a.has_inside(b.edges[0].from)
    and not b.has_inside(a.edges[0].from)
}

// Whether the two pieces have any cloth in common, even a point of their outlines.
pub fn Piece.touches(self, other: Piece) -> Bool {
  claim result == not are_apart(self, other)

  prove every ours in @edges {
    every theirs in other.edges { meet(ours, theirs) == ours.touches(theirs) }
  }

  if not @bounds.touches(other.bounds) { return false }
  if @has_inside(other.edges[0].from) or other.has_inside(@edges[0].from) { return true }

  near = @edges.filter(edge => edge.bounds().touches(other.bounds))
  other.edges.any(theirs => {
    theirs.bounds().touches(@bounds) and near.any(ours => ours.touches(theirs))
  })
}

// ## Marks

pub fn Piece.add_drill(edit self, point: Point) {
  claim succeeds == (@has_inside(point) and old @marks.size < max_marks)
  claim @marks == if succeeds { old @marks + [:drill(point)] } else { old @marks }

  @check_mark_at(point)
  @marks.push(:drill(point))
}

fn Piece.check_mark_at(self, point: Point) {
  if not @has_inside(point) { fail Refusal(:mark, "{point.in_mm()} isn't inside {@name}") }

  if @marks.size >= max_marks { fail Refusal(:too_big, "a piece may have {max_marks} marks") }
}

// ## Once it's split between windows

// Whether the outline would pinch itself in two.
pub fn Piece.is_pinched_by_rounding(self, windows: Windows) -> Bool {
  not windows.keeps_whole(@bounds) and meets_split_parts(@edges, @edges, windows)
}

pub fn Piece.is_joined_by_rounding(self, other: Piece, windows: Windows) -> Bool {
  if not @bounds.touches(other.bounds) { return false }
  match (windows.keeps_whole(@bounds), windows.keeps_whole(other.bounds)) {
    (false, false) => brings_together(@edges, other.edges, windows)
    (false, true) => meets_unsplit_outline(@edges, other.edges, other.bounds, windows)
    (true, false) => meets_unsplit_outline(other.edges, @edges, @bounds, windows)
    (true, true) => false
  }
}

pub fn Piece.is_mark_spoiled_by_rounding(self, mark: Mark, windows: Windows) -> Bool {
  if windows.keeps_whole(@bounds) { return false }
  match mark {
    :drill(point) => is_beside_split_segment(@edges, point, windows)
    :notch(slit, _) => @is_notch_spoiled(slit, windows)
  }
}
