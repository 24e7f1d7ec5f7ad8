// One garment piece: its outline, and the marks inside it.
import ./geometry {
  are_at_one_point, Bounds, corners_of, edges_of, encloses, find_crossing, is_closed, is_simple,
  loop_through, meet, millimetre, Point, Segment, X,
}
import ./refusal { Refusal }

const max_points = 2_000
const max_marks = 500
const notch_tolerance = millimetre  // How far from the outline a notch may be said to start.
const rounding_allowance = 1        // How far rounding may then put its start from there, each way.

const name_characters =
  ascii_set_where(c => c is 'a'..='z' | 'A'..='Z' | '0'..='9' | '-' | '_' | '.')

pub type Name = Text where 1 <= it.size <= 64 and it.bytes.all(c => name_characters.has(c))

// A notch is a slit, which starts on the outline. If it was sent with AFTER, it names its edge.
pub type Mark = drill(Point) | notch(slit: Segment, after: Segment?)

// When a caller wants a notch to be cut.
pub type Timing = with_marks | after_edge

pub type Piece {
  pub readonly name: Name,
  pub readonly edges: List<Segment>,  // the outline
  pub readonly bounds: Bounds,
  pub readonly marks: List<Mark> = [],
}
  claim is_closed(@edges) and is_simple(@edges)
  claim every method {
    @name == old @name and @edges == old @edges and @bounds == old @bounds
  }

  // Each mark is inside the piece, and no notch meets another.
  claim every mark in @marks { is_well_placed(mark, @edges) }
  claim every j, later in @marks {
    every i in 0..j { not do_notches_meet(@marks[i], later) }
  }

  // No mark is further along the roll than the outline goes, so none has to wait for a later
  // window.
  claim every mark in @marks { mark.reach() <= @bounds.right }
  claim any edge in @edges { edge.from.x == @bounds.right }

  // The bounds hold all that's cut, and go no further across the roll than the outline does.
  claim every mark in @marks { is_within(mark, @bounds) }
  claim any edge in @edges { edge.from.y == @bounds.high }
  claim every edge in @edges { @bounds.has(edge.from) and @bounds.has(edge.to) }

  // They begin where the outline does, so they fit the bed if the piece does.
  claim any edge in @edges { edge.from.x == @bounds.left }

// No two of its corners are more than a bed apart along the roll.
pub spec fn Piece.fits_bed(self, bed: Int) -> Bool {
  opaque
  every one in @edges {
    every other in @edges { one.from.x - other.from.x <= bed }
  }
}

// The piece has no marks yet, and its edges go through the points in order, and back to the first.
pub spec fn Piece.is_made_from(self, name: Name, points: [Point]) -> Bool {
  @name == name and @edges == loop_through(points) and @marks.is_empty()
}

spec fn is_well_placed(mark: Mark, edges: [Segment]) -> Bool {
  match mark {
    :drill(point) => encloses(edges, point)
    :notch(slit, _) =>
      slit.from != slit.to and encloses(edges, slit.to) and enters_once(slit, edges)
  }
}

spec fn is_within(mark: Mark, bounds: Bounds) -> Bool {
  match mark {
    :drill(point) => bounds.has(point)
    :notch(slit, _) => bounds.has(slit.from) and bounds.has(slit.to)
  }
}

// The slit only meets two edges if it goes through the corner between them.
spec fn enters_once(slit: Segment, edges: [Segment]) -> Bool {
  every one in edges {
    every other in edges {
      if one != other and meet(one, slit) and meet(other, slit) {
        any corner: Point { slit.has(corner) and one.has(corner) and other.has(corner) }
      }
    }
  }
}

spec fn do_notches_meet(a: Mark, b: Mark) -> Bool {
  a is :notch(one, _) and b is :notch(other, _) and meet(one, other)
}

// The piece has one more mark, which is a notch from within a millimetre of `near` to `tip`.
pub spec fn Piece.is_notched(self, before: Piece, near: Point, tip: Point, timing: Timing) -> Bool {
  @marks.last() is some(:notch(slit, after))
    and @marks == before.marks + [:notch(slit, after)]
    and slit.to == tip
    and Segment { from: slit.from, to: near }.squared_length() <= millimetre * millimetre
    and (after is none) == (timing is :with_marks)
}

pub spec fn Piece.has_notch_to(self, tip: Point) -> Bool {
  any mark in @marks { mark is :notch(slit, _) and slit.to == tip }
}

// They have the same outline and marks, though different notches may have been sent with AFTER.
pub spec fn Piece.is_like(self, other: Piece) -> Bool {
  @edges == other.edges
    and @bounds == other.bounds
    and @marks.size == other.marks.size
    and every i, mark in @marks { without_after(mark) == without_after(other.marks[i]) }
}

spec fn without_after(mark: Mark) -> Mark {
  if mark is :notch(slit, _) { :notch(slit, none) } else { mark }
}

// How far along the roll a mark goes.
pub fn Mark.reach(self) -> X {
  match self {
    :drill(point) => point.x
    :notch(slit, _) => slit.bounds().right
  }
}

pub fn Piece.new(name: Name, points: [Point]) -> Piece {
  spec asked = loop_through(points)
  claim succeeds == (3 <= asked.size <= max_points and is_simple(asked))
  claim if succeeds { result.is_made_from(name, points) }

  outline = corners_of(points)
  if outline.size < 3 {
    fail Refusal(:outline, "an outline needs three different points")
  }

  if outline.size > max_points {
    fail Refusal(:too_big, "an outline may have {max_points} points")
  }

  edges = edges_of(outline)
  prove edges == loop_through(points)
  if find_crossing(edges) is some((one, other)) {
    fail Refusal(:outline, "the edge from {one.in_mm()} meets the edge from {other.in_mm()}")
  }

  Piece { name, edges, bounds: Bounds.around(outline) }
}

// Whether the point is inside the piece, and not on its outline.
fn Piece.has_inside(self, point: Point) -> Bool { @bounds.has(point) and encloses(@edges, point) }

// The outlines have no point in common, and neither begins inside the other.
pub spec fn are_apart(a: Piece, b: Piece) -> Bool {
  (every ours in a.edges {
    every theirs in b.edges { not meet(ours, theirs) }
  })
    and not a.has_inside(b.edges[0].from)
    and not b.has_inside(a.edges[0].from)
}

// Whether the two pieces have any cloth in common, even a point of their outlines.
pub fn Piece.touches(self, other: Piece) -> Bool {
  claim result == not are_apart(self, other)

  prove every ours in @edges {
    every theirs in other.edges { meet(ours, theirs) == ours.touches(theirs) }
  }

  if not @bounds.touches(other.bounds) { return false }
  if @has_inside(other.edges[0].from) or other.has_inside(@edges[0].from) { return true }

  near = @edges.filter(edge => edge.bounds().touches(other.bounds))
  other.edges.any(theirs => {
    theirs.bounds().touches(@bounds) and near.any(ours => ours.touches(theirs))
  })
}

// ## Marks

pub fn Piece.add_drill(edit self, point: Point) {
  claim succeeds == (@has_inside(point) and old @marks.size < max_marks)
  claim @marks == if succeeds { old @marks + [:drill(point)] } else { old @marks }

  @check_mark_at(point)
  @marks.push(:drill(point))
}

// The slit starts at the outline's nearest point, since a point that's written to two decimals is
// seldom exactly on a slanted edge.
pub fn Piece.add_notch(edit self, near: Point, tip: Point, timing: Timing = :with_marks) {
  claim if succeeds { @is_notched(old self, near, tip, timing) } else { @marks == old @marks }
  claim if (old self).has_notch_to(tip) { fails }

  home = @edges.min_by(edge => edge.squared_gap_to(near)) else panic("a piece has edges")
  if home.squared_gap_to(near) > notch_tolerance * notch_tolerance {
    fail Refusal(:mark, "{near.in_mm()} isn't on the outline of {@name}")
  }

  @check_mark_at(tip)
  slit = Segment { from: home.nearest_to(near), to: tip }
  if slit.from == slit.to { fail Refusal(:mark, "the notch has no depth") }

  // A slit that met the outline twice would free a part of the piece, or cut an edge again. Its
  // start may be rounded to just outside, and then it goes in by its own edge or one beside it.
  if not @is_entered_once(slit, home) { fail Refusal(:mark, "the notch cuts through {@name}") }

  prove every mark in @marks {
    if mark is :notch(other, _) { meet(other, slit) == other.touches(slit) }
  }

  if @marks.any(mark => mark is :notch(other, _) and other.touches(slit)) {
    fail Refusal(:mark, "the notch meets another")
  }

  after = if timing is :after_edge { @edge_at(slit.from) else home } else { none }
  @marks.push(:notch(slit, after))
}

fn Piece.is_entered_once(self, slit: Segment, home: Segment) -> Bool {
  claim if result { enters_once(slit, @edges) }

  met = @edges.filter(edge => edge.touches(slit))
  contacts = met.flat_map(edge => edge.contacts(slit))
  prove every edge in @edges { meet(edge, slit) == edge.touches(slit) }
  prove every edge in met { meet(edge, slit) and contacts.has(edge.contacts(slit)[0]) }
  are_at_one_point(contacts) and met.all(edge => @may_enter_by(edge, slit, home))
}

// Whether it's only by rounding that a slit from `home` meets this edge, and not by going across
// other cloth to reach it.
fn Piece.may_enter_by(self, edge: Segment, slit: Segment, home: Segment) -> Bool {
  edge.has(slit.from) or @keeps_beside(slit, home, edge) or @keeps_beside(slit, edge, home)
}

// Whether each corner on the way from one edge to another is within a unit of the slit, each way.
fn Piece.keeps_beside(self, slit: Segment, first: Segment, last: Segment) -> Bool {
  var at = @edges.find(first) else panic("it's one of the piece's edges")
  while @edges[at] != last {
    if not is_within_rounding(@edges[at].to, slit) { return false }
    at = (at + 1) % @edges.size
  }

  true
}

// Whether so small a gap could be all due to rounding a notch's start.
pub fn is_within_rounding(point: Point, segment: Segment) -> Bool {
  nearest = segment.nearest_to(point)
  max((nearest.x - point.x).abs(), (nearest.y - point.y).abs()) <= rounding_allowance
}

// The edge that the point is exactly on. A corner is on the edge that leaves it.
fn Piece.edge_at(self, point: Point) -> Segment? {
  @edges.first_where(edge => edge.has(point) and edge.to != point)
}

fn Piece.check_mark_at(self, point: Point) {
  if not @has_inside(point) { fail Refusal(:mark, "{point.in_mm()} isn't inside {@name}") }

  if @marks.size >= max_marks { fail Refusal(:too_big, "a piece may have {max_marks} marks") }
}
