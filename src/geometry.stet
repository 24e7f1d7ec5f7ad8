// Points and segments on the cloth. Every length is a whole number of hundredths of a millimetre,
// so that two points are either the same or not, with no tolerance.
part proofs/geometry

pub const millimetre = 100
pub const roll_length = 100_000_000  // a kilometre
pub const max_width = 1_000_000      // ten metres

pub type X = Int where 0 <= it <= roll_length  // along the roll, from its start
pub type Y = Int where 0 <= it <= max_width    // across the roll

pub data Point { x: X, y: Y }

pub type Millimetres = Decimal(2)

// Writes a length in millimetres, as callers do.
pub fn in_mm(length: Int) -> Text { Millimetres.units(length).text().without_trailing_zeros() }

pub fn Point.in_mm(self) -> Text { "{in_mm(@x)},{in_mm(@y)}" }

expect Point { x: 120_050, y: 1_000 }.in_mm() == "1200.5,10"

// ## Rectangles

pub data Bounds { left: X, right: X, low: Y, high: Y }

pub fn Bounds.around(points: [Point]) -> Bounds {
  require not points.is_empty()
  claim every point in points { result.has(point) }
  claim any point in points { point.x == result.left }
  claim any point in points { point.x == result.right }
  claim any point in points { point.y == result.high }

  var bounds = Bounds { left: points[0].x, right: points[0].x, low: points[0].y, high: points[0].y }
  for point in points {
    bounds.left = min(bounds.left, point.x)
    bounds.right = max(bounds.right, point.x)
    bounds.low = min(bounds.low, point.y)
    bounds.high = max(bounds.high, point.y)
  }

  bounds
}

pub fn Bounds.touches(self, other: Bounds) -> Bool {
  @left <= other.right and other.left <= @right and @low <= other.high and other.low <= @high
}

pub fn Bounds.has(self, point: Point) -> Bool {
  @left <= point.x <= @right and @low <= point.y <= @high
}

// ## Segments

pub data Segment { from: Point, to: Point }

pub fn Segment.dx(self) -> Int { @to.x - @from.x }
pub fn Segment.dy(self) -> Int { @to.y - @from.y }
pub fn Segment.dot(self, other: Segment) -> Int { @dx() * other.dx() + @dy() * other.dy() }
pub fn Segment.cross(self, other: Segment) -> Int { @dx() * other.dy() - @dy() * other.dx() }
pub fn Segment.squared_length(self) -> Int { @dot(self) }
pub fn Segment.in_mm(self) -> Text { "{@from.in_mm()} to {@to.in_mm()}" }

// The length is rounded down.
pub fn Segment.length(self) -> Int {
  claim result >= 0
  claim result * result <= squared_distance(@from, @to) < (result + 1) * (result + 1)

  @squared_length().isqrt()
}

spec fn squared_distance(a: Point, b: Point) -> Int {
  (b.x - a.x) * (b.x - a.x) + (b.y - a.y) * (b.y - a.y)
}

pub fn Segment.bounds(self) -> Bounds {
  Bounds {
    left: min(@from.x, @to.x),
    right: max(@from.x, @to.x),
    low: min(@from.y, @to.y),
    high: max(@from.y, @to.y),
  }
}

// Returns 1 for a point to the left of the segment's line, -1 for one to its right, and 0 on it.
fn Segment.side_of(self, point: Point) -> Int { @cross(Segment { from: @from, to: point }).sign() }

// A place that's `first / whole` of the way along one segment, and `second / whole` along another.
spec data Meeting { first: Int, second: Int, whole: Int }

spec fn meet_at(a: Segment, b: Segment, at: Meeting) -> Bool {
  at.whole > 0
    and 0 <= at.first <= at.whole
    and 0 <= at.second <= at.whole
    and a.from.x * at.whole + a.dx() * at.first == b.from.x * at.whole + b.dx() * at.second
    and a.from.y * at.whole + a.dy() * at.first == b.from.y * at.whole + b.dy() * at.second
}

// The two have a point in common, even an end, or a point that's between whole units.
pub spec fn meet(a: Segment, b: Segment) -> Bool {
  opaque
  any at: Meeting { meet_at(a, b, at) }
}

pub fn Segment.touches(self, other: Segment) -> Bool {
  claim result == meet(self, other) by {
    meeting_is_found(self, other)
    found_is_meeting(self, other)
  }

  @bounds().touches(other.bounds())
    and @side_of(other.from) * @side_of(other.to) <= 0
    and other.side_of(@from) * other.side_of(@to) <= 0
}

pub fn Segment.has(self, point: Point) -> Bool { @touches(Segment { from: point, to: point }) }

// Where two segments meet. If it's at an end of neither, it may be between whole units.
pub type Contact = end(Point) | crossing(Segment, Segment)

// Two segments that share a stretch have a contact at each end of it. One may be listed twice.
pub fn Segment.contacts(self, other: Segment) -> List<Contact> {
  claim result.is_empty() == not meet(self, other)
  claim every contact in result {
    if contact is :end(end) {
      @has(end) and other.has(end)
    } else {
      contact == :crossing(self, other)
    }
  }

  if not @touches(other) { return [] }
  ends = [@from, @to, other.from, other.to].filter(end => @has(end) and other.has(end))
  if ends.is_empty() { [:crossing(self, other)] } else { ends.map(end => Contact.end(end)) }
}

pub fn are_at_one_point(contacts: [Contact]) -> Bool {
  contacts.all(contact => contact == contacts[0])
}

// The angle between the two has a cosine that's less than that of 30 degrees, which is sqrt(3) / 2.
pub spec fn is_sharp_turn(a: Segment, b: Segment) -> Bool {
  dot = (a.to.x - a.from.x) * (b.to.x - b.from.x) + (a.to.y - a.from.y) * (b.to.y - b.from.y)
  dot < 0 or 4 * dot * dot < 3 * squared_distance(a.from, a.to) * squared_distance(b.from, b.to)
}

// Whether going on along `next` is a turn of more than 30 degrees, whose tangent is 1 / sqrt(3).
pub fn Segment.turns_sharply_to(self, next: Segment) -> Bool {
  claim result == is_sharp_turn(self, next)

  (ahead, aside) = (i128(@dot(next)), i128(@cross(next)))
  ahead < 0 or 3 * aside * aside > ahead * ahead
}

// On each axis, the point is within half a unit of being `part / whole` of the way along.
pub spec fn Segment.passes(self, point: Point, part: Int, whole: Int) -> Bool {
  2 * (point.x * whole - @from.x * (whole - part) - @to.x * part).abs() <= whole
    and 2 * (point.y * whole - @from.y * (whole - part) - @to.y * part).abs() <= whole
}

// The point that's `part / whole` of the way along, rounded to the nearest unit.
pub fn Segment.point_at(self, part: Int, whole: Int) -> Point {
  require 0 <= part <= whole, whole > 0
  claim @bounds().has(result)
  claim @passes(result, part, whole)
  claim if part == 0 { result == @from }
  claim if part == whole { result == @to }

  Point { x: @from.x + share(@dx(), part, whole), y: @from.y + share(@dy(), part, whole) }
}

pub fn Segment.point_after(self, distance: Size) -> Point {
  require distance <= @length()
  claim never panics
  claim @bounds().has(result) and @passes(result, distance, @length())
  claim if distance == @length() { result == @to }

  if distance == 0 { @from } else { @point_at(distance, @length()) }
}

// `amount * part / whole`, rounded to the nearest unit.
pub fn share(amount: Int, part: Int, whole: Int) -> Int {
  require 0 <= part <= whole, whole > 0
  claim min(amount, 0) <= result <= max(amount, 0)
  claim 2 * (result * whole - amount * part).abs() <= whole

  amount.mul_div(part, whole, :half_even) else panic("a share is no more than the amount")
}

pub fn Segment.nearest_to(self, point: Point) -> Point {
  claim @bounds().has(result)

  along = @dot(Segment { from: @from, to: point })
  if along <= 0 { return @from }
  if along >= @squared_length() { return @to }
  @point_at(along, @squared_length())
}

// It's measured from the nearest point once that's rounded.
pub fn Segment.squared_gap_to(self, point: Point) -> Int {
  Segment { from: @nearest_to(point), to: point }.squared_length()
}

// ## Closed outlines

// The segments that go through the points in order, and back to the first.
pub spec fn loop_through(points: [Point]) -> [Segment] { joins(points + points.first_items(1)) }

// The segments from each point to the next. A point that's repeated makes no segment.
spec fn joins(points: [Point]) -> [Segment] {
  if points.size < 2 { return [] }
  last = Segment { from: points[points.size - 2], to: points[points.size - 1] }
  joins(points[..points.size - 1]) + if last.from == last.to { [] } else { [last] }
}

// Each edge ends where the next begins, and the last one where the first does.
pub spec fn is_closed(edges: [Segment]) -> Bool {
  edges.size >= 3
    and edges[edges.size - 1].to == edges[0].from
    and (every i in 1..edges.size { edges[i - 1].to == edges[i].from })
    and (every edge in edges { edge.from != edge.to })
}

// Cutting files often repeat a point, or end on the one that they began with. Repeats are dropped.
pub fn corners_of(points: [Point]) -> List<Point> {
  claim has_no_repeats(result)
  claim if result.size >= 2 { result[0] != result[result.size - 1] }
  claim loop_through(result) == loop_through(points)
  claim loop_through(result).size == if result.size < 2 { 0 } else { result.size } by {
    if result.size >= 2 { joins_without_repeats(result + result.first_items(1)) }
  }

  var corners = copy points
  proof dedup_keeps_joins(corners)
  corners.dedup()
  if corners.size > 1 and corners.first() == corners.last() { _ = corners.pop() }
  corners
}

spec fn has_no_repeats(points: [Point]) -> Bool {
  every i in 1..points.size { points[i - 1] != points[i] }
}

// The last edge goes back to the first point.
pub fn edges_of(outline: [Point]) -> List<Segment> {
  claim if outline.size >= 3
      and has_no_repeats(outline)
      and outline[0] != outline[outline.size - 1] {
    is_closed(result) and result == loop_through(outline)
  } by {
    joins_without_repeats(outline + outline.first_items(1))
  }

  List.filled_by(outline.size, i => Segment {
    from: outline[i],
    to: outline[(i + 1) % outline.size],
  })
}

// The outline doesn't cross, touch or go back over itself.
pub spec fn is_simple(edges: [Segment]) -> Bool {
  every i in 0..edges.size { stays_clear(edges, i) }
}

// The edge only meets the next one at their corner, and meets no later one that isn't its neighbor.
spec fn stays_clear(edges: [Segment], i: Int) -> Bool {
  require 0 <= i < edges.size

  only_share_corner(edges[i], edges[(i + 1) % edges.size]) and every j in i + 2..edges.size {
    (i == 0 and j == edges.size - 1) or not meet(edges[i], edges[j])
  }
}

spec fn only_share_corner(edge: Segment, next: Segment) -> Bool {
  opaque
  every at: Meeting {
    if meet_at(edge, next, at) { at.first == at.whole and at.second == 0 }
  }
}

// Returns two edges that touch, other than neighbors that only share their corner.
pub fn find_crossing(edges: [Segment]) -> (Segment, Segment)? {
  proved require is_closed(edges)
  claim (result is none) == is_simple(edges)

  for i, edge in edges {
    next = edges[(i + 1) % edges.size]
    doubles_back = edge.cross(next) == 0 and edge.dot(next) < 0
    proof neighbors_overlap_by_doubling_back(edge, next)
    if doubles_back { return (edge, next) }

    end = if i == 0 { edges.size - 1 } else { edges.size }
    for j in i + 2..end {
      invariant every earlier in i + 2..j { not meet(edge, edges[earlier]) }

      if edge.touches(edges[j]) { return (edge, edges[j]) }
    }
  }

  none
}

// Whether the point is inside the outline, and not on it.
pub fn encloses(edges: [Segment], point: Point) -> Bool {
  if edges.any(edge => edge.has(point)) { return false }

  // A ray along the roll crosses the outline an odd number of times if it starts inside.
  crossings = edges.count(edge => {
    (edge.from.y > point.y) != (edge.to.y > point.y) and edge.side_of(point) == edge.dy().sign()
  })

  crossings % 2 == 1
}
