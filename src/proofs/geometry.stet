// Lemmas for the claims in geometry.stet.
part of geometry

proof fn dedup_keeps_joins(points: [Point]) {
  claim has_no_repeats(points.deduped())
  claim points.deduped().first() == points.first() and points.deduped().last() == points.last()
  claim joins(points.deduped()) == joins(points)

  if points.size > 0 { dedup_keeps_joins(points[..points.size - 1]) }
}

proof fn joins_without_repeats(points: [Point]) {
  require has_no_repeats(points), points.size >= 1
  claim joins(points).size == points.size - 1
  claim every i in 0..points.size - 1 {
    joins(points)[i] == Segment { from: points[i], to: points[i + 1] }
  }

  if points.size > 1 { joins_without_repeats(points[..points.size - 1]) }
}

// ## Segments that meet

spec fn side(line: Segment, point: Point) -> Int {
  line.dx() * (point.y - line.from.y) - line.dy() * (point.x - line.from.x)
}

// The ends of `b` aren't both on one side of `a`'s line.
spec fn straddles(a: Segment, b: Segment) -> Bool {
  side(a, b.from) <= 0 <= side(a, b.to) or side(a, b.to) <= 0 <= side(a, b.from)
}

spec fn seem_to_meet(a: Segment, b: Segment) -> Bool {
  a.bounds().touches(b.bounds()) and straddles(a, b) and straddles(b, a)
}

proof fn stays_between(from: Int, to: Int, part: Int, whole: Int) {
  require 0 <= part <= whole
  claim min(from, to) * whole <= from * whole + (to - from) * part <= max(from, to) * whole
}

proof fn meeting_straddles(a: Segment, b: Segment, at: Meeting) {
  require meet_at(a, b, at)
  claim straddles(a, b)

  prove side(a, b.from) * at.whole + (side(a, b.to) - side(a, b.from)) * at.second == 0
}

proof fn meeting_is_in_bounds(a: Segment, b: Segment, at: Meeting) {
  require meet_at(a, b, at)
  claim a.bounds().touches(b.bounds())

  stays_between(a.from.x, a.to.x, at.first, at.whole)
  stays_between(b.from.y, b.to.y, at.second, at.whole)
}

proof fn meeting_is_found(a: Segment, b: Segment) {
  claim if meet(a, b) { seem_to_meet(a, b) }

  prove every at: Meeting {
    if meet_at(a, b, at) { seem_to_meet(a, b) }
  } by {
    meeting_is_in_bounds(a, b, at)  // Their bounds touch.
    meeting_straddles(a, b, at)     // Each has an end on either side of the other.
    meeting_straddles(b, a, Meeting { first: at.second, second: at.first, whole: at.whole })
  }
}

proof fn do_meet(a: Segment, b: Segment, at: Meeting) {
  require meet_at(a, b, at)
  claim meet(a, b) and meet(b, a)

  prove meet_at(b, a, Meeting { first: at.second, second: at.first, whole: at.whole })
}

// Cramer's rule gives the place where two lines cross.
proof fn crossing_is_meeting(a: Segment, b: Segment) {
  require straddles(a, b), straddles(b, a), side(a, b.to) > side(a, b.from)
  claim meet(a, b) and meet(b, a)

  whole = side(a, b.to) - side(a, b.from)
  do_meet(a, b, Meeting { first: side(b, a.from), second: -side(a, b.from), whole })
}

// If an end of `b` is on `a`'s line and within its bounds, they meet there.
proof fn end_is_meeting(a: Segment, b: Segment, end: Point) {
  require end == b.from or end == b.to
  claim if side(a, end) == 0 and a.bounds().has(end) { meet(a, b) and meet(b, a) }

  if side(a, end) == 0 and a.bounds().has(end) {
    (first, whole) = if a.dx() != 0 {
      ((end.x - a.from.x).abs(), a.dx().abs())
    } else {
      ((end.y - a.from.y).abs(), max(a.dy().abs(), 1))
    }

    do_meet(a, b, Meeting { first, second: if end == b.from { 0 } else { whole }, whole })
  }
}

// Along a line that isn't level or upright, a point that's between two others one way is between
// them the other way too.
proof fn in_line_is_in_bounds(a: Segment, point: Point) {
  require side(a, point) == 0
  claim if a.dx() != 0 and a.bounds().left <= point.x <= a.bounds().right { a.bounds().has(point) }
  claim if a.dx() == 0 and a.dy() != 0 { point.x == a.from.x }
}

proof fn found_is_meeting(a: Segment, b: Segment) {
  claim if seem_to_meet(a, b) { meet(a, b) }

  if seem_to_meet(a, b) {
    if side(a, b.to) > side(a, b.from) {
      crossing_is_meeting(a, b)
    } else if side(a, b.to) < side(a, b.from) {
      crossing_is_meeting(b, a)  // They cross the other way.
    } else {
      // They're on one line, so one of the four ends is on the other segment.
      in_line_is_in_bounds(a, b.from)
      in_line_is_in_bounds(a, b.to)
      in_line_is_in_bounds(b, a.to)
      end_is_meeting(a, b, b.from)
      end_is_meeting(a, b, b.to)
      end_is_meeting(b, a, a.to)
    }
  }
}

// ## Neighboring edges

proof fn overlap_doubles_back(edge: Segment, next: Segment, at: Meeting) {
  require edge.to == next.from, edge.from != edge.to, next.from != next.to
  require meet_at(edge, next, at), at.first != at.whole or at.second != 0
  claim edge.cross(next) == 0 and edge.dot(next) < 0

  back = at.whole - at.first
  prove edge.dy() * back + next.dy() * at.second == 0
  prove back > 0 and at.second > 0
  prove edge.dot(next) * back == -next.squared_length() * at.second  // So the dot is negative.
  prove next.squared_length() > 0
}

proof fn neighbors_overlap_by_doubling_back(edge: Segment, next: Segment) {
  require edge.to == next.from, edge.from != edge.to, next.from != next.to
  claim only_share_corner(edge, next) == not (edge.cross(next) == 0 and edge.dot(next) < 0)

  if edge.cross(next) == 0 and edge.dot(next) < 0 {
    (back, on) = (-edge.dot(next), edge.squared_length())
    prove meet_at(edge, next, Meeting { first: on, second: on, whole: back + on })
  } else {
    prove every at: Meeting {
      if meet_at(edge, next, at) { at.first == at.whole and at.second == 0 }
    } by {
      if at.first != at.whole or at.second != 0 { overlap_doubles_back(edge, next, at) }
    }
  }
}
