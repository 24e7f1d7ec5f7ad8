// Judges a notch. `add_notch` has the rules for it as it's sent, and `is_notch_spoiled` has those
// for it as it would be cut, once it and the outline are split between windows.
part of piece

const notch_tolerance = millimetre  // How far from the outline a notch may be said to start.
const rounding_allowance = 1        // How far rounding may then move its start, along and across.

// Whether so small a gap could be all due to rounding a notch's start.
fn is_within_rounding(point: Point, segment: Segment) -> Bool {
  nearest = segment.nearest_to(point)
  max((nearest.x - point.x).abs(), (nearest.y - point.y).abs()) <= rounding_allowance
}

// ## As it's sent

// The slit starts at the outline's nearest point, since a point that's written to two decimals is
// seldom exactly on a slanted edge. The edge that has that point is the notch's home.
pub fn Piece.add_notch(edit self, near: Point, tip: Point, timing: Timing = :with_marks) {
  claim if succeeds { @is_notched(old self, near, tip, timing) } else { @marks == old @marks }
  claim if (old self).has_notch_to(tip) { fails }

  home = @edges.min_by(edge => edge.squared_gap_to(near)) else panic("a piece has edges")
  if home.squared_gap_to(near) > notch_tolerance * notch_tolerance {
    fail Refusal(:mark, "{near.in_mm()} isn't on the outline of {@name}")
  }

  @check_mark_at(tip)
  slit = Segment { from: home.nearest_to(near), to: tip }
  if slit.from == slit.to { fail Refusal(:mark, "the notch has no depth") }

  // A slit that met the outline twice would free a part of the piece, or cut an edge again. Its
  // start may be rounded to just outside, and then it goes in by its own edge or one beside it.
  if not @is_entered_once(slit, home) { fail Refusal(:mark, "the notch cuts through {@name}") }

  prove every mark in @marks {
    if mark is :notch(other, _) { meet(other, slit) == other.touches(slit) }
  }

  if @marks.any(mark => mark is :notch(other, _) and other.touches(slit)) {
    fail Refusal(:mark, "the notch meets another")
  }

  after = if timing is :after_edge { @edge_at(slit.from) else home } else { none }
  @marks.push(:notch(slit, after))
}

// Whether the slit meets the outline at one point at most, and that's where it goes in.
fn Piece.is_entered_once(self, slit: Segment, home: Segment) -> Bool {
  claim if result { enters_once(slit, @edges) }

  met = @edges.filter(edge => edge.touches(slit))
  contacts = met.flat_map(edge => edge.contacts(slit))
  prove every edge in @edges { meet(edge, slit) == edge.touches(slit) }
  prove every edge in met { meet(edge, slit) and contacts.has(edge.contacts(slit)[0]) }
  are_at_one_point(contacts) and met.all(edge => @may_enter_by(edge, slit, home))
}

// Whether it's only by rounding that a slit from `home` meets this edge, and not by going across
// other cloth to reach it.
fn Piece.may_enter_by(self, edge: Segment, slit: Segment, home: Segment) -> Bool {
  edge.has(slit.from) or @keeps_beside(slit, home, edge) or @keeps_beside(slit, edge, home)
}

// Whether each corner on the way from one edge to another is within rounding of the slit.
fn Piece.keeps_beside(self, slit: Segment, first: Segment, last: Segment) -> Bool {
  var at = @edges.find(first) else panic("it's one of the piece's edges")
  while @edges[at] != last {
    if not is_within_rounding(@edges[at].to, slit) { return false }
    at = (at + 1) % @edges.size
  }

  true
}

// The edge that the point is exactly on. A corner is on the edge that leaves it.
fn Piece.edge_at(self, point: Point) -> Segment? {
  @edges.first_where(edge => edge.has(point) and edge.to != point)
}

// ## As it would be cut

// Whether the outline could stray over its tip, it would meet the outline twice, it would end in a
// loose piece, or it would meet an edge or a notch that it was clear of.
fn Piece.is_notch_spoiled(self, slit: Segment, windows: Windows) -> Bool {
  near = @edges.filter(edge => touches_or_starts_beside(slit, edge))
  far = @edges.filter(edge => not touches_or_starts_beside(slit, edge))
  notches = @marks.filter_map(other => if other is :notch(path, _) { path } else { none })
  is_beside_split_segment(@edges, slit.to, windows)
    or meets_again(slit, near, windows)
    or @closes_short_of(slit, windows)
    or brings_together([slit], far + notches, windows)
}

// A notch whose start is rounded may miss its own edge, or go in by the next.
fn touches_or_starts_beside(slit: Segment, edge: Segment) -> Bool {
  edge.touches(slit) or (edge.bounds().has(slit.from) and is_within_rounding(slit.from, edge))
}

// Whether a notch would meet the edges that it goes in by at a second point, which would cut a
// part of the piece off.
fn meets_again(slit: Segment, edges: [Segment], windows: Windows) -> Bool {
  outline = edges.flat_map(edge => split(edge, windows))
  strokes = split(slit, windows)

  // A notch may start on the line between two windows, so its first part can meet sides in either.
  var contacts = contacts_with(strokes[0], outline)
  sides = outline.group_by(side => side.window)
  for stroke in strokes[1..] {
    if sides.get(stroke.window) is some(near) { contacts += contacts_with(stroke, near) }
  }

  not are_at_one_point(contacts)
}

// The sides are all turned the same way, since two of them may have been rounded to one stroke.
fn contacts_with(stroke: Stroke, sides: [Stroke]) -> List<Contact> {
  sides.map(side => side.path).flat_map(side => {
    stroke.path.contacts(
      if side.dx() < 0 { Segment { from: side.to, to: side.from } } else { side }
    )
  })
}

// Both sides of a needle-thin corner can be rounded to one point at a window's end, which closes
// the outline there. A notch that starts beyond it would only be finished once its piece was loose.
fn Piece.closes_short_of(self, slit: Segment, windows: Windows) -> Bool {
  if stroke_count(slit, windows) == 1 { return false }

  // If its first part ends well inside the piece, the cloth there still holds it.
  first = split(slit, windows)[0]
  end = first.path.to
  if encloses(@edges, end) and not is_beside_split_segment(@edges, end, windows) { return false }

  outline = @edges.flat_map(edge => split(edge, windows))
  closes_around(outline.filter(side => side.window < first.window).map(side => side.path), slit.to)
}
