// Where a segment is split between windows, the point is rounded, and the cut strays by up to half
// a unit. So cuts that were sent clear of each other could still meet in the cloth.
import ./geometry { Bounds, Point, Segment }
import ./windows { split, stroke_count, Windows }

// Whether the point is within half a unit, across the roll, of a segment that's split.
pub fn is_beside_split_segment(segments: [Segment], point: Point, windows: Windows) -> Bool {
  segments.any(segment => {
    segment.bounds().has(point)
      and is_beside(point, segment, :half_a_unit)
      and stroke_count(segment, windows) > 1
  })
}

table Gap     | half_units: Int {
  half_a_unit | 1
  a_unit      | 2
}

// Whether the point is that close to the segment, measured across the roll.
fn is_beside(point: Point, segment: Segment, gap: Gap) -> Bool {
  segment.bounds().left <= point.x <= segment.bounds().right
    and 2 * segment.cross(Segment { from: segment.from, to: point }).abs()
      <= gap.half_units * segment.dx().abs()
}

// Two segments that don't touch are closest at an end of one. If each strays by half a unit, they
// can only meet if that's within a unit.
fn barely_miss(a: Segment, b: Segment) -> Bool {
  a.bounds().touches(b.bounds())
    and (is_beside(a.from, b, :a_unit)
      or is_beside(a.to, b, :a_unit)
      or is_beside(b.from, a, :a_unit)
      or is_beside(b.to, a, :a_unit))
    and not a.touches(b)
}

// Whether either side's splits would make them meet, where they were clear of each other.
pub fn brings_together(ours: [Segment], theirs: [Segment], windows: Windows) -> Bool {
  meets_split_parts(ours, theirs, windows) or meets_split_parts(theirs, ours, windows)
}

// Only such a segment can stray, since one that's straight along the roll needs no rounding.
fn is_split_on_a_slant(segment: Segment, windows: Windows) -> Bool {
  segment.dy() != 0 and stroke_count(segment, windows) > 1
}

// Whether a segment that's split would meet an outline that isn't, which has these bounds. That
// may be cut in any window that overlaps the segment's, so they can't be matched up by window.
pub fn meets_unsplit_outline(
  segments: [Segment],
  outline: [Segment],
  bounds: Bounds,
  windows: Windows,
) -> Bool {
  segments.any(segment => {
    if not segment.bounds().touches(bounds) or not is_split_on_a_slant(segment, windows) {
      return false
    }

    near = outline.filter(edge => barely_miss(segment, edge))
    not near.is_empty() and split(segment, windows).any(stroke => {
      stroke.path.bounds().touches(bounds) and near.any(edge => edge.touches(stroke.path))
    })
  })
}

data Part { path: Segment, original: Segment }

// Whether a segment of ours that's split would meet one of theirs that it was clear of. A point
// that's rounded is in both of its windows, so it's enough to compare the parts in each window.
pub fn meets_split_parts(ours: [Segment], theirs: [Segment], windows: Windows) -> Bool {
  straying = ours.filter(segment => {
    is_split_on_a_slant(segment, windows) and theirs.any(other => barely_miss(segment, other))
  })

  if straying.is_empty() { return false }

  var parts = Map<Size, List<Part>>()
  for original in theirs.filter(other => straying.any(segment => barely_miss(segment, other))) {
    for stroke in split(original, windows) {
      parts.get_or_insert(stroke.window, []).push(Part { path: stroke.path, original })
    }
  }

  straying.any(original => split(original, windows).any(stroke => {
    parts.get(stroke.window) is some(near)
      and near.any(part => part.path.touches(stroke.path) and not part.original.touches(original))
  }))
}
