// Where a segment is split between windows, the point is rounded, and the cut strays by up to half
// a unit. So cuts that were sent clear of each other could still meet in the cloth.
import ./geometry { are_at_one_point, Contact, encloses, Point, Segment }
import ./loose { closes_around }
import ./piece { is_within_rounding, Mark, Piece }
import ./windows { split, Stroke, stroke_count, Windows }

// Whether the outline would pinch itself in two.
pub fn pinches(piece: Piece, windows: Windows) -> Bool {
  not windows.keeps_whole(piece.bounds) and meets_split_parts(piece.edges, piece.edges, windows)
}

pub fn joins_pieces(a: Piece, b: Piece, windows: Windows) -> Bool {
  if not a.bounds.touches(b.bounds) { return false }
  match (windows.keeps_whole(a.bounds), windows.keeps_whole(b.bounds)) {
    (false, false) => brings_together(a.edges, b.edges, windows)
    (false, true) => meets_unsplit_outline(a.edges, b, windows)
    (true, false) => meets_unsplit_outline(b.edges, a, windows)
    (true, true) => false
  }
}

// Whether the outline could stray over a mark, or a notch would meet another cut or come too late.
pub fn spoils_mark(piece: Piece, mark: Mark, windows: Windows) -> Bool {
  if windows.keeps_whole(piece.bounds) { return false }
  match mark {
    :drill(point) => is_beside_split_segment(piece.edges, point, windows)
    :notch(slit, _) => {
      near = piece.edges.filter(edge => touches_or_starts_beside(slit, edge))
      far = piece.edges.filter(edge => not touches_or_starts_beside(slit, edge))
      notches = piece.marks.filter_map(other => if other is :notch(path, _) { path } else { none })
      is_beside_split_segment(piece.edges, slit.to, windows)
        or meets_again(slit, near, windows)
        or starts_beyond_piece(slit, piece, windows)
        or brings_together([slit], far + notches, windows)
    }
  }
}

// A notch whose start is rounded may miss its own edge, or go in by the next.
fn touches_or_starts_beside(slit: Segment, edge: Segment) -> Bool {
  edge.touches(slit) or (edge.bounds().has(slit.from) and is_within_rounding(slit.from, edge))
}

// Whether a notch would meet the edges that it starts on at a second point, which would cut a part
// of the piece off.
fn meets_again(slit: Segment, edges: [Segment], windows: Windows) -> Bool {
  outline = edges.flat_map(edge => split(edge, windows))
  strokes = split(slit, windows)

  // A notch may start on the line between two windows, so its first part can meet sides in either.
  var contacts = contacts_with(strokes[0], outline)
  sides = outline.group_by(side => side.window)
  for stroke in strokes[1..] {
    if sides.get(stroke.window) is some(near) { contacts += contacts_with(stroke, near) }
  }

  not are_at_one_point(contacts)
}

// The sides are all turned the same way, since two of them may have been rounded to one stroke.
fn contacts_with(stroke: Stroke, sides: [Stroke]) -> List<Contact> {
  sides.map(side => side.path).flat_map(side => {
    stroke.path.contacts(
      if side.dx() < 0 { Segment { from: side.to, to: side.from } } else { side }
    )
  })
}

// Both sides of a needle-thin corner can be rounded to one point at a window's end, which closes
// the outline there. A notch that starts beyond it would only be finished once its piece was loose.
fn starts_beyond_piece(slit: Segment, piece: Piece, windows: Windows) -> Bool {
  if stroke_count(slit, windows) == 1 { return false }

  // If its first part ends well inside the piece, the cloth there still holds it.
  first = split(slit, windows)[0]
  end = first.path.to
  if encloses(piece.edges, end) and not is_beside_split_segment(piece.edges, end, windows) {
    return false
  }

  outline = piece.edges.flat_map(edge => split(edge, windows))
  closes_around(outline.filter(side => side.window < first.window).map(side => side.path), slit.to)
}

// Whether the point is within half a unit, across the roll, of a segment that's split.
fn is_beside_split_segment(segments: [Segment], point: Point, windows: Windows) -> Bool {
  segments.any(segment => {
    segment.bounds().has(point)
      and is_beside(point, segment, :half_a_unit)
      and stroke_count(segment, windows) > 1
  })
}

table Gap     | half_units: Int {
  half_a_unit | 1
  a_unit      | 2
}

// Whether the point is that close to the segment, measured across the roll.
fn is_beside(point: Point, segment: Segment, gap: Gap) -> Bool {
  segment.bounds().left <= point.x <= segment.bounds().right
    and 2 * segment.cross(Segment { from: segment.from, to: point }).abs()
      <= gap.half_units * segment.dx().abs()
}

// Two segments that don't touch are closest at an end of one. If each strays by half a unit, they
// can only meet if that's within a unit.
fn barely_miss(a: Segment, b: Segment) -> Bool {
  a.bounds().touches(b.bounds())
    and (is_beside(a.from, b, :a_unit)
      or is_beside(a.to, b, :a_unit)
      or is_beside(b.from, a, :a_unit)
      or is_beside(b.to, a, :a_unit))
    and not a.touches(b)
}

fn brings_together(ours: [Segment], theirs: [Segment], windows: Windows) -> Bool {
  meets_split_parts(ours, theirs, windows) or meets_split_parts(theirs, ours, windows)
}

// No other segment can stray.
fn is_split_on_a_slant(segment: Segment, windows: Windows) -> Bool {
  segment.dy() != 0 and stroke_count(segment, windows) > 1
}

// Whether a segment that's split would meet a piece that isn't. The piece may be cut in any window
// that overlaps the segment's, so their parts can't be matched up by window.
fn meets_unsplit_outline(segments: [Segment], piece: Piece, windows: Windows) -> Bool {
  segments.any(segment => {
    if not segment.bounds().touches(piece.bounds) or not is_split_on_a_slant(segment, windows) {
      return false
    }

    near = piece.edges.filter(edge => barely_miss(segment, edge))
    not near.is_empty() and split(segment, windows).any(stroke => {
      stroke.path.bounds().touches(piece.bounds) and near.any(edge => edge.touches(stroke.path))
    })
  })
}

data Part { path: Segment, whole: Segment }

// Whether a segment of ours that's split would meet one of theirs that it was clear of. A point
// that's rounded is in both of its windows, so it's enough to compare the parts in each window.
fn meets_split_parts(ours: [Segment], theirs: [Segment], windows: Windows) -> Bool {
  straying = ours.filter(segment => {
    is_split_on_a_slant(segment, windows) and theirs.any(other => barely_miss(segment, other))
  })

  if straying.is_empty() { return false }

  var parts = Map<Size, List<Part>>()
  for whole in theirs.filter(other => straying.any(segment => barely_miss(segment, other))) {
    for stroke in split(whole, windows) {
      parts.get_or_insert(stroke.window, []).push(Part { path: stroke.path, whole })
    }
  }

  straying.any(whole => split(whole, windows).any(stroke => {
    parts.get(stroke.window) is some(near)
      and near.any(part => part.path.touches(stroke.path) and not part.whole.touches(whole))
  }))
}
