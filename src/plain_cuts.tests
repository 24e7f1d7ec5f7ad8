// A slow, plain model of the cuts that plain START makes, which the other models build on.
import ./cut { Cut }
import ./geometry { Segment }
import ./helpers { at }
import ./piece { Piece }

// A hole begins and ends at one point.
pub data Made { window: Int, piece: Int, is_mark: Bool, path: Segment, original: Segment }

pub fn Made.of(cut: Cut) -> Made {
  Made {
    window: cut.window,
    piece: cut.piece,
    is_mark: cut.is_mark(),
    path: cut.path(),
    original: cut.original,
  }
}

// Every stroke and hole of a piece, in no particular order. A hole begins and ends at one point.
pub fn expected_paths(piece: Piece, bed: Int) -> List<Segment> {
  piece.edges.flat_map(edge => parts_of(edge, bed)) + piece.marks.flat_map(mark => match mark {
    :notch(slit, _) => parts_of(slit, bed)
    :drill(point) => [Segment { from: point, to: point }]
  })
}

pub fn parts_of(segment: Segment, bed: Int) -> List<Segment> {
  broken_at(segment, x => x % bed == 0)
}

// Walks along the segment a unit at a time, and breaks it at each window's far end.
pub fn broken_at(segment: Segment, is_end: fn(Int) -> Bool) -> List<Segment> {
  (run, rise) = (segment.to.x - segment.from.x, segment.to.y - segment.from.y)
  var parts = List<Segment>(), from = segment.from
  for gone in 1..run.abs() {
    x = segment.from.x + gone * run.sign()
    if not is_end(x) { continue }
    to = at(
      x,
      segment.from.y + (rise.mul_div(gone, run.abs(), :half_even) else panic("it's small")),
    )
    parts.push(Segment { from, to })
    from = to
  }

  parts + [Segment { from, to: segment.to }]
}
