// Moves each notch that was sent with AFTER from the beginning of its window to just behind its
// edge, unless its piece would be loose by then.
import ./geometry { Segment }
import ./piece { Piece }
import ./plan { Cut }
import ./rounding { needle_tips }
import ./windows { Windows }

// An edge or a notch of a piece.
data Line { piece: Size, whole: Segment }

// The cuts are given in order, with each window's marks first.
pub fn put_off_notches(
  take cuts: List<Cut>,
  pieces: [Frozen<Piece>],
  windows: Windows,
) -> List<Cut> {
  edges = edges_to_follow(pieces)
  if edges.is_empty() { return cuts }
  tips = Set.of(pieces.flat_map(piece => needle_tips(piece.value, windows)))
  parts = parts_to_follow(cuts, tips)

  // The odd turns are those between two cuts. The sort is stable, so notches that share one stay in
  // the order sent.
  turns = List.filled_by(cuts.size, at => {
    cut = cuts[at]
    edge = edges.get(Line { piece: cut.piece, whole: cut.whole }) else return 2 * at
    part = parts.get((edge, cut.window)) else return 2 * at
    2 * part + 1
  })

  var order = List.filled_by(cuts.size, at => at)
  order.sort_by_int(at => turns[at])
  order.map(at => cuts[at])
}

// The edge of each notch that was sent with AFTER.
fn edges_to_follow(pieces: [Frozen<Piece>]) -> Map<Line, Line> {
  var edges = Map<Line, Line>()
  for index, piece in pieces {
    for mark in piece.marks {
      if mark is :notch(slit, some(edge)) {
        edges[Line { piece: index, whole: slit }] = Line { piece: index, whole: edge }
      }
    }
  }

  edges
}

// The position of each edge's part in each window, if a later cut still holds its piece. The tip
// of a needle holds nothing.
fn parts_to_follow(cuts: [Cut], tips: Set<Segment>) -> Map<(Line, Size), Size> {
  var parts = Map<(Line, Size), Size>(), held = Set<Size>()
  for at, cut in reverse cuts {
    if cut.is_mark() { continue }
    if held.has(cut.piece) {
      parts[(Line { piece: cut.piece, whole: cut.whole }, cut.window)] = at
    }

    if not tips.has(cut.path()) { held.add(cut.piece) }
  }

  parts
}
