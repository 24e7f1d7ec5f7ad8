// Moves each notch that was sent with AFTER from the beginning of its window to just behind its
// edge, unless its piece would be loose by then.
import ./cut { Cut }
import ./geometry { Segment, Y }
import ./loose { loosening_cuts }
import ./piece { Piece }

part proofs/after

// An edge or a notch of a piece.
data Line { piece: Size, original: Segment }

fn Line.of(cut: Cut) -> Line { Line { piece: cut.piece, original: cut.original } }

// The cuts go window by window, and in each window all the marks come before any outline.
pub spec fn has_marks_first(cuts: [Cut]) -> Bool {
  every j, later in cuts {
    every i in 0..j {
      cuts[i].window <= later.window
        and (cuts[i].window < later.window or cuts[i].is_mark() or not later.is_mark())
    }
  }
}

// Some of the outline of this cut's piece comes after it.
pub spec fn has_outline_after(cuts: [Cut], position: Int) -> Bool {
  require 0 <= position < cuts.size

  any j, cut in cuts {
    j > position and not cut.is_mark() and cut.piece == cuts[position].piece
  }
}

// The last outline cut before this one is in the same window, and on the edge that it's to follow.
pub spec fn follows_its_edge(cuts: [Cut], position: Int, pieces: [Frozen<Piece>]) -> Bool {
  require 0 <= position < cuts.size

  any i in 0..position {
    is_to_follow(cuts[position], cuts[i], pieces)
      and every between in i + 1..position { cuts[between].is_mark() }
  }
}

spec fn is_to_follow(notch: Cut, edge: Cut, pieces: [Frozen<Piece>]) -> Bool {
  notch.is_mark()
    and not edge.is_mark()
    and edge.window == notch.window
    and edge.piece == notch.piece
    and notch.piece < pieces.size
    and pieces[notch.piece].marks.has(:notch(notch.original, edge.original))
}

pub fn put_off_notches(take cuts: List<Cut>, pieces: [Frozen<Piece>], width: Y) -> List<Cut> {
  proved require has_marks_first(cuts)
  proved require every i, cut in cuts { not cut.is_mark() or has_outline_after(cuts, i) }
  claim is_permutation(result, old cuts)
  claim every i, cut in result { not cut.is_mark() or has_outline_after(result, i) }
  claim every j, later in result {
    every i in 0..j { result[i].window <= later.window }
  }

  claim every j, mark in result {
    every i in 0..j {
      if mark.is_mark() and not result[i].is_mark() {
        result[i].window < mark.window or follows_its_edge(result, j, pieces)
      }
    }
  }

  edges = edges_to_follow(pieces)
  if edges.is_empty() { return cuts }
  tips = Map.of(edges.keys(), notch => (notch.piece, notch.original.to))
  parts = parts_to_follow(cuts, loosening_cuts(cuts, tips, width))

  // The odd turns are those between two cuts.
  turns = List.filled_by(cuts.size, at => {
    if not cuts[at].is_mark() { return 2 * at }
    edge = edges.get(Line.of(cuts[at])) else return 2 * at
    part = parts.get((edge, cuts[at].window)) else return 2 * at
    2 * part + 1
  })

  prove are_fair(turns, cuts, pieces)  // That's all that the lemmas need to know of the turns.
  order = in_turn(turns)
  moved = order.map(at => cuts[at])
  proof keeps_every_cut(cuts, order, moved)
  proof keeps_outline_after_marks(cuts, pieces, turns, order, moved)
  proof only_moves_behind_edges(cuts, pieces, turns, order, moved)
  moved
}

// The edge of each notch that was sent with AFTER.
fn edges_to_follow(pieces: [Frozen<Piece>]) -> Map<Line, Line> {
  claim every notch, edge in result {
    edge.piece == notch.piece
      and notch.piece < pieces.size
      and pieces[notch.piece].marks.has(:notch(notch.original, edge.original))
  }

  var edges = Map<Line, Line>()
  for index, piece in pieces {
    for mark in piece.marks {
      if mark is :notch(slit, some(edge)) {
        edges[Line { piece: index, original: slit }] = Line { piece: index, original: edge }
      }
    }
  }

  edges
}

// The position of each edge's part in each window, if it comes before the cut that loosens its
// piece. That some of the outline is then left is proved here, however that cut was found.
fn parts_to_follow(cuts: [Cut], loosening: Map<Size, Size>) -> Map<(Line, Size), Size> {
  claim every key, at in result {
    at < cuts.size
      and not cuts[at].is_mark()
      and key == (Line.of(cuts[at]), cuts[at].window)
      and has_outline_after(cuts, at)
  }

  var parts = Map<(Line, Size), Size>(), with_outline_left = Set<Size>()
  for at, cut in reverse cuts {
    invariant every piece in with_outline_left {
      any j, later in cuts { j >= at and not later.is_mark() and later.piece == piece }
    }

    if cut.is_mark() { continue }
    is_held = loosening.get(cut.piece) is some(position) and at < position
    if is_held and with_outline_left.has(cut.piece) { parts[(Line.of(cut), cut.window)] = at }
    with_outline_left.add(cut.piece)
  }

  parts
}

// Each position, by its turn. The sort is stable, so notches that share one stay in the order sent.
fn in_turn(turns: [Int]) -> List<Size> {
  claim is_permutation(result, range_list(0, turns.size))
  claim is_in_turn(result, turns)

  var order = List<Size>.filled_by(turns.size, at => at)
  prove order == range_list(0, turns.size)
  order.sort_by_int(at => turns[at])
  order
}
