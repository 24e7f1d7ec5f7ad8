// Lemmas for the claims in after.stet.
part of after

// Each cut keeps its place, or goes just behind its edge's part if some outline is left after it.
spec fn are_fair(turns: [Int], cuts: [Cut], pieces: [Frozen<Piece>]) -> Bool {
  turns.size == cuts.size and every at, turn in turns {
    part = turn / 2
    turn == 2 * at
      or (turn == 2 * part + 1
        and 0 <= part < cuts.size
        and is_to_follow(cuts[at], cuts[part], pieces)
        and has_outline_after(cuts, part))
  }
}

spec fn is_in_turn(order: [Size], turns: [Int]) -> Bool {
  order.size == turns.size
    and (every at in order { at < turns.size })
    and (every at in 0..turns.size { order.has(at) })
    and every j, later in order {
      every i in 0..j { turns[order[i]] <= turns[later] }
    }
}

spec fn is_picked(moved: [Cut], order: [Size], cuts: [Cut]) -> Bool {
  moved.size == order.size and every i, at in order { at < cuts.size and moved[i] == cuts[at] }
}

proof fn keeps_every_cut(cuts: [Cut], order: [Size], moved: [Cut]) {
  require is_permutation(order, range_list(0, cuts.size)), is_picked(moved, order, cuts)
  claim is_permutation(moved, cuts)

  if cuts.size > 0 {
    prove order.map(at => cuts.get(at) else cuts[0]) == moved
    prove range_list(0, cuts.size).map(at => cuts.get(at) else cuts[0]) == cuts
  }
}

proof fn keeps_outline_after_marks(
  cuts: [Cut],
  pieces: [Frozen<Piece>],
  turns: [Int],
  order: [Size],
  moved: [Cut],
) {
  require every i, cut in cuts { not cut.is_mark() or has_outline_after(cuts, i) }
  require are_fair(turns, cuts, pieces), is_in_turn(order, turns), is_picked(moved, order, cuts)
  claim every i, cut in moved { not cut.is_mark() or has_outline_after(moved, i) }

  prove every i, cut in moved {
    if cut.is_mark() { has_outline_after(moved, i) }
  } by {
    spec near = turns[order[i]] / 2
    prove has_outline_after(cuts, near) and cuts[near].piece == cut.piece
  }
}

proof fn only_moves_behind_edges(
  cuts: [Cut],
  pieces: [Frozen<Piece>],
  turns: [Int],
  order: [Size],
  moved: [Cut],
) {
  require has_marks_first(cuts), are_fair(turns, cuts, pieces)
  require is_in_turn(order, turns), is_picked(moved, order, cuts)
  claim every j, mark in moved {
    every i in 0..j {
      if mark.is_mark() and not moved[i].is_mark() {
        moved[i].window < mark.window or follows_its_edge(moved, j, pieces)
      }
    }
  }

  prove every j, mark in moved {
    if turns[order[j]] != 2 * order[j] { follows_its_edge(moved, j, pieces) }
  } by {
    spec part = turns[order[j]] / 2
    prove order.has(part)
    if order.find_last_where(at => at == part) is some(place) {
      prove place < j and is_to_follow(mark, moved[place], pieces)
    }
  }
}
