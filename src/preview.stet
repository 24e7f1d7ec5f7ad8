// What WINDOWS tells a caller. It's read from the very plan that START would cut.
import ./cut { Cut }
import ./geometry { in_mm }
import ./job { Job }
import ./plan { Plan }
import ./windows { Mode }

pub fn preview(job: Job, mode: Mode) -> Text {
  plan = job.plan(mode)
  names = split_pieces(plan).map(index => job.pieces[index].name)
  "at={window_starts(plan).map(in_mm).join(",")} split={names.join(",")}"
}

// Where each window begins, up to the last that has a cut.
fn window_starts(plan: Plan) -> List<Int> {
  claim every window, start in result { start == plan.windows.near_end(window) }
  claim every cut in plan.cuts { cut.window < result.size }
  claim result.is_empty() or any cut in plan.cuts { cut.window == result.size - 1 }

  last = plan.cuts.last() else return []
  List.filled_by(last.window + 1, window => plan.windows.start_of(window))
}

spec fn is_split(piece: Int, cuts: [Cut]) -> Bool {
  any one in cuts {
    any other in cuts {
      one.piece == piece and other.piece == piece and one.window != other.window
    }
  }
}

// The positions of the pieces that have cuts in more than one window.
fn split_pieces(plan: Plan) -> List<Size> {
  claim every piece: Size { result.has(piece) == is_split(piece, plan.cuts) }
  claim every i in 1..result.size { result[i - 1] < result[i] }

  var has_earlier_cut = List.filled(plan.freeing_cuts.size, false)
  for at, cut in plan.cuts {
    invariant every piece, position in plan.freeing_cuts {
      has_earlier_cut[piece] == any seen in plan.cuts[..at] {
        seen.piece == piece and seen.window != plan.cuts[position].window
      }
    }

    if cut.window != plan.cuts[plan.freeing_cuts[cut.piece]].window {
      has_earlier_cut[cut.piece] = true
    }
  }

  var pieces = List<Size>()
  for index, is_listed in has_earlier_cut {
    invariant every piece: Size {
      pieces.has(piece) == (piece < index and has_earlier_cut[piece])
    }

    if is_listed { pieces.push(index) }
  }

  pieces
}
