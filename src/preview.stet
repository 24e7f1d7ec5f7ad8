// What WINDOWS tells a caller. It's read from the very plan that START would cut.
import ./geometry { in_mm }
import ./job { Job }
import ./plan { Plan }
import ./windows { Mode }

pub fn preview(job: Job, mode: Mode) -> Text {
  plan = job.plan(mode)
  starts = List.filled_by(job.window_count(plan.windows), window => plan.windows.start_of(window))
  names = split_pieces(plan).map(index => job.pieces[index].name)
  "at={starts.map(in_mm).join(",")} split={names.join(",")}"
}

// The positions of the pieces that have cuts in more than one window.
fn split_pieces(plan: Plan) -> List<Size> {
  var is_split = List.filled(plan.freeing_cuts.size, false)
  for cut in plan.cuts {
    if cut.window != plan.cuts[plan.freeing_cuts[cut.piece]].window { is_split[cut.piece] = true }
  }

  var pieces = List<Size>()
  for index, is_listed in is_split {
    if is_listed { pieces.push(index) }
  }

  pieces
}
