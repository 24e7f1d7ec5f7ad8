import ./sketches { job_of_any_lengths, SmallBed, Squeezed }
import ./watcher { machine_for, Watcher }

test "the windows and the split pieces are those that a watcher then sees" (
  sketches: [Squeezed; 5],
  bed: SmallBed,
  mode: Mode,
) {
  job = job_of_any_lengths(sketches, bed)
  said = preview(job, mode) catch _ { return }

  // An advance leaves the head at the start of the bed.
  var machine = machine_for(job, mode), watcher = Watcher(), starts: List<Text> = ["0"]
  while machine.next_motion() is some(motion) {
    watcher.watch_step(edit machine, 1h)
    if motion is :advance { starts.push(in_mm(machine.head.x)) }
  }

  var names = List<Text>()
  for index, piece in job.pieces {
    own = watcher.moves.filter(move => machine.plan.cuts[move.cut].piece == index)
    if own.any(move => move.window != own[0].window) { names.push(piece.name) }
  }

  expect said == "at={starts.join(",")} split={names.join(",")}"
}
