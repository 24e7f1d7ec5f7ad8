import ./helpers { at, line, mixed_job_of, rectangle, SmallBed, Squeezed, without_after }
import ./plain_after { with_notches_moved }
import ./plain_whole { Made }
import ./plan { Plan, Work }
import ./preview { preview }
import ./windows { Mode, Windows }

fn work_on(take piece: Piece, bed: Int) -> List<Work> {
  Plan([Frozen.of(piece)], Windows(bed)).cuts.map(cut => cut.work)
}

test "each part of a notch follows its edge's part, or else goes with the window's marks" {
  var piece = rectangle("a", 50, 0, 105, 40)
  piece.add_notch(at(105, 20), at(95, 20), :after_edge)
  piece.add_notch(at(98, 0), at(102, 4), :after_edge)
  piece.add_notch(at(60, 0), at(60, 5), :after_edge)
  piece.add_drill(at(70, 10))
  expect work_on(piece, 100) == [
    :notch(line(100, 20, 95, 20)),
    :drill(at(70, 10)),
    :edge(line(50, 0, 100, 0)),
    :notch(line(98, 0, 100, 2)),
    :notch(line(60, 0, 60, 5)),
    :edge(line(100, 40, 50, 40)),
    :edge(line(50, 40, 50, 0)),
    :edge(line(100, 0, 105, 0)),
    :notch(line(100, 2, 102, 4)),
    :edge(line(105, 0, 105, 40)),
    :notch(line(105, 20, 100, 20)),
    :edge(line(105, 40, 100, 40)),
  ]
}

test "a notch doesn't follow the stroke that frees its piece, though it follows the rest of that edge" {
  var piece = rectangle("a", 50, 0, 150, 40)
  piece.add_notch(at(105, 40), at(95, 30), :after_edge)
  piece.add_notch(at(50, 20), at(55, 20), :after_edge)
  expect work_on(piece, 100) == [
    :edge(line(50, 0, 100, 0)),
    :edge(line(100, 40, 50, 40)),
    :notch(line(100, 35, 95, 30)),
    :edge(line(50, 40, 50, 0)),
    :notch(line(50, 20, 55, 20)),
    :notch(line(105, 40, 100, 35)),
    :edge(line(100, 0, 150, 0)),
    :edge(line(150, 0, 150, 40)),
    :edge(line(150, 40, 100, 40)),
  ]
}

// ## Generated jobs

fn made(plan: Plan) -> List<Made> { plan.cuts.map(cut => Made.of(cut)) }

test "AFTER moves notches as the model does, and changes nothing else" (
  sketches: [Squeezed; 4],
  bed: SmallBed,
  mode: Mode,
) {
  job = mixed_job_of(sketches, bed)
  plain = mixed_job_of(sketches.map(without_after), bed)
  expect (preview(job, mode) catch refusal { refusal.reply() })
    == (preview(plain, mode) catch refusal { refusal.reply() })

  before = plain.plan(mode) catch _ { return }
  expect made(job.plan(mode)) == with_notches_moved(job, made(before))
}
