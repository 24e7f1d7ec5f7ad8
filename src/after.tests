import ./helpers { at, line, mixed_job_of, rectangle, SmallBed, Squeezed, without_after }
import ./job { Job }
import ./plain_after { is_loose_after, with_notches_moved }
import ./plain_shapes { outline_of, shared_places, Small }
import ./plain_whole { Made }
import ./plan { Plan, Work }
import ./preview { preview }
import ./windows { Mode, Windows }

fn work_on(take piece: Piece, bed: Int) -> List<Work> {
  Plan([Frozen.of(piece)], Windows(bed)).cuts.map(cut => cut.work)
}

test "each part of a notch follows its edge's part, or else goes with the window's marks" {
  var piece = rectangle("a", 50, 0, 105, 40)
  piece.add_notch(at(105, 20), at(95, 20), :after_edge)
  piece.add_notch(at(98, 0), at(102, 4), :after_edge)
  piece.add_notch(at(60, 0), at(60, 5), :after_edge)
  piece.add_drill(at(70, 10))
  expect work_on(piece, 100) == [
    :notch(line(100, 20, 95, 20)),
    :drill(at(70, 10)),
    :edge(line(50, 0, 100, 0)),
    :notch(line(98, 0, 100, 2)),
    :notch(line(60, 0, 60, 5)),
    :edge(line(100, 40, 50, 40)),
    :edge(line(50, 40, 50, 0)),
    :edge(line(100, 0, 105, 0)),
    :notch(line(100, 2, 102, 4)),
    :edge(line(105, 0, 105, 40)),
    :notch(line(105, 20, 100, 20)),
    :edge(line(105, 40, 100, 40)),
  ]
}

test "a notch doesn't follow the stroke that frees its piece, though it follows the rest of that edge" {
  var piece = rectangle("a", 50, 0, 150, 40)
  piece.add_notch(at(105, 40), at(95, 30), :after_edge)
  piece.add_notch(at(50, 20), at(55, 20), :after_edge)
  expect work_on(piece, 100) == [
    :edge(line(50, 0, 100, 0)),
    :edge(line(100, 40, 50, 40)),
    :notch(line(100, 35, 95, 30)),
    :edge(line(50, 40, 50, 0)),
    :notch(line(50, 20, 55, 20)),
    :notch(line(105, 40, 100, 35)),
    :edge(line(100, 0, 150, 0)),
    :edge(line(150, 0, 150, 40)),
    :edge(line(150, 40, 100, 40)),
  ]
}

// The corner's sides both round to 10000,400, so the piece is loose before the second window.
test "a notch doesn't follow a stroke that closes the outline short of a needle-thin corner" {
  var piece = Piece("a", [at(0, 0), at(10_002, 400), at(0, 800)])
  piece.add_notch(at(0, 400), at(500, 400), :after_edge)
  piece.add_notch(at(5_001, 600), at(5_001, 500), :after_edge)
  expect work_on(piece, 10_000) == [
    :notch(line(0, 400, 500, 400)),
    :edge(line(0, 0, 10_000, 400)),
    :edge(line(10_000, 400, 0, 800)),
    :notch(line(5_001, 600, 5_001, 500)),
    :edge(line(0, 800, 0, 0)),
    :edge(line(10_000, 400, 10_002, 400)),
    :edge(line(10_002, 400, 10_000, 400)),
  ]
}

// ## Generated jobs

fn made(plan: Plan) -> List<Made> { plan.cuts.map(cut => Made.of(cut)) }

test "AFTER moves notches as the model does, and changes nothing else" (
  sketches: [Squeezed; 4],
  bed: SmallBed,
  mode: Mode,
) {
  job = mixed_job_of(sketches, bed)
  plain = mixed_job_of(sketches.map(without_after), bed)
  expect (preview(job, mode) catch refusal { refusal.reply() })
    == (preview(plain, mode) catch refusal { refusal.reply() })

  before = plain.plan(mode) catch _ { return }
  expect made(job.plan(mode)) == with_notches_moved(job, made(before))
}

// The model takes it that strokes only meet at their ends, or are one stroke that's cut twice.
fn meet_only_at_ends(a: Segment, b: Segment) -> Bool {
  shared_places(a, b).size == [a.from, a.to].count(end => end == b.from or end == b.to)
}

// Outlines that are long and low have many needle-thin corners and darts.
test "whatever its shape, and wherever its outline begins, no piece is loose before its marks" (
  corners: [(Small, Small); 9],
  bed: SmallBed,
  first: Small,
) {
  outline = outline_of(corners).map(point => at(5 * point.x, 2 * point.y))
  var job = Job(1_000, bed), plain = Job(1_000, bed)
  turned = List.filled_by(outline.size, i => outline[(first + i) % outline.size])
  job.add_piece(Piece("a", turned)) catch _ { return }
  plain.add_piece(Piece("a", turned))
  for i in 0..21 * 9 {
    point = at(i % 21, i / 21)
    job.add_notch("a", point, point, :after_edge) catch _ { continue }
    plain.add_notch("a", point, point)
  }

  cuts = made(job.plan(:plain))
  expect cuts == with_notches_moved(job, made(plain.plan(:plain)))
  for position, cut in cuts {
    if cut.is_mark { expect not is_loose_after(cuts[..position], cut) }
  }

  strokes = cuts.filter(cut => not cut.is_mark).map(cut => cut.path)
  expect job.pieces[0].marks.is_empty()
    or strokes.all(a => strokes.all(b => meet_only_at_ends(a, b)))
}
