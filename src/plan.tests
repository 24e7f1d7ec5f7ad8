import ./helpers { at, in_any_order, line, rectangle }
import ./piece_cuts { cut_count }
import ./plain_cuts { expected_paths, Made, parts_of }
import ./plain_whole { whole_cuts_of, whole_starts }
import ./sketches { job_of_long_pieces, job_safe_to_plan_whole, Sketch, SmallBed, Squeezed }

test "each window's marks come before its outlines" {
  var long = rectangle("long", 50, 0, 150, 20), short = rectangle("short", 10, 30, 40, 60)
  long.add_drill(at(140, 10))
  long.add_notch(at(95, 0), at(105, 10))
  short.add_drill(at(20, 40))
  plan = Plan([Frozen.of(long), Frozen.of(short)], Windows(100), 100)
  expect plan.cuts.map(cut => (cut.window, cut.piece, cut.work)) == [
    (0, 0, :notch(line(95, 0, 100, 5))),
    (0, 1, :drill(at(20, 40))),
    (0, 0, :edge(line(50, 0, 100, 0))),
    (0, 0, :edge(line(100, 20, 50, 20))),
    (0, 0, :edge(line(50, 20, 50, 0))),
    (0, 1, :edge(line(10, 30, 40, 30))),
    (0, 1, :edge(line(40, 30, 40, 60))),
    (0, 1, :edge(line(40, 60, 10, 60))),
    (0, 1, :edge(line(10, 60, 10, 30))),
    (1, 0, :drill(at(140, 10))),
    (1, 0, :notch(line(100, 5, 105, 10))),
    (1, 0, :edge(line(100, 0, 150, 0))),
    (1, 0, :edge(line(150, 0, 150, 20))),
    (1, 0, :edge(line(150, 20, 100, 20))),
  ]
  expect plan.freeing_cuts == [13, 8]
}

test "a notch on the line where its piece ends is cut before the piece is freed" {
  var piece = rectangle("a", 50, 0, 100, 20)
  piece.add_notch(at(100, 10), at(95, 10))
  plan = Plan([Frozen.of(piece)], Windows(100), 100)
  expect plan.cuts[0].is_mark()
  expect plan.cuts.all(cut => cut.window == 0)
}

test "a plan has every edge and mark exactly once" (sketches: [Sketch; 3], bed: SmallBed) {
  job = job_of_long_pieces(sketches, bed)
  plan = Plan(job.pieces, job.windows(:plain), job.width)
  expect plan.cuts.size == job.cut_count
  expect (plan.cuts.last()?.window else 0) + 1 == job.window_count(plan.windows)
  for index, piece in job.pieces {
    own = plan.cuts.filter(cut => cut.piece == index)
    expect in_any_order(own.map(cut => cut.path()))
      == in_any_order(expected_paths(piece.value, bed))

    outline = own.filter(cut => cut.work is :edge(_)).map(cut => cut.path())
    expect in_any_order(outline) == in_any_order(piece.edges.flat_map(edge => parts_of(edge, bed)))
    expect own.all(cut => (cut.work is :drill(_)) == (cut.path().from == cut.path().to))
  }
}

test "a plan that keeps pieces whole has the model's windows and cuts, in order" (
  sketches: [Squeezed; 6],
  bed: SmallBed,
) {
  job = job_safe_to_plan_whole(sketches, bed)
  if job.pieces.is_empty() { return }
  windows = job.windows(:whole)
  expect List.filled_by(job.window_count(windows), i => windows.start_of(i)) == whole_starts(job)

  plan = Plan(job.pieces, windows, job.width)
  expect plan.cuts.size == job.pieces.sum(piece => cut_count(piece.value, windows))
  expect plan.cuts.map(cut => Made.of(cut)) == whole_cuts_of(job)
}
