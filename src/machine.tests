import ./geometry { max_width }
import ./helpers { at, in_any_order, rectangle }
import ./job { Job }
import ./piece { Piece }
import ./plain_cuts { expected_paths }
import ./plain_whole { fits_bed, whole_cuts_of }
import ./sketches { job_of_long_pieces, job_safe_to_plan_whole, Sketch, SmallBed, Squeezed }
import ./watcher { Event, machine_for, Watcher }
import ./windows { Mode }

fn machine_with(take piece: Piece, bed: Int, mode: Mode = :plain) -> Machine {
  var job = Job(max_width, bed)
  job.add_piece(piece)
  machine_for(job, mode)
}

// Runs the machine until it stands still, and names its motions.
fn motions(edit machine: Machine) -> Text {
  var names = List<Text>()
  while machine.next_motion() is some(motion) {
    names.push(
      if motion is :travel(to) { "travel({to.x},{to.y})" } else { "{motion}".trim_prefix(":") }
    )
    expect machine.step(1h) is not none
  }

  names.join(" ")
}

test "a piece that's longer than the bed is cut in two windows" {
  var piece = rectangle("a", 50, 0, 150, 20)
  piece.add_drill(at(140, 10))
  var machine = machine_with(piece, 100)
  expect motions(edit machine)
    == [
      "travel(50,0) plunge slice lift travel(100,20) plunge slice lift plunge slice lift",
      "advance travel(140,10) drill",
      "travel(100,0) plunge slice lift plunge slice lift plunge slice lift",
    ].join(" ")
  expect machine.lifts == 6
}

test "the knife stays down along a curve, and lifts at its corners" {
  outline: List<Point> = [at(0, 0), at(100, 0), at(200, 20), at(300, 80), at(0, 80)]
  var machine = machine_with(Piece("a", outline), 1_000)
  expect motions(edit machine)
    == "plunge slice slice slice lift plunge slice lift plunge slice lift"
}

// The corner turns by 51 degrees, but the one unit between it and the window's end is cut level.
test "the knife lifts at a sharp corner that's just beside a window's end" {
  corner = at(each(99, 101), 48)
  var outline: List<Point> = [at(0, 0), corner, at(200, 0)]
  if each(false, true) { outline.reverse() }
  var machine = machine_with(Piece("a", outline), 100)
  while machine.head != corner { _ = machine.step(1h) }
  expect machine.next_motion() == :lift
}

test "the cloth advances through windows that have nothing to cut" {
  var machine = machine_with(rectangle("a", 300, 0, 310, 10), 100)
  expect motions(edit machine)
    .starts_with("advance advance travel(300,10) plunge slice lift advance")
}

test "a slice goes as far as the time allows, and other motions wait for all of theirs" {
  var machine = machine_with(rectangle("a", 0, 0, 1_000, 10), 1_000)
  expect machine.step(99ms) is none
  expect machine.step(150ms) == 100ms
  expect machine.step(5_010us) == 5ms
  expect (machine.done, machine.head) == (0, at(250, 0))
  expect machine.step(19us) is none
  expect machine.step(1s) == 15ms
  expect (machine.done, machine.head) == (1, at(1_000, 0))
}

test "the machine finishes any job" (sketches: [Sketch; 3], bed: SmallBed) {
  var machine = machine_for(job_of_long_pieces(sketches, bed))
  for _ in 0..4 * machine.plan.cuts.size + 25 { _ = machine.step(1h) }
  expect machine.next_cut() is none
  expect machine.knife is :up
}

test "however it's interrupted, a job is cut exactly once" (
  sketch: Sketch,
  bed: SmallBed,
  events: List<Event>,
) {
  job = job_of_long_pieces([sketch], bed)
  piece = job.pieces.first() else return
  var machine = machine_for(job, blade_life: 7), watcher = Watcher()
  for event in events { watcher.watch(edit machine, event) }
  watcher.watch_to_end(edit machine, 5, (_, _) => {})

  expected = expected_paths(piece.value, bed)
  expect in_any_order(watcher.paths) == in_any_order(expected)
  expect watcher.length == expected.sum(path => path.length())
}

// ## Pieces that are kept whole

test "an advance takes time by its length, and leaves the head at the start of the bed" {
  var machine = machine_with(rectangle("a", 75, 0, 150, 20), 100, :whole)
  expect machine.step(2_999us) is none
  expect machine.step(1h) == 3ms
  expect (machine.window, machine.head) == (1, at(75, 0))
}

test "however it's interrupted, the cloth is still from a short piece's first cut to its last" (
  sketches: [Squeezed; 4],
  bed: SmallBed,
  events: List<Event>,
) {
  job = job_safe_to_plan_whole(sketches, bed)
  expected = whole_cuts_of(job)
  var machine = machine_for(job, :whole, blade_life: 7), watcher = Watcher()
  for event in events { watcher.watch(edit machine, event) }
  watcher.watch_to_end(edit machine, 5, (_, _) => {})

  expect watcher.paths == expected.map(cut => cut.path)
  for index, piece in job.pieces {
    if not fits_bed(piece.value, bed) { continue }
    own = watcher.moves.filter(move => expected[move.cut].piece == index)
    expect own.size >= 3 and own.all(move => move.window == own[0].window)
  }
}
