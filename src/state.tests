import ./requests { dawn, say }
import ./sketches { job_of_any_lengths, job_of_long_pieces, Sketch, SmallBed, Squeezed }
import ./svg_reader { path_data }

type Pause = Int where 0 <= it <= 900_000  // microseconds

// A table that began to cut a belt at dawn.
fn cutting_a_belt() -> State {
  var state = State(Setup { width: 160_000, bed: 200_000, blade_life: 500_000, speed: 1 }, dawn)
  _ = say(edit state, 0s, "OUTLINE belt 0,0 3000,0 3000,50 0,50")
  _ = say(edit state, 0s, "START")
  state
}

test "the knife takes 100 ms to plunge, and then cuts 500 mm a second" {
  var state = cutting_a_belt()
  expect say(edit state, 99ms, "STATUS").contains("head=0,0 knife=up")
  expect say(edit state, 1_100ms, "STATUS").contains("head=500,0 knife=down")
}

test "a lost vacuum stops the knife partway along, and it goes on from there" {
  var state = cutting_a_belt()
  _ = say(edit state, 1_100ms, "VACUUM OFF")
  expect say(edit state, 1h, "STATUS")
    == "OK state=no_vacuum freed=0/1 cuts=0/6 window=1/2 head=500,0 knife=up lifts=1 vacuum=off blade=90%"
  _ = say(edit state, 2h, "VACUUM ON")
  expect say(edit state, 2h + 1_100ms, "STATUS").contains("head=1000,0 knife=down")
}

test "a dull blade stops the table until it's changed" {
  var state = cutting_a_belt()
  expect say(edit state, 1h, "STATUS")
    == "OK state=dull_blade freed=0/1 cuts=3/6 window=2/2 head=2950,0 knife=up lifts=4 vacuum=on blade=0%"
  _ = say(edit state, 2h, "BLADE")
  expect say(edit state, 2h + 150ms, "STATUS").contains("head=2975,0 knife=down")
  expect say(edit state, 3h, "STATUS").starts_with("OK state=finished")
}

test "the vacuum and the blade stay as they were for the next job" {
  var state = cutting_a_belt()
  for line in ["VACUUM OFF", "CLEAR", "OUTLINE a 0,0 9,0 9,9", "START"] {
    expect say(edit state, 1_100ms, line) == "OK"
  }

  expect say(edit state, 1h, "STATUS")
    == "OK state=no_vacuum freed=0/1 cuts=0/3 window=1/1 head=0,0 knife=up lifts=0 vacuum=off blade=90%"
}

test "clearing in the middle of a stroke lifts the knife, and leaves no trace on the next job" {
  var state = cutting_a_belt()
  now = 17_050ms
  expect say(edit state, now, "STATUS").contains("window=2/2 head=2100,0 knife=down")
  _ = say(edit state, now, "CLEAR")
  expect say(edit state, now, "STATUS")
    == "OK state=loading freed=0/0 cuts=0/0 window=1/1 head=0,0 knife=up lifts=0 vacuum=on blade=17%"
  for line in ["OUTLINE a 0,0 90,0 90,90", "START"] { expect say(edit state, now, line) == "OK" }
  expect say(edit state, now + 99ms, "STATUS").contains("head=0,0 knife=up")
  expect path_data(say(edit state, now + 110ms, "DRAWING"), "outlines") == "M0,0L5,0"
}

test "polling doesn't change how far the table gets after START" (
  sketches: [Sketch; 2],
  bed: SmallBed,
  pauses: List<Pause>,
) {
  expect_polling_to_change_nothing(job_of_long_pieces(sketches, bed), :plain, pauses)
}

test "polling doesn't change how far the table gets after START WHOLE" (
  sketches: [Squeezed; 3],
  bed: SmallBed,
  pauses: List<Pause>,
) {
  expect_polling_to_change_nothing(job_of_any_lengths(sketches, bed), :whole, pauses)
}

fn expect_polling_to_change_nothing(take job: Job, mode: Mode, pauses: [Pause]) {
  var quiet = State(Setup { width: 100, bed: job.bed, blade_life: 50, speed: 1 }, dawn)
  quiet.job = job
  _ = quiet.handle(:start(mode), dawn) catch _ { return }
  var polled = copy quiet, now = dawn
  for pause in pauses {
    now += pause * 1us
    _ = polled.handle(:status, now)
  }

  for line in ["STATUS", "DRAWING"] {
    expect say(edit polled, now - dawn, line) == say(edit quiet, now - dawn, line)
  }
}
