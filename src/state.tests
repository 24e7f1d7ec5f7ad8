import ./helpers { job_of, Sketch, SmallBed }
import ./protocol

type Pause = Int where 0 <= it <= 900_000  // microseconds

const dawn = MonotonicTime.distant_past()

// A table that began to cut a belt at dawn.
fn cutting_a_belt() -> State {
  var state = State(Setup { width: 160_000, bed: 200_000, speed: 1 }, dawn)
  _ = say(edit state, 0s, "OUTLINE belt 0,0 3000,0 3000,50 0,50")
  _ = say(edit state, 0s, "START")
  state
}

fn say(edit state: State, since_dawn: Duration, line: Str) -> Text {
  state.handle(protocol.parse(line) else panic("that's a request"), dawn + since_dawn)
}

test "the knife takes 100 ms to plunge, and then cuts 500 mm a second" {
  var state = cutting_a_belt()
  expect say(edit state, 99ms, "STATUS").contains("head=0,0 knife=up")
  expect say(edit state, 1_100ms, "STATUS").contains("head=500,0 knife=down")
}

test "polling doesn't change how far the table gets" (
  sketches: [Sketch; 2],
  bed: SmallBed,
  pauses: List<Pause>,
) {
  var quiet = State(Setup { width: 100, bed, speed: 1 }, dawn)
  quiet.job = job_of(sketches, bed)
  _ = quiet.handle(:start, dawn) catch _ { return }
  var polled = copy quiet, now = dawn
  for pause in pauses {
    now += pause * 1us
    _ = polled.handle(:status, now)
  }

  expect polled.handle(:status, now) == quiet.handle(:status, now)
}
