import ./preview { preview }
import ./protocol
import ./sketches { job_of_any_lengths, job_of_long_pieces, Sketch, SmallBed, Squeezed }
import ./svg_reader { path_data }

type Pause = Int where 0 <= it <= 900_000  // microseconds

const dawn = MonotonicTime.distant_past()

// A table that began to cut a belt at dawn.
fn cutting_a_belt() -> State {
  var state = State(Setup { width: 160_000, bed: 200_000, blade_life: 500_000, speed: 1 }, dawn)
  _ = say(edit state, 0s, "OUTLINE belt 0,0 3000,0 3000,50 0,50")
  _ = say(edit state, 0s, "START")
  state
}

fn say(edit state: State, since_dawn: Duration, line: Str) -> Text {
  request = protocol.parse(line) else panic("that's a request")
  match state.handle(request, dawn + since_dawn) {
    :line(text) => text
    :drawing(snapshot) => snapshot.svg()
    :windows(job, mode) => preview(job, mode)
  }
}

test "the knife takes 100 ms to plunge, and then cuts 500 mm a second" {
  var state = cutting_a_belt()
  expect say(edit state, 99ms, "STATUS").contains("head=0,0 knife=up")
  expect say(edit state, 1_100ms, "STATUS").contains("head=500,0 knife=down")
}

test "a lost vacuum stops the knife partway along, and it goes on from there" {
  var state = cutting_a_belt()
  _ = say(edit state, 1_100ms, "VACUUM OFF")
  expect say(edit state, 1h, "STATUS")
    == "OK state=no_vacuum freed=0/1 cuts=0/6 window=1/2 head=500,0 knife=up lifts=1 vacuum=off blade=90%"
  _ = say(edit state, 2h, "VACUUM ON")
  expect say(edit state, 2h + 1_100ms, "STATUS").contains("head=1000,0 knife=down")
}

test "a dull blade stops the table until it's changed" {
  var state = cutting_a_belt()
  expect say(edit state, 1h, "STATUS")
    == "OK state=dull_blade freed=0/1 cuts=3/6 window=2/2 head=2950,0 knife=up lifts=4 vacuum=on blade=0%"
  _ = say(edit state, 2h, "BLADE")
  expect say(edit state, 2h + 150ms, "STATUS").contains("head=2975,0 knife=down")
  expect say(edit state, 3h, "STATUS").starts_with("OK state=finished")
}

test "the vacuum and the blade stay as they were for the next job" {
  var state = cutting_a_belt()
  for line in ["VACUUM OFF", "CLEAR", "OUTLINE a 0,0 9,0 9,9", "START"] {
    expect say(edit state, 1_100ms, line) == "OK"
  }

  expect say(edit state, 1h, "STATUS")
    == "OK state=no_vacuum freed=0/1 cuts=0/3 window=1/1 head=0,0 knife=up lifts=0 vacuum=off blade=90%"
}

test "clearing in the middle of a stroke lifts the knife, and leaves no trace on the next job" {
  var state = cutting_a_belt()
  now = 17_050ms
  expect say(edit state, now, "STATUS").contains("window=2/2 head=2100,0 knife=down")
  _ = say(edit state, now, "CLEAR")
  expect say(edit state, now, "STATUS")
    == "OK state=loading freed=0/0 cuts=0/0 window=1/1 head=0,0 knife=up lifts=0 vacuum=on blade=17%"
  for line in ["OUTLINE a 0,0 90,0 90,90", "START"] { expect say(edit state, now, line) == "OK" }
  expect say(edit state, now + 99ms, "STATUS").contains("head=0,0 knife=up")
  expect path_data(say(edit state, now + 110ms, "DRAWING"), "outlines") == "M0,0L5,0"
}

test "polling doesn't change how far the table gets" (
  sketches: [Sketch; 2],
  bed: SmallBed,
  pauses: List<Pause>,
) {
  expect_polling_to_change_nothing(job_of_long_pieces(sketches, bed), :plain, pauses)
}

test "nor does it after START WHOLE" (sketches: [Squeezed; 3], bed: SmallBed, pauses: List<Pause>) {
  expect_polling_to_change_nothing(job_of_any_lengths(sketches, bed), :whole, pauses)
}

fn expect_polling_to_change_nothing(take job: Job, mode: Mode, pauses: [Pause]) {
  var quiet = State(Setup { width: 100, bed: job.bed, blade_life: 50, speed: 1 }, dawn)
  quiet.job = job
  _ = quiet.handle(:start(mode), dawn) catch _ { return }
  var polled = copy quiet, now = dawn
  for pause in pauses {
    now += pause * 1us
    _ = polled.handle(:status, now)
  }

  for line in ["STATUS", "DRAWING"] {
    expect say(edit polled, now - dawn, line) == say(edit quiet, now - dawn, line)
  }
}

// ## Notches that follow their edges

// What a caller could see of a job that has been cut.
data Run { cuts: List<Text>, status: Text, drawing: Text }

fn loaded_with(lines: [Str]) -> State {
  var state = State(Setup { width: 160_000, bed: 200_000, blade_life: 50_000_000, speed: 1 }, dawn)
  for line in lines { expect say(edit state, 0s, line) == "OK" }
  state
}

// Each cut is written after its window's number.
fn run(lines: [Str]) -> Run {
  var state = loaded_with(lines), cuts = List<Text>()
  while state.machine.next_cut() is some(cut) {
    _ = state.machine.step(1h)
    if state.machine.done > cuts.size {
      cuts.push("{state.machine.window + 1}: {cut.path().in_mm()}")
    }
  }

  Run { cuts, status: say(edit state, 1h, "STATUS"), drawing: say(edit state, 1h, "DRAWING") }
}

test "notches with AFTER follow their edge in the order sent, and other marks still come first" {
  seen = run([
    "OUTLINE a 0,100 600,100 600,400 0,400",
    "NOTCH a 400,100 400,110 AFTER",
    "NOTCH a 300,400 300,390",
    "NOTCH a 200,100 200,110 AFTER",
    "OUTLINE b 700,100 900,100 900,400",
    "DRILL b 850,200",
    "START",
  ])
  expect seen.cuts == [
    "1: 300,400 to 300,390",
    "1: 850,200 to 850,200",
    "1: 0,100 to 600,100",
    "1: 400,100 to 400,110",
    "1: 200,100 to 200,110",
    "1: 600,100 to 600,400",
    "1: 600,400 to 0,400",
    "1: 0,400 to 0,100",
    "1: 700,100 to 900,100",
    "1: 900,100 to 900,400",
    "1: 900,400 to 700,100",
  ]
  expect seen.status.contains(
    "finished freed=2/2 cuts=11/11 window=1/1 head=700,100 knife=up lifts=10 "
  )
}

test "there's a dot where the knife goes back into the outline, though that corner isn't sharp" {
  outline = "OUTLINE a 0,100 500,100 1000,150 1000,400 0,400"
  along = run([outline, "NOTCH a 200,100 200,110 AFTER", "START"])
  expect along.status.contains("cuts=6/6") and along.status.contains("lifts=6 ")
  expect along.drawing.contains("M500,100h0")

  corner = run([outline, "NOTCH a 500,100 500,110 AFTER", "START"])
  expect corner.cuts[1..3] == ["1: 500,100 to 1000,150", "1: 500,100 to 500,110"]
  expect corner.status.contains("lifts=5 ") and not corner.drawing.contains("M500,100h0")
}

test "a notch with AFTER is split with its edge, or kept whole with it" {
  (outline, notch) =
    ("OUTLINE a 1500,100 2500,100 2500,400 1500,400", "NOTCH a 1990,100 2010,120 AFTER")
  var state = loaded_with([outline, notch])
  expect say(edit state, 0s, "WINDOWS") == "at=0,2000 split=a"
  expect say(edit state, 0s, "WINDOWS WHOLE") == "at=0,1500 split="

  split = run([outline, notch, "START"])
  expect split.cuts[..2] == ["1: 1500,100 to 2000,100", "1: 1990,100 to 2000,110"]
  expect split.cuts[4..6] == ["2: 2000,100 to 2500,100", "2: 2000,110 to 2010,120"]
  expect split.status.contains("cuts=8/8") and split.status.contains("lifts=8 ")

  whole = run([outline, notch, "START WHOLE"])
  expect whole.cuts[1] == "2: 1990,100 to 2010,120"
  expect whole.status.contains("cuts=5/5") and whole.status.contains("lifts=5 ")
}

test "a part of a notch comes first in a window that has none of its edge" {
  seen = run([
    "OUTLINE a 2005,100 2005,400 1500,400 1500,100",
    "NOTCH a 2005,200 1995,200 AFTER",
    "START",
  ])
  expect seen.cuts[0] == "1: 2000,200 to 1995,200"
  expect seen.cuts[4..6] == ["2: 2005,100 to 2005,400", "2: 2005,200 to 2000,200"]
  expect seen.status.contains("cuts=8/8 window=2/2 head=2005,100 knife=up lifts=8 ")
}

test "a notch comes first if its edge leaves the window from the corner that it starts at" {
  seen = run([
    "OUTLINE a 1900,100 2000,100 2100,150 2100,400 1900,400",
    "NOTCH a 2000,100 1990,110 AFTER",
    "START",
  ])
  expect seen.cuts[0] == "1: 2000,100 to 1990,110"
  expect seen.status.contains(
    "finished freed=1/1 cuts=7/7 window=2/2 head=2000,400 knife=up lifts=7 "
  )
}

test "a notch with AFTER on the edge that frees its piece is cut as a plain one" {
  (outline, start) = ("OUTLINE a 0,100 600,100 600,400 0,400", each("START", "START WHOLE"))
  expect run([outline, "NOTCH a 0,200 10,200 AFTER", start])
    == run([outline, "NOTCH a 0,200 10,200", start])
}

// ## Pieces at the cloth's edge

test "a notch comes first if its edge would part the piece from the roll's corner" {
  seen = run([
    "OUTLINE a 0,0 600,0 600,400 0,400",
    "NOTCH a 300,400 300,390 AFTER",
    "NOTCH a 600,200 590,200 AFTER",
    each("START", "START WHOLE"),
  ])
  expect seen.cuts == [
    "1: 300,400 to 300,390",
    "1: 0,0 to 600,0",
    "1: 600,0 to 600,400",
    "1: 600,200 to 590,200",
    "1: 600,400 to 0,400",
    "1: 0,400 to 0,0",
  ]
  expect seen.status.contains("finished freed=1/1 cuts=6/6 ")
}

test "neither side of the cloth holds a piece, nor does a scrap, but a millimetre of cloth does" {
  (outline, start, tip, position) = each(
    ("100,0 100,300 600,300 600,0", "600,150", "590,150", 0),
    ("100,1600 100,1300 600,1300 600,1600", "600,1450", "590,1450", 0),
    ("100,0 600,0 600,400 0,400 0,100", "300,400", "300,390", 0),
    ("100,1 100,300 600,300 600,1", "600,150", "590,150", 3),
  )
  seen = run(["OUTLINE a {outline}", "NOTCH a {start} {tip} AFTER", "START"])
  expect seen.cuts[position] == "1: {start} to {tip}"
}

test "a piece at the cloth's side is held until its last window" {
  job = [
    "OUTLINE a 2500,0 2500,300 1500,300 1500,0",
    "NOTCH a 2200,300 2200,290 AFTER",
    "NOTCH a 1800,300 1800,290 AFTER",
  ]
  split = run(job + ["START"]).cuts
  expect split.size == 8
  expect split[..2] == ["1: 2000,300 to 1500,300", "1: 1800,300 to 1800,290"]
  expect split[3..5] == ["1: 1500,0 to 2000,0", "2: 2200,300 to 2200,290"]

  whole = run(job + ["START WHOLE"]).cuts
  expect whole.size == 6
  expect whole[2..4] == ["2: 2200,300 to 2200,290", "2: 1800,300 to 1800,290"]
}

test "a notch comes first if another piece's cuts would part its piece's bay from the roll" {
  u = "OUTLINE u 100,0 200,0 200,300 500,300 500,0 600,0 600,400 100,400"
  (b, notch) = ("OUTLINE b 250,50 450,50 450,250 250,250", "NOTCH b 350,50 350,60 AFTER")
  seen = run([u, b, notch, "START"])
  expect seen.cuts.size == 13 and seen.cuts[0] == "1: 350,50 to 350,60"
  expect seen == run([u, b, "NOTCH b 350,50 350,60", "START"])
  expect run([b, u, notch, "START"]).cuts[1] == "1: 350,50 to 350,60"
}

// ## Notches at a window's end

test "a notch may go in through the very point where its edge is split" {
  (outline, notch, cuts) = each(
    ("1650,100 2450,110 2450,900 1650,900", "2000,104 2000,114", 7),
    ("1650,100 2450,110 2450,900 1650,900", "2000,104 2000,114 AFTER", 7),
    ("2597,901 1897,990 1685,747 2173,480", "2000,977 2007,970", 8),
  )
  expect run(["OUTLINE a {outline}", "NOTCH a {notch}", "START"]).status
    .contains("finished freed=1/1 cuts={cuts}/{cuts} ")
}

test "a notch at the end of one of START WHOLE's windows doesn't keep the job from being cut" {
  job = [
    "OUTLINE a 100,100 3300,130 3300,900 100,900",
    "NOTCH a 2700,124 2700,134",
    "OUTLINE b 700,1000 2200,1000 2200,1400",
  ]
  var state = loaded_with(job)
  expect say(edit state, 0s, "WINDOWS WHOLE") == "at=0,700,2700 split=a"
  expect run(job + ["START WHOLE"]).status.contains("finished freed=2/2 cuts=12/12 ")
}
