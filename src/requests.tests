// Gives requests straight to a table, with no server. Its clock starts at dawn.
import ./preview { preview }
import ./protocol
import ./state { Setup, State }

pub const dawn = MonotonicTime.distant_past()

pub fn say(edit state: State, since_dawn: Duration, line: Str) -> Text {
  request = protocol.parse(line) else panic("that's a request")
  match state.handle(request, dawn + since_dawn) {
    :line(text) => text
    :drawing(snapshot) => snapshot.svg()
    :windows(job, mode) => preview(job, mode)
  }
}

// What a caller could see of a job that has been cut.
pub data Run { cuts: List<Text>, status: Text, drawing: Text }

pub fn loaded_with(lines: [Str]) -> State {
  var state = State(Setup { width: 160_000, bed: 200_000, blade_life: 50_000_000, speed: 1 }, dawn)
  for line in lines { expect say(edit state, 0s, line) == "OK" }
  state
}

// Each cut is written after its window's number.
pub fn run(lines: [Str]) -> Run {
  var state = loaded_with(lines), cuts = List<Text>()
  :drawing(table) = state.handle(:drawing, dawn) else panic("that's the reply to DRAWING")
  var machine = copy table.machine
  while machine.next_cut() is some(cut) {
    _ = machine.step(1h)
    if machine.done > cuts.size { cuts.push("{machine.window + 1}: {cut.path().in_mm()}") }
  }

  Run { cuts, status: say(edit state, 1h, "STATUS"), drawing: say(edit state, 1h, "DRAWING") }
}
