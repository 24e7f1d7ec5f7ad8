// What a caller of the server does, for tests that run in main.tests' `with_server`.
import server/scenarios { wait, write_bytes }
import ./svg_reader { attributes }

// Sends lines on the named connection, which stays open, and returns the replies.
pub fn send(connection: Str, lines: Str) -> Text {
  write_bytes(connection, "{lines}\n", 1s).bytes().utf8_lossy().trim()
}

// Sends the lines of a new job, which all have to be accepted.
pub fn load(lines: [Text]) {
  for line in ["CLEAR"] + lines { expect send("a", line) == "OK" }
}

// Starts the job, and returns its status when it has had time to finish.
pub fn finish(start: Str) -> Text {
  expect send("a", start) == "OK"
  wait(5m)
  send("a", "STATUS")
}

pub fn drawing() -> Text { send("a", "DRAWING") }

pub fn window_ends() -> List<Text> { attributes(drawing(), `<line class="window"`, "x1") }

// ## Jobs to send

pub const square = "OUTLINE a 0,0 100,0 100,100 0,100\n"
pub const belt = "OUTLINE belt 0,0 3000,0 3000,50 0,50\nDRILL belt 2900,25"
pub const gown: Str = embed "../examples/gown.cut"

pub fn box(name: Str, left: Str, right: Str, y: Int = 0) -> Text {
  "OUTLINE {name} {left},{y} {right},{y} {right},{y + 100} {left},{y + 100}"
}
