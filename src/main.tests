// These tests run the real main on a simulated network and clock.
import net
import tasks
import server/scenarios { checkpoint, send_sigterm, wait, write_bytes }
import ./svg_reader { attributes, path_data }

fn with_server(scenario: fn()) { with_options([], scenario) }

fn with_options(options: List<Text>, scenario: fn()) {
  scenarios.run(main, settings: options + ["--listen", "127.0.0.1:8090"], scenario)
}

// Sends lines on the named connection, which stays open, and returns the replies.
fn send(connection: Str, lines: Str) -> Text {
  write_bytes(connection, "{lines}\n", 1s).bytes().utf8_lossy().trim()
}

test "callers share the table" with scenarios {
  with_server(() => {
    expect send("a", "# A cuff\n\nOUTLINE cuff 0,0 200,0 200,80 0,80 0,0") == "OK"
    expect send("b", "STATUS")
      == "OK state=loading freed=0/1 cuts=0/4 window=1/1 head=0,0 knife=up lifts=0 vacuum=on blade=100%"
  })
}

test "a refused outline isn't kept, and the connection stays open" with scenarios {
  with_server(() => {
    expect send("a", "OUTLINE a 0,0 9,0 9,1600.01")
      == "ERR off_cloth 9,1600.01 is off the cloth, which is 1600 wide"
    expect send("a", "OUTLINE a 0,0 9,0 9,0 0,0")
      == "ERR outline an outline needs three different points"
    expect send("a", "OUTLINE") == "ERR syntax write OUTLINE name x,y x,y x,y ..."
    expect send("a", "OUTLINE a 0,0 9,0 9,1600") == "OK"
  })
}

test "marks go on the piece that they name" with scenarios {
  with_server(() => {
    expect send("a", "OUTLINE a 0,0 90,0 90,90\nOUTLINE b 100,0 190,0 190,90") == "OK\nOK"
    expect send("a", "DRILL b 180,10\nNOTCH b 150,0 150,5") == "OK\nOK"
    expect send("a", "DRILL a 180,10") == "ERR mark 180,10 isn't inside a"
    expect send("a", "NOTCH c 150,0 150,5") == "ERR missing there's no piece named c"
  })
}

test "a name may have 64 characters, and capitals make it another name" with scenarios {
  with_server(() => {
    expect send("a", "OUTLINE {"n".repeat(64)} 0,0 9,0 9,9") == "OK"
    expect send("a", "OUTLINE {"n".repeat(65)} 10,0 19,0 19,9")
      == "ERR syntax a name is up to 64 letters, digits and - _ ."
    expect send("a", "OUTLINE A-z_0.9 20,0 29,0 29,9\nOUTLINE a-z_0.9 30,0 39,0 39,9") == "OK\nOK"
  })
}

test "a line with two faults is always refused for the same one" with scenarios {
  with_server(() => {
    expect send("a", "OUTLINE a 0,0 100,0 100,100 0,100") == "OK"
    expect send("a", "OUTLINE a 0,0 9,9 9,0 0,9").starts_with("ERR outline ")
    expect send("a", "OUTLINE a 0,0 9,0 9,1700").starts_with("ERR exists ")
    expect send("a", "OUTLINE b 0,0 9,0 9,1700").starts_with("ERR off_cloth ")
    expect send("a", "NOTCH a 50,50 200,200") == "ERR mark 50,50 isn't on the outline of a"
    expect send("a", "START") == "OK"
    expect send("a", "DRILL z 5,5").starts_with("ERR started ")
    expect send("a", "DRILL a 5").starts_with("ERR syntax ")
  })
}

test "a line that isn't a command closes the connection" with scenarios {
  with_server(() => {
    reply = write_bytes("a", "HELO\nOUTLINE a 0,0 9,0 9,9\n", 1s)
    expect reply.bytes() == "ERR unknown that isn't a command\n"
    expect reply.is_closed()
    expect send("b", "STATUS").contains("freed=0/0")
  })
}

test "a line that's too long closes the connection" with scenarios {
  with_server(() => {
    reply = write_bytes("a", "OUTLINE a{" 1,1".repeat(17_000)}\n", 1s)
    expect reply.bytes() == "ERR too_big a line may have 65536 bytes\n"
    expect reply.is_closed()
  })
}

test "of callers who send the same name at once, only one gets it" with scenarios {
  with_server(() => {
    replies = simulate(only: [], () => tasks.map_index(3, i => {
      send("caller-{i}", "OUTLINE cuff {i}0,0 {i}9,0 {i}9,9")
    }))

    taken = "ERR exists there's already a piece named cuff"
    expect replies.sorted() == [taken, taken, "OK"]
  })
}

const belt = "OUTLINE belt 0,0 3000,0 3000,50 0,50\nDRILL belt 2900,25"

test "a caller polls a job from start to finish, and then clears it" with scenarios {
  with_server(() => {
    expect send("a", "START") == "ERR empty there's nothing to cut"
    _ = send("a", belt)
    wait(1m)  // The time before START doesn't count.
    expect send("a", "START") == "OK"
    wait(10s)  // By now the cloth is advancing.
    expect send("a", "STATUS")
      == "OK state=cutting freed=0/1 cuts=3/7 window=1/2 head=0,0 knife=up lifts=3 vacuum=on blade=100%"
    wait(1m)
    expect send("a", "STATUS")
      == "OK state=finished freed=1/1 cuts=7/7 window=2/2 head=2000,50 knife=up lifts=6 vacuum=on blade=99%"
    expect send("a", "CLEAR\nSTATUS")
      == "OK\nOK state=loading freed=0/0 cuts=0/0 window=1/1 head=0,0 knife=up lifts=0 vacuum=on blade=99%"
  })
}

test "a job can't be changed once it's started" with scenarios {
  with_server(() => {
    _ = send("a", "{belt}\nSTART")
    for line in [
      "OUTLINE b 0,90 9,90 9,99",
      "DRILL belt 5,5",
      "NOTCH belt 5,0 5,5",
      "START",
      "START WHOLE",
    ] {
      expect send("a", line) == "ERR started the job has been started, so CLEAR it first"
    }
  })
}

test "refusals change neither the job nor how far the table gets" with scenarios {
  with_server(() => {
    _ = send("a", belt)
    loaded = send("a", "STATUS\nDRAWING")
    for line in ["OUTLINE b 5,5 9,5 9,9", "DRILL belt 5,50", "NOTCH belt 5,0 5,60"] {
      expect send("a", line).starts_with("ERR")
    }

    expect send("a", "STATUS\nDRAWING") == loaded
    _ = send("a", "START")
    for _ in 0..10 {
      wait(900ms)
      expect send("a", "START").starts_with("ERR started")
    }

    expect send("a", "STATUS").starts_with("OK state=cutting freed=0/1 cuts=3/7 window=1/2")
  })
}

test "the options set the bed's length and the speed" with scenarios {
  with_options(["--bed", "500", "--speed", "1000"], () => {
    _ = send("a", "{belt}\nSTART")
    expect send("a", "STATUS").starts_with("OK state=finished freed=1/1 cuts=15/15 window=6/6")
  })
}

test "the cloth's width sets what's accepted, where the far side is, and the drawing's size"
    with scenarios {
  with_options(["--width", "500", "--bed", "1000"], () => {
    expect send("a", "OUTLINE a 100,300 400,300 400,500.01")
      == "ERR off_cloth 400,500.01 is off the cloth, which is 500 wide"
    load(["OUTLINE a 100,500 100,300 400,300 400,500", "NOTCH a 400,400 390,400 AFTER", "START"])
    while send("a", "STATUS").contains("cuts=0/5") { wait(10ms) }
    expect path_data(drawing(), "notches") == "M400,400L390,400"
      and path_data(drawing(), "outlines") == ""

    wait(1m)
    expect send("a", "STATUS").starts_with("OK state=finished freed=1/1 cuts=5/5 ")
    svg = drawing()
    expect svg.contains(`viewBox="-60 -60 1120 620"`)
    expect svg.contains("translate(0 500) scale(1 -1)")
    expect svg.contains(`<text x="250" y="100" dy="11">a</text>`)
  })
}

test "a blade that's used up by a window's last stroke keeps the cloth from advancing"
    with scenarios {
  with_options(["--blade", "1"], () => {
    load(["OUTLINE a 1600,100 2100,100 2100,300 1600,300", "DRILL a 2050,200"])
    expect finish("START")
      == "OK state=dull_blade freed=0/1 cuts=3/7 window=1/2 head=1600,100 knife=up lifts=3 vacuum=on blade=0%"
    status = finish("BLADE")
    expect status.starts_with("OK state=finished freed=1/1 cuts=7/7 ")
    expect status.ends_with(" blade=60%")
  })
}

test "a job may finish as its blade is used up, and the next job then can't even drill"
    with scenarios {
  with_options(["--blade", "1"], () => {
    load(["OUTLINE a 100,100 400,100 400,300 100,300"])
    status = finish("START")
    expect status.starts_with("OK state=finished ") and status.ends_with(" blade=0%")

    load(["OUTLINE a 100,100 400,100 400,300", "DRILL a 390,110"])
    expect finish("START")
      .starts_with("OK state=dull_blade freed=0/1 cuts=0/4 window=1/1 head=0,0 ")
    expect path_data(drawing(), "holes") == ""
  })
}

test "one caller can stop the table while another changes its blade" with scenarios {
  with_options(["--blade", "5"], () => {
    _ = send("a", "{belt}\nSTART")
    wait(1m)
    expect send("a", "STATUS").starts_with("OK state=dull_blade freed=0/1 cuts=4/7 window=2/2")
    lines = ["VACUUM OFF", "BLADE", "STATUS"]
    _ = simulate(only: [], () => tasks.map_index(3, i => send("caller-{i}", lines[i])))
    wait(1m)
    expect send("a", "STATUS").starts_with("OK state=no_vacuum freed=0/1 cuts=4/7")
    expect send("a", "VACUUM ON") == "OK"
    wait(1m)

    // The belt's 6.1 m took one blade, and 1.1 m of the next.
    expect send("a", "STATUS")
      == "OK state=finished freed=1/1 cuts=7/7 window=2/2 head=2000,50 knife=up lifts=7 vacuum=on blade=78%"
  })
}

test "a mark that races with START is either made or refused" with scenarios {
  with_server(() => {
    _ = send("a", belt)
    lines = ["START", "DRILL belt 10,10", "START"]
    replies = simulate(only: [], () => tasks.map_index(3, i => send("caller-{i}", lines[i])))
    expect (replies[0] == "OK") != (replies[2] == "OK")
    wait(1m)
    cuts = if replies[1] == "OK" { "8/8" } else { "7/7" }
    expect send("a", "STATUS").starts_with("OK state=finished freed=1/1 cuts={cuts}")
  })
}

test "a drawing that races with CLEAR, in the middle of a stroke, is of one roll or the other"
    with scenarios {
  with_server(() => {
    _ = send("a", "{belt}\nSTART")
    wait(1s)
    lines = ["DRAWING", "CLEAR", "VACUUM OFF"]
    replies = simulate(only: [], () => tasks.map_index(3, i => send("caller-{i}", lines[i])))
    expect replies[1] == "OK" and replies[2] == "OK" and replies[0].ends_with("</svg>")
    expect replies[0].contains("<polygon") == path_data(replies[0], "outlines").starts_with("M0,0L")
    expect send("a", "STATUS").starts_with(
      "OK state=loading freed=0/0 cuts=0/0 window=1/1 head=0,0 knife=up lifts=0 vacuum=off"
    )
  })
}

test "a silent caller is dropped after ten minutes, and the table carries on" with scenarios {
  with_server(() => {
    _ = send("a", "{belt}\nSTART")
    expect send("b", "STATUS").starts_with("OK")
    wait(9m + 50s)
    expect send("b", "STATUS").starts_with("OK")
    wait(20s)
    expect write_bytes("a", "STATUS\n", 1s).is_closed()
    expect send("b", "STATUS").starts_with("OK state=finished")
  })
}

test "a drawing is sent after its size, and shows what has been cut by then" with scenarios {
  with_server(() => {
    _ = send("a", "{belt}\nSTART")
    wait(10s)
    (first_line, rest) = send("b", "DRAWING\nCLEAR").cut('\n')
    size = first_line.trim_prefix("OK ").to_int() else panic("there's no size")
    body = rest else panic("there's no drawing")
    expect body.starts_with("<svg") and body[..size].ends_with("</svg>\n")
    expect path_data(body, "outlines") == "M0,0L2000,0M2000,50L0,50M0,50L0,0"
    expect body[size..] == "OK"
  })
}

test "a shutdown doesn't wait for an idle caller" with scenarios {
  with_server(() => {
    expect send("a", "STATUS").starts_with("OK")
    since = checkpoint()
    send_sigterm()
    expect since.exit_codes() == [0]
    expect checkpoint().at - since.at < 1000
  })
}

// ## Unfinished lines

const square = "OUTLINE a 0,0 100,0 100,100 0,100\n"
const unfinished = "ERR syntax the line has no newline at its end, so it wasn't run\n"

// Sends bytes on a new connection, and closes its sending side. Returns all that the server says
// before it closes the connection.
fn send_and_hang_up(bytes: [u8]) -> Text {
  socket = open_and_write(bytes)
  Net.shutdown(socket)
  read_to_end(socket)
}

fn open_and_write(bytes: [u8]) -> net.Conn {
  :ok(socket) = Net.connect("127.0.0.1", 8090) else panic("the server is listening")
  expect Net.write(socket, bytes) is :sent
  socket
}

fn read_to_end(socket: net.Conn) -> Text {
  var replies = List<u8>()
  loop {
    outcome = Net.read(socket, edit replies, 4_096)
    if outcome is :closed { return replies.utf8_lossy() }
    expect outcome is :ok(_)
  }
}

test "a last line with no newline isn't run, and its caller is told" with scenarios {
  with_server(() => {
    expect send_and_hang_up("{square}DRILL a 50,50") == "OK\n{unfinished}"
    expect send("b", "STATUS").contains("cuts=0/4")
  })
}

test "a START with no newline doesn't start the table" with scenarios {
  with_server(() => {
    expect send_and_hang_up("{square}DRILL a 50,50\nSTART") == "OK\nOK\n{unfinished}"
    expect send("b", "STATUS").starts_with("OK state=loading freed=0/1 cuts=0/5")
  })
}

test "a last line that's blank or a comment gets no reply" with scenarios {
  with_server(() => {
    expect send_and_hang_up(square + each("# the end", "   ", "")) == "OK\n"
  })
}

test "a carriage return doesn't end a line" with scenarios {
  with_server(() => {
    expect send_and_hang_up("{square}STATUS\r") == "OK\n{unfinished}"
  })
}

test "a line may arrive in parts" with scenarios {
  with_server(() => {
    expect write_bytes("a", "STA", 1s).bytes().is_empty()
    expect send("a", "TUS") == send("b", "STATUS")
  })
}

test "the server gives up on a line after 30 seconds, and says so" with scenarios {
  with_server(() => {
    expect write_bytes("a", "{square}DRILL a 5", 1s).bytes() == "OK\n"
    expect write_bytes("a", "0,", 20s).bytes().is_empty()
    expect write_bytes("a", "50", 9s).bytes().is_empty()
    reply = write_bytes("a", "", 2s)
    expect reply.bytes() == unfinished and reply.is_closed()
    expect send("b", "STATUS").contains("cuts=0/4")
  })
}

// The ways that a connection can end while its caller is still listening.
type Ending = hang_up | silence | shutdown

fn replies_until(ending: Ending, bytes: [u8]) -> Text {
  if ending is :hang_up { return send_and_hang_up(bytes) }
  socket = open_and_write(bytes)
  wait(1s)
  if ending is :shutdown { send_sigterm() }
  read_to_end(socket)
}

type Line = status | outline | malformed | comment | blank

fn Line.written(self, number: Int) -> Text {
  match self {
    :status => "STATUS"
    :outline => "OUTLINE p{number} {number}0,0 {number}9,0 {number}9,90"
    :malformed => " DRILL é"
    :comment => "\t# é START"
    :blank => "  "
  }
}

test "wherever a file is cut short, its whole lines are run, and its caller is told of the rest" (
  lines: [Line; 4],
  is_crlf: Bool,
  size: u8,
  ending: Ending,
) with scenarios {
  newline = if is_crlf { "\r\n" } else { "\n" }
  file = List.filled_by(lines.size, i => lines[i].written(i) + newline).join("")
  sent = file.bytes[..size % (file.size + 1)]
  whole = sent[..(sent.find_last('\n') else -1) + 1]
  is_lost =
    sent[whole.size..].first_where(byte => not byte.is_space()) is some(first) and first != '#'

  with_server(() => {
    replies = send_and_hang_up(whole)
    status = send("b", "STATUS")
    _ = send("b", "CLEAR")
    expect replies_until(ending, sent) == replies + if is_lost { unfinished } else { "" }
    if ending is not :shutdown { expect send("c", "STATUS") == status }
  })
}

test "an unfinished line gets one reply, whatever it holds, and however long it is" with scenarios {
  too_big = "ERR too_big a line may have 65536 bytes\n"
  longest = "x".repeat(65_536)
  (line, reply) = each<(List<u8>, Text)>(
    ([0xff, 0], unfinished),
    (concat(["HELO"]), unfinished),
    (concat([longest]), unfinished),
    (concat([longest, "\r"]), unfinished),
    (concat([longest, "x"]), too_big),
    (concat([longest, "x\r"]), too_big),
    (concat([longest, "\r\r"]), too_big),
    (concat(["#", longest]), too_big),
    (concat(["#", longest, "x"]), too_big),
  )
  ending = each(Ending.all)
  with_server(() => {
    expect replies_until(ending, concat([square, line])) == "OK\n{reply}"
  })
}

test "a browser's request still gets no reply" with scenarios {
  with_server(() => {
    expect send_and_hang_up("POST / HTTP/1.1\r\nHost: a\r\n\r\n{square}START") == ""
    expect send("b", "STATUS").contains("freed=0/0")
  })
}

// ## Sending the same thing again

test "a hole is refused where its piece already has one, however the point is written"
    with scenarios {
  with_server(() => {
    expect send("a", "{square}DRILL a 50,50") == "OK\nOK"
    expect send("a", "DRILL a 50.00,50.0") == "ERR mark a already has a hole at 50,50"
    expect send("a", "DRILL a 50.01,50") == "OK"
    expect send("a", "STATUS").contains("cuts=0/6")
    expect send("a", "START") == "OK"
    expect send("a", "DRILL a 50,50").starts_with("ERR started")
    wait(1m)
    expect path_data(drawing(), "holes") == "M50,50h0M50.01,50h0"
  })
}

test "a hole may lie on a notch, and be sent again for the next job" with scenarios {
  with_server(() => {
    expect send("a", "{square}NOTCH a 50,0 50,5\nDRILL a 50,5") == "OK\nOK\nOK"
    expect send("a", "CLEAR\n{square}DRILL a 50,5") == "OK\nOK\nOK"
  })
}

test "of callers who send the same hole at once, only one gets it" with scenarios {
  with_server(() => {
    _ = send("a", square)
    replies = simulate(only: [], () => tasks.map_index(3, i => send("caller-{i}", "DRILL a 5,5")))
    taken = "ERR mark a already has a hole at 5,5"
    expect replies.sorted() == [taken, taken, "OK"]
  })
}

// ## Windows

fn box(name: Str, left: Str, right: Str, y: Int = 0) -> Text {
  "OUTLINE {name} {left},{y} {right},{y} {right},{y + 100} {left},{y + 100}"
}

// Sends the lines of a new job, which all have to be accepted.
fn load(lines: [Text]) {
  for line in ["CLEAR"] + lines { expect send("a", line) == "OK" }
}

test "WINDOWS lists the windows, and the pieces with cuts in more than one" with scenarios {
  with_server(() => {
    expect send("a", "WINDOWS") == "ERR empty there's nothing to cut"
    load([box("z", "4000", "4500"), box("inside", "100", "2000"), box("a", "1900", "2000.01", 200)])
    expect send("a", "WINDOWS") == "OK at=0,2000,4000 split=z,a"

    // Only its tip is on the line, so it has no cut in the first window.
    load(["OUTLINE a 2000,50 2500,0 2500,100"])
    expect send("a", "WINDOWS") == "OK at=0,2000 split="
  })
}

test "WINDOWS changes nothing, and says the same during and after cutting" with scenarios {
  with_server(() => {
    _ = send("a", belt)
    loaded = send("a", "STATUS\nDRAWING")
    answer = "OK at=0,2000 split=belt"
    expect send("b", "WINDOWS") == answer
    expect send("a", "STATUS\nDRAWING") == loaded
    expect send("a", "START\nWINDOWS") == "OK\n{answer}"
    wait(1m)
    expect send("a", "WINDOWS\nSTATUS").starts_with("{answer}\nOK state=finished")
  })
}

// ## Keeping pieces whole

const gown: Str = embed "../examples/gown.cut"

// Starts the job, and returns its status when it has had time to finish.
fn finish(start: Str) -> Text {
  expect send("a", start) == "OK"
  wait(5m)
  send("a", "STATUS")
}

fn drawing() -> Text { send("a", "DRAWING") }

fn window_ends() -> List<Text> { attributes(drawing(), `<line class="window"`, "x1") }

test "START WHOLE cuts a piece in one window, and nothing of it outlasts CLEAR" with scenarios {
  with_server(() => {
    job = [box("a", "1500", "2500"), "DRILL a 1600,50", "NOTCH a 2400,0 2400,5"]
    answers = "OK at=0,2000 split=a\nOK at=0,1500 split="
    load(job)
    expect send("a", "WINDOWS\nWINDOWS WHOLE") == answers
    expect send("a", "STATUS").contains("cuts=0/8")
    expect window_ends() == ["2000", "4000"]
    expect finish("START WHOLE")
      .starts_with("OK state=finished freed=1/1 cuts=6/6 window=2/2 head=1500,0 knife=up lifts=5 ")

    expect window_ends() == ["2000", "3500"]
    expect attributes(drawing(), `<rect class="cloth"`, "width") == ["3500"]
    expect drawing().contains(`<text x="2750" y="-16">2</text>`)
    expect send("a", "WINDOWS\nWINDOWS WHOLE") == answers
    for line in ["START", "START WHOLE"] { expect send("a", line).starts_with("ERR started ") }

    load(job)
    expect send("a", "STATUS").contains("cuts=0/8") and window_ends() == ["2000", "4000"]
    status = finish("START")
    expect status.starts_with("OK state=finished freed=1/1 cuts=8/8")
      and status.contains("lifts=7 ")
    expect send("a", "WINDOWS\nWINDOWS WHOLE") == answers
  })
}

test "a piece is short up to the bed's very length, and empty windows count" with scenarios {
  (left, right, request, answer) = each(
    ("0.01", "2000.01", "WINDOWS WHOLE", "OK at=0,0.01 split="),
    ("0.01", "2000.02", "WINDOWS WHOLE", "OK at=0,2000 split=a"),
    ("5000", "5500", "WINDOWS WHOLE", "OK at=0,2000,4000 split="),
    ("2000", "2500", "WINDOWS WHOLE", "OK at=0,2000 split="),
    ("2000", "2500", "WINDOWS", "OK at=0,2000 split=a"),
  )
  with_server(() => {
    load([box("a", left, right)])
    expect send("b", request) == answer
  })
}

test "each short piece is cut in the first window that holds it" with scenarios {
  with_server(() => {
    load([
      box("a", "1900", "3600"),
      box("b", "1500", "2100", 200),
      box("c", "100", "400", 400),
      box("d", "2200", "2400", 400),
    ])
    expect send("a", "WINDOWS") == "OK at=0,2000 split=a,b"
    expect send("a", "WINDOWS WHOLE") == "OK at=0,1500,1900 split="
    expect send("a", "START WHOLE") == "OK"
    var freed = List<Text>()
    for _ in 0..400 {
      wait(100ms)
      window = send("a", "STATUS").words().list()[4]
      for i, class in attributes(drawing(), "<polygon", "class") {
        name = ["a", "b", "c", "d"][i]
        if class == "freed" and not freed.any(seen => seen.starts_with(name)) {
          freed.push("{name} {window}")
        }
      }
    }

    expect freed == ["c window=1/3", "b window=2/3", "d window=2/3", "a window=3/3"]
    expect send("a", "STATUS")
      .starts_with("OK state=finished freed=4/4 cuts=16/16 window=3/3 head=1900,0 ")
  })
}

test "a long piece is cut as far as each window reaches" with scenarios {
  with_server(() => {
    load([
      "OUTLINE long 0,0 5000,0 5000,100 0,600",
      "DRILL long 1800,50",
      "DRILL long 3500,50",
      "DRILL long 3500.01,50",
      box("a", "1500", "2500", 1000),
      "DRILL a 1600,1050",
    ])
    expect send("a", "WINDOWS WHOLE") == "OK at=0,1500,3500 split=long"
    expect send("a", "START WHOLE") == "OK"

    // The first time that the cloth is seen in a window, it has the holes of those before it.
    for (window, holes) in [(2, "M1800,50h0"), (3, "M1800,50h0M3500,50h0M1600,1050h0")] {
      while not send("a", "STATUS").contains("window={window}/3") { wait(100ms) }
      expect path_data(drawing(), "holes") == holes
    }

    wait(5m)
    expect send("a", "STATUS").starts_with(
      "OK state=finished freed=2/2 cuts=16/16 window=3/3 head=3500,250 knife=up lifts=12 "
    )
    expect path_data(drawing(), "holes") == "M1800,50h0M3500,50h0M1600,1050h0M3500.01,50h0"
    for part in ["M2000,400L0,600", "M3500,250L2000,400", "M5000,100L3500,250"] {
      expect path_data(drawing(), "outlines").contains(part)
    }
  })
}

test "the gown's short pieces are kept whole, however the table is stopped" with scenarios {
  with_server(() => {
    job = gown.lines()
      .filter(line => line.contains(",") and not line.starts_with("#"))
      .map(line => "{line}")
    load(job)
    expect send("a", "WINDOWS") == "OK at=0,2000,4000 split=back,front,sash,cape"
    expect send("a", "WINDOWS WHOLE") == "OK at=0,700,2700,4700 split=back,sash"
    finished = "OK state=finished freed=5/5 cuts=143/143 window=4/4 "
    expect finish("START WHOLE").starts_with(finished)
    undisturbed = drawing()

    // An advance of 2,000 mm takes eight seconds, so some of these stops fall in one.
    load(job)
    expect send("a", "START WHOLE") == "OK"
    for _ in 0..20 {
      wait(2s)
      expect send("b", "VACUUM OFF\nBLADE\nVACUUM ON") == "OK\nOK\nOK"
      expect send("b", "WINDOWS WHOLE") == "OK at=0,700,2700,4700 split=back,sash"
      wait(7s)
    }

    expect send("a", "STATUS").starts_with(finished)
    expect drawing() == undisturbed
  })
}

test "a job that START WHOLE refuses is still loading, and START cuts it" with scenarios {
  with_server(() => {
    load([
      box("a", "500", "2200", 500),
      "OUTLINE b 0,0 2100,0 3100,0.01 3100,100 0,100",
      "DRILL b 2700,0.01",
    ])
    refusal = "ERR mark a mark in b is too close to a cut that's split between windows"
    for line in ["WINDOWS WHOLE", "START WHOLE"] { expect send("a", line) == refusal }
    expect send("a", "STATUS").starts_with("OK state=loading freed=0/2 cuts=0/14 ")
    expect finish("START").starts_with("OK state=finished freed=2/2 cuts=14/14 ")
    expect send("a", "WINDOWS WHOLE") == refusal
    expect send("a", "START WHOLE").starts_with("ERR started ")
  })
}

test "an empty job and a stray word are refused, and the connection stays open" with scenarios {
  with_server(() => {
    for line in ["WINDOWS WHOLE", "WINDOWS", "START WHOLE"] {
      expect send("a", line) == "ERR empty there's nothing to cut"
    }

    for line in ["START whole", "START WHOLE NOW"] {
      expect send("a", line) == "ERR syntax write START or START WHOLE"
    }

    expect send("a", "WINDOWS 2") == "ERR syntax write WINDOWS or WINDOWS WHOLE"
    expect send("a", "STATUS").starts_with("OK state=loading")
  })
}

test "of callers who start a job both ways at once, the winner's windows are cut" with scenarios {
  with_server(() => {
    load([box("a", "1500", "2500")])
    lines = ["START", "START WHOLE", "WINDOWS WHOLE"]
    replies = simulate(only: [], () => tasks.map_index(3, i => send("caller-{i}", lines[i])))
    expect (replies[0] == "OK") != (replies[1] == "OK")
    expect replies[2] == "OK at=0,1500 split="
    wait(1m)
    (cuts, end) = if replies[0] == "OK" { ("6/6", "4000") } else { ("4/4", "3500") }
    expect send("a", "STATUS").starts_with("OK state=finished freed=1/1 cuts={cuts}")
    expect window_ends() == ["2000", end]
  })
}

test "a caller who hangs up after WINDOWS WHOLE still gets its reply, in order" with scenarios {
  with_server(() => {
    expect send_and_hang_up("{square}WINDOWS WHOLE\nCLEAR\n") == "OK\nOK at=0 split=\nOK\n"
  })
}

// ## Notches that follow their edges

test "a blade that goes dull on an edge leaves its AFTER notch uncut" with scenarios {
  with_options(["--blade", "1"], () => {
    outline = "OUTLINE a 0,100 1200,100 1200,400 0,400"
    load([outline, "NOTCH a 300,100 300,110 AFTER"])
    expect finish("START")
      .starts_with("OK state=dull_blade freed=0/1 cuts=0/5 window=1/1 head=1000,100 ")
    expect path_data(drawing(), "notches") == ""
    expect finish("BLADE")
      .starts_with("OK state=dull_blade freed=0/1 cuts=3/5 window=1/1 head=710,400 ")
    expect path_data(drawing(), "notches") == "M300,100L300,110"

    load(["BLADE", outline, "NOTCH a 300,100 300,110"])
    expect finish("START")
      .starts_with("OK state=dull_blade freed=0/1 cuts=1/5 window=1/1 head=990,100 ")
  })
}

test "a notch with AFTER is refused as any notch is, and no other word may follow a mark"
    with scenarios {
  with_server(() => {
    load(["OUTLINE a 0,100 600,100 600,400 0,400", "NOTCH a 300,100 300,110 AFTER"])
    usage = "ERR syntax write NOTCH name x,y x,y or NOTCH name x,y x,y AFTER"
    for (line, reply) in [
      ("NOTCH a 300,100 300,110 AFTER", "ERR mark the notch meets another"),
      ("NOTCH a 300,100 300,110", "ERR mark the notch meets another"),
      ("NOTCH a 400,100 400,90 AFTER", "ERR mark 400,90 isn't inside a"),
      ("NOTCH z 400,100 400,110 AFTER", "ERR missing there's no piece named z"),
      ("NOTCH a 400,100 400,110 after", usage[..]),
      ("NOTCH a 400,100 400,110 AFTER AFTER", usage[..]),
      ("DRILL a 100,200 AFTER", "ERR syntax write DRILL name x,y"),
    ] {
      expect send("a", line) == reply
    }

    expect send("a", "STATUS").contains("cuts=0/5")
    expect send("a", "START\nNOTCH a 400,100 400,110 AFTER").starts_with("OK\nERR started ")
  })
}

test "of callers who send one notch with AFTER and without at once, the winner's is cut"
    with scenarios {
  with_server(() => {
    load(["OUTLINE a 0,100 500,100 1000,150 1000,400 0,400"])
    lines = ["NOTCH a 200,100 200,110 AFTER", "NOTCH a 200,100 200,110"]
    replies = simulate(only: [], () => tasks.map_index(2, i => send("caller-{i}", lines[i])))
    expect replies.sorted() == ["ERR mark the notch meets another", "OK"]
    expect finish("START").contains("cuts=6/6")
    expect path_data(drawing(), "plunges").contains("M500,100h0") == (replies[0] == "OK")
  })
}

// ## Hanging up without reading

// test/hang_up.py has the other cases, since the simulated network drops unread input at a reset.
test "lines behind replies that were never read are run once their sender hangs up" with scenarios {
  ending = each("close", "shutdown", "none")
  with_server(() => {
    socket = open_and_write(gown.replace("START", "DRAWING\n".repeat(99) + "START"))
    wait(10s)
    expect send("b", "STATUS").starts_with("OK state=loading freed=0/5 ")
    if ending == "shutdown" { Net.shutdown(socket) }
    if ending == "close" { Net.close(socket.id()) }

    // One who is still connected, and has read nothing for a minute, is dropped.
    wait(2m)
    expect send("b", "STATUS").contains("state=loading") == (ending == "none")
    Net.close(socket)
  })
}

// ## Byte-order marks

const mark = "\u{feff}"

test "one byte-order mark is ignored at the beginning of any line" with scenarios {
  with_server(() => {
    expect send("a", "{mark}# gown\n{mark}\n{mark}OUTLINE a 0,100 600,100 600,400") == "OK"
    reply = write_bytes("a", "{mark}{mark}STATUS\n", 1s)
    expect reply.bytes() == "ERR unknown that isn't a command\n" and reply.is_closed()
  })
}

test "a file gets the same replies with marks as without, even if its last line is unfinished" (
  lines: [(Line, Bool); 4],
  is_finished: Bool,
  ending: Ending,
) with scenarios {
  var plain = "", marked = ""
  for number, (line, has_mark) in lines {
    text = line.written(number) + if is_finished or number < lines.size - 1 { "\n" } else { "" }
    plain += text
    marked += if has_mark { mark + text } else { text }
  }

  with_server(() => {
    replies = send_and_hang_up(plain)
    _ = send("b", "CLEAR")
    expect replies_until(ending, marked) == replies
  })
}

test "a mark counts toward its line's size" with scenarios {
  (size, reply) = each((65_533, "OK\n"), (65_534, "ERR too_big a line may have 65536 bytes\n"))
  with_server(() => {
    expect send_and_hang_up("{mark}{"CLEAR".pad_end(size)}\n") == reply
  })
}
