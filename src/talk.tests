import server/scenarios { checkpoint, send_sigterm, wait, write_bytes }
import ./caller { belt, gown, send, square }
import ./main { with_server }
import ./svg_reader { path_data }

test "a line that isn't a command closes the connection" with scenarios {
  with_server(() => {
    reply = write_bytes("a", "HELO\nOUTLINE a 0,0 9,0 9,9\n", 1s)
    expect reply.bytes() == "ERR unknown that isn't a command\n"
    expect reply.is_closed()
    expect send("b", "STATUS").contains("freed=0/0")
  })
}

test "a line that's too long closes the connection" with scenarios {
  with_server(() => {
    reply = write_bytes("a", "OUTLINE a{" 1,1".repeat(17_000)}\n", 1s)
    expect reply.bytes() == "ERR too_big a line may have 65536 bytes\n"
    expect reply.is_closed()
  })
}

test "a browser's request gets no reply" with scenarios {
  with_server(() => {
    expect send_and_hang_up("POST / HTTP/1.1\r\nHost: a\r\n\r\n{square}START") == ""
    expect send("b", "STATUS").contains("freed=0/0")
  })
}

test "a line may arrive in parts" with scenarios {
  with_server(() => {
    expect write_bytes("a", "STA", 1s).bytes().is_empty()
    expect send("a", "TUS") == send("b", "STATUS")
  })
}

test "a silent caller is dropped after ten minutes, and the table carries on" with scenarios {
  with_server(() => {
    _ = send("a", "{belt}\nSTART")
    expect send("b", "STATUS").starts_with("OK")
    wait(9m + 50s)
    expect send("b", "STATUS").starts_with("OK")
    wait(20s)
    expect write_bytes("a", "STATUS\n", 1s).is_closed()
    expect send("b", "STATUS").starts_with("OK state=finished")
  })
}

test "a shutdown doesn't wait for an idle caller" with scenarios {
  with_server(() => {
    expect send("a", "STATUS").starts_with("OK")
    since = checkpoint()
    send_sigterm()
    expect since.exit_codes() == [0]
    expect checkpoint().at - since.at < 1000
  })
}

test "a drawing is sent after its size, and shows what has been cut by then" with scenarios {
  with_server(() => {
    _ = send("a", "{belt}\nSTART")
    wait(10s)
    (first_line, rest) = send("b", "DRAWING\nCLEAR").cut('\n')
    size = first_line.trim_prefix("OK ").to_int() else panic("there's no size")
    body = rest else panic("there's no drawing")
    expect body.starts_with("<svg") and body[..size].ends_with("</svg>\n")
    expect path_data(body, "outlines") == "M0,0L2000,0M2000,50L0,50M0,50L0,0"
    expect body[size..] == "OK"
  })
}

// ## Unfinished lines

const unfinished = "ERR syntax the line has no newline at its end, so it wasn't run\n"

// Sends bytes on a new connection, and closes its sending side. Returns all that the server says
// before it closes the connection.
fn send_and_hang_up(bytes: [u8]) -> Text {
  socket = open_and_write(bytes)
  Net.shutdown(socket)
  read_to_end(socket)
}

fn open_and_write(bytes: [u8]) -> net.Conn {
  :ok(socket) = Net.connect("127.0.0.1", 8090) else panic("the server is listening")
  expect Net.write(socket, bytes) is :sent
  socket
}

fn read_to_end(socket: net.Conn) -> Text {
  var replies = List<u8>()
  loop {
    outcome = Net.read(socket, edit replies, 4_096)
    if outcome is :closed { return replies.utf8_lossy() }
    expect outcome is :ok(_)
  }
}

test "a last line with no newline isn't run, and its caller is told" with scenarios {
  with_server(() => {
    expect send_and_hang_up("{square}DRILL a 50,50") == "OK\n{unfinished}"
    expect send("b", "STATUS").contains("cuts=0/4")
  })
}

test "a START with no newline doesn't start the table" with scenarios {
  with_server(() => {
    expect send_and_hang_up("{square}DRILL a 50,50\nSTART") == "OK\nOK\n{unfinished}"
    expect send("b", "STATUS").starts_with("OK state=loading freed=0/1 cuts=0/5")
  })
}

test "a last line that's blank or a comment gets no reply" with scenarios {
  with_server(() => {
    expect send_and_hang_up(square + each("# the end", "   ", "")) == "OK\n"
  })
}

test "a carriage return doesn't end a line" with scenarios {
  with_server(() => {
    expect send_and_hang_up("{square}STATUS\r") == "OK\n{unfinished}"
  })
}

test "the server gives up on a line after 30 seconds, and says so" with scenarios {
  with_server(() => {
    expect write_bytes("a", "{square}DRILL a 5", 1s).bytes() == "OK\n"
    expect write_bytes("a", "0,", 20s).bytes().is_empty()
    expect write_bytes("a", "50", 9s).bytes().is_empty()
    reply = write_bytes("a", "", 2s)
    expect reply.bytes() == unfinished and reply.is_closed()
    expect send("b", "STATUS").contains("cuts=0/4")
  })
}

// The ways that a connection can end while its caller is still listening.
type Ending = hang_up | silence | shutdown

fn replies_until(ending: Ending, bytes: [u8]) -> Text {
  if ending is :hang_up { return send_and_hang_up(bytes) }
  socket = open_and_write(bytes)
  wait(1s)
  if ending is :shutdown { send_sigterm() }
  read_to_end(socket)
}

type Line = status | outline | malformed | comment | blank

fn Line.written(self, number: Int) -> Text {
  match self {
    :status => "STATUS"
    :outline => "OUTLINE p{number} {number}0,0 {number}9,0 {number}9,90"
    :malformed => " DRILL é"
    :comment => "\t# é START"
    :blank => "  "
  }
}

test "wherever a file is cut short, its whole lines are run, and its caller is told of the rest" (
  lines: [Line; 4],
  is_crlf: Bool,
  size: u8,
  ending: Ending,
) with scenarios {
  newline = if is_crlf { "\r\n" } else { "\n" }
  file = List.filled_by(lines.size, i => lines[i].written(i) + newline).join("")
  sent = file.bytes[..size % (file.size + 1)]
  whole = sent[..(sent.find_last('\n') else -1) + 1]
  is_lost =
    sent[whole.size..].first_where(byte => not byte.is_space()) is some(first) and first != '#'

  with_server(() => {
    replies = send_and_hang_up(whole)
    status = send("b", "STATUS")
    _ = send("b", "CLEAR")
    expect replies_until(ending, sent) == replies + if is_lost { unfinished } else { "" }
    if ending is not :shutdown { expect send("c", "STATUS") == status }
  })
}

test "an unfinished line gets one reply, whatever it holds, and however long it is" with scenarios {
  too_big = "ERR too_big a line may have 65536 bytes\n"
  longest = "x".repeat(65_536)
  (line, reply) = each<(List<u8>, Text)>(
    ([0xff, 0], unfinished),
    (concat(["HELO"]), unfinished),
    (concat([longest]), unfinished),
    (concat([longest, "\r"]), unfinished),
    (concat([longest, "x"]), too_big),
    (concat([longest, "x\r"]), too_big),
    (concat([longest, "\r\r"]), too_big),
    (concat(["#", longest]), too_big),
    (concat(["#", longest, "x"]), too_big),
  )
  ending = each(Ending.all)
  with_server(() => {
    expect replies_until(ending, concat([square, line])) == "OK\n{reply}"
  })
}

// ## Hanging up

test "a caller who hangs up after WINDOWS WHOLE still gets its reply, in order" with scenarios {
  with_server(() => {
    expect send_and_hang_up("{square}WINDOWS WHOLE\nCLEAR\n") == "OK\nOK at=0 split=\nOK\n"
  })
}

// test/hang_up.py has the other cases, since the simulated network drops unread input at a reset.
test "lines behind replies that were never read are run once their sender hangs up" with scenarios {
  ending = each("close", "shutdown", "none")
  with_server(() => {
    socket = open_and_write(gown.replace("START", "DRAWING\n".repeat(99) + "START"))
    wait(10s)
    expect send("b", "STATUS").starts_with("OK state=loading freed=0/5 ")
    if ending == "shutdown" { Net.shutdown(socket) }
    if ending == "close" { Net.close(socket.id()) }

    // One who is still connected, and has read nothing for a minute, is dropped.
    wait(2m)
    expect send("b", "STATUS").contains("state=loading") == (ending == "none")
    Net.close(socket)
  })
}

// ## Byte-order marks

const byte_order_mark = "\u{feff}"

test "one byte-order mark is ignored at the beginning of any line" with scenarios {
  with_server(() => {
    lines = ["# gown", "", "OUTLINE a 0,100 600,100 600,400"]
    expect send("a", lines.map(line => byte_order_mark + line).join("\n")) == "OK"
    reply = write_bytes("a", "{byte_order_mark}{byte_order_mark}STATUS\n", 1s)
    expect reply.bytes() == "ERR unknown that isn't a command\n" and reply.is_closed()
  })
}

test "a file gets the same replies with byte-order marks as without, even if it's unfinished" (
  lines: [(Line, Bool); 4],
  is_finished: Bool,
  ending: Ending,
) with scenarios {
  var plain = "", prefixed = ""
  for number, (line, has_prefix) in lines {
    text = line.written(number) + if is_finished or number < lines.size - 1 { "\n" } else { "" }
    plain += text
    prefixed += if has_prefix { byte_order_mark + text } else { text }
  }

  with_server(() => {
    replies = send_and_hang_up(plain)
    _ = send("b", "CLEAR")
    expect replies_until(ending, prefixed) == replies
  })
}

test "a byte-order mark counts toward its line's size" with scenarios {
  (size, reply) = each((65_533, "OK\n"), (65_534, "ERR too_big a line may have 65536 bytes\n"))
  with_server(() => {
    expect send_and_hang_up("{byte_order_mark}{"CLEAR".pad_end(size)}\n") == reply
  })
}
