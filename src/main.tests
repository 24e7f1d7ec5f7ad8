// These tests run the real main on a simulated network and clock.
import tasks
import server/scenarios { checkpoint, send_sigterm, write_bytes }

fn with_server(scenario: fn()) {
  scenarios.run(main, settings: ["--listen", "127.0.0.1:8090"], scenario)
}

// Sends lines on the named connection, which stays open, and returns the replies.
fn send(connection: Str, lines: Str) -> Text {
  write_bytes(connection, "{lines}\n", 1s).bytes().utf8_lossy().trim()
}

test "callers share the table" with scenarios {
  with_server(() => {
    expect send("a", "# A cuff\n\nOUTLINE cuff 0,0 200,0 200,80 0,80 0,0") == "OK"
    expect send("b", "STATUS") == "OK state=loading pieces=1"
  })
}

test "a refused outline isn't kept, and the connection stays open" with scenarios {
  with_server(() => {
    expect send("a", "OUTLINE a 0,0 9,0 9,1600.01")
      == "ERR off_cloth 9,1600.01 is off the cloth, which is 1600 wide"
    expect send("a", "OUTLINE a 0,0 9,0 9,0 0,0")
      == "ERR outline an outline needs three different points"
    expect send("a", "OUTLINE") == "ERR syntax write OUTLINE name x,y x,y x,y ..."
    expect send("a", "OUTLINE a 0,0 9,0 9,1600") == "OK"
  })
}

test "marks go on the piece that they name" with scenarios {
  with_server(() => {
    expect send("a", "OUTLINE a 0,0 90,0 90,90\nOUTLINE b 100,0 190,0 190,90") == "OK\nOK"
    expect send("a", "DRILL b 180,10\nNOTCH b 150,0 150,5") == "OK\nOK"
    expect send("a", "DRILL a 180,10") == "ERR mark 180,10 isn't inside a"
    expect send("a", "NOTCH c 150,0 150,5") == "ERR missing there's no piece named c"
  })
}

test "a line that isn't a command closes the connection" with scenarios {
  with_server(() => {
    reply = write_bytes("a", "HELO\nOUTLINE a 0,0 9,0 9,9\n", 1s)
    expect reply.bytes() == "ERR unknown that isn't a command\n"
    expect reply.is_closed()
    expect send("b", "STATUS").contains("pieces=0")
  })
}

test "a line that's too long closes the connection" with scenarios {
  with_server(() => {
    reply = write_bytes("a", "OUTLINE a{" 1,1".repeat(17_000)}\n", 1s)
    expect reply.bytes() == "ERR too_big a line may have 65536 bytes\n"
    expect reply.is_closed()
  })
}

test "of callers who send the same name at once, only one gets it" with scenarios {
  with_server(() => {
    replies = simulate(only: [], () => tasks.map_index(3, i => {
      send("caller-{i}", "OUTLINE cuff {i}0,0 {i}9,0 {i}9,9")
    }))

    taken = "ERR exists there's already a piece named cuff"
    expect replies.sorted() == [taken, taken, "OK"]
  })
}

test "a shutdown doesn't wait for an idle caller" with scenarios {
  with_server(() => {
    expect send("a", "STATUS").starts_with("OK")
    since = checkpoint()
    send_sigterm()
    expect since.exit_codes() == [0]
    expect checkpoint().at - since.at < 1000
  })
}
