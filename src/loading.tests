// Which outlines and marks the server accepts, and what it says of the rest.
import server/scenarios { wait }
import ./caller { belt, drawing, load, send, square }
import ./main { with_server }
import ./svg_reader { path_data }

test "a refused outline isn't kept, and the connection stays open" with scenarios {
  with_server(() => {
    expect send("a", "OUTLINE a 0,0 9,0 9,1600.01")
      == "ERR off_cloth 9,1600.01 is off the cloth, which is 1600 wide"
    expect send("a", "OUTLINE a 0,0 9,0 9,0 0,0")
      == "ERR outline an outline needs three different points"
    expect send("a", "OUTLINE") == "ERR syntax write OUTLINE name x,y x,y x,y ..."
    expect send("a", "OUTLINE a 0,0 9,0 9,1600") == "OK"
  })
}

test "a name may have 64 characters, and capitals make it another name" with scenarios {
  with_server(() => {
    expect send("a", "OUTLINE {"n".repeat(64)} 0,0 9,0 9,9") == "OK"
    expect send("a", "OUTLINE {"n".repeat(65)} 10,0 19,0 19,9")
      == "ERR syntax a name is up to 64 letters, digits and - _ ."
    expect send("a", "OUTLINE A-z_0.9 20,0 29,0 29,9\nOUTLINE a-z_0.9 30,0 39,0 39,9") == "OK\nOK"
  })
}

test "marks go on the piece that they name" with scenarios {
  with_server(() => {
    expect send("a", "OUTLINE a 0,0 90,0 90,90\nOUTLINE b 100,0 190,0 190,90") == "OK\nOK"
    expect send("a", "DRILL b 180,10\nNOTCH b 150,0 150,5") == "OK\nOK"
    expect send("a", "DRILL a 180,10") == "ERR mark 180,10 isn't inside a"
    expect send("a", "NOTCH c 150,0 150,5") == "ERR missing there's no piece named c"
  })
}

test "a hole is refused where its piece already has one, however the point is written"
    with scenarios {
  with_server(() => {
    expect send("a", "{square}DRILL a 50,50") == "OK\nOK"
    expect send("a", "DRILL a 50.00,50.0") == "ERR mark a already has a hole at 50,50"
    expect send("a", "DRILL a 50.01,50") == "OK"
    expect send("a", "STATUS").contains("cuts=0/6")
    expect send("a", "START") == "OK"
    expect send("a", "DRILL a 50,50").starts_with("ERR started")
    wait(1m)
    expect path_data(drawing(), "holes") == "M50,50h0M50.01,50h0"
  })
}

test "a hole may lie on a notch, and be sent again for the next job" with scenarios {
  with_server(() => {
    expect send("a", "{square}NOTCH a 50,0 50,5\nDRILL a 50,5") == "OK\nOK\nOK"
    expect send("a", "CLEAR\n{square}DRILL a 50,5") == "OK\nOK\nOK"
  })
}

test "a notch with AFTER is refused as any notch is, and no other word may follow a mark"
    with scenarios {
  with_server(() => {
    load(["OUTLINE a 0,100 600,100 600,400 0,400", "NOTCH a 300,100 300,110 AFTER"])
    usage = "ERR syntax write NOTCH name x,y x,y or NOTCH name x,y x,y AFTER"
    for (line, reply) in [
      ("NOTCH a 300,100 300,110 AFTER", "ERR mark the notch meets another"),
      ("NOTCH a 300,100 300,110", "ERR mark the notch meets another"),
      ("NOTCH a 400,100 400,90 AFTER", "ERR mark 400,90 isn't inside a"),
      ("NOTCH z 400,100 400,110 AFTER", "ERR missing there's no piece named z"),
      ("NOTCH a 400,100 400,110 after", usage[..]),
      ("NOTCH a 400,100 400,110 AFTER AFTER", usage[..]),
      ("DRILL a 100,200 AFTER", "ERR syntax write DRILL name x,y"),
    ] {
      expect send("a", line) == reply
    }

    expect send("a", "STATUS").contains("cuts=0/5")
    expect send("a", "START\nNOTCH a 400,100 400,110 AFTER").starts_with("OK\nERR started ")
  })
}

test "a line with two faults is always refused for the same one" with scenarios {
  with_server(() => {
    expect send("a", "OUTLINE a 0,0 100,0 100,100 0,100") == "OK"
    expect send("a", "OUTLINE a 0,0 9,9 9,0 0,9").starts_with("ERR outline ")
    expect send("a", "OUTLINE a 0,0 9,0 9,1700").starts_with("ERR exists ")
    expect send("a", "OUTLINE b 0,0 9,0 9,1700").starts_with("ERR off_cloth ")
    expect send("a", "NOTCH a 50,50 200,200") == "ERR mark 50,50 isn't on the outline of a"
    expect send("a", "START") == "OK"
    expect send("a", "DRILL z 5,5").starts_with("ERR started ")
    expect send("a", "DRILL a 5").starts_with("ERR syntax ")
  })
}

test "a job can't be changed once it's started" with scenarios {
  with_server(() => {
    _ = send("a", "{belt}\nSTART")
    for line in [
      "OUTLINE b 0,90 9,90 9,99",
      "DRILL belt 5,5",
      "NOTCH belt 5,0 5,5",
      "START",
      "START WHOLE",
    ] {
      expect send("a", line) == "ERR started the job has been started, so CLEAR it first"
    }
  })
}

test "refusals change neither the job nor how far the table gets" with scenarios {
  with_server(() => {
    _ = send("a", belt)
    loaded = send("a", "STATUS\nDRAWING")
    for line in ["OUTLINE b 5,5 9,5 9,9", "DRILL belt 5,50", "NOTCH belt 5,0 5,60"] {
      expect send("a", line).starts_with("ERR")
    }

    expect send("a", "STATUS\nDRAWING") == loaded
    _ = send("a", "START")
    for _ in 0..10 {
      wait(900ms)
      expect send("a", "START").starts_with("ERR started")
    }

    expect send("a", "STATUS").starts_with("OK state=cutting freed=0/1 cuts=3/7 window=1/2")
  })
}
