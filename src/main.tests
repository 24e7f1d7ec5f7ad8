// The server's main job, and its options.
import server/scenarios { wait }
import ./caller { belt, drawing, finish, load, send }
import ./svg_reader { path_data }

// Runs the real main on a simulated network and clock.
pub fn with_server(scenario: fn()) { with_options([], scenario) }

pub fn with_options(options: List<Text>, scenario: fn()) {
  scenarios.run(main, settings: options + ["--listen", "127.0.0.1:8090"], scenario)
}

test "callers share the table" with scenarios {
  with_server(() => {
    expect send("a", "# A cuff\n\nOUTLINE cuff 0,0 200,0 200,80 0,80 0,0") == "OK"
    expect send("b", "STATUS")
      == "OK state=loading freed=0/1 cuts=0/4 window=1/1 head=0,0 knife=up lifts=0 vacuum=on blade=100%"
  })
}

test "a caller polls a job from start to finish, and then clears it" with scenarios {
  with_server(() => {
    expect send("a", "START") == "ERR empty there's nothing to cut"
    _ = send("a", belt)
    wait(1m)  // The time before START doesn't count.
    expect send("a", "START") == "OK"
    wait(10s)  // By now the cloth is advancing.
    expect send("a", "STATUS")
      == "OK state=cutting freed=0/1 cuts=3/7 window=1/2 head=0,0 knife=up lifts=3 vacuum=on blade=100%"
    wait(1m)
    expect send("a", "STATUS")
      == "OK state=finished freed=1/1 cuts=7/7 window=2/2 head=2000,50 knife=up lifts=6 vacuum=on blade=99%"
    expect send("a", "CLEAR\nSTATUS")
      == "OK\nOK state=loading freed=0/0 cuts=0/0 window=1/1 head=0,0 knife=up lifts=0 vacuum=on blade=99%"
  })
}

// ## Options

test "the options set the bed's length and the speed" with scenarios {
  with_options(["--bed", "500", "--speed", "1000"], () => {
    _ = send("a", "{belt}\nSTART")
    expect send("a", "STATUS").starts_with("OK state=finished freed=1/1 cuts=15/15 window=6/6")
  })
}

test "the cloth's width sets what's accepted, where the far side is, and the drawing's size"
    with scenarios {
  with_options(["--width", "500", "--bed", "1000"], () => {
    expect send("a", "OUTLINE a 100,300 400,300 400,500.01")
      == "ERR off_cloth 400,500.01 is off the cloth, which is 500 wide"
    load(["OUTLINE a 100,500 100,300 400,300 400,500", "NOTCH a 400,400 390,400 AFTER", "START"])
    while send("a", "STATUS").contains("cuts=0/5") { wait(10ms) }
    expect path_data(drawing(), "notches") == "M400,400L390,400"
      and path_data(drawing(), "outlines") == ""

    wait(1m)
    expect send("a", "STATUS").starts_with("OK state=finished freed=1/1 cuts=5/5 ")
    svg = drawing()
    expect svg.contains(`viewBox="-60 -60 1120 620"`)
    expect svg.contains("translate(0 500) scale(1 -1)")
    expect svg.contains(`<text x="250" y="100" dy="11">a</text>`)
  })
}

// ## A dull blade

test "a blade that's used up by a window's last stroke keeps the cloth from advancing"
    with scenarios {
  with_options(["--blade", "1"], () => {
    load(["OUTLINE a 1600,100 2100,100 2100,300 1600,300", "DRILL a 2050,200"])
    expect finish("START")
      == "OK state=dull_blade freed=0/1 cuts=3/7 window=1/2 head=1600,100 knife=up lifts=3 vacuum=on blade=0%"
    status = finish("BLADE")
    expect status.starts_with("OK state=finished freed=1/1 cuts=7/7 ")
    expect status.ends_with(" blade=60%")
  })
}

test "a job may finish as its blade is used up, and the next job then can't even drill"
    with scenarios {
  with_options(["--blade", "1"], () => {
    load(["OUTLINE a 100,100 400,100 400,300 100,300"])
    status = finish("START")
    expect status.starts_with("OK state=finished ") and status.ends_with(" blade=0%")

    load(["OUTLINE a 100,100 400,100 400,300", "DRILL a 390,110"])
    expect finish("START")
      .starts_with("OK state=dull_blade freed=0/1 cuts=0/4 window=1/1 head=0,0 ")
    expect path_data(drawing(), "holes") == ""
  })
}

test "a blade that goes dull on an edge leaves its AFTER notch uncut" with scenarios {
  with_options(["--blade", "1"], () => {
    outline = "OUTLINE a 0,100 1200,100 1200,400 0,400"
    load([outline, "NOTCH a 300,100 300,110 AFTER"])
    expect finish("START")
      .starts_with("OK state=dull_blade freed=0/1 cuts=0/5 window=1/1 head=1000,100 ")
    expect path_data(drawing(), "notches") == ""
    expect finish("BLADE")
      .starts_with("OK state=dull_blade freed=0/1 cuts=3/5 window=1/1 head=710,400 ")
    expect path_data(drawing(), "notches") == "M300,100L300,110"

    load(["BLADE", outline, "NOTCH a 300,100 300,110"])
    expect finish("START")
      .starts_with("OK state=dull_blade freed=0/1 cuts=1/5 window=1/1 head=990,100 ")
  })
}
