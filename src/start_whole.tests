// WINDOWS and START WHOLE, through the server.
import server/scenarios { wait }
import ./caller { belt, box, drawing, finish, gown, load, send, window_ends }
import ./main { with_server }
import ./svg_reader { attributes, path_data }

// ## Asking for the windows

test "WINDOWS lists the windows, and the pieces with cuts in more than one" with scenarios {
  with_server(() => {
    expect send("a", "WINDOWS") == "ERR empty there's nothing to cut"
    load([box("z", "4000", "4500"), box("inside", "100", "2000"), box("a", "1900", "2000.01", 200)])
    expect send("a", "WINDOWS") == "OK at=0,2000,4000 split=z,a"

    // Only its tip is on the line, so it has no cut in the first window.
    load(["OUTLINE a 2000,50 2500,0 2500,100"])
    expect send("a", "WINDOWS") == "OK at=0,2000 split="
  })
}

test "WINDOWS changes nothing, and says the same during and after cutting" with scenarios {
  with_server(() => {
    _ = send("a", belt)
    loaded = send("a", "STATUS\nDRAWING")
    answer = "OK at=0,2000 split=belt"
    expect send("b", "WINDOWS") == answer
    expect send("a", "STATUS\nDRAWING") == loaded
    expect send("a", "START\nWINDOWS") == "OK\n{answer}"
    wait(1m)
    expect send("a", "WINDOWS\nSTATUS").starts_with("{answer}\nOK state=finished")
  })
}

test "a piece is short up to the bed's very length, and empty windows count" with scenarios {
  (left, right, request, answer) = each(
    ("0.01", "2000.01", "WINDOWS WHOLE", "OK at=0,0.01 split="),
    ("0.01", "2000.02", "WINDOWS WHOLE", "OK at=0,2000 split=a"),
    ("5000", "5500", "WINDOWS WHOLE", "OK at=0,2000,4000 split="),
    ("2000", "2500", "WINDOWS WHOLE", "OK at=0,2000 split="),
    ("2000", "2500", "WINDOWS", "OK at=0,2000 split=a"),
  )
  with_server(() => {
    load([box("a", left, right)])
    expect send("b", request) == answer
  })
}

test "START and WINDOWS refuse an empty job or a stray word, and the connection stays open"
    with scenarios {
  with_server(() => {
    for line in ["WINDOWS WHOLE", "WINDOWS", "START WHOLE"] {
      expect send("a", line) == "ERR empty there's nothing to cut"
    }

    for line in ["START whole", "START WHOLE NOW"] {
      expect send("a", line) == "ERR syntax write START or START WHOLE"
    }

    expect send("a", "WINDOWS 2") == "ERR syntax write WINDOWS or WINDOWS WHOLE"
    expect send("a", "STATUS").starts_with("OK state=loading")
  })
}

// ## Keeping pieces whole

test "START WHOLE cuts a piece in one window, and nothing of it outlasts CLEAR" with scenarios {
  with_server(() => {
    job = [box("a", "1500", "2500"), "DRILL a 1600,50", "NOTCH a 2400,0 2400,5"]
    answers = "OK at=0,2000 split=a\nOK at=0,1500 split="
    load(job)
    expect send("a", "WINDOWS\nWINDOWS WHOLE") == answers
    expect send("a", "STATUS").contains("cuts=0/8")
    expect window_ends() == ["2000", "4000"]
    expect finish("START WHOLE")
      .starts_with("OK state=finished freed=1/1 cuts=6/6 window=2/2 head=1500,0 knife=up lifts=5 ")

    expect window_ends() == ["2000", "3500"]
    expect attributes(drawing(), `<rect class="cloth"`, "width") == ["3500"]
    expect drawing().contains(`<text x="2750" y="-16">2</text>`)
    expect send("a", "WINDOWS\nWINDOWS WHOLE") == answers
    for line in ["START", "START WHOLE"] { expect send("a", line).starts_with("ERR started ") }

    load(job)
    expect send("a", "STATUS").contains("cuts=0/8") and window_ends() == ["2000", "4000"]
    status = finish("START")
    expect status.starts_with("OK state=finished freed=1/1 cuts=8/8")
      and status.contains("lifts=7 ")
    expect send("a", "WINDOWS\nWINDOWS WHOLE") == answers
  })
}

test "START WHOLE cuts each short piece in the first window that spans it" with scenarios {
  with_server(() => {
    load([
      box("a", "1900", "3600"),
      box("b", "1500", "2100", 200),
      box("c", "100", "400", 400),
      box("d", "2200", "2400", 400),
    ])
    expect send("a", "WINDOWS") == "OK at=0,2000 split=a,b"
    expect send("a", "WINDOWS WHOLE") == "OK at=0,1500,1900 split="
    expect send("a", "START WHOLE") == "OK"
    var freed = List<Text>()
    for _ in 0..400 {
      wait(100ms)
      window = send("a", "STATUS").words().list()[4]
      for i, class in attributes(drawing(), "<polygon", "class") {
        name = ["a", "b", "c", "d"][i]
        if class == "freed" and not freed.any(seen => seen.starts_with(name)) {
          freed.push("{name} {window}")
        }
      }
    }

    expect freed == ["c window=1/3", "b window=2/3", "d window=2/3", "a window=3/3"]
    expect send("a", "STATUS")
      .starts_with("OK state=finished freed=4/4 cuts=16/16 window=3/3 head=1900,0 ")
  })
}

test "START WHOLE cuts a long piece as far as each window reaches" with scenarios {
  with_server(() => {
    load([
      "OUTLINE long 0,0 5000,0 5000,100 0,600",
      "DRILL long 1800,50",
      "DRILL long 3500,50",
      "DRILL long 3500.01,50",
      box("a", "1500", "2500", 1000),
      "DRILL a 1600,1050",
    ])
    expect send("a", "WINDOWS WHOLE") == "OK at=0,1500,3500 split=long"
    expect send("a", "START WHOLE") == "OK"

    // The first time that the cloth is seen in a window, it has the holes of those before it.
    for (window, holes) in [(2, "M1800,50h0"), (3, "M1800,50h0M3500,50h0M1600,1050h0")] {
      while not send("a", "STATUS").contains("window={window}/3") { wait(100ms) }
      expect path_data(drawing(), "holes") == holes
    }

    wait(5m)
    expect send("a", "STATUS").starts_with(
      "OK state=finished freed=2/2 cuts=16/16 window=3/3 head=3500,250 knife=up lifts=12 "
    )
    expect path_data(drawing(), "holes") == "M1800,50h0M3500,50h0M1600,1050h0M3500.01,50h0"
    for part in ["M2000,400L0,600", "M3500,250L2000,400", "M5000,100L3500,250"] {
      expect path_data(drawing(), "outlines").contains(part)
    }
  })
}

test "the gown's short pieces are kept whole, however the table is stopped" with scenarios {
  with_server(() => {
    job = gown.lines()
      .filter(line => line.contains(",") and not line.starts_with("#"))
      .map(line => "{line}")
    load(job)
    expect send("a", "WINDOWS") == "OK at=0,2000,4000 split=back,front,sash,cape"
    expect send("a", "WINDOWS WHOLE") == "OK at=0,700,2700,4700 split=back,sash"
    finished = "OK state=finished freed=5/5 cuts=143/143 window=4/4 "
    expect finish("START WHOLE").starts_with(finished)
    undisturbed = drawing()

    // An advance of 2,000 mm takes eight seconds, so some of these stops fall in one.
    load(job)
    expect send("a", "START WHOLE") == "OK"
    for _ in 0..20 {
      wait(2s)
      expect send("b", "VACUUM OFF\nBLADE\nVACUUM ON") == "OK\nOK\nOK"
      expect send("b", "WINDOWS WHOLE") == "OK at=0,700,2700,4700 split=back,sash"
      wait(7s)
    }

    expect send("a", "STATUS").starts_with(finished)
    expect drawing() == undisturbed
  })
}

test "a job that START WHOLE refuses is still loading, and START cuts it" with scenarios {
  with_server(() => {
    load([
      box("a", "500", "2200", 500),
      "OUTLINE b 0,0 2100,0 3100,0.01 3100,100 0,100",
      "DRILL b 2700,0.01",
    ])
    refusal = "ERR mark a mark in b is too close to a cut that's split between windows"
    for line in ["WINDOWS WHOLE", "START WHOLE"] { expect send("a", line) == refusal }
    expect send("a", "STATUS").starts_with("OK state=loading freed=0/2 cuts=0/14 ")
    expect finish("START").starts_with("OK state=finished freed=2/2 cuts=14/14 ")
    expect send("a", "WINDOWS WHOLE") == refusal
    expect send("a", "START WHOLE").starts_with("ERR started ")
  })
}
