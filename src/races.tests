// Callers of the server who act at the same time.
import tasks
import server/scenarios { wait }
import ./caller { belt, box, drawing, finish, load, send, square, window_ends }
import ./main { with_options, with_server }
import ./svg_reader { path_data }

test "of callers who send the same name at once, only one gets it" with scenarios {
  with_server(() => {
    replies = simulate(only: [], () => tasks.map_index(3, i => {
      send("caller-{i}", "OUTLINE cuff {i}0,0 {i}9,0 {i}9,9")
    }))

    taken = "ERR exists there's already a piece named cuff"
    expect replies.sorted() == [taken, taken, "OK"]
  })
}

test "of callers who send the same hole at once, only one gets it" with scenarios {
  with_server(() => {
    _ = send("a", square)
    replies = simulate(only: [], () => tasks.map_index(3, i => send("caller-{i}", "DRILL a 5,5")))
    taken = "ERR mark a already has a hole at 5,5"
    expect replies.sorted() == [taken, taken, "OK"]
  })
}

test "of callers who send one notch with AFTER and without at once, the winner's is cut"
    with scenarios {
  with_server(() => {
    load(["OUTLINE a 0,100 500,100 1000,150 1000,400 0,400"])
    lines = ["NOTCH a 200,100 200,110 AFTER", "NOTCH a 200,100 200,110"]
    replies = simulate(only: [], () => tasks.map_index(2, i => send("caller-{i}", lines[i])))
    expect replies.sorted() == ["ERR mark the notch meets another", "OK"]
    expect finish("START").contains("cuts=6/6")
    expect path_data(drawing(), "plunges").contains("M500,100h0") == (replies[0] == "OK")
  })
}

test "a mark that races with START is either made or refused" with scenarios {
  with_server(() => {
    _ = send("a", belt)
    lines = ["START", "DRILL belt 10,10", "START"]
    replies = simulate(only: [], () => tasks.map_index(3, i => send("caller-{i}", lines[i])))
    expect (replies[0] == "OK") != (replies[2] == "OK")
    wait(1m)
    cuts = if replies[1] == "OK" { "8/8" } else { "7/7" }
    expect send("a", "STATUS").starts_with("OK state=finished freed=1/1 cuts={cuts}")
  })
}

test "of callers who start a job both ways at once, the winner's windows are cut" with scenarios {
  with_server(() => {
    load([box("a", "1500", "2500")])
    lines = ["START", "START WHOLE", "WINDOWS WHOLE"]
    replies = simulate(only: [], () => tasks.map_index(3, i => send("caller-{i}", lines[i])))
    expect (replies[0] == "OK") != (replies[1] == "OK")
    expect replies[2] == "OK at=0,1500 split="
    wait(1m)
    (cuts, end) = if replies[0] == "OK" { ("6/6", "4000") } else { ("4/4", "3500") }
    expect send("a", "STATUS").starts_with("OK state=finished freed=1/1 cuts={cuts}")
    expect window_ends() == ["2000", end]
  })
}

test "one caller can stop the table while another changes its blade" with scenarios {
  with_options(["--blade", "5"], () => {
    _ = send("a", "{belt}\nSTART")
    wait(1m)
    expect send("a", "STATUS").starts_with("OK state=dull_blade freed=0/1 cuts=4/7 window=2/2")
    lines = ["VACUUM OFF", "BLADE", "STATUS"]
    _ = simulate(only: [], () => tasks.map_index(3, i => send("caller-{i}", lines[i])))
    wait(1m)
    expect send("a", "STATUS").starts_with("OK state=no_vacuum freed=0/1 cuts=4/7")
    expect send("a", "VACUUM ON") == "OK"
    wait(1m)

    // The belt's 6.1 m took one blade, and 1.1 m of the next.
    expect send("a", "STATUS")
      == "OK state=finished freed=1/1 cuts=7/7 window=2/2 head=2000,50 knife=up lifts=7 vacuum=on blade=78%"
  })
}

test "a drawing that races with CLEAR, in the middle of a stroke, is of one roll or the other"
    with scenarios {
  with_server(() => {
    _ = send("a", "{belt}\nSTART")
    wait(1s)
    lines = ["DRAWING", "CLEAR", "VACUUM OFF"]
    replies = simulate(only: [], () => tasks.map_index(3, i => send("caller-{i}", lines[i])))
    expect replies[1] == "OK" and replies[2] == "OK" and replies[0].ends_with("</svg>")
    expect replies[0].contains("<polygon") == path_data(replies[0], "outlines").starts_with("M0,0L")
    expect send("a", "STATUS").starts_with(
      "OK state=loading freed=0/0 cuts=0/0 window=1/1 head=0,0 knife=up lifts=0 vacuum=off"
    )
  })
}
