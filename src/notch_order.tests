// Where a notch that's sent with AFTER comes among a job's cuts, as a caller would see it.
// after.tests compares the order with plain models.
import ./requests { loaded_with, run, say }

// ## Following an edge

test "notches with AFTER follow their edge in the order sent, and other marks still come first" {
  seen = run([
    "OUTLINE a 0,100 600,100 600,400 0,400",
    "NOTCH a 400,100 400,110 AFTER",
    "NOTCH a 300,400 300,390",
    "NOTCH a 200,100 200,110 AFTER",
    "OUTLINE b 700,100 900,100 900,400",
    "DRILL b 850,200",
    "START",
  ])
  expect seen.cuts == [
    "1: 300,400 to 300,390",
    "1: 850,200 to 850,200",
    "1: 0,100 to 600,100",
    "1: 400,100 to 400,110",
    "1: 200,100 to 200,110",
    "1: 600,100 to 600,400",
    "1: 600,400 to 0,400",
    "1: 0,400 to 0,100",
    "1: 700,100 to 900,100",
    "1: 900,100 to 900,400",
    "1: 900,400 to 700,100",
  ]
  expect seen.status.contains(
    "finished freed=2/2 cuts=11/11 window=1/1 head=700,100 knife=up lifts=10 "
  )
}

test "a dot shows where the knife goes back in after a notch, though that corner isn't sharp" {
  outline = "OUTLINE a 0,100 500,100 1000,150 1000,400 0,400"
  along = run([outline, "NOTCH a 200,100 200,110 AFTER", "START"])
  expect along.status.contains("cuts=6/6") and along.status.contains("lifts=6 ")
  expect along.drawing.contains("M500,100h0")

  corner = run([outline, "NOTCH a 500,100 500,110 AFTER", "START"])
  expect corner.cuts[1..3] == ["1: 500,100 to 1000,150", "1: 500,100 to 500,110"]
  expect corner.status.contains("lifts=5 ") and not corner.drawing.contains("M500,100h0")
}

test "a notch with AFTER is split with its edge, or kept whole with it" {
  (outline, notch) =
    ("OUTLINE a 1500,100 2500,100 2500,400 1500,400", "NOTCH a 1990,100 2010,120 AFTER")
  var state = loaded_with([outline, notch])
  expect say(edit state, 0s, "WINDOWS") == "at=0,2000 split=a"
  expect say(edit state, 0s, "WINDOWS WHOLE") == "at=0,1500 split="

  split = run([outline, notch, "START"])
  expect split.cuts[..2] == ["1: 1500,100 to 2000,100", "1: 1990,100 to 2000,110"]
  expect split.cuts[4..6] == ["2: 2000,100 to 2500,100", "2: 2000,110 to 2010,120"]
  expect split.status.contains("cuts=8/8") and split.status.contains("lifts=8 ")

  whole = run([outline, notch, "START WHOLE"])
  expect whole.cuts[1] == "2: 1990,100 to 2010,120"
  expect whole.status.contains("cuts=5/5") and whole.status.contains("lifts=5 ")
}

test "a part of a notch comes first in a window that has none of its edge" {
  seen = run([
    "OUTLINE a 2005,100 2005,400 1500,400 1500,100",
    "NOTCH a 2005,200 1995,200 AFTER",
    "START",
  ])
  expect seen.cuts[0] == "1: 2000,200 to 1995,200"
  expect seen.cuts[4..6] == ["2: 2005,100 to 2005,400", "2: 2005,200 to 2000,200"]
  expect seen.status.contains("cuts=8/8 window=2/2 head=2005,100 knife=up lifts=8 ")
}

test "a notch comes first if its edge leaves the window from the corner that it starts at" {
  seen = run([
    "OUTLINE a 1900,100 2000,100 2100,150 2100,400 1900,400",
    "NOTCH a 2000,100 1990,110 AFTER",
    "START",
  ])
  expect seen.cuts[0] == "1: 2000,100 to 1990,110"
  expect seen.status.contains(
    "finished freed=1/1 cuts=7/7 window=2/2 head=2000,400 knife=up lifts=7 "
  )
}

test "a notch with AFTER on the edge that frees its piece is cut as a plain one" {
  (outline, start) = ("OUTLINE a 0,100 600,100 600,400 0,400", each("START", "START WHOLE"))
  expect run([outline, "NOTCH a 0,200 10,200 AFTER", start])
    == run([outline, "NOTCH a 0,200 10,200", start])
}

// ## Pieces at the cloth's edge

test "a notch comes first if its edge would part the piece from the roll's corner" {
  seen = run([
    "OUTLINE a 0,0 600,0 600,400 0,400",
    "NOTCH a 300,400 300,390 AFTER",
    "NOTCH a 600,200 590,200 AFTER",
    each("START", "START WHOLE"),
  ])
  expect seen.cuts == [
    "1: 300,400 to 300,390",
    "1: 0,0 to 600,0",
    "1: 600,0 to 600,400",
    "1: 600,200 to 590,200",
    "1: 600,400 to 0,400",
    "1: 0,400 to 0,0",
  ]
  expect seen.status.contains("finished freed=1/1 cuts=6/6 ")
}

test "neither side of the cloth holds a piece, nor does a scrap, but a millimetre of cloth does" {
  (outline, start, tip, position) = each(
    ("100,0 100,300 600,300 600,0", "600,150", "590,150", 0),
    ("100,1600 100,1300 600,1300 600,1600", "600,1450", "590,1450", 0),
    ("100,0 600,0 600,400 0,400 0,100", "300,400", "300,390", 0),
    ("100,1 100,300 600,300 600,1", "600,150", "590,150", 3),
  )
  seen = run(["OUTLINE a {outline}", "NOTCH a {start} {tip} AFTER", "START"])
  expect seen.cuts[position] == "1: {start} to {tip}"
}

test "a piece at the cloth's side is held until its last window" {
  job = [
    "OUTLINE a 2500,0 2500,300 1500,300 1500,0",
    "NOTCH a 2200,300 2200,290 AFTER",
    "NOTCH a 1800,300 1800,290 AFTER",
  ]
  split = run(job + ["START"]).cuts
  expect split.size == 8
  expect split[..2] == ["1: 2000,300 to 1500,300", "1: 1800,300 to 1800,290"]
  expect split[3..5] == ["1: 1500,0 to 2000,0", "2: 2200,300 to 2200,290"]

  whole = run(job + ["START WHOLE"]).cuts
  expect whole.size == 6
  expect whole[2..4] == ["2: 2200,300 to 2200,290", "2: 1800,300 to 1800,290"]
}

test "a notch comes first if another piece's cuts would part its piece's bay from the roll" {
  u = "OUTLINE u 100,0 200,0 200,300 500,300 500,0 600,0 600,400 100,400"
  (b, notch) = ("OUTLINE b 250,50 450,50 450,250 250,250", "NOTCH b 350,50 350,60 AFTER")
  seen = run([u, b, notch, "START"])
  expect seen.cuts.size == 13 and seen.cuts[0] == "1: 350,50 to 350,60"
  expect seen == run([u, b, "NOTCH b 350,50 350,60", "START"])
  expect run([b, u, notch, "START"]).cuts[1] == "1: 350,50 to 350,60"
}
