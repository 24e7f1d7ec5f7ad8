import ./helpers { line }

fn stroke(window: Size, path: Segment) -> Stroke { Stroke { window, path } }

test "a long segment is split at each line between windows, in either direction" {
  expect split(line(50, 0, 350, 100), Windows(100)) == [
    stroke(0, line(50, 0, 100, 17)),
    stroke(1, line(100, 17, 200, 50)),
    stroke(2, line(200, 50, 300, 83)),
    stroke(3, line(300, 83, 350, 100)),
  ]
  expect split(line(250, 9, 50, 9), Windows(100)) == [
    stroke(2, line(250, 9, 200, 9)),
    stroke(1, line(200, 9, 100, 9)),
    stroke(0, line(100, 9, 50, 9)),
  ]
}

test "a segment that only ends on a line isn't split" {
  expect split(line(100, 0, 200, 5), Windows(100)) == [stroke(1, line(100, 0, 200, 5))]
  expect split(line(200, 0, 100, 5), Windows(100)) == [stroke(1, line(200, 0, 100, 5))]
}

test "a segment along a line is cut once, in the earlier window" {
  expect split(line(100, 0, 100, 5), Windows(100)) == [stroke(0, line(100, 0, 100, 5))]
  expect split(line(0, 5, 0, 0), Windows(100)) == [stroke(0, line(0, 5, 0, 0))]
}

test "a segment may run the length of the roll" {
  strokes = split(line(0, 1_000_000, 100_000_000, 0), Windows(10_000))
  expect strokes.size == 10_000
  expect strokes[9_999] == stroke(9_999, line(99_990_000, 100, 100_000_000, 0))
}
