import ./helpers { line }

fn stroke(window: Size, path: Segment) -> Stroke { Stroke { window, path } }

test "a long segment is split at each line between windows, in either direction" {
  expect split(line(50, 0, 350, 100), Windows(100)) == [
    stroke(0, line(50, 0, 100, 17)),
    stroke(1, line(100, 17, 200, 50)),
    stroke(2, line(200, 50, 300, 83)),
    stroke(3, line(300, 83, 350, 100)),
  ]
  expect split(line(250, 9, 50, 9), Windows(100)) == [
    stroke(2, line(250, 9, 200, 9)),
    stroke(1, line(200, 9, 100, 9)),
    stroke(0, line(100, 9, 50, 9)),
  ]
}

test "a segment that only ends on a line isn't split" {
  expect split(line(100, 0, 200, 5), Windows(100)) == [stroke(1, line(100, 0, 200, 5))]
  expect split(line(200, 0, 100, 5), Windows(100)) == [stroke(1, line(200, 0, 100, 5))]
}

test "a segment along a line is cut once, in the earlier window" {
  expect split(line(100, 0, 100, 5), Windows(100)) == [stroke(0, line(100, 0, 100, 5))]
  expect split(line(0, 5, 0, 0), Windows(100)) == [stroke(0, line(0, 5, 0, 0))]
}

test "a segment may run the length of the roll" {
  strokes = split(line(0, 1_000_000, 100_000_000, 0), Windows(10_000))
  expect strokes.size == 10_000
  expect strokes[9_999] == stroke(9_999, line(99_990_000, 100, 100_000_000, 0))
}

// ## Windows that keep pieces whole

fn around(spans: [(X, X)]) -> Windows {
  Windows.around(spans.map(((left, right)) => Bounds { left, right, low: 0, high: 1 }), 100)
}

fn first_starts(spans: [(X, X)]) -> List<Int> { List.filled_by(4, i => around(spans).start_of(i)) }

test "the cloth only advances as far as the first short piece that's uncut" {
  expect first_starts([]) == [0, 100, 200, 300]
  expect first_starts([(95, 180), (75, 105), (75, 110), (5, 100)]) == [0, 75, 95, 195]
  expect first_starts([(1, 101)]) == [0, 1, 101, 201]
  expect first_starts([(1, 102)]) == [0, 100, 200, 300]
  expect first_starts([(250, 310)]) == [0, 100, 200, 250]
}

test "a segment is split at each window's far end, and not where one begins" {
  expect split(line(250, 0, 0, 250), around([(75, 105)])) == [
    stroke(2, line(250, 0, 175, 75)),
    stroke(1, line(175, 75, 100, 150)),
    stroke(0, line(100, 150, 0, 250)),
  ]
}

test "the last window may go past the end of the roll" {
  last = Bounds { left: 99_999_999, right: 100_000_000, low: 0, high: 1 }
  windows = Windows.around([last], 33_333_333)
  expect windows.end_of(windows.first_to_reach(last.right)) == 133_333_332
}
