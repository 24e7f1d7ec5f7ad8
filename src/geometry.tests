import ./helpers { at, line }
import ./plain_shapes { plainly_meet, Small }

test "segments touch exactly when they share a point" (a: [Small; 4], b: [Small; 4]) {
  one = line(a[0], a[1], a[2], a[3])
  other = line(b[0], b[1], b[2], b[3])
  expect one.touches(other) == plainly_meet(one, other)
}

test "an outline encloses what's strictly inside it, whichever way it runs" {
  // A diamond with a V cut into its top, so that rays pass through corners of every kind.
  var outline: List<Point> = [at(4, 0), at(8, 4), at(6, 6), at(4, 4), at(2, 6), at(0, 4)]
  if each(false, true) { outline.reverse() }
  for x in 0..=9 {
    for y in 0..=9 {
      is_inside = (x - 4).abs() + (y - 4).abs() < 4 and y - 4 < (x - 4).abs()
      expect encloses(edges_of(outline), at(x, y)) == is_inside
    }
  }
}

test "a turn is sharp from just over 30 degrees, to either side" {
  before = line(0, 100_000, 100_000, 100_000)
  for degrees in -180..=180 {
    if degrees.abs() == 30 { continue }  // No two segments on the grid meet at exactly 30.
    angle = F64(degrees).to_radians()
    x = (100_000.0 * (1.0 + angle.cos())).to_int_clamped(0, 200_000)
    y = (100_000.0 * (1.0 + angle.sin())).to_int_clamped(0, 200_000)
    expect before.turns_sharply_to(line(100_000, 100_000, x, y)) == (degrees.abs() > 30)
  }

  expect not before.turns_sharply_to(line(0, 0, 100_000, 57_735))
  expect before.turns_sharply_to(line(0, 0, 100_000, 57_736))
  expect line(0, 0, 100_000_000, 1_000_000).turns_sharply_to(line(0, 1_000_000, 9, 0))
}
