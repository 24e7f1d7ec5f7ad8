import ./helpers { at, rectangle }

test "an outline that crosses, touches or doubles back on itself is refused" {
  outlines: List<List<Point>> = [
    [at(0, 0), at(9, 9), at(9, 0), at(0, 9)],
    [at(0, 0), at(8, 0), at(8, 8), at(4, 0), at(0, 8)],
    [at(0, 0), at(4, 0), at(8, 0)],
    [at(4, 0), at(8, 0), at(8, 8), at(0, 0), at(6, 0)],
    [at(0, 0), at(4, 4), at(8, 0), at(8, 8), at(4, 4), at(0, 8)],
  ]
  for outline in outlines {
    expect Piece("a", outline) fails Refusal { code: :outline, .. }
  }
}

test "repeated points are dropped, and points along a straight edge are kept" {
  piece = Piece("a", [at(0, 0), at(4, 0), at(4, 0), at(8, 0), at(8, 8), at(0, 0), at(0, 0)])
  expect piece.edges.map(edge => edge.from) == [at(0, 0), at(4, 0), at(8, 0), at(8, 8)]
}

fn zigzag(point_count: Int) -> List<Point> {
  List.filled_by(point_count - 1, i => at(i, 10 + i % 2)) + [at(1_000, 0)]
}

test "an outline may have 2,000 points" {
  expect Piece("a", zigzag(2_000)).edges.size == 2_000
  expect Piece("a", zigzag(2_001)) fails Refusal { code: :too_big, .. }
}
