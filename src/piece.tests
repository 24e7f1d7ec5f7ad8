import ./helpers { at }
import ./plain_shapes { is_inside, is_plainly_simple, outline_of, Small }

test "an outline that crosses, touches or doubles back on itself is refused" {
  outlines: List<List<Point>> = [
    [at(0, 0), at(9, 9), at(9, 0), at(0, 9)],
    [at(0, 0), at(8, 0), at(8, 8), at(4, 0), at(0, 8)],
    [at(0, 0), at(4, 0), at(8, 0)],
    [at(4, 0), at(8, 0), at(8, 8), at(0, 0), at(6, 0)],
    [at(0, 0), at(4, 4), at(8, 0), at(8, 8), at(4, 4), at(0, 8)],
  ]
  for outline in outlines {
    expect Piece("a", outline) fails Refusal { code: :outline, .. }
  }
}

test "repeated points are dropped, and points along a straight edge are kept" {
  piece = Piece("a", [at(0, 0), at(4, 0), at(4, 0), at(8, 0), at(8, 8), at(0, 0), at(0, 0)])
  expect piece.edges.map(edge => edge.from) == [at(0, 0), at(4, 0), at(8, 0), at(8, 8)]
}

fn zigzag(point_count: Int) -> List<Point> {
  List.filled_by(point_count - 1, i => at(i, 10 + i % 2)) + [at(1_000, 0)]
}

test "an outline may have 2,000 points" {
  expect Piece("a", zigzag(2_000)).edges.size == 2_000
  expect Piece("a", zigzag(2_001)) fails Refusal { code: :too_big, .. }
}

// A U that opens upward, with arms 1,000 wide.
fn u_shape() -> Piece {
  Piece("u", [
    at(0, 0),
    at(3_000, 0),
    at(3_000, 3_000),
    at(2_000, 3_000),
    at(2_000, 1_000),
    at(1_000, 1_000),
    at(1_000, 3_000),
    at(0, 3_000),
  ])
}

test "a drill hole has to be strictly inside its piece" {
  var piece = u_shape()
  piece.add_drill(at(999, 2_000))
  outside = each(at(1_500, 2_000), at(1_000, 2_000), at(3_001, 500), at(0, 0))
  expect piece.add_drill(outside) fails Refusal { code: :mark, .. }
  expect piece.marks == [:drill(at(999, 2_000))]
}

test "a piece may have 500 marks" {
  var piece = u_shape()
  for i in 0..500 { piece.add_drill(at(1 + i, 5)) }
  expect piece.add_drill(at(5, 9)) fails Refusal { code: :too_big, .. }
  expect piece.add_notch(at(0, 900), at(50, 900)) fails Refusal { code: :too_big, .. }
}

// ## Generated shapes

fn grid() -> List<Point> { List.filled_by(25, i => at(i % 5, i / 5)) }

test "an outline is accepted just if it doesn't meet itself" (corners: [(Small, Small); 12]) {
  outline = outline_of(corners)
  for last in grid() {
    if outline.size < 2 or last == outline[0] or last == outline.last() { continue }
    is_accepted = {
      _ = Piece("a", outline + [last])
      true
    } catch Refusal { code: :outline, .. } {
      false
    }

    expect is_accepted == is_plainly_simple(outline + [last])
  }
}

test "a hole is accepted just where it's inside the piece" (corners: [(Small, Small); 12]) {
  piece = Piece("a", outline_of(corners)) catch _ { return }
  for point in grid() {
    var drilled = copy piece
    drilled.add_drill(point) catch Refusal { code: :mark, .. } {}
    expect drilled.marks.has(:drill(point)) == is_inside(piece.edges, point)
  }
}
