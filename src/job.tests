import ./helpers { at, rectangle }

test "a piece can't cross, touch, hold or lie inside another" {
  var job = Job(1_000, 100)
  job.add_piece(rectangle("a", 10, 10, 20, 20))
  (left, low, right, high) = each(
    (12, 0, 18, 30),
    (20, 10, 30, 20),
    (20, 20, 30, 30),
    (0, 0, 30, 30),
    (12, 12, 18, 18),
    (10, 10, 20, 20),
  )
  expect job.add_piece(rectangle("b", left, low, right, high)) fails Refusal(
    :overlap,
    "b touches a",
  )
}

test "pieces may nest closely" {
  var job = Job(1_000, 100)
  job.add_piece(Piece("a", [at(0, 0), at(100, 0), at(0, 100)]))
  job.add_piece(Piece("b", [at(100, 100), at(101, 0), at(1, 100)]))
  expect job.pieces.size == 2
}

test "a job may have 2,000 pieces" {
  var job = Job(1_000, 100)
  for i in 0..2_000 { job.add_piece(rectangle("p{i}", i * 2, 0, i * 2 + 1, 1)) }
  expect job.add_piece(rectangle("more", 0, 5, 9, 9)) fails Refusal { code: :too_big, .. }
}

test "a job may have 200,000 cuts, counting each part of a split segment" {
  var job = Job(1_000, 100)
  job.add_piece(rectangle("a", 0, 0, 9_999_800, 10))
  job.add_drill("a", at(5, 5))
  expect job.cut_count == 199_999
  expect job.add_notch("a", at(95, 0), at(105, 5)) fails Refusal { code: :too_big, .. }
  expect job.add_piece(rectangle("b", 0, 20, 9, 29)) fails Refusal { code: :too_big, .. }
  job.add_notch("a", at(95, 0), at(95, 5))
  expect job.add_drill("a", at(9, 5)) fails Refusal { code: :too_big, .. }
  expect (job.cut_count, job.pieces.size, job.pieces[0].marks.size) == (200_000, 1, 2)
}
