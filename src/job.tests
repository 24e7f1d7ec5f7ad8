import ./geometry { Segment }
import ./helpers { at, in_any_order, rectangle }
import ./plain_shapes { is_inside, outline_of, plainly_meet, Small }
import ./plan { Plan }
import ./sketches { job_of_long_pieces, Sketch, SmallBed, Spot }

test "a piece can't cross, touch, hold or lie inside another" {
  var job = Job(1_000, 100)
  job.add_piece(rectangle("a", 10, 10, 20, 20))
  (left, low, right, high) = each(
    (12, 0, 18, 30),
    (20, 10, 30, 20),
    (20, 20, 30, 30),
    (0, 0, 30, 30),
    (12, 12, 18, 18),
    (10, 10, 20, 20),
  )
  expect job.add_piece(rectangle("b", left, low, right, high)) fails Refusal(
    :overlap,
    "b touches a",
  )
}

// The first piece is four times as large, so that the second often fits in it, or in its hollows.
test "a piece is refused just if it shares cloth with another" (
  large: [(Small, Small); 12],
  small: [(Small, Small); 6],
) {
  first = Piece("a", outline_of(large, along: 4, across: 4)) catch _ { return }

  outline = outline_of(small)
  for shift in 0..49 {
    (x, y) = (shift % 7 * 2, shift / 7 * 2)
    second = Piece("b", outline.map(point => at(x + point.x, y + point.y))) catch _ { return }
    shares_cloth = first.edges.any(ours => second.edges.any(theirs => {
      plainly_meet(ours, theirs)
        or is_inside(first.edges, theirs.to)
        or is_inside(second.edges, ours.to)
    }))

    for (earlier, later) in [(first, second), (second, first)] {
      var job = Job(1_000, 100)
      job.add_piece(earlier)
      job.add_piece(later) catch Refusal { code: :overlap, .. } {}
      expect job.pieces.size == if shares_cloth { 1 } else { 2 }
    }
  }
}

test "pieces may nest closely" {
  var job = Job(1_000, 100)
  job.add_piece(Piece("a", [at(0, 0), at(100, 0), at(0, 100)]))
  job.add_piece(Piece("b", [at(100, 100), at(101, 0), at(1, 100)]))
  expect job.pieces.size == 2
}

test "a job may have 2,000 pieces" {
  var job = Job(1_000, 100)
  for i in 0..2_000 { job.add_piece(rectangle("p{i}", i * 2, 0, i * 2 + 1, 1)) }
  expect job.add_piece(rectangle("more", 0, 5, 9, 9)) fails Refusal { code: :too_big, .. }
}

test "a job may have 200,000 cuts, counting each part of a split segment" {
  var job = Job(1_000, 100)
  job.add_piece(rectangle("a", 0, 0, 9_999_800, 10))
  job.add_drill("a", at(5, 5))
  expect job.cut_count == 199_999
  expect job.add_notch("a", at(95, 0), at(105, 5)) fails Refusal { code: :too_big, .. }
  expect job.add_piece(rectangle("b", 0, 20, 9, 29)) fails Refusal { code: :too_big, .. }
  job.add_notch("a", at(95, 0), at(95, 5))
  expect job.add_drill("a", at(9, 5)) fails Refusal { code: :too_big, .. }
  expect (job.cut_count, job.pieces.size, job.pieces[0].marks.size) == (200_000, 1, 2)
}

test "the limit on cuts applies to a job as it would be cut with its short pieces whole" {
  // The short piece loses two strokes, but it adds a window, and two strokes to each long piece.
  var job = Job(1_000, 100)
  job.add_piece(rectangle("long", 0, 0, 9_999_000, 10))
  job.add_piece(rectangle("second", 0, 40, 300, 50))
  job.add_piece(rectangle("short", 50, 20, 150, 30))
  for x in 1..=2 { job.add_drill("long", at(x, 5)) }
  expect job.plan(:whole).cuts.size == 200_000
  job.add_drill("long", at(3, 5))
  expect job.plan(:whole) fails Refusal { code: :too_big, .. }
  expect job.plan(:plain).cuts.size == 199_999
}

// ## Holes that are sent again

// Each point is tried on every piece, as the tip of a notch and then as a hole.
test "a hole is accepted just if it would be as the job's first, and there's none there yet" (
  sketches: [Sketch; 2],
  bed: SmallBed,
  spots: List<(Small, Small)>,
) {
  // A hole at a corner of the box is never inside, so these pieces start with none.
  bare = job_of_long_pieces(sketches.map(sketch => Sketch { ..sketch, drills: [(0, 0); 3] }), bed)
  var job = copy bare, drilled = List<Point>()
  for (x, y) in spots {
    point = at(4 + 3 * x, 4 + 4 * y)
    for piece in bare.pieces {
      var alone = copy bare
      alone.add_drill(piece.name, point) catch _ {}
      is_wanted = alone != bare and not drilled.has(point)
      job.add_notch(piece.name, piece.edges[0].from, point) catch _ {}
      if is_wanted {
        job.add_drill(piece.name, point)
        drilled.push(point)
      } else {
        expect job.add_drill(piece.name, point) fails Refusal { code: :mark, .. }
      }
    }
  }

  holes = Plan(job.pieces, job.windows(:plain), job.width).cuts
    .filter(cut => cut.work is :drill(_))
    .map(cut => cut.path())
  expect in_any_order(holes)
    == in_any_order(drilled.map(point => Segment { from: point, to: point }))
}

test "a hole that's sent again to a full piece or a full job is refused as too big" {
  var job = Job(1_000, 100)
  (length, count) = each((1_000, 500), (9_999_800, 2))
  job.add_piece(rectangle("a", 0, 0, length, 10))
  for x in 1..=count { job.add_drill("a", at(x, 5)) }
  expect job.add_drill("a", at(1, 5)) fails Refusal { code: :too_big, .. }
  expect job.add_drill("a", at(1, 10)) fails Refusal { code: :mark, .. }
}

// ## Notches that follow their edges

fn reply_to_notch(edit job: Job, near: Point, tip: Point, timing: Timing) -> Text {
  job.add_notch("a", near, tip, timing) catch refusal { return refusal.reply() }
  "OK"
}

test "a notch gets the same reply with AFTER, whichever of the earlier ones had it" (
  corners: [(Small, Small); 8],
  bed: SmallBed,
  notches: [(Spot, Spot, Spot, Spot, Timing); 30],
) {
  var plain = Job(1_000, bed)
  outline = outline_of(corners, along: 3, across: 3)
  plain.add_piece(Piece("a", outline)) catch _ { return }
  var mixed = copy plain
  for (x, y, tip_x, tip_y, timing) in notches {
    (near, tip) = (at(x, y), at(tip_x, tip_y))
    expect reply_to_notch(edit mixed, near, tip, timing)
      == reply_to_notch(edit plain, near, tip, :with_marks)
    expect mixed.cut_count == plain.cut_count
  }
}

test "a notch with AFTER counts toward the limits on marks and on cuts" {
  var job = Job(1_000, 100)
  (length, count) = each((1_000, 500), (9_999_800, 2))
  job.add_piece(rectangle("a", 0, 0, length, 10))
  for x in 1..=count { job.add_notch("a", at(x, 0), at(x, 5), :after_edge) }
  expect reply_to_notch(edit job, at(900, 0), at(900, 5), each(Timing.all))
    .starts_with("ERR too_big")
}
