import ./geometry { X }
import ./helpers { at, rectangle }
import ./job { Job }
import ./piece { Piece }
import ./plain_cuts { parts_of }
import ./plain_loose { has_ring_around }
import ./plain_shapes { is_inside, outline_of, plainly_meet, shared_places, Small }
import ./plain_whole { whole_parts }
import ./refusal { Refusal }
import ./requests { loaded_with, run, say }
import ./sketches { SmallBed, Spot }
import ./windows { BedLength }

// The shortest bed is 10,000 units long. At its end, an edge from 0,0 to 30000,5 rounds up to 2.
fn job_with(outline: [Point], bed: BedLength = 10_000) -> Job {
  var job = Job(1_000, bed)
  job.add_piece(Piece("a", outline))
  job
}

test "a neck that rounding would close is refused" {
  outline = [at(0, 0), at(30_000, 5), at(30_000, 900), at(10_000, 2), at(0, 900)]
  expect job_with(outline, 30_000) succeeds
  expect job_with(outline) fails Refusal(
    :outline,
    "a would meet itself once it's split between windows",
  )
}

test "pieces that rounding would join are refused" {
  var job = job_with([at(0, 0), at(30_000, 0), at(30_000, 5)])
  expect job.add_piece(Piece("b", [at(10_000, 2), at(20_000, 900), at(0, 900)])) fails Refusal(
    :overlap,
    "b would touch a once they're split between windows",
  )
  expect job.cut_count == 7
  job.add_piece(Piece("b", [at(10_000, 3), at(20_000, 900), at(0, 900)]))
}

test "edges that would each be rounded toward the other are refused" {
  var job = job_with([at(0, 0), at(30_000, 0), at(30_000, 5)])
  expect job.add_piece(Piece("b", [at(0, 1), at(14_000, 3), at(0, 900)])) fails Refusal {
    code: :overlap,
    ..,
  }
}

test "a notch may start just where its edge is split" {
  var job = job_with([at(0, 0), at(30_000, 5), at(30_000, 900), at(0, 900)])
  expect job.add_notch("a", at(10_000, 2), at(10_000, 500)) succeeds
}

test "a notch that's square to its edge may start anywhere near a window's end" {
  for (run, rise) in [(900, 0), (900, 37), (700, 310), (450, 450), (130, 470), (11, 490)] {
    for x in 9_995..=10_005 {
      edge = Segment { from: at(10_000 - run / 2, 100), to: at(10_000 + run / 2, 100 + rise) }
      var job = job_with([edge.from, edge.to, at(edge.to.x, 1_000), at(0, 1_000), at(0, 100)])
      start = edge.point_at(x - edge.from.x, edge.dx())
      tip = at(start.x - rise / 3, start.y + run / 3)
      expect job.add_notch("a", start, tip) succeeds
    }
  }
}

test "a mark that the outline would be rounded onto is refused" {
  var job = job_with([at(0, 0), at(30_000, 5), at(30_000, 900), at(0, 900)])
  expect job.add_notch("a", at(10_000, 900), at(10_000, 2)) fails Refusal { code: :mark, .. }
  expect job.add_drill("a", at(10_000, 2)) fails Refusal { code: :mark, .. }
  job.add_notch("a", at(10_000, 900), at(10_000, 3))
}

test "a hole is refused within half a unit of a split edge, and no further" {
  var job = job_with([at(0, 0), at(30_000, 5), at(30_000, 900), at(0, 900)])
  expect job.add_drill("a", at(9_000, 2)) fails Refusal { code: :mark, .. }
  expect job.add_drill("a", at(8_999, 2)) succeeds
}

test "a notch whose tip a slanted edge would be rounded onto is refused" {
  var job = job_with([at(13, 13), at(14, 16), at(7, 25), at(2, 13)], 1)
  expect job.add_notch("a", at(13, 13), at(13, 17)) fails Refusal { code: :mark, .. }
}

// The corner's sides both round to 10000,400, so the first window's cuts free the piece.
test "a notch that would only be finished once its piece is loose is refused" {
  var job = job_with([at(0, 0), at(10_002, 400), at(0, 800)])
  expect job.add_notch("a", at(10_002, 400), at(9_000, 400)) fails Refusal { code: :mark, .. }
  job.add_notch("a", at(0, 400), at(1_000, 400))
}

// Here the notch meets the outline just once, but its first part lies beside the corner's strokes.
test "a notch that starts outside a needle-thin corner, beyond where it closes, is refused" {
  needle = [at(9_002, 600), at(10_002, 900), at(9_002, 640)]
  (near, tip) = (at(10_001, 900), at(9_100, 645))
  var job = job_with(needle)
  expect job.add_notch("a", near, tip) fails Refusal(
    :mark,
    "the mark is too close to a cut that's split between windows",
  )

  // This piece has other cloth in the second window, which holds it.
  job = job_with(needle + [at(8_000, 0), at(11_000, 0), at(11_000, 100), at(8_500, 100)])
  job.add_notch("a", near, tip)
}

test "a notch that would be rounded across a neck, and cut its piece in two, is refused" {
  neck = at(9_000, 3)
  var job = job_with([at(0, 0), at(15_000, 4), at(15_000, 900), neck, at(0, 900)])
  expect job.add_notch("a", neck, at(11_000, 4)) fails Refusal { code: :mark, .. }
  job.add_notch("a", neck, at(11_000, 100))
}

test "a notch that would be rounded along both sides of a dart is refused" {
  var job = job_with([at(9, 0), at(0, 0), at(0, 4), at(9, 2), at(3, 2)], 1)
  expect job.add_notch("a", at(4, 2), at(2, 3)) fails Refusal { code: :mark, .. }
}

// There's no least gap between cuts, as README.md says.
test "a narrow corner just past a window's end is accepted, though its sides share a stroke" {
  job = job_with([at(0, 0), at(10_002, 400), at(0, 800)])
  tip = job.pieces[0].edges
    .flat_map(edge => split(edge, job.windows(:plain)))
    .filter(stroke => stroke.window == 1)
  expect tip.map(stroke => stroke.path.in_mm()) == ["100,4 to 100.02,4", "100.02,4 to 100,4"]
}

// ## Notches at a window's end

test "a notch may go in through the very point where its edge is split" {
  (outline, notch, cuts) = each(
    ("1650,100 2450,110 2450,900 1650,900", "2000,104 2000,114", 7),
    ("1650,100 2450,110 2450,900 1650,900", "2000,104 2000,114 AFTER", 7),
    ("2597,901 1897,990 1685,747 2173,480", "2000,977 2007,970", 8),
  )
  expect run(["OUTLINE a {outline}", "NOTCH a {notch}", "START"]).status
    .contains("finished freed=1/1 cuts={cuts}/{cuts} ")
}

test "a notch at the end of one of START WHOLE's windows doesn't keep the job from being cut" {
  job = [
    "OUTLINE a 100,100 3300,130 3300,900 100,900",
    "NOTCH a 2700,124 2700,134",
    "OUTLINE b 700,1000 2200,1000 2200,1400",
  ]
  var state = loaded_with(job)
  expect say(edit state, 0s, "WINDOWS WHOLE") == "at=0,700,2700 split=a"
  expect run(job + ["START WHOLE"]).status.contains("finished freed=2/2 cuts=12/12 ")
}

// ## Generated shapes

fn only_meet_as_cut(ours: [Segment], theirs: [Segment], bed: Int) -> Bool {
  ours.any(a => theirs.any(b => {
    not plainly_meet(a, b)
      and parts_of(a, bed).any(one => parts_of(b, bed).any(other => plainly_meet(one, other)))
  }))
}

// The point is outside the edge's bounds, or more than two units from its line.
fn is_far_from(point: Point, edge: Segment) -> Bool {
  (run, rise) = (edge.to.x - edge.from.x, edge.to.y - edge.from.y)
  aside = run * (point.y - edge.from.y) - rise * (point.x - edge.from.x)
  aside * aside > 4 * (run * run + rise * rise) or not edge.bounds().has(point)
}

// As it's cut, the notch meets the outline in one place at most, and ends inside. Wherever the
// cloth advances in the middle of it, there's still cloth to hold the piece.
fn leaves_piece_whole(parts: [Segment], outline: [Segment]) -> Bool {
  places = parts.flat_map(part => outline.flat_map(stroke => shared_places(part, stroke).keys()))
  tip = parts.last()?.to else return true
  Set.of(places).size <= 1 and is_inside(outline, tip) and parts[..parts.size - 1].all(part => {
    not has_ring_around(outline.filter(stroke => stroke.bounds().right <= part.to.x), tip, 1_000)
  })
}

type ShortBed = Int where 1 <= it <= 3

test "an outline is refused just if rounding would pinch it or join it to another" (
  first: [(Small, Small); 8],
  second: [(Small, Small); 4],
  bed: ShortBed,
) {
  a = Piece("a", outline_of(first)) catch _ { return }
  expect a.is_pinched_by_rounding(Windows(bed)) == only_meet_as_cut(a.edges, a.edges, bed)
  for shift in 0..25 {
    moved = outline_of(second).map(point => at(point.x + shift % 5, point.y + shift / 5))
    b = Piece("b", moved) catch _ { return }
    expect a.is_joined_by_rounding(b, Windows(bed)) == only_meet_as_cut(a.edges, b.edges, bed)
  }
}

test "as they're cut, marks are inside the outline, and notches are clear of other cuts" (
  corners: [(Small, Small); 8],
  bed: SmallBed,
  start: Small,
) {
  outline = outline_of(corners, along: 3, across: 2)
  var job = job_with(outline, bed) catch _ { return }
  for i in 0..13 * 9 {
    point = at(i % 13, i / 13)
    job.add_drill("a", point) catch _ {}
    job.add_notch("a", outline[(start + i) % outline.size], point) catch _ {}
  }

  piece = job.pieces[0]
  as_cut = piece.edges.flat_map(edge => parts_of(edge, bed))
  notches = piece.marks.filter_map(mark => if mark is :notch(slit, _) { slit } else { none })
  expect not only_meet_as_cut(notches, notches, bed)
  for mark in piece.marks {
    match mark {
      :drill(point) => expect is_inside(as_cut, point)
      :notch(slit, _) => {
        expect leaves_piece_whole(parts_of(slit, bed), as_cut)
        expect not only_meet_as_cut(
          [slit],
          piece.edges.filter(edge => is_far_from(slit.from, edge)),
          bed,
        )
      }
    }
  }
}

test "a notch from a corner is refused just if rounding would spoil it" (
  corners: [(Small, Small); 8],
  bed: SmallBed,
) {
  outline = outline_of(corners, along: 3, across: 2)
  piece = (job_with(outline, bed) catch _ { return }).pieces[0].value
  as_cut = piece.edges.flat_map(edge => parts_of(edge, bed))
  for i in 0..13 * 9 {
    tip = at(i % 13, i / 13)
    if is_beside_split_segment(piece.edges, tip, Windows(bed)) { continue }
    for corner in outline {
      var notched = copy piece
      notched.add_notch(corner, tip) catch _ { continue }
      slit = Segment { from: corner, to: tip }
      expect piece.is_mark_spoiled_by_rounding(:notch(slit, none), Windows(bed))
        == not leaves_piece_whole(parts_of(slit, bed), as_cut)
    }
  }
}

test "a notch from anywhere along an outline leaves its piece whole" (
  corners: [(Small, Small); 8],
  bed: SmallBed,
  start: (Spot, Spot),
) {
  outline = outline_of(corners, along: 3, across: 2)
  plain = job_with(outline, bed) catch _ { return }
  as_cut = plain.pieces[0].edges.flat_map(edge => parts_of(edge, bed))
  for i in 0..13 * 9 {
    var job = copy plain
    job.add_notch("a", at(start.0, start.1), at(i % 13, i / 13)) catch _ { continue }
    expect job.pieces[0].marks[0] is :notch(slit, _)
      and leaves_piece_whole(parts_of(slit, bed), as_cut)
  }
}

test "a notch from anywhere is accepted if it meets its own edge once, as sent and as cut" (
  corners: [(Small, Small); 8],
  bed: SmallBed,
  tip: (Spot, Spot),
) {
  outline = outline_of(corners, along: 3, across: 3)
  piece = (job_with(outline, bed) catch _ { return }).pieces[0].value
  as_cut = piece.edges.flat_map(edge => parts_of(edge, bed))
  inside = List
    .filled_by(13 * 13, i => at((tip.0 + i) % 13, (tip.1 + i / 13) % 13))
    .filter(point => is_inside(piece.edges, point))
    .filter(point => not is_beside_split_segment(piece.edges, point, Windows(bed)))
  for end in inside.first_items(3) {
    for i in 0..13 * 13 {
      var notched = copy piece
      notched.add_notch(at(i % 13, i / 13), end, :after_edge) catch _ { continue }
      :notch(slit, some(own)) = notched.marks[0] else panic("it has no edge")
      if only_meet_as_cut([slit], piece.edges.filter(edge => edge != own), bed) { continue }
      expect piece.is_mark_spoiled_by_rounding(notched.marks[0], Windows(bed))
        == not leaves_piece_whole(parts_of(slit, bed), as_cut)
    }
  }
}

// ## Judging a job again, with its short pieces whole

// The short piece moves the second window's far end from 20,000 to 15,000.
fn add_short_piece(edit job: Job) { job.add_piece(rectangle("short", 5_000, 950, 12_000, 990)) }

// This edge is only split by that far end, where it rounds up from 1.5 to 2.
const shallow = [at(12_000, 0), at(18_000, 3)]

test "a neck that only START WHOLE's windows would close is refused" {
  var job = job_with(shallow + [at(18_000, 900), at(15_000, 2), at(0, 900), at(0, 0)])
  expect job.plan(:whole) succeeds
  add_short_piece(edit job)
  expect job.plan(:whole) fails Refusal(
    :outline,
    "a would meet itself once it's split between windows",
  )
  expect job.plan(:plain) succeeds
}

test "a neighbor that only START WHOLE's windows would join is refused, wherever it's cut" {
  long = Piece("a", [at(0, 0), at(0, 1), at(12_000, 1), at(18_000, 4), at(18_000, 0)])
  (left, right) = each((14_000, 15_000), (14_000, 22_000), (15_000, 25_000), (1_000, 30_000))
  neighbor = Piece("b", [at(15_000, 3), at(right, 900), at(left, 900)])
  var job = Job(1_000, 10_000)
  for piece in each([long, neighbor], [neighbor, long]) { job.add_piece(piece) }
  add_short_piece(edit job)
  expect job.plan(:whole) fails Refusal(
    :overlap,
    "{job.pieces[1].name} would touch {job.pieces[0].name} once they're split between windows",
  )
}

test "a mark that only START WHOLE's windows would spoil is refused" {
  var job = job_with(shallow + [at(18_000, 900), at(0, 900), at(0, 0)])
  if each(false, true) {
    job.add_drill("a", at(15_000, 2))
  } else {
    job.add_notch("a", at(15_000, 900), at(15_000, 2))
  }

  expect job.plan(:whole) succeeds
  add_short_piece(edit job)
  expect job.plan(:whole) fails Refusal(
    :mark,
    "a mark in a is too close to a cut that's split between windows",
  )
}

// Its edge is split at 13,76, so there'd be no telling from that point when the piece is loose.
test "a notch whose tip START WHOLE's windows would put on the outline is refused" {
  var job = job_with([at(5, 65), at(14, 76), at(7, 77)], 7)
  job.add_notch("a", at(5, 65), at(13, 76), :after_edge)
  job.add_piece(Piece("b", [at(6, 13), at(8, 13), at(6, 25)]))
  expect job.plan(:whole) fails Refusal { code: :mark, .. }
}

test "START WHOLE doesn't refuse a short piece for the windows' ends that it lies across" {
  var job = job_with(shallow + [at(18_000, 900), at(15_000, 2), at(12_000, 900)])
  job.add_drill("a", at(13_000, 1))
  job.add_piece(Piece("b", [at(12_001, 900), at(15_000, 3), at(17_999, 900)]))
  add_short_piece(edit job)
  expect job.plan(:whole) succeeds
}

// Some of the edges of `a` and `b` would meet as they're cut, though they were sent clear.
fn would_meet(job: Job, a: Piece, b: Piece) -> Bool {
  a.edges.any(ours => b.edges.any(theirs => {
    if plainly_meet(ours, theirs) { return false }
    others = whole_parts(job, b, theirs)
    whole_parts(job, a, ours).any(one => others.any(other => plainly_meet(one, other)))
  }))
}

type MiddlingBed = Int where 4 <= it <= 7

// A piece that's a bed long, and away from the others, makes a window begin where it does.
fn add_spacer(edit job: Job, left: X) {
  job.add_piece(rectangle("spacer", left, 50, left + job.bed, 51))
}

test "START WHOLE refuses outlines just if they'd meet as it cuts them" (
  first: [(Small, Small); 8],
  second: [(Small, Small); 4],
  bed: MiddlingBed,
  spacer: Small,
) {
  var alone = job_with(outline_of(first, along: 3), bed) catch _ { return }

  add_spacer(edit alone, spacer)
  for shift in 0..60 {
    var job = copy alone
    moved =
      outline_of(second, along: 2).map(point => at(point.x + shift % 12, point.y + shift / 12))
    job.add_piece(Piece("b", moved)) catch _ {}
    pieces = job.pieces.map(piece => piece.value)
    if pieces.any(a => pieces.any(b => would_meet(job, a, b))) {
      expect job.plan(:whole) fails Refusal { code: :outline | :overlap, .. }
    } else {
      expect job.plan(:whole) succeeds
    }
  }
}

test "a mark that START WHOLE accepts leaves its piece in one part, as it's then cut" (
  corners: [(Small, Small); 8],
  bed: MiddlingBed,
  spacer: Small,
  start: Small,
) {
  outline = outline_of(corners, along: 3, across: 2)
  var bare = job_with(outline, bed) catch _ { return }
  add_spacer(edit bare, spacer)
  _ = bare.plan(:whole) catch _ { return }
  piece = bare.pieces[0].value
  as_cut = piece.edges.flat_map(edge => whole_parts(bare, piece, edge))
  for i in 0..13 * 9 * 2 {
    point = at(i / 2 % 13, i / 2 / 13)
    var job = copy bare
    near = outline[(start + i / 2) % outline.size]
    (if i % 2 == 0 { job.add_drill("a", point) } else { job.add_notch("a", near, point) }) catch _ {
      continue
    }

    parts = if job.pieces[0].marks[0] is :notch(slit, _) {
      whole_parts(job, piece, slit)
    } else {
      []
    }

    is_safe = is_inside(as_cut, point) and leaves_piece_whole(parts, as_cut)
    _ = job.plan(:whole) catch refusal {
      expect refusal.code is :mark
      expect not is_safe or piece.edges.any(edge => {
        not is_far_from(point, edge) and whole_parts(job, piece, edge).size > 1
      })

      continue
    }

    expect is_safe
  }
}
