import ./cut { Work }
import ./geometry { Point }
import ./helpers { at, line, rectangle }
import ./job { Job }
import ./plain_after { with_notches_moved }
import ./plain_cuts { Made }
import ./plain_loose { is_loose_after, squares_on_roll }
import ./plain_shapes { outline_of, shared_places, Small }
import ./plan { Plan }
import ./preview { preview }
import ./sketches { job_of_any_lengths, SmallBed, Squeezed, without_after }
import ./windows { Mode, Windows }

fn work_on(take piece: Piece, bed: Int) -> List<Work> {
  Plan([Frozen.of(piece)], Windows(bed), 1_000).cuts.map(cut => cut.work)
}

test "each part of a notch follows its edge's part, or else goes with the window's marks" {
  var piece = rectangle("a", 50, 0, 105, 40)
  piece.add_notch(at(105, 20), at(95, 20), :after_edge)
  piece.add_notch(at(98, 0), at(102, 4), :after_edge)
  piece.add_notch(at(60, 0), at(60, 5), :after_edge)
  piece.add_drill(at(70, 10))
  expect work_on(piece, 100) == [
    :notch(line(100, 20, 95, 20)),
    :drill(at(70, 10)),
    :edge(line(50, 0, 100, 0)),
    :notch(line(98, 0, 100, 2)),
    :notch(line(60, 0, 60, 5)),
    :edge(line(100, 40, 50, 40)),
    :edge(line(50, 40, 50, 0)),
    :edge(line(100, 0, 105, 0)),
    :notch(line(100, 2, 102, 4)),
    :edge(line(105, 0, 105, 40)),
    :notch(line(105, 20, 100, 20)),
    :edge(line(105, 40, 100, 40)),
  ]
}

test "a notch doesn't follow the stroke that frees its piece, though it follows the rest of that edge" {
  var piece = rectangle("a", 50, 0, 150, 40)
  piece.add_notch(at(105, 40), at(95, 30), :after_edge)
  piece.add_notch(at(50, 20), at(55, 20), :after_edge)
  expect work_on(piece, 100) == [
    :edge(line(50, 0, 100, 0)),
    :edge(line(100, 40, 50, 40)),
    :notch(line(100, 35, 95, 30)),
    :edge(line(50, 40, 50, 0)),
    :notch(line(50, 20, 55, 20)),
    :notch(line(105, 40, 100, 35)),
    :edge(line(100, 0, 150, 0)),
    :edge(line(150, 0, 150, 40)),
    :edge(line(150, 40, 100, 40)),
  ]
}

// The corner's sides both round to 10000,400, so the piece is loose before the second window.
test "a notch doesn't follow a stroke that closes the outline short of a needle-thin corner" {
  var piece = Piece("a", [at(2, 0), at(10_002, 400), at(2, 800)])
  piece.add_notch(at(2, 400), at(500, 400), :after_edge)
  piece.add_notch(at(5_002, 600), at(5_002, 500), :after_edge)
  expect work_on(piece, 10_000) == [
    :notch(line(2, 400, 500, 400)),
    :edge(line(2, 0, 10_000, 400)),
    :edge(line(10_000, 400, 2, 800)),
    :notch(line(5_002, 600, 5_002, 500)),
    :edge(line(2, 800, 2, 0)),
    :edge(line(10_000, 400, 10_002, 400)),
    :edge(line(10_002, 400, 10_000, 400)),
  ]
}

// The corner's sides both round to 10000,1, so either of its strokes reaches the cloth's side.
test "a needle-thin corner at the cloth's side holds nothing once one of its strokes is cut" {
  var piece = Piece("a", [
    at(10_001, 0),
    at(9_000, 600),
    at(0, 900),
    at(10_500, 900),
    at(10_500, 650),
    at(9_500, 650),
  ])
  piece.add_notch(at(10_500, 700), at(10_450, 700), :after_edge)
  piece.add_notch(at(10_200, 650), at(10_200, 700), :after_edge)
  expect work_on(piece, 10_000)[5..] == [
    :notch(line(10_200, 650, 10_200, 700)),
    :edge(line(10_001, 0, 10_000, 1)),
    :edge(line(10_000, 900, 10_500, 900)),
    :edge(line(10_500, 900, 10_500, 650)),
    :notch(line(10_500, 700, 10_450, 700)),
    :edge(line(10_500, 650, 10_000, 650)),
    :edge(line(10_000, 1, 10_001, 0)),
  ]
}

test "a piece that goes from side to side parts all that's before it from the roll" {
  var before = rectangle("before", 10, 10, 20, 20), beyond = rectangle("beyond", 60, 10, 70, 20)
  before.add_notch(at(15, 10), at(15, 12), :after_edge)
  beyond.add_notch(at(65, 10), at(65, 12), :after_edge)
  pieces = [rectangle("band", 30, 0, 50, 40), before, beyond].map(piece => Frozen.of(piece))
  for (width, positions) in [(40, [0, 10]), (41, [5, 10])] {
    cuts = Plan(pieces, Windows(100), width).cuts
    expect positions.all(position => cuts[position].is_mark())
  }
}

// ## Generated jobs

fn made(plan: Plan) -> List<Made> { plan.cuts.map(cut => Made.of(cut)) }

test "AFTER moves notches as the model does, and changes nothing else" (
  sketches: [Squeezed; 4],
  bed: SmallBed,
  mode: Mode,
) {
  job = job_of_any_lengths(sketches, bed)
  plain = job_of_any_lengths(sketches.map(without_after), bed)
  expect (preview(job, mode) catch refusal { refusal.reply() })
    == (preview(plain, mode) catch refusal { refusal.reply() })

  before = plain.plan(mode) catch _ { return }
  expect made(job.plan(mode)) == with_notches_moved(job, made(before))
}

// The model takes it that strokes only meet at their ends, or are one stroke that's cut twice.
fn meet_only_at_ends(a: Segment, b: Segment) -> Bool {
  shared_places(a, b).size == [a.from, a.to].count(end => end == b.from or end == b.to)
}

// Outlines that are long and low have many needle-thin corners and darts.
test "whatever its shape, and wherever its outline begins, no piece is loose before its marks" (
  corners: [(Small, Small); 9],
  bed: SmallBed,
  first: Small,
) {
  outline = outline_of(corners, along: 5, across: 2)
  var job = Job(1_000, bed), plain = Job(1_000, bed)
  turned = List.filled_by(outline.size, i => outline[(first + i) % outline.size])
  job.add_piece(Piece("a", turned)) catch _ { return }
  plain.add_piece(Piece("a", turned))
  for i in 0..21 * 9 {
    point = at(i % 21, i / 21)
    job.add_notch("a", point, point, :after_edge) catch _ { continue }
    plain.add_notch("a", point, point)
  }

  cuts = made(job.plan(:plain))
  expect cuts == with_notches_moved(job, made(plain.plan(:plain)))
  for position, cut in cuts {
    if cut.is_mark { expect not is_loose_after(cuts[..position], cut, job.width) }
  }

  strokes = cuts.filter(cut => not cut.is_mark).map(cut => cut.path)
  expect job.pieces[0].marks.is_empty()
    or strokes.all(a => strokes.all(b => meet_only_at_ends(a, b)))
}

// ## Layouts that reach the cloth's edges

type AnyBed = Int where 1 <= it <= 30

// Large pieces have their corners on a grid of 6 units, which is as wide as the cloth.
const cloth_width = 24

// A piece, which may be moved off the start of the roll, and begins at any of its corners.
data Large { corners: [(Small, Small); 9], is_moved: Bool, first: Small }

fn Large.placed(self, outline: [Point]) -> List<Point> {
  List.filled_by(outline.size, i => {
    corner = outline[(@first + i) % outline.size]
    at(6 * corner.x + if @is_moved { 6 } else { 0 }, 6 * corner.y)
  })
}

// Goes along the roll and then across it to each corner, unless the outline would meet itself.
fn stepped_outline(corners: [(Small, Small)]) -> List<Point> {
  var kept = List<Point>(), outline = List<Point>()
  for (x, y) in corners {
    longer = kept + [at(x, y)]
    steps = List.filled_by(2 * longer.size, i => {
      at(longer[(i + 1) / 2 % longer.size].x, longer[i / 2].y)
    })

    if longer.size > 1 {
      _ = Piece("a", steps) catch _ { continue }
    }

    (kept, outline) = (longer, steps)
  }

  outline
}

// Keeps the outlines that fit, and then lays a small square wherever there's room, so that every
// bay has one. Each edge gets an AFTER notch at its middle, and each square gets a hole.
fn layout_of(outlines: [List<Point>], bed: AnyBed, squares_first: Small) -> Job {
  squares = List.filled_by(20, i => {
    (x, y) = (6 * (i / 4) + 2, 6 * (i % 4) + 2)
    rectangle("square", x, y, x + 2, y + 2).edges.map(edge => edge.from)
  })

  var job = Job(cloth_width, bed)
  for number, outline in squares[..squares_first] + outlines + squares[squares_first..] {
    name = "p{number}"
    piece = Piece(name, outline) catch _ { continue }
    job.add_piece(piece) catch _ { continue }
    job.add_drill(name, at(piece.bounds.left + 1, piece.bounds.low + 1)) catch _ {}
    for middle in piece.edges.map(edge => edge.point_at(1, 2)) {
      for (right, up) in [(1, 0), (-1, 0), (0, 1), (0, -1)] {
        tip = at(max(middle.x + right, 0), max(middle.y + up, 0))
        job.add_notch(name, middle, tip, :after_edge) catch _ {}
      }
    }
  }

  job
}

test "wherever pieces lie, each mark is made in cloth that's still joined to the roll" (
  pieces: [Large; 3],
  bed: AnyBed,
  squares_first: Small,
  mode: Mode,
) {
  outlines = pieces.map(large => large.placed(stepped_outline(large.corners)))
  cuts = made(layout_of(outlines, bed, squares_first).plan(mode))
  for position, cut in cuts {
    if not cut.is_mark { continue }
    expect squares_on_roll(cuts[..position], 31, cloth_width).has(cut.original.to)
  }
}

test "wherever pieces lie, a notch follows its edge just if the model has its piece held" (
  pieces: [Large; 2],
  bed: AnyBed,
  squares_first: Small,
  mode: Mode,
) {
  outlines = pieces.map(large => large.placed(outline_of(large.corners)))
  job = layout_of(outlines, bed, squares_first)
  cuts = made(job.plan(mode) catch _ { return })
  expect cuts == with_notches_moved(job, in_order_sent(job, cuts))
}

// The cuts as they'd be made with no AFTER.
fn in_order_sent(job: Job, cuts: [Made]) -> List<Made> {
  cuts.sorted_by(cut => {
    mark = job.pieces[cut.piece].marks.find_where(mark => match mark {
      :drill(point) => cut.original == Segment { from: point, to: point }
      :notch(slit, _) => cut.original == slit
    })

    (cut.window, not cut.is_mark, cut.piece, mark else 0)
  })
}
