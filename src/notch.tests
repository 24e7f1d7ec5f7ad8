// Notches as they're sent. rounding.tests has them as they're cut. `u_shape` and `grid` are in
// piece.tests.
import ./helpers { at, line, rectangle }
import ./plain_shapes { is_inside, outline_of, Place, plainly_meet, shared_places, Small }

test "a notch starts at the nearest point of the outline, if that's within a millimetre" {
  var piece = Piece("a", [at(0, 0), at(3_000, 0), at(3_000, 3_000)])
  piece.add_notch(at(1_000, 1_100), at(1_500, 600))
  piece.add_notch(at(3_100, 1_000), at(2_500, 1_000))
  piece.add_notch(at(3_050, 0), at(2_700, 300))
  expect piece.marks == [
    :notch(line(1_050, 1_050, 1_500, 600), none),
    :notch(line(3_000, 1_000, 2_500, 1_000), none),
    :notch(line(3_000, 0, 2_700, 300), none),
  ]
  expect piece.add_notch(at(3_101, 2_000), at(2_500, 2_000)) fails Refusal(
    :mark,
    "31.01,20 isn't on the outline of a",
  )
}

test "a notch on a slanted edge is accepted, whichever side its start is rounded to" {
  var piece = Piece("a", [at(0, 0), at(3_000, 1_000), at(0, 1_000)])
  for start in [at(1_000, 333), at(2_000, 667)] { piece.add_notch(start, at(start.x, 900)) }
  expect piece.marks
    == [:notch(line(1_000, 333, 1_000, 900), none), :notch(line(2_000, 667, 2_000, 900), none)]
}

test "a notch whose start is rounded to outside may go in at the corner beside it, or just past" {
  var piece = Piece("a", [at(0, 700), at(1_000, 1_000), at(3_000, 2_000), at(0, 4_000)])
  tip = at(100, each(1_000, 900))
  piece.add_notch(at(1_001, 1_000), tip)
  expect piece.marks == [:notch(Segment { from: at(1_001, 1_000), to: tip }, none)]
}

test "a notch can't free a part of its piece" {
  var piece = u_shape()
  piece.add_notch(at(500, 0), at(800, 500))
  expect piece.add_notch(at(0, 2_000), at(1_000, 2_000)) fails Refusal(
    :mark,
    "10,20 isn't inside u",
  )
  expect piece.add_notch(at(each(0, 1_000), 2_000), at(2_500, 2_000)) fails Refusal(
    :mark,
    "the notch cuts through u",
  )
  expect piece.add_notch(at(800, 0), at(500, 500)) fails Refusal(:mark, "the notch meets another")
}

test "a notch can't reach across its piece or across a bay, whichever way its start is rounded" {
  var piece = Piece("a", [
    at(0, 0),
    at(3_000, 1_000),
    at(3_000, 4_000),
    at(0, 4_000),
    at(2_000, 2_000),
    at(0, 1_000),
  ])
  (near, tip) = each(
    (at(2_000, 667), at(2_000, 3_000)),    // It starts just inside, and grazes a corner.
    (at(1_001, 1_501), at(1_001, 3_500)),  // It starts just outside, and goes in by a far edge.
  )
  expect piece.add_notch(near, tip) fails Refusal(:mark, "the notch cuts through a")
}

test "a notch whose start is rounded onto its tip is refused" {
  var piece = Piece("a", [at(0, 0), at(3_000, 1), at(3_000, 3_000)])
  expect piece.add_notch(at(2_900, 1), at(2_900, 1)) fails Refusal(:mark, "the notch has no depth")
}

test "a notch can't run along the outline, even where a dart's two sides round to one point" {
  dart: List<Point> = [at(1_510, 3_000), at(1_500, 1_000), at(1_500, 3_000)]
  var outline = [at(0, 0), at(3_000, 0), at(3_000, 3_000)] + dart + [at(0, 3_000)]
  if each(false, true) { outline.reverse() }
  var piece = Piece("a", outline)
  expect piece.add_notch(at(1_500, 1_090), at(1_500, 500)) fails Refusal(
    :mark,
    "the notch cuts through a",
  )
  piece.add_notch(at(1_500, 1_000), at(1_500, 500))
}

// ## A notch's edge

fn edge_of_notch(take piece: Piece, near: Point, tip: Point) -> Segment? {
  var notched = piece
  notched.add_notch(near, tip, :after_edge)
  if notched.marks[0] is :notch(_, after) { after } else { none }
}

test "a notch's edge is the one that it starts on, or that leaves the corner that it starts at" {
  piece = rectangle("a", 100, 100, 3_000, 3_000)
  (near, edge) = each(
    (at(500, 150), 0),
    (at(2_999, 100), 0),
    (at(3_000, 100), 1),
    (at(3_050, 50), 1),  // The outline's nearest point is the corner.
    (at(100, 101), 3),
    (at(100, 100), 0),
  )
  expect edge_of_notch(piece, near, at(900, 900)) == piece.edges[edge]
}

test "a notch whose start is rounded off a slanted edge, to either side, still has that edge" {
  piece = Piece("a", [at(0, 1_000), at(0, 0), at(3_000, 1_000)])
  start = each(at(1_000, 333), at(2_000, 667))
  expect edge_of_notch(piece, start, at(start.x, 900)) == piece.edges[1]
}

test "where a dart's two sides round to one point, a notch's edge is the one that's there" {
  dart: List<Point> = [at(1_510, 3_000), at(1_500, 1_000), at(1_500, 3_000)]
  piece = Piece("a", [at(0, 0), at(3_000, 0), at(3_000, 3_000)] + dart + [at(0, 3_000)])
  expect edge_of_notch(piece, at(1_500, 1_090), at(900, 1_090)) == line(1_500, 1_000, 1_500, 3_000)
}

// ## Generated shapes

fn places_on(edges: [Segment], slit: Segment) -> Set<Place> {
  Set.of(edges.flat_map(edge => shared_places(edge, slit).keys()))
}

test "a notch is accepted just if it ends inside, and meets the outline once" (
  corners: [(Small, Small); 12],
) {
  piece = Piece("a", outline_of(corners)) catch _ { return }
  for tip in grid().filter(point => is_inside(piece.edges, point)) {
    for near in grid() {
      var notched = copy piece
      notched.add_notch(near, tip) catch Refusal { code: :mark, .. } {}

      // A second meeting would free a part of the piece, or cut some of the outline again.
      if notched.marks.first() is some(:notch(slit, _)) {
        expect slit.to == tip and places_on(piece.edges, slit).size <= 1
      }

      asked = Segment { from: near, to: tip }
      if piece.edges.any(edge => edge.from == near) and places_on(piece.edges, asked).size == 1 {
        expect notched.marks == [:notch(asked, none)]
      }
    }
  }
}

// Whether a slit from the very point of the edge that's nearest would meet the outline only there.
// All is magnified, so that the point is a whole one.
fn is_fair_unrounded(piece: Piece, edge: Segment, near: Point, tip: Point) -> Bool {
  scale = edge.squared_length()
  along = edge.dot(Segment { from: edge.from, to: near }).clamp(0, scale)
  start = at(edge.from.x * scale + edge.dx() * along, edge.from.y * scale + edge.dy() * along)
  outline = piece.edges.map(side => {
    line(side.from.x * scale, side.from.y * scale, side.to.x * scale, side.to.y * scale)
  })

  places_on(outline, Segment { from: start, to: at(tip.x * scale, tip.y * scale) }).size == 1
}

test "rounding a fair notch's start doesn't get it refused, if it still meets the outline once" (
  corners: [(Small, Small); 12],
) {
  piece = Piece("a", outline_of(corners)) catch _ { return }
  for tip in grid().filter(point => is_inside(piece.edges, point)) {
    for near in grid() {
      edge = piece.edges.min_by(side => side.squared_gap_to(near)) else panic("it has edges")
      slit = Segment { from: edge.nearest_to(near), to: tip }

      // A start that's rounded to just inside still counts as being on the outline.
      meetings = places_on(piece.edges, slit).size
        + if is_inside(piece.edges, slit.from) { 1 } else { 0 }
      if slit.from == tip or meetings > 1 { continue }
      var notched = copy piece
      if is_fair_unrounded(piece, edge, near, tip) { expect notched.add_notch(near, tip) succeeds }
    }
  }
}

test "a notch's edge is the one that its start is on, or is within a unit of" (
  corners: [(Small, Small); 12],
) {
  piece = Piece("a", outline_of(corners)) catch _ { return }
  for tip in grid().filter(point => is_inside(piece.edges, point)) {
    for near in grid() {
      var notched = copy piece
      notched.add_notch(near, tip, :after_edge) catch Refusal { code: :mark, .. } { continue }
      :notch(slit, some(edge)) = notched.marks[0] else panic("it has no edge")
      start = Segment { from: slit.from, to: slit.from }
      match piece.edges.filter(side => plainly_meet(side, start))[..] {
        [] => {
          aside = edge.cross(Segment { from: edge.from, to: slit.from })
          expect edge.bounds().has(slit.from) and aside * aside < edge.squared_length()
          expect piece.edges.has(edge)
        }
        [only] => expect edge == only
        else => expect edge.from == slit.from and piece.edges.has(edge)
      }
    }
  }
}
