// Two slow, plain ways to tell whether cloth is loose. They share no code with loose.stet.
import ./geometry { Point, Segment }
import ./helpers { at, line }
import ./plain_cuts { Made }

// Whether these cuts, with the cloth's edge, have closed a ring around the mark's end.
pub fn is_loose_after(cuts: [Made], mark: Made, width: Int) -> Bool {
  has_ring_around(cuts.filter(cut => not cut.is_mark).map(cut => cut.path), mark.original.to, width)
}

pub fn has_ring_around(strokes: [Segment], point: Point, width: Int) -> Bool {
  var left = copy strokes

  // It walks along the strokes, and notes at each point whether it has crossed a ray from the point
  // an odd number of times. Only a ring lets it reach one point both ways.
  var is_odd = Map<Point, Bool>()

  // The ray never crosses the cloth's edge, so a walk along that changes nothing.
  for end in left.flat_map(stroke => [stroke.from, stroke.to]) {
    if end.x == 0 or end.y == 0 or end.y == width { is_odd[end] = false }
  }

  while not left.is_empty() {
    next = left.find_where(stroke => is_odd.has(stroke.from) or is_odd.has(stroke.to))
    stroke = left.remove(next else 0)
    (from, to) = if is_odd.has(stroke.to) {
      (stroke.to, stroke.from)
    } else {
      (stroke.from, stroke.to)
    }

    arrives_odd = is_odd.get_or_insert(from, false) != crosses_ray(stroke, point)
    if is_odd.get_or_insert(to, arrives_odd) != arrives_odd { return true }
  }

  false
}

// The ray goes along the roll.
fn crosses_ray(stroke: Segment, start: Point) -> Bool {
  (low, high) = if stroke.from.y < stroke.to.y {
    (stroke.from, stroke.to)
  } else {
    (stroke.to, stroke.from)
  }

  low.y <= start.y < high.y
    and (high.x - low.x) * (start.y - low.y) > (start.x - low.x) * (high.y - low.y)
}

// Floods the cloth a square at a time, from beyond the last cut, and returns the low left corner of
// each square that's reached. Every cut has to run straight along the roll or straight across it.
pub fn squares_on_roll(cuts: [Made], length: Int, width: Int) -> Set<Point> {
  var slits = Set<Segment>()
  for bounds in cuts.map(cut => cut.path.bounds()) {
    for x in bounds.left..bounds.right { slits.add(line(x, bounds.low, x + 1, bounds.low)) }
    for y in bounds.low..bounds.high { slits.add(line(bounds.left, y, bounds.left, y + 1)) }
  }

  var reached = Set<Point>(), waiting: List<Point> = [at(length, 0)]
  while waiting.pop() is some(square) {
    if not reached.add(square) { continue }
    (x, y) = (square.x, square.y)
    if x > 0 and not slits.has(line(x, y, x, y + 1)) { waiting.push(at(x - 1, y)) }
    if y > 0 and not slits.has(line(x, y, x + 1, y)) { waiting.push(at(x, y - 1)) }
    if x < length and not slits.has(line(x + 1, y, x + 1, y + 1)) { waiting.push(at(x + 1, y)) }
    if y + 1 < width and not slits.has(line(x, y + 1, x + 1, y + 1)) { waiting.push(at(x, y + 1)) }
  }

  reached
}
