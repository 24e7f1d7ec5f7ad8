// Slow, plain answers about shapes on a small grid. They share no code with geometry.stet.
import math { pi }
import ./geometry { Point, Segment }
import ./helpers { at }

pub type Small = Int where 0 <= it <= 4

// A place that may be between whole units: x / over, y / over, in lowest terms.
pub data Place { x: Int, y: Int, over: Int }

fn place(x: Int, y: Int, over: Int) -> Place {
  common = x.gcd(y).gcd(over) * over.sign()
  Place { x: x / common, y: y / common, over: over / common }
}

// Where two segments meet. If they share a stretch, these are its two ends.
pub fn shared_places(a: Segment, b: Segment) -> Set<Place> {
  (ax, ay, bx, by) = (a.to.x - a.from.x, a.to.y - a.from.y, b.to.x - b.from.x, b.to.y - b.from.y)
  (gap_x, gap_y) = (b.from.x - a.from.x, b.from.y - a.from.y)
  whole = ax * by - ay * bx
  if whole == 0 {
    ends = [a.from, a.to, b.from, b.to].filter(end => is_on(a, end) and is_on(b, end))
    return Set.of(ends.map(end => place(end.x, end.y, 1)))
  }

  (along_a, along_b) = (gap_x * by - gap_y * bx, gap_x * ay - gap_y * ax)
  if not [along_a, along_b].all(along => 0 <= along * whole.sign() <= whole.abs()) { return Set() }
  Set.of([place(a.from.x * whole + ax * along_a, a.from.y * whole + ay * along_a, whole)])
}

pub fn plainly_meet(a: Segment, b: Segment) -> Bool { not shared_places(a, b).is_empty() }

// Walks along the segment from one whole point to the next.
fn is_on(segment: Segment, point: Point) -> Bool {
  (run, rise) = (segment.to.x - segment.from.x, segment.to.y - segment.from.y)
  steps = max(run.gcd(rise), 1)
  for n in 0..=steps {
    if point == at(segment.from.x + run / steps * n, segment.from.y + rise / steps * n) {
      return true
    }
  }

  false
}

// Seen from inside, an outline goes all the way around.
pub fn is_inside(edges: [Segment], point: Point) -> Bool {
  if edges.any(edge => is_on(edge, point)) { return false }
  var turned = 0.0
  for edge in edges {
    turn = bearing(point, edge.to) - bearing(point, edge.from)
    turned += if turn > pi { turn - 2.0 * pi } else if turn < -pi { turn + 2.0 * pi } else { turn }
  }

  turned.abs() > pi
}

fn bearing(from: Point, to: Point) -> F64 { F64(to.y - from.y).atan2(F64(to.x - from.x)) }

// Makes an outline of the corners, leaving out each one that would make it meet itself. It can be
// hollowed in any way, and is stretched by a factor along the roll and another across it.
pub fn outline_of(corners: [(Small, Small)], along: Int = 1, across: Int = 1) -> List<Point> {
  var outline = List<Point>()
  for (x, y) in corners {
    longer = outline + [at(x, y)]
    if not outline.has(at(x, y)) and (longer.size < 3 or is_plainly_simple(longer)) {
      outline = longer
    }
  }

  outline.map(point => at(along * point.x, across * point.y))
}

// Each edge meets the others at its two ends, and nowhere else.
pub fn is_plainly_simple(outline: [Point]) -> Bool {
  edges = List.filled_by(outline.size, i => Segment {
    from: outline[i],
    to: outline[(i + 1) % outline.size],
  })

  for i, edge in edges {
    var meetings = 0
    for j, other in edges {
      if i != j { meetings += shared_places(edge, other).size }
    }

    if meetings != 2 { return false }
  }

  true
}
