// Ways for tests to write shapes. The numbers are the table's own, hundredths of a millimetre.
import ./geometry { Point, Segment, X, Y }
import ./job { Job }
import ./piece { Name, Piece }

pub fn at(x: X, y: Y) -> Point { Point { x, y } }

pub fn line(x1: X, y1: Y, x2: X, y2: Y) -> Segment { Segment { from: at(x1, y1), to: at(x2, y2) } }

pub fn rectangle(name: Name, left: X, low: Y, right: X, high: Y) -> Piece {
  Piece(name, [at(left, low), at(right, low), at(right, high), at(left, high)])
}

// ## Generated jobs

// On so small a grid, corners and marks often fall on the lines between windows.
pub type Spot = Int where 0 <= it <= 12
pub type SmallBed = Int where 1 <= it <= 9

// A piece with a corner on each side of a 12 by 12 box, and marks to try on it.
pub data Sketch {
  shift: Spot,
  corners: [Spot; 4],
  is_reversed: Bool,
  drills: [(Spot, Spot); 3],
  notches: [(Spot, Spot); 3],
}

// Keeps the pieces and the marks that the job accepts.
pub fn job_of(sketches: [Sketch], bed: SmallBed) -> Job {
  var job = Job(1_000_000, bed)
  for row, sketch in sketches {
    (x, y, name) = (sketch.shift, row * 13, "p{row}")
    [south, east, north, west] = sketch.corners
    var outline: List<Point> = [
      at(x + south, y),
      at(x + 12, y + east),
      at(x + north, y + 12),
      at(x, y + west),
    ]
    if sketch.is_reversed { outline.reverse() }
    job.add_piece(Piece(name, outline)) catch _ { continue }
    for (dx, dy) in sketch.drills {
      job.add_drill(name, at(x + dx, y + dy)) catch _ {}
    }

    for i, (dx, dy) in sketch.notches {
      job.add_notch(name, outline[i], at(x + dx, y + dy)) catch _ {}
    }
  }

  job
}

// Walks a segment from its start, using up the paths that continue it. Returns false at a gap.
pub fn use_up(edit paths: List<Segment>, segment: Segment) -> Bool {
  var here = segment.from
  while here != segment.to {
    index =
      paths.find_where(path => path.from == here and runs_along(path, segment)) else return false
    here = paths.remove(index).to
  }

  true
}

// Whether a path goes the segment's way, and ends on it to within the rounding of y.
fn runs_along(path: Segment, segment: Segment) -> Bool {
  (run, rise) = (segment.to.x - segment.from.x, segment.to.y - segment.from.y)
  if run == 0 { return path == segment }
  exact_y = F64(segment.from.y) + F64(rise) * F64(path.to.x - segment.from.x) / F64(run)
  (path.to.x - path.from.x) * run > 0 and (F64(path.to.y) - exact_y).abs() < 0.500001
}
