// Ways for tests to write shapes. The numbers are the table's own, hundredths of a millimetre.
import ./geometry { Point, Segment, X, Y }
import ./job { Job }
import ./piece { Name, Piece, Timing }

pub fn at(x: X, y: Y) -> Point { Point { x, y } }

pub fn line(x1: X, y1: Y, x2: X, y2: Y) -> Segment { Segment { from: at(x1, y1), to: at(x2, y2) } }

pub fn rectangle(name: Name, left: X, low: Y, right: X, high: Y) -> Piece {
  Piece(name, [at(left, low), at(right, low), at(right, high), at(left, high)])
}

// ## Generated jobs

// On so small a grid, corners and marks often fall on the lines between windows.
pub type Spot = Int where 0 <= it <= 12
pub type SmallBed = Int where 1 <= it <= 9

// A piece with a corner on each side of a 12 by 12 box, and marks to try on it.
pub data Sketch {
  shift: Spot,
  corners: [Spot; 4],
  is_reversed: Bool,
  drills: [(Spot, Spot); 3],
  notches: [(Spot, Spot); 3],
  timed_notches: [TimedNotch; 5],
}

// It may start anywhere, since so small a piece is all within a millimetre of its outline.
pub data TimedNotch { near: (Spot, Spot), tip: (Spot, Spot), timing: Timing }

pub fn job_of(sketches: [Sketch], bed: SmallBed) -> Job {
  mixed_job_of(sketches.map(sketch => Squeezed { sketch, length: 12 }), bed)
}

// A sketch that's squeezed along the roll, so that it may fit the bed.
pub data Squeezed { sketch: Sketch, length: Spot }

// Keeps the pieces and the marks that the job accepts.
pub fn mixed_job_of(sketches: [Squeezed], bed: SmallBed) -> Job {
  var job = Job(1_000_000, bed)
  for row, squeezed in sketches {
    (sketch, name) = (squeezed.sketch, "p{row}")
    [south, east, north, west] = sketch.corners
    var outline: List<Point> =
      [(south, 0), (12, east), (north, 12), (0, west)].map(spot => squeezed.place(row, spot))
    if sketch.is_reversed { outline.reverse() }
    job.add_piece(Piece(name, outline)) catch _ { continue }
    for spot in sketch.drills {
      job.add_drill(name, squeezed.place(row, spot)) catch _ {}
    }

    for i, spot in sketch.notches {
      job.add_notch(name, outline[i], squeezed.place(row, spot)) catch _ {}
    }

    for notch in sketch.timed_notches {
      (near, tip) = (squeezed.place(row, notch.near), squeezed.place(row, notch.tip))
      job.add_notch(name, near, tip, notch.timing) catch _ {}
    }
  }

  job
}

// For tests that plan a job with its pieces whole, and don't have it judged again. If START WHOLE
// would refuse it, a notch may end outside its piece as it's cut, so AFTER is left off.
pub fn whole_job_of(sketches: [Squeezed], bed: SmallBed) -> Job {
  job = mixed_job_of(sketches, bed)
  _ = job.plan(:whole) catch _ { return mixed_job_of(sketches.map(without_after), bed) }
  job
}

pub fn without_after(squeezed: Squeezed) -> Squeezed {
  var plain = copy squeezed
  for edit notch in plain.sketch.timed_notches { notch.timing = :with_marks }
  plain
}

fn Squeezed.place(self, row: Int, spot: (Int, Int)) -> Point {
  at(@sketch.shift + spot.0 * @length / 12, row * 13 + spot.1)
}

pub fn in_any_order(paths: [Segment]) -> List<Text> { paths.map(path => path.in_mm()).sorted() }
