// Makes jobs of generated pieces, with marks of every kind.
import ./geometry { Point }
import ./helpers { at }
import ./job { Job }
import ./piece { Piece, Timing }

// On so small a grid, corners and marks often fall on the lines between windows.
pub type Spot = Int where 0 <= it <= 12
pub type SmallBed = Int where 1 <= it <= 9

// A piece with a corner on each side of a 12 by 12 box, and marks to try on it.
pub data Sketch {
  shift: Spot,
  corners: [Spot; 4],
  is_reversed: Bool,
  drills: [(Spot, Spot); 3],
  notches: [(Spot, Spot); 3],
  timed_notches: [TimedNotch; 5],
}

// It may start anywhere, since so small a piece is all within a millimetre of its outline.
pub data TimedNotch { near: (Spot, Spot), tip: (Spot, Spot), timing: Timing }

// Every piece is longer than the bed, so it's always split.
pub fn job_of_long_pieces(sketches: [Sketch], bed: SmallBed) -> Job {
  job_of_any_lengths(sketches.map(sketch => Squeezed { sketch, length: 12 }), bed)
}

// A sketch that's squeezed along the roll, so that it may fit the bed.
pub data Squeezed { sketch: Sketch, length: Spot }

// Some pieces may fit the bed. It keeps the pieces and the marks that the job accepts.
pub fn job_of_any_lengths(sketches: [Squeezed], bed: SmallBed) -> Job {
  var job = Job(1_000_000, bed)
  for row, squeezed in sketches {
    (sketch, name) = (squeezed.sketch, "p{row}")
    [south, east, north, west] = sketch.corners
    var outline: List<Point> =
      [(south, 0), (12, east), (north, 12), (0, west)].map(spot => squeezed.place(row, spot))
    if sketch.is_reversed { outline.reverse() }
    job.add_piece(Piece(name, outline)) catch _ { continue }
    for spot in sketch.drills {
      job.add_drill(name, squeezed.place(row, spot)) catch _ {}
    }

    for i, spot in sketch.notches {
      job.add_notch(name, outline[i], squeezed.place(row, spot)) catch _ {}
    }

    for notch in sketch.timed_notches {
      (near, tip) = (squeezed.place(row, notch.near), squeezed.place(row, notch.tip))
      job.add_notch(name, near, tip, notch.timing) catch _ {}
    }
  }

  job
}

// For tests that plan a job with its pieces whole, and don't have it judged again. If START WHOLE
// would refuse it, a notch may end outside its piece as it's cut, so AFTER is left off.
pub fn job_safe_to_plan_whole(sketches: [Squeezed], bed: SmallBed) -> Job {
  job = job_of_any_lengths(sketches, bed)
  _ = job.plan(:whole) catch _ { return job_of_any_lengths(sketches.map(without_after), bed) }
  job
}

pub fn without_after(squeezed: Squeezed) -> Squeezed {
  var plain = copy squeezed
  for edit notch in plain.sketch.timed_notches { notch.timing = :with_marks }
  plain
}

fn Squeezed.place(self, row: Int, spot: (Int, Int)) -> Point {
  at(@sketch.shift + spot.0 * @length / 12, row * 13 + spot.1)
}
