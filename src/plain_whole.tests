// A slow, plain model of START WHOLE. It shares nothing with the code that plans a job.
import ./geometry { Segment }
import ./job { Job }
import ./piece { Piece }
import ./plain_after { with_notches_moved }
import ./plain_cuts { broken_at, Made }

pub fn fits_bed(piece: Piece, bed: Int) -> Bool { greatest_x(piece) - least_x(piece) <= bed }

fn least_x(piece: Piece) -> Int {
  piece.edges.map(edge => edge.from.x).min() else panic("no edges")
}

fn greatest_x(piece: Piece) -> Int {
  piece.edges.map(edge => edge.from.x).max() else panic("no edges")
}

fn lies_in(piece: Piece, start: Int, bed: Int) -> Bool {
  start <= least_x(piece) and greatest_x(piece) <= start + bed
}

// Where each window begins.
pub fn whole_starts(job: Job) -> List<Int> {
  var starts = List<Int>(), start = 0, uncut = job.pieces.map(piece => piece.value)
  while not uncut.is_empty() {
    starts.push(start)
    end = start + job.bed
    uncut.retain(piece => {
      if fits_bed(piece, job.bed) {
        not lies_in(piece, start, job.bed)
      } else {
        greatest_x(piece) > end
      }
    })

    start = end
    for piece in uncut {
      if fits_bed(piece, job.bed) { start = min(start, least_x(piece)) }
    }
  }

  starts
}

// The parts that one of the piece's edges or notches is cut in.
pub fn whole_parts(job: Job, piece: Piece, segment: Segment) -> List<Segment> {
  if fits_bed(piece, job.bed) { return [segment] }
  starts = whole_starts(job)
  broken_at(segment, x => starts.has(x - job.bed))
}

// Every stroke and hole, in the order that they're made.
pub fn whole_cuts_of(job: Job) -> List<Made> {
  starts = whole_starts(job)
  var made = List<Made>()
  for is_mark in [true, false] {
    for index, piece in job.pieces {
      marks = piece.marks.map(mark => match mark {
        :notch(slit, _) => slit
        :drill(point) => Segment { from: point, to: point }
      })

      segments = if is_mark { marks } else { copy piece.edges }
      parts = segments.flat_map(
        original => whole_parts(job, piece.value, original).map(path => (path, original))
      )
      for (path, original) in parts {
        window = starts.find_where(start => if fits_bed(piece.value, job.bed) {
          lies_in(piece.value, start, job.bed)
        } else {
          max(path.from.x, path.to.x) <= start + job.bed
        })

        made.push(Made {
          window: window else panic("it's never cut"),
          piece: index,
          is_mark,
          path,
          original,
        })
      }
    }
  }

  with_notches_moved(job, made.sorted_by(cut => cut.window))
}
