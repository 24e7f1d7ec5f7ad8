// The pieces that are laid out on the roll.
import ./cut_spec { cuts_ignore_after }
import ./geometry { in_mm, Point, Y }
import ./piece { are_apart, Mark, Piece, Timing }
import ./piece_cuts { cut_count, mark_cut_count }
import ./plan { Plan }
import ./refusal { Refusal }
import ./windows { BedLength, is_next_start, Mode, Windows }

part proofs/job

const max_pieces = 2_000
const max_cuts = 200_000

pub type Job {
  pub readonly width: Y,
  pub readonly bed: BedLength,
  pub readonly cut_count: Int = 0,
  // Every request works on a copy of the job, and a Frozen piece is shared by those copies.
  pub readonly pieces: List<Frozen<Piece>> = [],
}
  claim every piece in @pieces { piece.bounds.high <= @width }

  // No two pieces share a name or any cloth.
  claim every j, later in @pieces {
    every i in 0..j {
      @pieces[i].name != later.name and are_apart(@pieces[i].value, later.value)
    }
  }

  // No piece has two holes at one point.
  claim every piece in @pieces { has_no_hole_twice(piece.marks) }

spec fn has_no_hole_twice(marks: [Mark]) -> Bool {
  every j, later in marks {
    every i in 0..j { later is not :drill(_) or marks[i] != later }
  }
}

pub fn Job.new(width: Y, bed: BedLength) -> Job { Job { width, bed } }

spec fn Job.is_laid_out(self, windows: Windows, mode: Mode) -> Bool {
  bounds = @pieces.map(piece => piece.bounds)
  windows.bed == @bed and windows.mode == mode and windows.near_end(0) == 0 and every window: Size {
    (next, end) = (windows.near_end(window + 1), windows.far_end(window))
    if mode is :plain { next == end } else { is_next_start(next, end, bounds, @bed) }
  }
}

pub fn Job.windows(self, mode: Mode) -> Windows {
  claim @is_laid_out(result, mode)
  claim every piece in @pieces { result.waits_for(piece.bounds) }

  match mode {
    :plain => Windows(@bed)
    :whole => Windows.around(@pieces.map(piece => piece.bounds), @bed)
  }
}

pub fn Job.window_count(self, windows: Windows) -> Int {
  windows.first_to_reach(@pieces.map(piece => piece.bounds.right).max() else 0) + 1
}

// Until a job is started, its plan is empty, and its cuts are counted as for plain START.
pub fn Job.total_cuts(self, plan: Plan) -> Int {
  if plan.cuts.is_empty() { @cut_count } else { plan.cuts.size }
}

pub fn Job.add_piece(edit self, take piece: Piece) {
  proved require piece.marks.is_empty()  // Marks have checks of their own, in `mark_piece`.
  claim @pieces == if succeeds { old @pieces + [Frozen.of(old piece)] } else { old @pieces }

  if @pieces.any(other => other.name == piece.name) {
    fail Refusal(:exists, "there's already a piece named {piece.name}")
  }

  if piece.edges.first_where(edge => edge.from.y > @width) is some(edge) {
    fail Refusal(:off_cloth, "{edge.from.in_mm()} is off the cloth, which is {in_mm(@width)} wide")
  }

  // Otherwise a shared edge would be cut twice, and one piece's cuts could free part of another.
  if @pieces.first_where(other => other.value.touches(piece)) is some(other) {
    fail Refusal(:overlap, "{piece.name} touches {other.name}")
  }

  if @pieces.size >= max_pieces { fail Refusal(:too_big, "a job may have {max_pieces} pieces") }
  windows = @windows(:plain)
  total = @cut_count + cut_count(piece, windows)
  check_cut_count(total)
  check_split_outline(piece, @pieces, windows)

  @cut_count = total
  @pieces.push(Frozen.of(piece))
}

// Only the marks of the piece with that name have changed, and they've changed as `is_marked` says.
pub spec fn Job.has_marked(
  self,
  before: Job,
  name: Str,
  is_marked: fn(Piece, Piece) -> Bool,
) -> Bool {
  @pieces.size == before.pieces.size
    and (any piece in @pieces { piece.name == name })
    and every i, piece in @pieces {
      was = before.pieces[i].value
      piece.name == was.name
        and piece.edges == was.edges
        and if piece.name == name { is_marked(piece.value, was) } else { piece.marks == was.marks }
    }
}

pub spec fn Job.has_drilled(self, before: Job, name: Str, point: Point) -> Bool {
  @has_marked(before, name, (piece, was) => piece.marks == was.marks + [:drill(point)])
}

pub spec fn Job.has_notched(
  self,
  before: Job,
  name: Str,
  near: Point,
  tip: Point,
  timing: Timing,
) -> Bool {
  @has_marked(before, name, (piece, was) => piece.is_notched(was, near, tip, timing))
}

pub fn Job.add_drill(edit self, name: Str, point: Point) {
  claim if succeeds { @has_drilled(old self, name, point) }

  @mark_piece(name, piece => piece.add_drill(point))
}

pub fn Job.add_notch(edit self, name: Str, near: Point, tip: Point, timing: Timing = :with_marks) {
  claim if succeeds { @has_notched(old self, name, near, tip, timing) }
  claim if any piece in old @pieces { piece.name == name and piece.value.has_notch_to(tip) } {
    fails
  }

  @mark_piece(name, piece => piece.add_notch(near, tip, timing))
}

fn Job.mark_piece(edit self, name: Str, add_mark: fn(edit Piece) fails Refusal) {
  index = @pieces.find_where(piece => piece.name == name)
    else fail Refusal(:missing, "there's no piece named {name}")
  var marked = copy @pieces[index].value
  add_mark(edit marked)
  mark = marked.marks.last() else panic("a mark has just been added")
  windows = @windows(:plain)
  if @pieces[index].value.is_mark_spoiled_by_rounding(mark, windows) {
    fail Refusal(:mark, "the mark is too close to a cut that's split between windows")
  }

  total = @cut_count + mark_cut_count(mark, windows)
  check_cut_count(total)

  // This comes after the quotas, so that any hole that doesn't fit is refused as too big.
  if mark is :drill(point) and @pieces[index].marks.has(:drill(point)) {
    fail Refusal(:mark, "{name} already has a hole at {point.in_mm()}")
  }

  @cut_count = total
  @pieces[index] = Frozen.of(marked)
}

pub fn Job.plan(self, mode: Mode) -> Plan {
  claim if succeeds {
    result.pieces == @pieces and @is_laid_out(result.windows, mode)
  }

  claim if mode is :plain { fails == @pieces.is_empty() } else { fails or not @pieces.is_empty() }

  if @pieces.is_empty() { fail Refusal(:empty, "there's nothing to cut") }
  windows = @windows(mode)
  if mode is :whole { @judge_again(windows) }
  Plan(@pieces, windows, @width)
}

// Each line was judged for the plain windows as it arrived, but others split it at other points.
fn Job.judge_again(self, windows: Windows) {
  check_cut_count(@pieces.sum(piece => cut_count(piece.value, windows)))
  for index, piece in @pieces {
    check_split_outline(piece.value, @pieces[..index], windows)
    if piece.marks.any(mark => piece.value.is_mark_spoiled_by_rounding(mark, windows)) {
      fail Refusal(
        :mark,
        "a mark in {piece.name} is too close to a cut that's split between windows",
      )
    }
  }
}

fn check_cut_count(total: Int) {
  if total > max_cuts {
    fail Refusal(:too_big, "a job may have {max_cuts} strokes and holes")
  }
}

// This splits the pieces' edges, so it has to come after the quota on cuts.
fn check_split_outline(piece: Piece, others: [Frozen<Piece>], windows: Windows) {
  if piece.is_pinched_by_rounding(windows) {
    fail Refusal(:outline, "{piece.name} would meet itself once it's split between windows")
  }

  if others.first_where(other => other.value.is_joined_by_rounding(piece, windows)) is some(other) {
    fail Refusal(
      :overlap,
      "{piece.name} would touch {other.name} once they're split between windows",
    )
  }
}
