// Lays windows along the roll, each as long as the bed, and splits segments at their far ends.
import ./geometry { Bounds, Point, Segment, share, X }

part proofs/windows

pub type BedLength = X where it >= 1

pub type Mode =
  | plain  // The cloth always advances by a full bed.
  | whole  // It stops short of that where a piece that fits the bed would be split.

// Where the windows lie along the roll. They're numbered from 0, and may overlap.
pub type Windows {
  pub readonly bed: BedLength,
  pub readonly mode: Mode,
  starts: List<X>,  // those of the first windows, after which each is a full bed further on
}
  // The first begins at 0. The cloth only goes forward, and by no more than a bed at a time.
  claim @starts.size >= 1 and @starts[0] == 0
  claim every j, later in @starts {
    every i in 0..j { @starts[i] < later }
  }

  claim every i in 1..@starts.size { @starts[i] <= @starts[i - 1] + @bed }

pub spec fn Windows.near_end(self, window: Int) -> Int {
  opaque
  last = @starts.size - 1
  if 0 <= window <= last { @starts[window] } else { @starts[last] + (window - last) * @bed }
}

pub spec fn Windows.far_end(self, window: Int) -> Int { @near_end(window) + @bed }

// Both of its ends are included.
pub spec fn Windows.spans(self, window: Int, x: Int) -> Bool {
  @near_end(window) <= x <= @far_end(window)
}

// The windows of plain START, which don't depend on the pieces.
pub fn Windows.new(bed: BedLength) -> Windows {
  claim result.bed == bed and result.mode is :plain
  claim every window: Size { result.near_end(window) == window * bed }

  Windows { bed, mode: :plain, starts: [0] }
}

// The next window begins at this one's far end, or at the least x of a short piece that goes past
// it, whichever is less.
pub spec fn is_next_start(next: Int, end: Int, pieces: [Bounds], bed: Int) -> Bool {
  next <= end
    and (every piece in pieces {
      if is_waiting(piece, end, bed) { next <= piece.left }
    })
    and (next == end or any piece in pieces { is_waiting(piece, end, bed) and next == piece.left })
}

spec fn is_waiting(piece: Bounds, end: Int, bed: Int) -> Bool {
  end < piece.right <= piece.left + bed
}

// If the piece is to be kept whole, the cloth doesn't go past its start before reaching its end.
pub spec fn Windows.waits_for(self, piece: Bounds) -> Bool {
  not @keeps_whole(piece) or every window: Size {
    if @far_end(window) < piece.right { @near_end(window + 1) <= piece.left }
  }
}

// The windows of START WHOLE, for pieces with these bounds.
pub fn Windows.around(pieces: [Bounds], bed: BedLength) -> Windows {
  claim result.bed == bed and result.mode is :whole and result.near_end(0) == 0
  claim every window: Size {
    is_next_start(result.near_end(window + 1), result.far_end(window), pieces, bed)
  }

  claim every piece in pieces { result.waits_for(piece) }

  var starts: List<X> = [0]
  loop {
    invariant every i in 1..starts.size {
      is_next_start(starts[i], starts[i - 1] + bed, pieces, bed)
    }

    end = starts[starts.size - 1] + bed
    uncut = pieces.filter(piece => is_short(piece, bed) and piece.right > end)
    left = uncut.map(piece => piece.left).min() else return Windows { bed, mode: :whole, starts }
    starts.push(min(end, left))
  }
}

fn is_short(piece: Bounds, bed: BedLength) -> Bool { piece.right - piece.left <= bed }

// Whether a piece with these bounds is cut in one window, with nothing split.
pub fn Windows.keeps_whole(self, piece: Bounds) -> Bool {
  @mode is :whole and is_short(piece, @bed)
}

pub fn Windows.start_of(self, window: Size) -> Int {
  claim result == @near_end(window)

  last = @starts.size - 1
  if window <= last { @starts[window] } else { @starts[last] + (window - last) * @bed }
}

pub fn Windows.end_of(self, window: Size) -> Int { @start_of(window) + @bed }

// The earliest window that spans x. Taking the earliest keeps a mark on the line between two
// windows from waiting for the later one, when its piece may be cut free in the earlier.
pub fn Windows.first_to_reach(self, x: X) -> Size {
  claim @spans(result, x)
  claim result == 0 or @far_end(result - 1) < x
  claim every earlier in 0..result { @far_end(earlier) < x }

  last = @starts.size - 1
  beyond = x - @end_of(last)
  if beyond > 0 { return last + beyond.ceil_div(@bed) }
  @starts.partition_point(start => start + @bed < x)
}

// The part of a segment that's cut in one window.
pub data Stroke { window: Size, path: Segment }

// The strokes cover the segment from one end to the other, with no gap and no overlap.
pub spec fn covers(strokes: [Stroke], segment: Segment) -> Bool {
  strokes.size >= 1
    and strokes[0].path.from == segment.from
    and strokes[strokes.size - 1].path.to == segment.to
    and (every i in 1..strokes.size { strokes[i - 1].path.to == strokes[i].path.from })
    and (every stroke in strokes { follows(stroke.path, segment) })
    and (segment.dx() != 0 or strokes.size == 1)
}

// The part goes the same way along the roll, and ends within half a unit of the segment.
spec fn follows(part: Segment, original: Segment) -> Bool {
  part.dx().sign() == original.dx().sign() and is_near(part.to, original)
}

spec fn is_near(point: Point, line: Segment) -> Bool {
  off_line = (point.y - line.from.y) * line.dx() - (point.x - line.from.x) * line.dy()
  2 * off_line.abs() <= line.dx().abs()
}

pub spec fn fits(stroke: Stroke, windows: Windows) -> Bool {
  windows.spans(stroke.window, stroke.path.from.x)
    and windows.spans(stroke.window, stroke.path.to.x)
}

pub fn split(segment: Segment, windows: Windows) -> List<Stroke> {
  claim never panics
  claim terminates
  claim covers(result, segment)
  claim result.size == stroke_count(segment, windows)
  claim every stroke in result { fits(stroke, windows) }
  claim every stroke in result { stroke.path.bounds().high <= segment.bounds().high }

  // It's only split at far ends, and each part is cut in the first window that reaches all of it.
  claim every i in 1..result.size {
    result[i].path.from.x == windows.far_end(min(result[i - 1].window, result[i].window))
  }

  claim every stroke in result {
    stroke.window == 0 or windows.far_end(stroke.window - 1) < stroke.path.bounds().right
  }

  // The last of it is cut in the window of its furthest point.
  claim every stroke in result {
    stroke.window <= windows.first_to_reach(segment.bounds().right)
  }

  claim any stroke in result {
    stroke.window == windows.first_to_reach(segment.bounds().right)
  }

  proof ends_in_order(windows)
  (first, last) = window_span(segment, windows)
  is_forward = segment.dx() > 0
  var strokes = List<Stroke>(), from = segment.from
  var window = if is_forward { first } else { last }
  while window != if is_forward { last } else { first } {
    decreases last - first - strokes.size
    invariant first <= window <= last
    invariant strokes.size == if is_forward { window - first } else { last - window }
    invariant if is_forward {
      windows.near_end(window) <= from.x < segment.to.x and from.x < windows.far_end(window)
    } else if segment.dx() < 0 {
      segment.to.x < from.x <= windows.far_end(window)
        and (window == 0 or from.x > windows.far_end(window - 1))
    } else {
      first == last
    }

    proof leaves_no_gap(windows, window)
    proof if window > 0 { leaves_no_gap(windows, window - 1) }
    to = crossing(
      segment,
      if is_forward { windows.end_of(window) } else { windows.end_of(window - 1) },
    )
    strokes.push(Stroke { window, path: Segment { from, to } })
    from = to
    window += if is_forward { 1 } else { -1 }
  }

  strokes.push(Stroke { window, path: Segment { from, to: segment.to } })
  strokes
}

// How many strokes `split` makes, without making them.
pub fn stroke_count(segment: Segment, windows: Windows) -> Size {
  (first, last) = window_span(segment, windows)
  last - first + 1
}

// The first and the last window that a segment is cut in.
fn window_span(segment: Segment, windows: Windows) -> (Size, Size) {
  bounds = segment.bounds()

  // A segment that leaves from a window's far end has nothing in that window.
  first = windows.first_to_reach(min(bounds.left + 1, bounds.right))
  (first, windows.first_to_reach(bounds.right))
}

fn crossing(segment: Segment, x: X) -> Point {
  require segment.bounds().left < x < segment.bounds().right
  claim result.x == x and is_near(result, segment) and segment.bounds().has(result)

  rise = share(segment.dy(), (x - segment.from.x).abs(), segment.dx().abs())
  Point { x, y: segment.from.y + rise }
}
