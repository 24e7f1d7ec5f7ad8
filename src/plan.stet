// The order in which a job's cuts are made: window by window, and in each window all the marks
// before any outline, except for notches that follow their edges.
import ./after { follows_its_edge, has_marks_first, has_outline_after, put_off_notches }
import ./geometry { Point, Segment, Y }
import ./piece { Mark, Piece }
import ./windows { split, stroke_count, Windows }

part proofs/plan

pub type Work = drill(Point) | notch(Segment) | edge(Segment)

// A hole or a straight stroke, in one window.
pub data Cut {
  piece: Size,  // a position among the job's pieces
  window: Size,
  work: Work,
  original: Segment,  // the edge or the mark that it's a part of
}

pub fn Cut.is_mark(self) -> Bool { @work is not :edge(_) }

pub fn Cut.path(self) -> Segment { @work.path() }

// Whether the knife has to lift between the two. A short part of a split edge can be rounded to
// another direction, which may hide a corner or make one, so both turns count.
pub fn Cut.turns_sharply_to(self, next: Cut) -> Bool {
  @path().turns_sharply_to(next.path()) or @original.turns_sharply_to(next.original)
}

// A drill hole's path begins and ends at the same point.
pub fn Work.path(self) -> Segment {
  match self {
    :drill(point) => Segment { from: point, to: point }
    :notch(path) | :edge(path) => path
  }
}

pub spec fn is_on_bed(cut: Cut, windows: Windows) -> Bool {
  windows.spans(cut.window, cut.path().from.x) and windows.spans(cut.window, cut.path().to.x)
}

spec fn is_no_wider(cut: Cut, piece: Piece) -> Bool {
  cut.path().bounds().high <= piece.bounds.high
}

pub type Plan {
  pub readonly windows: Windows,
  pub readonly pieces: ProofOnly<List<Frozen<Piece>>>,  // those that it was made for
  pub readonly cuts: List<Cut>,
  pub readonly freeing_cuts: List<Size>,  // for each piece, the position of its outline's last cut
}
  // It has each hole, and each part of each notch and edge, exactly once. It has nothing else.
  claim @pieces.size == @freeing_cuts.size and is_permutation(@cuts, cuts_for(@pieces, @windows))

  // A piece is never freed before its marks are made: after each mark, some of its outline is left.
  claim every i, mark in @cuts {
    if mark.is_mark() {
      any j, cut in @cuts { j > i and is_outline_left_for(cut, mark) }
    }
  }

  // A piece's freeing cut is on its outline, and nothing of that piece comes after it.
  claim every piece, position in @freeing_cuts { is_last_of(@cuts, piece, position) }

  // A mark only follows an outline's cut if it's in a later window, or is a notch that was sent
  // with AFTER and comes straight after its edge.
  claim every j, mark in @cuts {
    every i in 0..j {
      if mark.is_mark() and not @cuts[i].is_mark() {
        @cuts[i].window < mark.window or follows_its_edge(@cuts, j, @pieces)
      }
    }
  }

  // The cloth only goes forward, and no cut is off the bed.
  claim every j, later in @cuts {
    every i in 0..j { @cuts[i].window <= later.window }
  }

  claim every cut in @cuts { is_on_bed(cut, @windows) }
  claim every cut in @cuts {
    cut.piece < @pieces.size and is_no_wider(cut, @pieces[cut.piece].value)
  }

  claim every cut in @cuts {
    cut.piece < @pieces.size and is_whole_if_short(cut, @pieces[cut.piece].value, @windows)
  }

// After START WHOLE, no cut of a piece that fits the bed is split, and they're all in one window.
spec fn is_whole_if_short(cut: Cut, piece: Piece, windows: Windows) -> Bool {
  if windows.mode is :whole and piece.fits_bed(windows.bed) {
    cut.path() == cut.original and cut.window == windows.first_to_reach(piece.bounds.right)
  } else {
    true
  }
}

// All that the pieces ask for. windows.stet proves that `split` covers a segment.
pub spec fn cuts_for(pieces: [Frozen<Piece>], windows: Windows) -> [Cut] {
  piece = pieces.last() else return []
  index = pieces.size - 1
  cuts_for(pieces[..index], windows) + cuts_for_piece(piece.value, index, windows)
}

spec fn cuts_for_piece(piece: Piece, index: Size, windows: Windows) -> [Cut] {
  if windows.keeps_whole(piece.bounds) { return cuts_for_whole(piece, index, windows) }
  piece.marks.flat_map(mark => cuts_for_mark(mark, index, windows))
    + piece.edges.flat_map(edge => cuts_for_edge(edge, index, windows))
}

spec fn cuts_for_whole(piece: Piece, index: Size, windows: Windows) -> [Cut] {
  window = windows.first_to_reach(piece.bounds.right)
  piece.marks.map(mark => match mark {
    :drill(point) => {
      Cut {
        piece: index,
        window,
        work: :drill(point),
        original: Segment { from: point, to: point },
      }
    }
    :notch(slit, _) => Cut { piece: index, window, work: :notch(slit), original: slit }
  }) + piece.edges.map(edge => Cut { piece: index, window, work: :edge(edge), original: edge })
}

spec fn cuts_for_mark(mark: Mark, piece: Size, windows: Windows) -> [Cut] {
  match mark {
    :drill(point) => {
      original = Segment { from: point, to: point }
      [Cut { piece, window: windows.first_to_reach(point.x), work: :drill(point), original }]
    }
    :notch(slit, _) => split(slit, windows).map(part => {
      Cut { piece, window: part.window, work: :notch(part.path), original: slit }
    })
  }
}

spec fn cuts_for_edge(edge: Segment, piece: Size, windows: Windows) -> [Cut] {
  split(edge, windows).map(part => {
    Cut { piece, window: part.window, work: :edge(part.path), original: edge }
  })
}

// The cut is on the outline of the mark's piece, and isn't in an earlier window.
spec fn is_outline_left_for(cut: Cut, mark: Cut) -> Bool {
  not cut.is_mark() and cut.piece == mark.piece and cut.window >= mark.window
}

spec fn is_last_of(cuts: [Cut], piece: Int, position: Int) -> Bool {
  0 <= position < cuts.size
    and cuts[position].piece == piece
    and not cuts[position].is_mark()
    and every later in position + 1..cuts.size { cuts[later].piece != piece }
}

spec fn has_outline_left_for_marks(cuts: [Cut]) -> Bool {
  every mark in cuts {
    if mark.is_mark() {
      any cut in cuts { is_outline_left_for(cut, mark) }
    }
  }
}

pub fn Plan.new(pieces: [Frozen<Piece>], windows: Windows, width: Y) -> Plan {
  proved require every piece in pieces { windows.waits_for(piece.bounds) }
  claim result.pieces == pieces and result.windows == windows

  var cuts = List<Cut>()
  for index, piece in pieces {
    invariant has_outline_left_for_marks(cuts)
    invariant every earlier in 0..index {
      any cut in cuts { cut.piece == earlier and not cut.is_mark() }
    }

    invariant cuts == cuts_for(pieces[..index], windows)

    cuts += cuts_of(piece.value, index, windows)
  }

  cuts = in_order(cuts)
  prove has_marks_first(cuts)
  prove every i, cut in cuts { not cut.is_mark() or has_outline_after(cuts, i) }
  cuts = put_off_notches(cuts, pieces, width)
  freeing_cuts = last_outline_cuts(cuts, pieces.size)
  Plan { windows, pieces: proof_only(pieces), cuts, freeing_cuts }
}

fn last_outline_cuts(cuts: [Cut], piece_count: Size) -> List<Size> {
  claim result.size == piece_count
  claim every i, cut in cuts {
    if not cut.is_mark() {
      cut.piece < piece_count
        and i <= result[cut.piece] < cuts.size
        and cuts[result[cut.piece]].piece == cut.piece
        and not cuts[result[cut.piece]].is_mark()
    }
  }

  var positions = List<Size>.filled(piece_count, 0)
  for position, cut in cuts {
    if not cut.is_mark() { positions[cut.piece] = position }
  }

  positions
}

// The sort is stable, so the knife still follows each outline around.
fn in_order(take cuts: List<Cut>) -> List<Cut> {
  claim is_permutation(result, old cuts)  // No cut is lost or repeated.

  var sorted = cuts
  sorted.sort_by_int(cut => cut.window * 2 + if cut.is_mark() { 0 } else { 1 })
  sorted
}

fn cuts_of(piece: Piece, index: Size, windows: Windows) -> List<Cut> {
  proved require windows.waits_for(piece.bounds)
  claim result == cuts_for_piece(piece, index, windows)
  claim has_outline_left_for_marks(result)
  claim any cut in result { cut.piece == index and not cut.is_mark() }
  claim every cut in result {
    cut.piece == index and is_on_bed(cut, windows) and is_no_wider(cut, piece)
  }

  claim every cut in result { is_whole_if_short(cut, piece, windows) }

  if windows.keeps_whole(piece.bounds) { return whole_cuts(piece, index, windows) }
  mark_cuts(piece, index, windows) + outline_cuts(piece, index, windows)
}

// The piece waits for the first window that spans all of it.
fn whole_cuts(piece: Piece, index: Size, windows: Windows) -> List<Cut> {
  proved require windows.keeps_whole(piece.bounds) and windows.waits_for(piece.bounds)
  claim result == cuts_for_whole(piece, index, windows)
  claim any cut in result { not cut.is_mark() }
  claim every cut in result {
    cut.piece == index
      and cut.path() == cut.original
      and cut.window == windows.first_to_reach(piece.bounds.right)
      and is_on_bed(cut, windows)
      and is_no_wider(cut, piece)
  }

  window = windows.first_to_reach(piece.bounds.right)
  marks = piece.marks.map(mark => match mark {
    :drill(point) => Work.drill(point)
    :notch(slit, _) => Work.notch(slit)
  })

  (marks + piece.edges.map(edge => Work.edge(edge))).map(work => Cut {
    piece: index,
    window,
    work,
    original: work.path(),
  })
}

fn mark_cuts(piece: Piece, index: Size, windows: Windows) -> List<Cut> {
  claim result == piece.marks.flat_map(mark => cuts_for_mark(mark, index, windows))
  claim every cut in result { is_no_wider(cut, piece) }
  claim every cut in result {
    cut.piece == index
      and cut.window <= windows.first_to_reach(piece.bounds.right)
      and is_on_bed(cut, windows)
  }

  var cuts = List<Cut>()
  for mark in piece.marks {
    match mark {
      :drill(point) => {
        original = Segment { from: point, to: point }
        cuts.push(Cut {
          piece: index,
          window: windows.first_to_reach(point.x),
          work: :drill(point),
          original,
        })
      }
      :notch(slit, _) => for stroke in split(slit, windows) {
        cuts.push(Cut {
          piece: index,
          window: stroke.window,
          work: :notch(stroke.path),
          original: slit,
        })
      }
    }
  }

  cuts
}

fn outline_cuts(piece: Piece, index: Size, windows: Windows) -> List<Cut> {
  claim result == piece.edges.flat_map(edge => cuts_for_edge(edge, index, windows))
  claim every cut in result { is_no_wider(cut, piece) }
  claim every cut in result {
    cut.piece == index and not cut.is_mark() and is_on_bed(cut, windows)
  }

  claim any cut in result { cut.window == windows.first_to_reach(piece.bounds.right) }

  var cuts = List<Cut>()
  for at, edge in piece.edges {
    invariant if any earlier in piece.edges[..at] { earlier.from.x == piece.bounds.right } {
      any cut in cuts { cut.window == windows.first_to_reach(piece.bounds.right) }
    }

    cuts += split(edge, windows).map(stroke => {
      Cut { piece: index, window: stroke.window, work: :edge(stroke.path), original: edge }
    })
  }

  cuts
}

// How many cuts a piece adds to a plan.
pub fn cut_count(piece: Piece, windows: Windows) -> Int {
  if windows.keeps_whole(piece.bounds) { return piece.edges.size + piece.marks.size }
  piece.edges.sum(edge => stroke_count(edge, windows))
    + piece.marks.sum(mark => mark_cut_count(mark, windows))
}

// How many cuts a mark adds to a piece that isn't kept whole.
pub fn mark_cut_count(mark: Mark, windows: Windows) -> Int {
  if mark is :notch(slit, _) { stroke_count(slit, windows) } else { 1 }
}
