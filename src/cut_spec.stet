// What a job's cuts have to be, for claims to refer to. piece_cuts.stet makes them with code of its
// own, so that one slip can't change both.
import ./cut { Cut }
import ./geometry { Segment }
import ./piece { Mark, Piece }
import ./windows { split, Windows }

part proofs/cut_spec

// ## Which cuts there are

// All that the pieces ask for. windows.stet proves that `split` covers a segment.
pub spec fn cuts_for(pieces: [Frozen<Piece>], windows: Windows) -> [Cut] {
  piece = pieces.last() else return []
  index = pieces.size - 1
  cuts_for(pieces[..index], windows) + cuts_for_piece(piece.value, index, windows)
}

pub spec fn cuts_for_piece(piece: Piece, index: Size, windows: Windows) -> [Cut] {
  if windows.keeps_whole(piece.bounds) { return cuts_for_whole(piece, index, windows) }
  piece.marks.flat_map(mark => cuts_for_mark(mark, index, windows))
    + piece.edges.flat_map(edge => cuts_for_edge(edge, index, windows))
}

pub spec fn cuts_for_whole(piece: Piece, index: Size, windows: Windows) -> [Cut] {
  window = windows.first_to_reach(piece.bounds.right)
  piece.marks.map(mark => match mark {
    :drill(point) => {
      Cut {
        piece: index,
        window,
        work: :drill(point),
        original: Segment { from: point, to: point },
      }
    }
    :notch(slit, _) => Cut { piece: index, window, work: :notch(slit), original: slit }
  }) + piece.edges.map(edge => Cut { piece: index, window, work: :edge(edge), original: edge })
}

pub spec fn cuts_for_mark(mark: Mark, piece: Size, windows: Windows) -> [Cut] {
  match mark {
    :drill(point) => {
      original = Segment { from: point, to: point }
      [Cut { piece, window: windows.first_to_reach(point.x), work: :drill(point), original }]
    }
    :notch(slit, _) => split(slit, windows).map(part => {
      Cut { piece, window: part.window, work: :notch(part.path), original: slit }
    })
  }
}

pub spec fn cuts_for_edge(edge: Segment, piece: Size, windows: Windows) -> [Cut] {
  split(edge, windows).map(part => {
    Cut { piece, window: part.window, work: :edge(part.path), original: edge }
  })
}

// ## What is true of them

pub spec fn is_on_bed(cut: Cut, windows: Windows) -> Bool {
  windows.spans(cut.window, cut.path().from.x) and windows.spans(cut.window, cut.path().to.x)
}

pub spec fn is_no_wider(cut: Cut, piece: Piece) -> Bool {
  cut.path().bounds().high <= piece.bounds.high
}

// After START WHOLE, no cut of a piece that fits the bed is split, and they're all in one window.
pub spec fn is_whole_if_short(cut: Cut, piece: Piece, windows: Windows) -> Bool {
  if windows.mode is :whole and piece.fits_bed(windows.bed) {
    cut.path() == cut.original and cut.window == windows.first_to_reach(piece.bounds.right)
  } else {
    true
  }
}

// The cut is on the outline of the mark's piece, and isn't in an earlier window.
pub spec fn is_outline_left_for(cut: Cut, mark: Cut) -> Bool {
  not cut.is_mark() and cut.piece == mark.piece and cut.window >= mark.window
}

pub spec fn has_outline_left_for_marks(cuts: [Cut]) -> Bool {
  every mark in cuts {
    if mark.is_mark() {
      any cut in cuts { is_outline_left_for(cut, mark) }
    }
  }
}
