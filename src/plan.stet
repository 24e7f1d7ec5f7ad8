// The order in which a job's cuts are made: window by window, and in each window all the marks
// before any outline, except for notches that follow their edges.
import ./after { follows_its_edge, has_marks_first, has_outline_after, put_off_notches }
import ./cut { Cut }
import ./cut_spec {
  cuts_for, has_outline_left_for_marks, is_no_wider, is_on_bed, is_outline_left_for,
  is_whole_if_short,
}
import ./geometry { Y }
import ./piece { Piece }
import ./piece_cuts { cuts_of }
import ./windows { BedLength, Windows }

pub type Plan {
  pub readonly windows: Windows,
  pub readonly pieces: ProofOnly<List<Frozen<Piece>>>,  // those that it was made for
  pub readonly cuts: List<Cut>,
  pub readonly freeing_cuts: List<Size>,  // for each piece, the position of its outline's last cut
}
  // It has each hole, and each part of each notch and edge, exactly once. It has nothing else.
  claim @pieces.size == @freeing_cuts.size and is_permutation(@cuts, cuts_for(@pieces, @windows))

  // A piece is never freed before its marks are made: after each mark, some of its outline is left.
  claim every i, mark in @cuts {
    if mark.is_mark() {
      any j, cut in @cuts { j > i and is_outline_left_for(cut, mark) }
    }
  }

  // A piece's freeing cut is on its outline, and nothing of that piece comes after it.
  claim every piece, position in @freeing_cuts { is_last_of(@cuts, piece, position) }

  // A mark only follows an outline's cut if it's in a later window, or is a notch that was sent
  // with AFTER and comes straight after its edge.
  claim every j, mark in @cuts {
    every i in 0..j {
      if mark.is_mark() and not @cuts[i].is_mark() {
        @cuts[i].window < mark.window or follows_its_edge(@cuts, j, @pieces)
      }
    }
  }

  // The cloth only goes forward, and no cut is off the bed.
  claim every j, later in @cuts {
    every i in 0..j { @cuts[i].window <= later.window }
  }

  claim every cut in @cuts { is_on_bed(cut, @windows) }
  claim every cut in @cuts {
    cut.piece < @pieces.size and is_no_wider(cut, @pieces[cut.piece].value)
  }

  claim every cut in @cuts {
    cut.piece < @pieces.size and is_whole_if_short(cut, @pieces[cut.piece].value, @windows)
  }

spec fn is_last_of(cuts: [Cut], piece: Int, position: Int) -> Bool {
  0 <= position < cuts.size
    and cuts[position].piece == piece
    and not cuts[position].is_mark()
    and every later in position + 1..cuts.size { cuts[later].piece != piece }
}

pub fn Plan.new(pieces: [Frozen<Piece>], windows: Windows, width: Y) -> Plan {
  proved require every piece in pieces { windows.waits_for(piece.bounds) }
  claim result.pieces == pieces and result.windows == windows

  var cuts = List<Cut>()
  for index, piece in pieces {
    invariant has_outline_left_for_marks(cuts)
    invariant every earlier in 0..index {
      any cut in cuts { cut.piece == earlier and not cut.is_mark() }
    }

    invariant cuts == cuts_for(pieces[..index], windows)

    cuts += cuts_of(piece.value, index, windows)
  }

  cuts = in_order(cuts)
  prove has_marks_first(cuts)
  prove every i, cut in cuts { not cut.is_mark() or has_outline_after(cuts, i) }
  cuts = put_off_notches(cuts, pieces, width)
  freeing_cuts = last_outline_cuts(cuts, pieces.size)
  Plan { windows, pieces: proof_only(pieces), cuts, freeing_cuts }
}

// The plan of a table whose job hasn't been started.
pub fn Plan.empty(bed: BedLength) -> Plan {
  Plan { windows: Windows(bed), pieces: proof_only([]), cuts: [], freeing_cuts: [] }
}

fn last_outline_cuts(cuts: [Cut], piece_count: Size) -> List<Size> {
  claim result.size == piece_count
  claim every i, cut in cuts {
    if not cut.is_mark() {
      cut.piece < piece_count
        and i <= result[cut.piece] < cuts.size
        and cuts[result[cut.piece]].piece == cut.piece
        and not cuts[result[cut.piece]].is_mark()
    }
  }

  var positions = List<Size>.filled(piece_count, 0)
  for position, cut in cuts {
    if not cut.is_mark() { positions[cut.piece] = position }
  }

  positions
}

// The sort is stable, so the knife still follows each outline around.
fn in_order(take cuts: List<Cut>) -> List<Cut> {
  claim is_permutation(result, old cuts)  // No cut is lost or repeated.

  var sorted = cuts
  sorted.sort_by_int(cut => cut.window * 2 + if cut.is_mark() { 0 } else { 1 })
  sorted
}
