// Makes a piece's cuts, and counts them. plan.stet puts them in order.
import ./cut { Cut, Work }
import ./cut_spec {
  cuts_for_edge, cuts_for_mark, cuts_for_piece, cuts_for_whole, has_outline_left_for_marks,
  is_no_wider, is_on_bed, is_whole_if_short,
}
import ./piece { Mark, Piece }
import ./windows { split, stroke_count, Windows }

pub fn cuts_of(piece: Piece, index: Size, windows: Windows) -> List<Cut> {
  proved require windows.waits_for(piece.bounds)
  claim result == cuts_for_piece(piece, index, windows)
  claim has_outline_left_for_marks(result)
  claim any cut in result { cut.piece == index and not cut.is_mark() }
  claim every cut in result {
    cut.piece == index and is_on_bed(cut, windows) and is_no_wider(cut, piece)
  }

  claim every cut in result { is_whole_if_short(cut, piece, windows) }

  if windows.keeps_whole(piece.bounds) { return whole_cuts(piece, index, windows) }
  mark_cuts(piece, index, windows) + outline_cuts(piece, index, windows)
}

// The piece waits for the first window that spans all of it.
fn whole_cuts(piece: Piece, index: Size, windows: Windows) -> List<Cut> {
  proved require windows.keeps_whole(piece.bounds) and windows.waits_for(piece.bounds)
  claim result == cuts_for_whole(piece, index, windows)
  claim any cut in result { not cut.is_mark() }
  claim every cut in result {
    cut.piece == index
      and cut.path() == cut.original
      and cut.window == windows.first_to_reach(piece.bounds.right)
      and is_on_bed(cut, windows)
      and is_no_wider(cut, piece)
  }

  window = windows.first_to_reach(piece.bounds.right)
  marks = piece.marks.map(mark => {
    work = work_for(mark)
    Cut(index, work, window, work.path())
  })

  marks + piece.edges.map(edge => Cut(index, :edge(edge), window, edge))
}

fn mark_cuts(piece: Piece, index: Size, windows: Windows) -> List<Cut> {
  claim result == piece.marks.flat_map(mark => cuts_for_mark(mark, index, windows))
  claim every cut in result { is_no_wider(cut, piece) }
  claim every cut in result {
    cut.piece == index
      and cut.window <= windows.first_to_reach(piece.bounds.right)
      and is_on_bed(cut, windows)
  }

  var cuts = List<Cut>()
  for mark in piece.marks { add_parts(edit cuts, index, work_for(mark), windows) }
  cuts
}

fn outline_cuts(piece: Piece, index: Size, windows: Windows) -> List<Cut> {
  claim result == piece.edges.flat_map(edge => cuts_for_edge(edge, index, windows))
  claim every cut in result { is_no_wider(cut, piece) }
  claim every cut in result {
    cut.piece == index and not cut.is_mark() and is_on_bed(cut, windows)
  }

  claim any cut in result { cut.window == windows.first_to_reach(piece.bounds.right) }

  var cuts = List<Cut>()
  for at, edge in piece.edges {
    invariant if any earlier in piece.edges[..at] { earlier.from.x == piece.bounds.right } {
      any cut in cuts { cut.window == windows.first_to_reach(piece.bounds.right) }
    }

    add_parts(edit cuts, index, :edge(edge), windows)
  }

  cuts
}

fn work_for(mark: Mark) -> Work {
  match mark {
    :drill(point) => :drill(point)
    :notch(slit, _) => :notch(slit)
  }
}

// Adds a cut for each window that the work is in. It's inline, like `Cut.new`, since a job may have
// 200,000 cuts, and the calls would make planning one slower by a tenth.
inline fn add_parts(edit cuts: List<Cut>, index: Size, work: Work, windows: Windows) {
  claim cuts
    == old cuts + match work {
      :drill(point) => cuts_for_mark(:drill(point), index, windows)
      :notch(slit) => cuts_for_mark(:notch(slit, none), index, windows)
      :edge(edge) => cuts_for_edge(edge, index, windows)
    }

  if work is :drill(point) {
    return cuts.push(Cut(index, work, windows.first_to_reach(point.x), work.path()))
  }

  for stroke in split(work.path(), windows) {
    cuts.push(Cut(index, work, stroke.window, stroke.path))
  }
}

// How many cuts a piece adds to a plan.
pub fn cut_count(piece: Piece, windows: Windows) -> Int {
  if windows.keeps_whole(piece.bounds) { return piece.edges.size + piece.marks.size }
  piece.edges.sum(edge => stroke_count(edge, windows))
    + piece.marks.sum(mark => mark_cut_count(mark, windows))
}

// How many cuts a mark adds to a piece that isn't kept whole.
pub fn mark_cut_count(mark: Mark, windows: Windows) -> Int {
  if mark is :notch(slit, _) { stroke_count(slit, windows) } else { 1 }
}
