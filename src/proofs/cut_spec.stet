// A lemma about the cuts that cut_spec.stet asks for.
part of cut_spec

pub proof fn cuts_ignore_after(ours: [Frozen<Piece>], theirs: [Frozen<Piece>], windows: Windows) {
  require ours.size == theirs.size
  require every i, piece in ours { piece.value.is_like(theirs[i].value) }
  claim cuts_for(ours, windows) == cuts_for(theirs, windows)

  if ours.size > 0 {
    last = ours.size - 1
    (a, b) = (ours[last].value, theirs[last].value)
    cuts_ignore_after(ours[..last], theirs[..last], windows)
    flat_map_same(
      a.marks,
      mark => cuts_for_mark(mark, last, windows),
      b.marks,
      mark => cuts_for_mark(mark, last, windows),
    )
    prove cuts_for_piece(a, last, windows) == cuts_for_piece(b, last, windows)
  }
}
