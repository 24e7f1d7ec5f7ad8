// Rules that compare a job that has AFTER with one that hasn't.
part of job

// AFTER changes only the order of cuts: the same strokes and holes are made in the same windows.
pub proof fn after_changes_only_the_order(ours: Job, theirs: Job, mode: Mode) {
  require ours.bed == theirs.bed and ours.pieces.size == theirs.pieces.size
  require every i, piece in ours.pieces { piece.value.is_like(theirs.pieces[i].value) }
  claim if ours.plan(mode) returns one and theirs.plan(mode) returns other {
    one.windows == other.windows and is_permutation(one.cuts, other.cuts)
  }

  prove ours.pieces.map(piece => piece.bounds) == theirs.pieces.map(piece => piece.bounds)

  cuts_ignore_after(ours.pieces, theirs.pieces, ours.windows(mode))
}

// This is only here to be proved. A job accepts a notch with AFTER just when it would without.
pub fn accepts_alike_with_after(job: Job, name: Str, near: Point, tip: Point) -> Bool {
  claim result

  var plain = copy job, late = copy job
  is_plain_accepted = {
    plain.add_notch(name, near, tip, :with_marks)
    true
  } catch _ {
    false
  }

  is_late_accepted = {
    late.add_notch(name, near, tip, :after_edge)
    true
  } catch _ {
    false
  }

  is_plain_accepted == is_late_accepted
}
