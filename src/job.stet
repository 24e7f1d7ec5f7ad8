// The pieces that are laid out on the roll.
import ./geometry { in_mm, Y }
import ./piece { Piece }
import ./refusal { Refusal }

const max_pieces = 2_000

pub type Job {
  pub readonly width: Y,
  // Every request works on a copy of the job, and a Frozen piece is shared by those copies.
  pub readonly pieces: List<Frozen<Piece>> = [],
}

pub fn Job.new(width: Y) -> Job { Job { width } }

pub fn Job.add_piece(edit self, take piece: Piece) {
  if @pieces.any(other => other.name == piece.name) {
    fail Refusal(:exists, "there's already a piece named {piece.name}")
  }

  if piece.outline.first_where(point => point.y > @width) is some(point) {
    fail Refusal(:off_cloth, "{point.in_mm()} is off the cloth, which is {in_mm(@width)} wide")
  }

  if @pieces.size >= max_pieces { fail Refusal(:too_big, "a job may have {max_pieces} pieces") }
  @pieces.push(Frozen.of(piece))
}
