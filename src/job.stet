// The pieces that are laid out on the roll.
import ./geometry { in_mm, Point, Y }
import ./piece { Piece }
import ./refusal { Refusal }

const max_pieces = 2_000

pub type Job {
  pub readonly width: Y,
  // Every request works on a copy of the job, and a Frozen piece is shared by those copies.
  pub readonly pieces: List<Frozen<Piece>> = [],
}

pub fn Job.new(width: Y) -> Job { Job { width } }

pub fn Job.add_piece(edit self, take piece: Piece) {
  if @pieces.any(other => other.name == piece.name) {
    fail Refusal(:exists, "there's already a piece named {piece.name}")
  }

  if piece.edges.first_where(edge => edge.from.y > @width) is some(edge) {
    fail Refusal(:off_cloth, "{edge.from.in_mm()} is off the cloth, which is {in_mm(@width)} wide")
  }

  // Otherwise a shared edge would be cut twice, and one piece's cuts could free part of another.
  if @pieces.first_where(other => other.value.touches(piece)) is some(other) {
    fail Refusal(:overlap, "{piece.name} touches {other.name}")
  }

  if @pieces.size >= max_pieces { fail Refusal(:too_big, "a job may have {max_pieces} pieces") }
  @pieces.push(Frozen.of(piece))
}

pub fn Job.add_drill(edit self, name: Str, point: Point) {
  index = @find(name)
  @pieces[index].edit_value(piece => piece.add_drill(point))
}

pub fn Job.add_notch(edit self, name: Str, near: Point, tip: Point) {
  index = @find(name)
  @pieces[index].edit_value(piece => piece.add_notch(near, tip))
}

fn Job.find(self, name: Str) -> Int {
  @pieces.find_where(piece => piece.name == name)
    else fail Refusal(:missing, "there's no piece named {name}")
}
