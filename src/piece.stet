// One garment piece.
import ./geometry { Point }
import ./refusal { Refusal }

const max_points = 2_000

const name_characters =
  ascii_set_where(c => c is 'a'..='z' | 'A'..='Z' | '0'..='9' | '-' | '_' | '.')

pub type Name = Text where 1 <= it.size <= 64 and it.bytes.all(c => name_characters.has(c))

pub type Piece {
  pub readonly name: Name,
  pub readonly outline: List<Point>,  // The last point is joined to the first.
}

// Cutting files often repeat a point, or end on the one that they began with. Repeats are dropped.
pub fn Piece.new(name: Name, take points: List<Point>) -> Piece {
  var outline = points
  outline.dedup()
  if outline.size > 1 and outline.first() == outline.last() { _ = outline.pop() }
  if outline.size < 3 {
    fail Refusal(:outline, "an outline needs three different points")
  }

  if outline.size > max_points {
    fail Refusal(:too_big, "an outline may have {max_points} points")
  }

  Piece { name, outline }
}
