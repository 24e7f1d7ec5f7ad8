// Ways for tests to write shapes. The numbers are the table's own, hundredths of a millimetre.
import ./geometry { Point, Segment, X, Y }
import ./piece { Name, Piece }

pub fn at(x: X, y: Y) -> Point { Point { x, y } }

pub fn line(x1: X, y1: Y, x2: X, y2: Y) -> Segment { Segment { from: at(x1, y1), to: at(x2, y2) } }

pub fn rectangle(name: Name, left: X, low: Y, right: X, high: Y) -> Piece {
  Piece(name, [at(left, low), at(right, low), at(right, high), at(left, high)])
}

pub fn in_any_order(paths: [Segment]) -> List<Text> { paths.map(path => path.in_mm()).sorted() }
