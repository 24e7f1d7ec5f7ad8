// The `d` attribute of an SVG path. Proofs can also see where its pen is, and the lines that it
// draws.
import ./geometry { Point, Segment }

pub type PathData {
  pub readonly text: Text = "",
  pub readonly pen: ProofOnly<Point?> = proof_only(none),
  pub readonly lines: ProofOnly<List<Segment>> = proof_only([]),
}

pub fn PathData.new() -> PathData { PathData {} }

pub fn PathData.move_to(edit self, point: Point) {
  @text.add("M{point.in_mm()}")
  @pen = proof_only(point)
}

// The line has to start where the pen is.
pub fn PathData.draw(edit self, line: Segment) {
  proved require @pen == line.from

  @text.add("L{line.to.in_mm()}")
  @pen = proof_only(line.to)
  @lines = proof_only(@lines + [line])
}

// A line with no length, which its round ends make a dot.
pub fn PathData.add_dot(edit self, point: Point) {
  @move_to(point)
  @text.add("h0")
  @lines = proof_only(@lines + [Segment { from: point, to: point }])
}

test "a path is written in millimetres" {
  (a, b) = (Point { x: 0, y: 50 }, Point { x: 1_200, y: 7 })
  var path = PathData()
  path.move_to(a)
  path.draw(Segment { from: a, to: b })
  path.add_dot(a)
  expect path.text == "M0,0.5L12,0.07M0,0.5h0"
}
