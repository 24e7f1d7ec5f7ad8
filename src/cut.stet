// One thing for the table to make: a hole, or a straight stroke of a notch or an edge.
import ./geometry { Point, Segment }

pub type Work = drill(Point) | notch(Segment) | edge(Segment)

// A drill hole's path begins and ends at the same point.
pub fn Work.path(self) -> Segment {
  match self {
    :drill(point) => Segment { from: point, to: point }
    :notch(path) | :edge(path) => path
  }
}

pub data Cut {
  piece: Size,  // a position among the job's pieces
  window: Size,
  work: Work,
  original: Segment,  // the edge or the mark that it's a part of
}

// The part of a piece's hole, notch or edge that lies along `path`.
pub inline fn Cut.new(piece: Size, sent: Work, window: Size, path: Segment) -> Cut {
  work: Work = match sent {
    :drill(point) => :drill(point)
    :notch(_) => :notch(path)
    :edge(_) => :edge(path)
  }

  Cut { piece, window, work, original: sent.path() }
}

pub fn Cut.is_mark(self) -> Bool { @work is not :edge(_) }

pub fn Cut.path(self) -> Segment { @work.path() }

// Whether the knife has to lift between the two. A short part of a split edge can be rounded to
// another direction, which may hide a corner or make one, so both turns count.
pub fn Cut.turns_sharply_to(self, next: Cut) -> Bool {
  @path().turns_sharply_to(next.path()) or @original.turns_sharply_to(next.original)
}
