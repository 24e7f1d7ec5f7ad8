// Finds the cut at which a piece comes loose, so that no uncut cloth joins it to the rest of the
// roll. That's the first to close a ring around it. A ring may be of any piece's strokes, and the
// cloth's edge may be a part of it. It's the strokes that count, and not the edges as they were
// sent, since rounding can close an outline short of a needle-thin corner.
import graph { Network, ShortestPaths, UnionFind }
import ./geometry { Bounds, encloses, max_width, Point, Segment, Y }
import ./plan { Cut }

// Takes a point inside each piece that's asked about, and returns the position of its cut.
pub fn loosening_cuts(cuts: [Cut], points: Map<Size, Point>, width: Y) -> Map<Size, Size> {
  var positions = Map<Size, Size>(), held = copy points
  outline = List<Size>.filled_by(cuts.size, at => at).filter(at => not cuts[at].is_mark())
  strokes = Strokes(outline.map(at => cuts[at].path()), width)
  for closer in strokes.closers {
    ring = strokes.ring_closed_by(closer)
    bounds = bounds_of(ring, width)
    held.retain((piece, point) => {
      // The ray that `encloses` counts along goes up the roll, and never meets the cloth's edge.
      is_loose = bounds.has(point) and encloses(ring, point)
      if is_loose { positions[piece] = outline[closer.index] }
      not is_loose
    })
  }

  positions
}

// Whether the strokes would loosen the cloth at this point, however wide the roll.
pub fn closes_around(paths: [Segment], point: Point) -> Bool {
  strokes = Strokes(paths, max_width)
  strokes.closers.any(closer => encloses(strokes.ring_closed_by(closer), point))
}

// A ring that goes from side to side parts all of the cloth before it from the roll.
fn bounds_of(ring: [Segment], width: Y) -> Bounds {
  bounds = Bounds.around(ring.flat_map(path => [path.from, path.to]))
  if bounds.low == 0 and bounds.high == width { Bounds { ..bounds, left: 0 } } else { bounds }
}

// An outline's stroke, between two nodes. All of the cloth's edge is one node, and every other
// point is a node of its own.
data Link { index: Size, path: Segment, from: Size, to: Size }

// Each stroke either joins two nodes for the first time, or closes a ring.
type Strokes {
  joiners: List<Link>,
  closers: List<Link>,    // in the order that they're cut
  forest: ShortestPaths,  // the way along the joiners from each node to the root of its tree
}

fn Strokes.new(paths: [Segment], width: Y) -> Strokes {
  var nodes = Map<Point, Size>(), joined = UnionFind()
  var joiners = List<Link>(), closers = List<Link>()
  for index, path in paths {
    from = node_at(path.from, edit nodes, width)
    to = node_at(path.to, edit nodes, width)
    link = Link { index, path, from, to }
    if joined.union(from, to) { joiners.push(link) } else { closers.push(link) }
  }

  network = Network.undirected(nodes.size, joiners.map(link => (link.from, link.to)))
    else panic("every link is between two of the nodes")
  roots: List<Int> = Set.of(joined.labels(nodes.size)).map(root => root)
  forest = network.shortest_paths(roots, List.filled(joiners.size, u32(1)))
  Strokes { joiners, closers, forest }
}

// The roll goes on past the last cut, so it has no edge at its far end.
fn node_at(point: Point, edit nodes: Map<Point, Size>, width: Y) -> Size {
  is_on_edge = point.x == 0 or point.y == 0 or point.y == width
  nodes.get_or_insert(if is_on_edge { Point { x: 0, y: 0 } } else { point }, nodes.size)
}

// The ring's strokes are in no order. They're found by climbing from both of the closer's ends.
fn Strokes.ring_closed_by(self, closer: Link) -> List<Segment> {
  var ring: List<Segment> = [closer.path]
  var deeper = closer.from, other = closer.to
  while deeper != other {
    if @depth(deeper) < @depth(other) { swap(edit deeper, edit other) }
    (parent, joiner) = @forest.last_step(deeper) else panic("both ends are in one tree")
    ring.push(@joiners[joiner].path)
    deeper = parent
  }

  ring
}

fn Strokes.depth(self, node: Size) -> Int { @forest.cost(node) else panic("every tree has a root") }
