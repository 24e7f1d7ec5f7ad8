// Finds the cut at which a piece comes loose. Until then it's held: uncut cloth joins it to the
// rest of the roll. That cut is the first to close a ring around it. A ring may be of any piece's
// strokes, and the cloth's edge may be a part of it. It's the strokes that count, and not the edges
// as they were sent, since rounding can close an outline short of a needle-thin corner.
import graph { Network, ShortestPaths, UnionFind }
import ./cut { Cut }
import ./geometry { Bounds, encloses, Point, Segment, Y }

// Takes a point inside each piece that's asked about, and returns the position of its cut.
pub fn loosening_cuts(cuts: [Cut], points: Map<Size, Point>, width: Y) -> Map<Size, Size> {
  var positions = Map<Size, Size>(), held = copy points
  outline = List<Size>.filled_by(cuts.size, at => at).filter(at => not cuts[at].is_mark())
  rings = RingGraph(outline.map(at => cuts[at].path()), point => is_on_cloth_edge(point, width))
  for closer in rings.closers {
    ring = rings.ring_closed_by(closer)
    bounds = bounds_of(ring, width)
    held.retain((piece, point) => {
      // The ray that `encloses` counts along goes up the roll, and never meets the cloth's edge.
      is_loose = bounds.has(point) and encloses(ring, point)
      if is_loose { positions[piece] = outline[closer.index] }
      not is_loose
    })
  }

  positions
}

// Whether the strokes close a ring around the point by themselves, with no help from the cloth's
// edge.
pub fn closes_around(paths: [Segment], point: Point) -> Bool {
  rings = RingGraph(paths, _ => false)
  rings.closers.any(closer => encloses(rings.ring_closed_by(closer), point))
}

// The roll goes on past the last cut, so it has no edge at its far end.
fn is_on_cloth_edge(point: Point, width: Y) -> Bool {
  point.x == 0 or point.y == 0 or point.y == width
}

// A ring that goes from side to side parts all of the cloth before it from the roll.
fn bounds_of(ring: [Segment], width: Y) -> Bounds {
  bounds = Bounds.around(ring.flat_map(path => [path.from, path.to]))
  if bounds.low == 0 and bounds.high == width { Bounds { ..bounds, left: 0 } } else { bounds }
}

// ## The strokes as a graph

// An outline's stroke, between two nodes. All of the cloth's edge is one node, and every other
// point is a node of its own.
data Link { index: Size, path: Segment, from: Size, to: Size }

// Each stroke either joins two nodes for the first time, or closes a ring.
type RingGraph {
  joiners: List<Link>,
  closers: List<Link>,    // in the order that they're cut
  forest: ShortestPaths,  // the way along the joiners from each node to the root of its tree
}

fn RingGraph.new(paths: [Segment], is_on_edge: fn(Point) -> Bool) -> RingGraph {
  var nodes = Map<Point, Size>(), joined = UnionFind()
  var joiners = List<Link>(), closers = List<Link>()
  for index, path in paths {
    from = node_at(path.from, is_on_edge(path.from), edit nodes)
    to = node_at(path.to, is_on_edge(path.to), edit nodes)
    link = Link { index, path, from, to }
    if joined.union(from, to) { joiners.push(link) } else { closers.push(link) }
  }

  network = Network.undirected(nodes.size, joiners.map(link => (link.from, link.to)))
    else panic("every link is between two of the nodes")
  var roots = List<Int>()
  for node, root in joined.labels(nodes.size) {
    // Without this, `shortest_paths` would check every root as it runs.
    invariant every each in roots { 0 <= each < nodes.size }

    if node == root { roots.push(node) }
  }

  forest = network.shortest_paths(roots, List.filled(joiners.size, u32(1)))
  RingGraph { joiners, closers, forest }
}

fn node_at(point: Point, is_on_edge: Bool, edit nodes: Map<Point, Size>) -> Size {
  nodes.get_or_insert(if is_on_edge { Point { x: 0, y: 0 } } else { point }, nodes.size)
}

// The ring's strokes are in no order. They're found by climbing from both of the closer's ends.
fn RingGraph.ring_closed_by(self, closer: Link) -> List<Segment> {
  var ring: List<Segment> = [closer.path]
  var deeper = closer.from, other = closer.to
  while deeper != other {
    if @depth(deeper) < @depth(other) { swap(edit deeper, edit other) }
    (parent, joiner) = @forest.last_step(deeper) else panic("both ends are in one tree")
    ring.push(@joiners[joiner].path)
    deeper = parent
  }

  ring
}

fn RingGraph.depth(self, node: Size) -> Int {
  @forest.cost(node) else panic("every tree has a root")
}
