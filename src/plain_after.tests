// A slow, plain model of AFTER. It shares no code with after.stet.
import ./geometry { Point, Segment }
import ./job { Job }
import ./plain_whole { Made }

// Takes the cuts as they'd be made with no AFTER, and moves one part of a notch at a time.
pub fn with_notches_moved(job: Job, cuts: [Made]) -> List<Made> {
  var order = copy cuts

  // Each goes straight after its edge, so the one that was sent first has to be moved last.
  for notch in cuts.filter(cut => cut.is_mark).reversed() {
    edge_part = order.find_where(cut => {
      cut.window == notch.window
        and job.pieces[notch.piece].marks.has(:notch(notch.whole, cut.whole))
    })

    at = edge_part else continue
    if is_loose_after(order[..at + 1], notch) { continue }
    order.insert(at + 1, notch)
    _ = order.remove(order.find(notch) else panic("it's still there"))
  }

  order
}

// Whether these cuts have closed a ring around the cloth that the mark ends in.
pub fn is_loose_after(cuts: [Made], mark: Made) -> Bool {
  var left = cuts.filter(cut => not cut.is_mark and cut.piece == mark.piece).map(cut => cut.path)

  // It walks along the strokes, and notes at each point whether it has crossed a ray from the mark
  // an odd number of times. Only a ring lets it reach one point both ways.
  var is_odd = Map<Point, Bool>()
  while not left.is_empty() {
    next = left.find_where(stroke => is_odd.has(stroke.from) or is_odd.has(stroke.to))
    stroke = left.remove(next else 0)
    (from, to) = if is_odd.has(stroke.to) {
      (stroke.to, stroke.from)
    } else {
      (stroke.from, stroke.to)
    }

    arrives_odd = is_odd.get_or_insert(from, false) != crosses_ray(stroke, mark.whole.to)
    if is_odd.get_or_insert(to, arrives_odd) != arrives_odd { return true }
  }

  false
}

// The ray goes along the roll.
fn crosses_ray(stroke: Segment, start: Point) -> Bool {
  (low, high) = if stroke.from.y < stroke.to.y {
    (stroke.from, stroke.to)
  } else {
    (stroke.to, stroke.from)
  }

  low.y <= start.y < high.y
    and (high.x - low.x) * (start.y - low.y) > (start.x - low.x) * (high.y - low.y)
}
