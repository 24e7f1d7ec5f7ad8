// A slow, plain model of AFTER. It shares no code with after.stet.
import ./job { Job }
import ./plain_cuts { Made }
import ./plain_loose { is_loose_after }

// Takes the cuts as they'd be made with no AFTER, and moves one part of a notch at a time.
pub fn with_notches_moved(job: Job, cuts: [Made]) -> List<Made> {
  var order = copy cuts

  // Each goes straight after its edge, so the one that was sent first has to be moved last.
  for notch in cuts.filter(cut => cut.is_mark).reversed() {
    edge_part = order.find_where(cut => {
      cut.window == notch.window
        and job.pieces[notch.piece].marks.has(:notch(notch.original, cut.original))
    })

    position = edge_part else continue
    if is_loose_after(order[..position + 1], notch, job.width) { continue }
    order.insert(position + 1, notch)
    _ = order.remove(order.find(notch) else panic("it's still there"))
  }

  order
}
