// The one table that all callers share, and what each request does to it. A request runs on a
// draft, so one that's refused changes nothing.
import shared_state { SharedState }
import ./geometry { Y }
import ./job { Job }
import ./piece { Piece }
import ./protocol { Request }
import ./windows { BedLength }

pub shared port Shared = SharedState<State>

pub type State { job: Job }

pub fn State.new(width: Y, bed: BedLength) -> State { State { job: Job(width, bed) } }

// Returns the reply.
pub fn State.handle(edit self, request: Request) -> Text {
  match request {
    :outline(name, points) => @job.add_piece(Piece(name, points))
    :notch(name, near, tip) => @job.add_notch(name, near, tip)
    :drill(name, point) => @job.add_drill(name, point)
    :status => return "OK state=loading pieces={@job.pieces.size}"
  }

  "OK"
}
