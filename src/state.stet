// The one table that all callers share, and what each request does to it. A request runs on a
// draft, so one that's refused changes nothing.
//
// No task drives the machine. Each request first runs it for the time since the last one, which
// callers can't tell from its having run all along.
import shared_state { SharedState }
import ./drawing { Snapshot }
import ./geometry { Y }
import ./job { Job }
import ./machine { Machine }
import ./piece { Piece }
import ./plan { Plan }
import ./protocol { Request }
import ./refusal { Refusal }
import ./windows { BedLength }

pub shared port Shared = SharedState<State>

pub data Setup {
  width: Y,
  bed: BedLength,
  blade_life: Size,  // the length that a new blade can cut
  speed: Int,        // how many times faster than a real table it runs
}

pub type State {
  setup: Setup,
  job: Job,
  machine: Machine,  // Its plan is empty until the job is started.
  updated: MonotonicTime,
  spare_time: Duration = 0s,  // the time that has gone toward the machine's next motion
}

// A drawing is made after the request has let go of the table.
pub type Reply = line(Text) | drawing(Snapshot)

type Activity = loading | cutting | no_vacuum | dull_blade | finished

pub fn State.new(setup: Setup, now: MonotonicTime) -> State {
  State {
    setup,
    job: Job(setup.width, setup.bed),
    machine: Machine(Plan([], setup.bed), setup.blade_life),
    updated: now,
  }
}

pub fn State.handle(edit self, request: Request, now: MonotonicTime) -> Reply {
  @run_until(now)
  match request {
    :outline(name, points) => @job_to_load().add_piece(Piece(name, points))
    :notch(name, near, tip) => @job_to_load().add_notch(name, near, tip)
    :drill(name, point) => @job_to_load().add_drill(name, point)
    :start => @start()
    :clear => @clear()
    :vacuum(is_on) => @machine.set_vacuum(is_on)
    :blade => @machine.change_blade(@setup.blade_life)
    :status => return :line("OK {@status()}")
    :drawing => return :drawing(Snapshot { job: @job, machine: @machine })
  }

  :line("OK")
}

fn State.run_until(edit self, now: MonotonicTime) {
  @spare_time += (now - @updated) * @setup.speed
  @updated = now
  while @machine.step(@spare_time) is some(taken) { @spare_time -= taken }

  // Time that's spent standing still can't be used later.
  if @machine.next_motion() is none { @spare_time = 0s }
}

fn State.activity(self) -> Activity {
  if @machine.plan.cuts.is_empty() { return :loading }
  if @machine.next_motion() is not none { return :cutting }
  if @machine.next_cut() is none { return :finished }
  if @machine.has_vacuum { :dull_blade } else { :no_vacuum }
}

fn State.job_to_load(edit self) -> edit Job fails Refusal {
  @check_loading()
  @job
}

fn State.check_loading(self) {
  if @activity() is not :loading {
    fail Refusal(:started, "the job has been started, so CLEAR it first")
  }
}

fn State.start(edit self) {
  @check_loading()
  if @job.pieces.is_empty() { fail Refusal(:empty, "there's nothing to cut") }
  @machine.spread_roll(Plan(@job.pieces, @job.bed))
}

// Drops the job, finished or not, and spreads a new roll.
fn State.clear(edit self) {
  @machine.lift()  // It may be in the middle of a stroke.
  @machine.spread_roll(Plan([], @setup.bed))
  @job = Job(@setup.width, @setup.bed)
}

fn State.status(self) -> Text {
  [
    "state={@activity().name}",
    "freed={@machine.freed_count()}/{@job.pieces.size}",
    "cuts={@machine.done}/{@job.cut_count}",
    "window={@machine.window + 1}/{@job.window_count()}",
    "head={@machine.head.in_mm()}",
    "knife={if @machine.knife is :up { "up" } else { "down" }}",
    "lifts={@machine.lifts}",
    "vacuum={if @machine.has_vacuum { "on" } else { "off" }}",
    "blade={(100 * @machine.blade_left).ceil_div(@setup.blade_life)}%",
  ].join(" ")
}
