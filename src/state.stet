// The one table that all callers share, and what each request does to it.
//
// No task drives the machine. Each request first runs it for the time since the last one, which
// callers can't tell from its having run all along.
import shared_state { SharedState }
import ./drawing { Snapshot }
import ./geometry { Y }
import ./job { Job }
import ./machine { Machine }
import ./piece { Piece }
import ./plan { Plan }
import ./protocol { Request }
import ./refusal { Refusal }
import ./windows { BedLength, Mode, Windows }

pub shared port Shared = SharedState<State>

pub data Setup {
  width: Y,
  bed: BedLength,
  blade_life: Size,  // the length that a new blade can cut
  speed: Int,        // how many times faster than a real table it runs
}

pub type State {
  setup: Setup,
  job: Job,
  machine: Machine,  // Its plan is empty until the job is started.
  updated: MonotonicTime,
  spare_time: Duration = 0s,  // the time that has gone toward the machine's next motion
}
  claim @job.width == @setup.width
    and @job.bed == @setup.bed
    and @machine.plan.windows.bed == @setup.bed

  // What's being cut is the job that was sent.
  claim @machine.plan.cuts.is_empty() or @machine.plan.pieces == @job.pieces

  // Nothing of START WHOLE outlasts its job.
  claim if @machine.plan.cuts.is_empty() { @machine.plan.windows == Windows(@setup.bed) }

  // No cut goes off the side of the cloth.
  claim every cut in @machine.plan.cuts { cut.path().bounds().high <= @setup.width }

// A drawing or a list of windows is made after the request has let go of the table.
pub type Reply = line(Text) | drawing(Snapshot) | windows(job: Job, mode: Mode)

type Activity = loading | cutting | no_vacuum | dull_blade | finished

pub fn State.new(setup: Setup, now: MonotonicTime) -> State {
  State {
    setup,
    job: Job(setup.width, setup.bed),
    machine: Machine(Plan.empty(setup.bed), setup.blade_life),
    updated: now,
  }
}

pub fn State.handle(edit self, request: Request, now: MonotonicTime) -> Reply {
  // The job holds just what was accepted since the last CLEAR, and nothing of what was refused.
  claim if succeeds { is_carried_out(request, old @job, @job) } else { @job == old @job }

  // An outline, a notch or a hole that was accepted is refused from then on, until CLEAR.
  claim if is_in_job(request, old @job) { fails }
  claim if succeeds and request is :outline(..) | :notch(..) | :drill(..) {
    is_in_job(request, @job)
  }

  claim every earlier: Request {
    if is_in_job(earlier, old @job) and request is not :clear { is_in_job(earlier, @job) }
  }

  // Even if the request is refused, the table has been run up to now.
  claim @updated == now

  // Any job that has a piece can be started, once, though START WHOLE may still refuse it.
  claim if request is :start(mode) {
    is_ready = old @machine.plan.cuts.is_empty() and not old @job.pieces.is_empty()
    if succeeds {
      is_ready
        and not @machine.plan.cuts.is_empty()
        and @machine.done == 0
        and @machine.reached == 0
    } else {
      not is_ready or mode is :whole
    }
  }

  // START cuts the very plan that WINDOWS describes, and is refused just when there's none.
  claim if request is :start(mode) and old @machine.plan.cuts.is_empty() {
    if @job.plan(mode) returns plan { succeeds and @machine.plan.value == plan } else { fails }
  }

  claim if request is :windows(mode) { succeeds and result == :windows(@job, mode) }

  // Once a job is started, no request but CLEAR can change it, or take it back to an earlier point.
  claim if not old @machine.plan.cuts.is_empty() and request is not :clear {
    @job == old @job and @machine.has_gone_on_from(old @machine)
  }

  // The vacuum is as a caller last set it, and only BLADE renews the blade.
  claim @machine.has_vacuum
    == if request is :vacuum(is_on) { is_on } else { old @machine.has_vacuum }
  claim request is :blade or @machine.blade_left <= old @machine.blade_left

  // A drawing is of the table as it is now.
  claim if succeeds and result is :drawing(snapshot) {
    snapshot.job == @job and snapshot.machine == @machine
  }

  @run_until(now)
  if request is :outline(..) | :notch(..) | :drill(..) { @check_loading() }
  match request {
    :outline(name, points) => @job.add_piece(Piece(name, points))
    :notch(name, near, tip, timing) => @job.add_notch(name, near, tip, timing)
    :drill(name, point) => @job.add_drill(name, point)
    :start(mode) => @start(mode)
    :windows(mode) => return :windows(@job, mode)
    :clear => @clear()
    :vacuum(is_on) => @machine.set_vacuum(is_on)
    :blade => @machine.change_blade(@setup.blade_life)
    :status => return :line("OK {@status()}")
    :drawing => return :drawing(Snapshot { job: @job, machine: @machine })
  }

  :line("OK")
}

spec fn is_carried_out(request: Request, before: Job, after: Job) -> Bool {
  match request {
    :outline(name, points) => after.pieces.last() is some(piece)
      and piece.value.is_made_from(name, points)
      and after.pieces == before.pieces + [piece]
    :notch(name, near, tip, timing) => after.has_notched(before, name, near, tip, timing)
    :drill(name, point) => after.has_drilled(before, name, point)
    :clear => after.pieces.is_empty()
    :start(_) | :windows(_) | :vacuum(_) | :blade | :status | :drawing => after == before
  }
}

// The job has a piece of that name, and for a mark, a notch with that tip or a hole at that point.
spec fn is_in_job(request: Request, job: Job) -> Bool {
  any piece in job.pieces {
    match request {
      :outline(name, _) => piece.name == name
      :notch(name, _, tip, _) => piece.name == name and piece.value.has_notch_to(tip)
      :drill(name, point) => piece.name == name and piece.marks.has(:drill(point))
      :start(_) | :windows(_) | :clear | :vacuum(_) | :blade | :status | :drawing => false
    }
  }
}

fn State.run_until(edit self, now: MonotonicTime) {
  claim @job == old @job and @machine.has_gone_on_from(old @machine) and @updated == now
  claim @machine.has_vacuum == old @machine.has_vacuum
    and @machine.blade_left <= old @machine.blade_left

  @spare_time += (now - @updated) * @setup.speed
  @updated = now
  while @machine.step(@spare_time) is some(taken) { @spare_time -= taken }

  // Time that's spent standing still can't be used later.
  if @machine.next_motion() is none { @spare_time = 0s }
}

fn State.activity(self) -> Activity {
  // A job is only reported as finished when every one of its pieces is free.
  claim if result is :finished {
    every piece in 0..@job.pieces.size { @machine.has_freed(piece) }
  }

  if @machine.plan.cuts.is_empty() { return :loading }
  if @machine.next_motion() is not none { return :cutting }
  if @machine.next_cut() is none { return :finished }
  if @machine.has_vacuum { :dull_blade } else { :no_vacuum }
}

fn State.check_loading(self) {
  if @activity() is not :loading {
    fail Refusal(:started, "the job has been started, so CLEAR it first")
  }
}

fn State.start(edit self, mode: Mode) {
  @check_loading()
  @machine.spread_roll(@job.plan(mode))
}

// Drops the job, finished or not, and spreads a new roll.
fn State.clear(edit self) {
  @machine.lift()  // It may be in the middle of a stroke.
  @machine.spread_roll(Plan.empty(@setup.bed))
  @job = Job(@setup.width, @setup.bed)
}

fn State.status(self) -> Text {
  [
    "state={@activity().name}",
    "freed={@machine.freed_count()}/{@job.pieces.size}",
    "cuts={@machine.done}/{@job.total_cuts(@machine.plan.value)}",
    "window={@machine.window + 1}/{@job.window_count(@machine.plan.windows)}",
    "head={@machine.head.in_mm()}",
    "knife={if @machine.knife is :up { "up" } else { "down" }}",
    "lifts={@machine.lifts}",
    "vacuum={if @machine.has_vacuum { "on" } else { "off" }}",
    "blade={(100 * @machine.blade_left).ceil_div(@setup.blade_life)}%",
  ].join(" ")
}
