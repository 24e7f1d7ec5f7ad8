// Runs a machine before a watcher, who only sees the head, the cloth, the count of cuts and the
// blade's wear.
import ./geometry { Segment }
import ./job { Job }
import ./machine { Machine }
import ./plan { Plan }
import ./windows { Mode }

// The job isn't judged again for START WHOLE. The default blade outlasts any job in the tests.
pub fn machine_for(job: Job, mode: Mode = :plain, blade_life: Size = 1_000_000) -> Machine {
  Machine(Plan(job.pieces, job.windows(mode), job.width), blade_life)
}

pub type Event = wait(Short) | run(Short) | lose_vacuum | restore_vacuum | new_blade(Short)
pub type Short = Int where 1 <= it <= 20

// A hole or some of a stroke, and the window that was on the bed as it was made.
pub data Move { cut: Size, window: Size }

pub data Watcher {
  paths: List<Segment> = [],
  unfinished: Segment? = none,
  length: Int = 0,
  moves: List<Move> = [],
}

pub fn Watcher.new() -> Watcher { Watcher {} }

pub fn Watcher.watch(edit self, edit machine: Machine, event: Event) {
  match event {
    :wait(units) => @watch_step(edit machine, 20us * units)  // The knife cuts a unit in 20 us.
    :run(steps) => for _ in 0..steps { @watch_step(edit machine, 1h) }
    :lose_vacuum => machine.set_vacuum(false)
    :restore_vacuum => machine.set_vacuum(true)
    :new_blade(life) => machine.change_blade(life)
  }
}

// Restores the vacuum and finishes the job, with a new blade whenever one is dull. It calls `look`
// before each change of blade, and at the end.
pub fn Watcher.watch_to_end(
  edit self,
  edit machine: Machine,
  blade_life: Size,
  look: fn(Machine, Watcher),
) {
  machine.set_vacuum(true)
  loop {
    while machine.blade_left > 0 and machine.next_motion() is not none {
      @watch_step(edit machine, 1h)
    }

    look(machine, self)
    if machine.next_cut() is none { return }
    machine.change_blade(blade_life)
  }
}

pub fn Watcher.watch_step(edit self, edit machine: Machine, time: Duration) {
  before = copy machine
  _ = machine.step(time)
  worn = before.blade_left - machine.blade_left
  has_drilled = machine.done > before.done and worn == 0
  if machine.window != before.window { expect before.knife is :up and machine.knife is :up }
  if worn == 0 and not has_drilled { return }

  expect before.has_vacuum and before.blade_left > 0
  for x in [before.head.x, machine.head.x] {
    expect 0 <= x - machine.plan.windows.start_of(machine.window) <= machine.plan.windows.bed
  }

  @moves.push(Move { cut: before.done, window: machine.window })
  if has_drilled {
    return @paths.push(Segment { from: before.head, to: machine.head })
  }

  @length += worn
  so_far = @unfinished else Segment { from: before.head, to: before.head }
  expect so_far.to == before.head
  stroke = Segment { from: so_far.from, to: machine.head }
  if machine.done > before.done { @paths.push(stroke) }
  @unfinished = if machine.done > before.done { none } else { stroke }
}
