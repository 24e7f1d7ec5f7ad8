// The table's moving parts: the conveyor, and the head that carries the knife and the drill. The
// machine works out each motion from where it is and the next cut, so it can stop at any moment.
import ./cut { Cut, Work }
import ./geometry { is_sharp_turn, Point, Segment }
import ./plan { Plan }

// The times to go one unit, at 500, 1,000 and 250 mm a second.
const slicing_pace = 20us
const travel_pace = 10us
const conveyor_pace = 40us

const knife_time = 100ms  // to lift or plunge
const drill_time = 300ms

// The knife points along the cut that it last worked on, or that it was plunged for.
pub type Knife = up | down(along: Cut)

pub type Motion = lift | advance | travel(to: Point) | plunge | slice | drill

pub type Machine {
  pub readonly plan: Frozen<Plan>,
  pub readonly done: Size = 0,                      // how many of the plan's cuts are finished
  pub readonly reached: Size = 0,                   // the length that has been cut of the next one
  pub readonly window: Size = 0,                    // the one that's on the bed
  pub readonly head: Point = Point { x: 0, y: 0 },  // where it is over the cloth
  pub readonly knife: Knife = :up,
  pub readonly lifts: Int = 0,
  pub readonly has_vacuum: Bool = true,
  pub readonly blade_left: Size,  // the length that it can cut before it's dull
}
  claim @done <= @plan.cuts.size

  claim @reached == 0 or (@next_cut() is some(cut) and @reached < cut.path().length())

  // When the knife is down, it's on the next stroke, as far along as has been cut. Or else it's at
  // the end of the stroke that it has just finished. Either way it points along that stroke.
  claim if @knife is :down(along) {
    path = along.path()
    @window == along.window
      and ((@next_cut() == along
          and path.bounds().has(@head)
          and path.passes(@head, @reached, path.length()))
        or (@done > 0 and @reached == 0 and along == @plan.cuts[@done - 1] and @head == path.to))
  }

  // The cloth never goes past a cut that hasn't been made.
  claim if @next_cut() is some(cut) { @window <= cut.window }

  // Nor does it go back from one that has been made, or move once a stroke has been begun.
  claim @done == 0 or @plan.cuts[@done - 1].window <= @window
  claim @reached == 0 or @window == @plan.cuts[@done].window

  // The knife is never in cloth that the vacuum isn't holding.
  claim @has_vacuum or @knife is :up

  // Nor is it down when there's no job.
  claim if @plan.cuts.is_empty() { @knife is :up }

  // The cloth never advances with the knife down, nor is it taken away for a new roll.
  claim every method {
    if @window != old @window or @plan != old @plan { old @knife is :up and @knife is :up }
  }

  // A lost vacuum doesn't come back by itself, and a blade doesn't get sharper.
  claim every method except [set_vacuum] { @has_vacuum == old @has_vacuum }
  claim every method except [change_blade] { @blade_left <= old @blade_left }

  // While it's in the cloth, the knife never turns by more than 30 degrees. Nor does it go around
  // a corner that was sent as sharper than that, however its edges are split.
  claim every method {
    if old @knife is :down(before) and @knife is :down(after) {
      not is_sharp_turn(before.path(), after.path())
        and not is_sharp_turn(before.original, after.original)
    }
  }

  // Whatever is done to the machine during a job, it only cuts by the rules below. The knife isn't
  // dragged anywhere else.
  claim every method except [spread_roll] { @plan == old @plan }
  claim every method except [spread_roll] {
    if has_cut(old self, self) {
      (old self).next_cut() is some(cut)
        and goes_on_with(cut, old self, self)
        and uses_the_right_tool(cut, old self, self)
        and old @has_vacuum
        and old @blade_left > 0
    } else {
      @head == old @head or (old @knife is :up and @knife is :up)
    }
  }

// After START WHOLE, the cloth never moves between the first and the last cut of a piece that fits
// the bed: whenever one of its cuts has been begun and one isn't finished, their window is on it.
pub proof fn cloth_is_still_for_a_short_piece(machine: Machine, begun: Size, unfinished: Size) {
  require machine.plan.windows.mode is :whole
  require begun < machine.done or (begun == machine.done and machine.reached > 0)
  require machine.done <= unfinished < machine.plan.cuts.size
  require machine.plan.cuts[begun].piece == machine.plan.cuts[unfinished].piece
  require machine.plan.pieces[machine.plan.cuts[begun].piece].value.fits_bed(
    machine.plan.windows.bed
  )

  claim machine.window == machine.plan.cuts[begun].window
}

// It has the same plan, and is at least as far through it.
pub spec fn Machine.has_gone_on_from(self, before: Machine) -> Bool {
  @plan == before.plan
    and (@done > before.done or (@done == before.done and @reached >= before.reached))
}

spec fn has_cut(before: Machine, after: Machine) -> Bool {
  after.done != before.done or after.reached != before.reached
}

// Cutting goes on from just where it stopped, with that cut's window on the bed, and a cut only
// counts as finished at its end. So nothing is skipped or cut again.
spec fn goes_on_with(cut: Cut, before: Machine, after: Machine) -> Bool {
  path = cut.path()
  before.window == cut.window
    and after.window == cut.window
    and before.reached <= path.length()
    and before.head == path.point_after(before.reached)
    and if after.done == before.done {
      before.reached < after.reached < path.length()
        and after.head == path.point_after(after.reached)
    } else {
      after.done == before.done + 1 and after.reached == 0 and after.head == path.to
    }
}

// The drill works with the knife up. The knife is down for all of a stroke, and wears by the length
// that it cuts.
spec fn uses_the_right_tool(cut: Cut, before: Machine, after: Machine) -> Bool {
  worn = before.blade_left - after.blade_left
  if cut.work is :drill(_) {
    return before.knife is :up and after.knife is :up and worn == 0
  }

  end = if after.done == before.done { after.reached } else { cut.path().length() }
  before.knife is :down(_) and after.knife == :down(cut) and worn == end - before.reached
}

pub fn Machine.new(take plan: Plan, blade_life: Size) -> Machine {
  Machine { plan: Frozen.of(plan), blade_left: blade_life }
}

// Spreads a new roll, which moves the cloth. The machine keeps its blade and its vacuum.
pub fn Machine.spread_roll(edit self, take plan: Plan) {
  proved require @knife is :up
  claim @plan.value == old plan and @done == 0 and @reached == 0
  claim @has_vacuum == old @has_vacuum and @blade_left == old @blade_left

  self = Machine { plan: Frozen.of(plan), has_vacuum: @has_vacuum, blade_left: @blade_left }
}

pub fn Machine.set_vacuum(edit self, is_on: Bool) {
  claim @has_vacuum == is_on and @blade_left == old @blade_left
  claim not has_cut(old self, self) and @head == old @head

  if not is_on { @lift() }
  @has_vacuum = is_on
}

pub fn Machine.change_blade(edit self, life: Size) {
  claim @blade_left == life and @knife is :up
  claim not has_cut(old self, self) and @head == old @head

  @lift()
  @blade_left = life
}

pub fn Machine.next_cut(self) -> Cut? { @plan.cuts.get(@done) }

// What has been cut: the cuts that are finished, and the next one as far as the knife has gone.
pub spec fn Machine.work_done(self) -> [Work] {
  finished = @plan.cuts[..@done].map(cut => cut.work)
  if @reached == 0 { return finished }
  cut = @plan.cuts[@done]
  part = Segment { from: cut.path().from, to: cut.path().point_after(@reached) }
  finished + [if cut.is_mark() { Work.notch(part) } else { Work.edge(part) }]
}

// None of the piece's cuts is left, whether on its outline or inside it.
spec fn Machine.is_done_with(self, piece: Int) -> Bool {
  every i in @done..@plan.cuts.size { @plan.cuts[i].piece != piece }
}

// A piece that isn't in the plan hasn't been freed.
pub fn Machine.has_freed(self, piece: Size) -> Bool {
  claim result == (piece < @plan.pieces.size and @is_done_with(piece))

  @plan.freeing_cuts.get(piece) is some(position) and position < @done
}

pub fn Machine.freed_count(self) -> Int {
  claim result == range_list(0, @plan.pieces.size).count(piece => @is_done_with(piece))

  @plan.freeing_cuts.count(position => position < @done)
}

spec fn Machine.is_ready_to_slice(self) -> Bool {
  @has_vacuum
    and @blade_left > 0
    and @next_cut() is some(cut)
    and cut.work is not :drill(_)
    and @window == cut.window
    and @head == cut.path().point_after(@reached)
    and @knife is :down(along)
    and not is_sharp_turn(along.path(), cut.path())
    and not is_sharp_turn(along.original, cut.original)
}

// Returns none if the machine is standing still.
pub fn Machine.next_motion(self) -> Motion? {
  claim (result == :slice) == @is_ready_to_slice()

  is_able = @has_vacuum and @blade_left > 0
  (true, some(cut)) = (is_able, @next_cut()) else return if @knife is :up { none } else { :lift }
  start = cut.path().point_after(@reached)
  is_in_place = @window == cut.window and @head == start
  match @knife {
    :down(along) => {
      can_go_on = is_in_place and cut.work is not :drill(_) and not along.turns_sharply_to(cut)
      if can_go_on { :slice } else { :lift }
    }
    :up if @window < cut.window => :advance
    :up if not is_in_place => :travel(start)
    :up => if cut.work is :drill(_) { :drill } else { :plunge }
  }
}

// The most motions that it can take to reach the cut and go into the cloth.
spec fn Machine.motions_before(self, cut: Cut) -> Int {
  advances = cut.window - @window
  if @is_ready_to_slice() { return 0 }
  if @knife is :down(_) { return advances + 3 }
  if advances == 0
      and @reached <= cut.path().length()
      and @head == cut.path().point_after(@reached) {
    1
  } else {
    advances + 2
  }
}

// Makes the next motion if `time` is enough for it, and returns how long it took. Only a slice can
// be made in part.
pub fn Machine.step(edit self, time: Duration) -> Duration? {
  // With the vacuum, a sharp blade and time, it always gets closer to finishing. No motion takes
  // two hours, even on a bed that's as long as the roll.
  claim if old @has_vacuum and old @blade_left > 0 and (old self).next_cut() is some(cut) {
    (result is not none or time < 2h)
      and (result is none
        or has_cut(old self, self)
        or 0 <= @motions_before(cut) < (old self).motions_before(cut))
  }

  motion = try @next_motion()
  duration = @time_for(motion)
  if time < duration { return none }
  match motion {
    :lift => @lift()
    :advance => {
      @window += 1
      @head.x = @plan.windows.start_of(@window)  // It goes back to the bed's start meanwhile.
    }
    :travel(to) => @head = to
    :plunge => @knife = :down(@plan.cuts[@done])
    :slice => return slicing_pace * @slice(time / slicing_pace)
    :drill => @done += 1
  }

  duration
}

// The least time that a motion takes.
fn Machine.time_for(self, motion: Motion) -> Duration {
  match motion {
    :lift | :plunge => knife_time
    :advance => {
      conveyor_pace * (@plan.windows.start_of(@window + 1) - @plan.windows.start_of(@window))
    }
    :travel(to) => travel_pace * Segment { from: @head, to }.length()
    :slice => slicing_pace
    :drill => drill_time
  }
}

// Cuts up to `most` units further along the next stroke, and returns how many it cut.
fn Machine.slice(edit self, most: Int) -> Int {
  proved require most > 0 and @is_ready_to_slice()

  cut = @plan.cuts[@done]
  path = cut.path()
  length = min(min(most, @blade_left), path.length() - @reached)
  @blade_left -= length
  @knife = :down(cut)
  @reached += length
  @head = path.point_after(@reached)
  if @reached == path.length() {
    @done += 1
    @reached = 0
  }

  length
}

pub fn Machine.lift(edit self) {
  if @knife is :up { return }
  @knife = :up
  @lifts += 1
}
