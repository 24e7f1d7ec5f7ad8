// The table's moving parts: the conveyor, and the head that carries the knife and the drill. The
// machine works out each motion from where it is and the next cut, so it can stop at any moment.
import ./geometry { Point, Segment }
import ./plan { Cut, Plan }

// The times to go one unit, at 500, 1,000 and 250 mm a second.
const slicing_pace = 20us
const travel_pace = 10us
const conveyor_pace = 40us

const knife_time = 100ms  // to lift or plunge
const drill_time = 300ms

// The knife points along the path that it last cut, or that it was plunged for.
pub type Knife = up | down(heading: Segment)

pub type Motion = lift | advance | travel(to: Point) | plunge | slice | drill

pub type Machine {
  pub readonly plan: Frozen<Plan>,
  pub readonly done: Size = 0,                      // how many of the plan's cuts are finished
  pub readonly reached: Size = 0,                   // the length that has been cut of the next one
  pub readonly window: Size = 0,                    // the one that's on the bed
  pub readonly head: Point = Point { x: 0, y: 0 },  // where it is over the cloth
  pub readonly knife: Knife = :up,
  pub readonly lifts: Int = 0,
  pub readonly has_vacuum: Bool = true,
  pub readonly blade_left: Size,  // the length that it can cut before it's dull
}
  claim @done <= @plan.cuts.size

  // The cloth never goes past a cut that hasn't been made.
  claim if @next_cut() is some(cut) { @window <= cut.window }

  // The knife is never in cloth that the vacuum isn't holding.
  claim @has_vacuum or @knife is :up

  // Nor is it down when there's no job.
  claim if @plan.cuts.is_empty() { @knife is :up }

  // The cloth never advances with the knife down, nor is it taken away for a new roll.
  claim every method {
    if @window != old @window or @plan != old @plan { old @knife is :up and @knife is :up }
  }

pub fn Machine.new(take plan: Plan, blade_life: Size) -> Machine {
  Machine { plan: Frozen.of(plan), blade_left: blade_life }
}

// Spreads a new roll, which moves the cloth. The machine keeps its blade and its vacuum.
pub fn Machine.spread_roll(edit self, take plan: Plan) {
  proved require @knife is :up
  claim @plan.value == old plan and @done == 0 and @reached == 0
  claim @has_vacuum == old @has_vacuum and @blade_left == old @blade_left

  self = Machine { plan: Frozen.of(plan), has_vacuum: @has_vacuum, blade_left: @blade_left }
}

pub fn Machine.set_vacuum(edit self, is_on: Bool) {
  claim not has_cut(old self, self) and @head == old @head

  if not is_on { @lift() }
  @has_vacuum = is_on
}

pub fn Machine.change_blade(edit self, life: Size) {
  claim not has_cut(old self, self) and @head == old @head

  @lift()
  @blade_left = life
}

pub fn Machine.next_cut(self) -> Cut? { @plan.cuts.get(@done) }

// None of the piece's cuts is left, whether on its outline or inside it.
spec fn Machine.is_done_with(self, piece: Int) -> Bool {
  every i in @done..@plan.cuts.size { @plan.cuts[i].piece != piece }
}

// A piece that isn't in the plan hasn't been freed.
pub fn Machine.has_freed(self, piece: Size) -> Bool {
  claim result == (piece < @plan.pieces.size and @is_done_with(piece))

  @plan.freeing_cuts.get(piece) is some(position) and position < @done
}

pub fn Machine.freed_count(self) -> Int {
  claim result == range_list(0, @plan.pieces.size).count(piece => @is_done_with(piece))

  @plan.freeing_cuts.count(position => position < @done)
}

// Returns none if the machine is standing still.
pub fn Machine.next_motion(self) -> Motion? {
  is_able = @has_vacuum and @blade_left > 0
  (true, some(cut)) = (is_able, @next_cut()) else return if @knife is :up { none } else { :lift }
  start = cut.path().point_after(@reached)
  is_in_place = @window == cut.window and @head == start
  match @knife {
    :down(heading) => {
      can_go_on =
        is_in_place and cut.work is not :drill(_) and not heading.turns_sharply_to(cut.path())
      if can_go_on { :slice } else { :lift }
    }
    :up if @window < cut.window => :advance
    :up if not is_in_place => :travel(start)
    :up => if cut.work is :drill(_) { :drill } else { :plunge }
  }
}

spec fn has_cut(before: Machine, after: Machine) -> Bool {
  after.done != before.done or after.reached != before.reached
}

// Makes the next motion if `time` is enough for it, and returns how long it took. Only a slice can
// be made in part.
pub fn Machine.step(edit self, time: Duration) -> Duration? {
  // Cutting goes on from just where it stopped, with that cut's window on the bed, and a cut only
  // counts as finished at its end. So nothing is skipped or cut again.
  claim if has_cut(old self, self) {
    (old self).next_cut() is some(cut)
      and old @window == cut.window
      and @window == cut.window
      and old @head == cut.path().point_after(old @reached)
      and if @done == old @done {
        @reached > old @reached and @head == cut.path().point_after(@reached)
      } else {
        @done == old @done + 1 and @reached == 0 and @head == cut.path().to
      }
  }

  // The knife is down for all of a stroke, and never turns a sharp corner in the cloth.
  claim if has_cut(old self, self)
      and (old self).next_cut() is some(cut)
      and cut.work is not :drill(_) {
    old @knife is :down(heading)
      and not heading.turns_sharply_to(cut.path())
      and @knife == :down(cut.path())
  }

  // Nothing is cut without the vacuum, or with a dull blade.
  claim if has_cut(old self, self) { old @has_vacuum and old @blade_left > 0 }

  // The knife isn't dragged anywhere else.
  claim if not has_cut(old self, self) and @head != old @head {
    old @knife is :up and @knife is :up
  }

  motion = try @next_motion()
  duration = @time_for(motion)
  if time < duration { return none }
  match motion {
    :lift => @lift()
    :advance => {
      @window += 1
      @head.x = @window * @plan.bed  // The head goes back to the start of the bed meanwhile.
    }
    :travel(to) => @head = to
    :plunge => @knife = :down(@plan.cuts[@done].path())
    :slice => return slicing_pace * @slice(time / slicing_pace)
    :drill => @done += 1
  }

  duration
}

// The least time that a motion takes.
fn Machine.time_for(self, motion: Motion) -> Duration {
  match motion {
    :lift | :plunge => knife_time
    :advance => conveyor_pace * @plan.bed
    :travel(to) => travel_pace * Segment { from: @head, to }.length()
    :slice => slicing_pace
    :drill => drill_time
  }
}

// Cuts up to `most` units further along the next stroke, and returns how many it cut.
fn Machine.slice(edit self, most: Int) -> Int {
  proved require @knife is not :up

  path = @plan.cuts[@done].path()
  length = min(min(most, @blade_left), path.length() - @reached)
  @blade_left -= length
  @knife = :down(path)
  @reached += length
  @head = path.point_after(@reached)
  if @reached == path.length() {
    @done += 1
    @reached = 0
  }

  length
}

pub fn Machine.lift(edit self) {
  if @knife is :up { return }
  @knife = :up
  @lifts += 1
}
