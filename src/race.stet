// The rules of one race, which moves on a tick at a time and knows nothing about the screen.
import random
import ./ink
import ./strip { Strip }
import ./track { Lane, Spot }
import ./trail { Trail }

pub const ticks_per_second = 30
pub const race_ticks = 120 * ticks_per_second

// A running ant takes one step in each tick.
pub const steps_per_spot = 5
pub const middle_step = steps_per_spot / 2

// Half a lap takes 180 ticks to run. Falling through an old hole costs more than chewing a new one,
// or nobody would chew after the first lap. Frayed paper is quick, to tempt holes into touching.
const chew_ticks = 45
const frayed_chew_ticks = 12
const landing_ticks = 12
const daze_ticks = 90
const ink_ticks = 36

pub const start = Spot { along: 0, lane: track.lane_count / 2 }

pub type Step = Int where 0 <= it < steps_per_spot

pub table Direction | lanes: Int {
  left              | -1
  right             | 1
}

// An ant that isn't running stays where it is along the route, but it can still change lanes.
pub type Activity = running | chewing | landing | stuck | dazed

pub type Ending = out_of_time | torn

pub type Race {
  pub readonly strip: Strip,
  pub readonly trail: Trail,
  pub readonly ant: Spot = start,
  pub readonly step: Step = middle_step,  // how far across its spot the ant is
  pub readonly distance: Size = 0,        // in spots from the start, with shortcuts
  pub readonly activity: Activity = :running,
  pub readonly busy_ticks: Size = 0,  // until an activity other than running is over
  pub readonly ticks_left: Size = race_ticks,
  pub readonly last_drop: Size? = none,  // `ticks_left` when the ant last went through a hole
  pub readonly ending: Ending? = none,
}

pub fn Race.new(seed: u64) -> Race {
  var rng = random.new(seed)
  paper = Strip.new(ink.spill(edit rng))
  Race { trail: Trail.new(rng, paper, start), strip: paper }
}

pub fn Race.is_over(self) -> Bool { @ending is not none }

pub fn Race.lap(self) -> Int { @distance / track.route_length + 1 }

// Returns how long it takes to chew through the spot that the ant is on.
pub fn Race.ticks_to_chew(self) -> Size {
  if @strip.is_frayed(@ant) { frayed_chew_ticks } else { chew_ticks }
}

pub fn Race.tick(edit self) {
  if @is_over() { return }
  @carry_on()
  @ticks_left -= 1
  if @ticks_left == 0 and not @is_over() { @ending = :out_of_time }
}

// Changes lanes, which gives up a chew.
pub fn Race.steer(edit self, direction: Direction) {
  if @is_over() { return }
  lane = Lane.of(@ant.lane + direction.lanes) else return
  if @activity is :chewing { @set_off() }
  @enter(Spot { ..@ant, lane })
}

pub fn Race.chew(edit self) {
  if @is_over() { return }
  if @activity is :running and not @strip.has_hole(@ant) { @stop_for(:chewing, @ticks_to_chew()) }
}

fn Race.carry_on(edit self) {
  if @activity is :running {
    @run()
  } else if @busy_ticks > 1 {
    @busy_ticks -= 1
  } else if @activity is :chewing {
    @break_through()
  } else {
    @set_off()
  }
}

fn Race.run(edit self) {
  @step = (@step + 1) % steps_per_spot
  if @step == 0 {
    @distance += 1
    @enter(@ant.ahead(1))
  }
}

fn Race.enter(edit self, spot: Spot) {
  @ant = spot
  @trail.gather_at(spot, @strip)
  if @strip.has_hole(spot) {
    @drop_through()
    @stop_for(:dazed, daze_ticks)
  } else if @strip.has_ink(spot) and @busy_ticks < ink_ticks {  // Ink is no cure for a longer daze.
    @stop_for(:stuck, ink_ticks)
  }
}

fn Race.break_through(edit self) {
  comes_up_in_ink = @strip.has_ink(@ant.back())
  @strip.punch(@ant)

  // An ant that chews up under the crumb that's due gets it before it can roll away.
  @trail.gather_at(@ant.back(), @strip)
  @trail.move_off_holes(@strip)
  if @strip.is_torn() { @ending = :torn }
  @drop_through()
  if comes_up_in_ink { @stop_for(:stuck, ink_ticks) } else { @stop_for(:landing, landing_ticks) }
}

// The ant comes out clinging to the rim, so it only falls again if it enters another hole.
fn Race.drop_through(edit self) {
  @ant = @ant.back()
  @distance += track.paper_length
  @last_drop = @ticks_left
}

fn Race.stop_for(edit self, activity: Activity, ticks: Size) {
  @activity = activity
  @busy_ticks = ticks
  @step = middle_step
}

fn Race.set_off(edit self) {
  @activity = :running
  @busy_ticks = 0
}
