// The rules of one race, which moves on a tick at a time and knows nothing about the screen.
import random
import ./ink
import ./strip { Strip }
import ./track { Lane, Spot }
import ./trail { Trail }

pub const ticks_per_second = 30
pub const race_ticks = 120 * ticks_per_second

// A running ant takes one step in each tick.
pub const steps_per_spot = 5
pub const middle_step = steps_per_spot / 2

// Half a lap takes 180 ticks to run. Falling through an old hole costs more than chewing a new one,
// or nobody would chew after the first lap. Frayed paper is quick, to tempt holes into touching.
const chew_ticks = 45
const frayed_chew_ticks = 12
const landing_ticks = 12
const daze_ticks = 90
const ink_ticks = 36

pub const start = Spot { along: 0, lane: track.lane_count / 2 }

pub type Step = Int where 0 <= it < steps_per_spot

pub table Direction | lanes: Int {
  left              | -1
  right             | 1
}

// An ant that isn't running stays where it is along the route, but it can still change lanes.
pub type Activity = running | chewing | landing | stuck | dazed

pub type Ending = out_of_time | torn

pub type Race {
  pub readonly strip: Strip,
  pub readonly trail: Trail,
  pub readonly ant: Spot = start,
  pub readonly step: Step = middle_step,  // how far across its spot the ant is
  pub readonly distance: Size = 0,        // in spots from the start, with shortcuts
  pub readonly activity: Activity = :running,
  pub readonly busy_ticks: Size = 0,  // until an activity other than running is over
  pub readonly ticks_left: Size = race_ticks,
  pub readonly last_drop: Size? = none,  // `ticks_left` when the ant last went through a hole
  pub readonly ending: Ending? = none,
  weak_spots: Set<Spot>,  // kept from one hole to the next, as they're slow to find for each frame
}
  claim @is_over() or @strip.is_weak_just_at(@weak_spots)

  // No crumb is ever over a hole, or on ink.
  claim @trail.is_on_paper(@strip) and @trail.is_off_ink(@strip)

  // The race ends when the strip tears or time runs out, and for no other reason.
  claim (@ending is :torn) == @strip.has_tear()
  claim @is_over() == (@strip.has_tear() or @ticks_left == 0)

  // The ant never stands on the crumb that's due without gathering it, and never chews thin air.
  claim @ant != @trail.due()
  claim if @activity is :chewing { not @strip.has_hole(@ant) }

  // Every stop has an end, which is at most 3 seconds away.
  claim (@activity is :running) == (@busy_ticks == 0) and @busy_ticks <= 90

  // Ink, a fall or a climb leaves the ant in the middle of its spot, and no further on.
  claim if @is_held() { @step == 2 }

  // No move closes a hole, or changes a race that's over. The private `drop_through` is left out,
  // since it finishes the very tick that tears the strip.
  claim every method except [drop_through] {
    (if (old self).is_over() { identical(self, old self) })
      and every spot in (old @strip).openings { @strip.has_hole(spot) }
  }

// The score goes up just when the ant gets to the crumb that's due, and the next in line is then
// due. No crumb jumps the line, and the one that's due only moves if a hole opens under it.
spec fn gathers_in_order(before: Race, after: Race) -> Bool {
  is_gathered = after.ant == before.trail.due()
  next = before.trail.crumbs[if is_gathered { 1 } else { 0 }]
  after.trail.gathered == before.trail.gathered + if is_gathered { 1 } else { 0 }
    and (after.trail.due() == next or after.strip.has_hole(next))
}

// Where an ant ends up if it steps onto `spot`.
spec fn Race.destination(self, spot: Spot) -> Spot {
  if @strip.has_hole(spot) { spot.back() } else { spot }
}

// On the last tick of a chew, a hole opens at the ant's spot and at its back, and the ant goes
// through. On any other tick the holes stay as they are, and only a running ant moves.
spec fn is_one_tick(before: Race, after: Race) -> Bool {
  if before.activity is :chewing and before.busy_ticks <= 1 {
    after.ant == before.ant.back() and every spot: Spot {
      after.strip.has_hole(spot)
        == (before.strip.has_hole(spot) or spot == before.ant or spot == after.ant)
    }
  } else {
    moves = before.activity is :running and before.step == steps_per_spot - 1
    identical(after.strip, before.strip)
      and after.ant == if moves { before.destination(before.ant.ahead(1)) } else { before.ant }
  }
}

// The rules below give their times as numbers of ticks, so that a slip in a constant breaks them.

spec fn Race.is_doing(self, activity: Activity, ticks: Int) -> Bool {
  @activity == activity and @busy_ticks == ticks
}

spec fn Race.is_held(self) -> Bool { @activity is :landing | :stuck | :dazed }

// A hole dazes the ant for 3 seconds, and ink holds it for 1.2 unless it already has longer to
// wait. On clean paper it carries on with `activity`, for the `ticks` that are left of it.
spec fn meets(strip: Strip, spot: Spot, activity: Activity, ticks: Int, after: Race) -> Bool {
  if strip.has_hole(spot) {
    after.is_doing(:dazed, 90)
  } else if strip.has_ink(spot) and ticks < 36 {
    after.is_doing(:stuck, 36)
  } else {
    after.is_doing(activity, ticks)
  }
}

// A running ant takes a step, and any other counts down. One that has chewed through takes 0.4
// seconds to climb out, or 1.2 if it comes up in ink.
spec fn keeps_time(before: Race, after: Race) -> Bool {
  if before.activity is :running {
    if before.step < 4 {
      after.is_doing(:running, 0) and after.step == before.step + 1
    } else {
      meets(before.strip, before.ant.ahead(1), :running, 0, after)
        and (after.is_held() or after.step == 0)
    }
  } else if before.busy_ticks > 1 {
    after.is_doing(before.activity, before.busy_ticks - 1) and after.step == before.step
  } else if before.activity is not :chewing {
    after.is_doing(:running, 0) and after.step == before.step
  } else if before.strip.has_ink(before.ant.back()) {
    after.is_doing(:stuck, 36)
  } else {
    after.is_doing(:landing, 12)
  }
}

// An old hole is a hazard, since falling through it takes longer than the slowest way to chew a new
// one. And even that is a shortcut.
pub proof fn falling_is_slower_than_chewing() {
  claim max(chew_ticks, frayed_chew_ticks) + max(landing_ticks, ink_ticks) < daze_ticks
  claim daze_ticks < track.paper_length * steps_per_spot
}

pub fn Race.new(seed: u64) -> Race {
  claim result.ticks_left == 3600 and result.activity is :running
  claim not result.is_over() and result.strip.openings.is_empty() and result.trail.gathered == 0

  var rng = random.new(seed)
  paper = Strip.new(ink.spill(edit rng))
  Race { trail: Trail.new(rng, paper, start), weak_spots: paper.weak_spots(), strip: paper }
}

pub fn Race.is_over(self) -> Bool { @ending is not none }

pub fn Race.lap(self) -> Int { @distance / track.route_length + 1 }

// The race is on, and a finished chew at this spot would tear the strip.
pub spec fn Race.is_fatal_at(self, spot: Spot) -> Bool {
  not @is_over() and not @strip.has_hole(spot) and @strip.is_weak_at(spot)
}

// The close view, the map and the hint all ask this, so that they can't disagree.
pub fn Race.warns_of(self, spot: Spot) -> Bool {
  claim result == @is_fatal_at(spot)

  not @is_over() and @weak_spots.has(spot)
}

// Returns how long it takes to chew through the spot that the ant is on.
pub fn Race.ticks_to_chew(self) -> Size {
  if @strip.is_frayed(@ant) { frayed_chew_ticks } else { chew_ticks }
}

pub fn Race.tick(edit self) {
  claim if (old self).is_over() {
    identical(self, old self)
  } else {
    @ticks_left == old @ticks_left - 1 and is_one_tick(old self, self)
  }

  claim (old self).is_over() or keeps_time(old self, self)
  claim gathers_in_order(old self, self)

  // No tear comes without warning, and no warning is a false alarm.
  claim if not (old self).is_over() {
    (@ending is :torn) == ((old self).is_doing(:chewing, 1) and (old @strip).is_weak_at(old @ant))
  }

  if @is_over() { return }
  @carry_on()
  @ticks_left -= 1
  if @ticks_left == 0 and @ending is none { @ending = :out_of_time }
}

// Changes lanes, which gives up a chew.
pub fn Race.steer(edit self, direction: Direction) {
  claim identical(@strip, old @strip) and @ticks_left == old @ticks_left
  claim gathers_in_order(old self, self)
  claim if not @is_over() and Lane.of((old @ant).lane + direction.lanes) is some(lane) {
    spot = Spot { ..old @ant, lane }
    @ant == @destination(spot)
      and if (old self).is_held() {
        meets(@strip, spot, old @activity, old @busy_ticks, self)
      } else {
        meets(@strip, spot, :running, 0, self)
      }
  } else {
    identical(self, old self)
  }

  // Steering never gets the ant on any sooner.
  claim if (old self).is_held() { @is_held() and @busy_ticks >= old @busy_ticks }
  claim @is_held() or @step == old @step

  if @is_over() { return }
  lane = Lane.of(@ant.lane + direction.lanes) else return
  if @activity is :chewing { @set_off() }
  @enter(Spot { ..@ant, lane })
}

pub fn Race.chew(edit self) {
  // Only a running ant that has paper under it starts a chew, which takes 1.5 seconds, or 0.4 if
  // the paper is frayed. Nothing else changes.
  claim if not @is_over() and old @activity is :running and not @strip.has_hole(@ant) {
    @is_doing(:chewing, if @strip.is_frayed(@ant) { 12 } else { 45 })
  } else {
    identical(self, old self)
  }

  claim identical(self, Race { ..old self, activity: @activity, busy_ticks: @busy_ticks })

  if @is_over() { return }
  if @activity is not :running or @strip.has_hole(@ant) { return }

  // `step` stays as it is, or giving up the chew could leave the ant further on.
  @busy_ticks = @ticks_to_chew()
  @activity = :chewing
}

fn Race.carry_on(edit self) {
  proved require not @is_over()

  if @activity is :running {
    @run()
  } else if @busy_ticks > 1 {
    @busy_ticks -= 1
  } else if @activity is :chewing {
    @break_through()
  } else {
    @set_off()
  }
}

fn Race.run(edit self) {
  proved require not @is_over() and @activity is :running

  @step = (@step + 1) % steps_per_spot
  if @step == 0 {
    @distance += 1
    @enter(@ant.ahead(1))
  }
}

fn Race.enter(edit self, spot: Spot) {
  proved require not @is_over() and @activity is not :chewing

  @ant = spot
  @trail.gather_at(spot, @strip)
  if @strip.has_hole(spot) {
    @drop_through()
    @stop_for(:dazed, daze_ticks)
  } else if @strip.has_ink(spot) and @busy_ticks < ink_ticks {  // Ink is no cure for a longer daze.
    @stop_for(:stuck, ink_ticks)
  }
}

fn Race.break_through(edit self) {
  proved require not @is_over()

  comes_up_in_ink = @strip.has_ink(@ant.back())
  @strip.punch(@ant)
  @weak_spots = @strip.weak_spots()

  // An ant that chews up under the crumb that's due gets it before it can roll away.
  @trail.gather_at(@ant.back(), @strip)
  @trail.move_off_holes(@strip)
  if @strip.is_torn() { @ending = :torn }
  @activity = if comes_up_in_ink { :stuck } else { :landing }
  @busy_ticks = if comes_up_in_ink { ink_ticks } else { landing_ticks }
  @step = middle_step
  @drop_through()
}

// The ant comes out clinging to the rim, so it only falls again if it enters another hole.
fn Race.drop_through(edit self) {
  proved require @strip.has_hole(@ant)

  @ant = @ant.back()
  @distance += track.paper_length
  @last_drop = @ticks_left
}

fn Race.stop_for(edit self, activity: Activity, ticks: Size) {
  proved require not @is_over() and activity is :stuck | :dazed and 0 < ticks <= daze_ticks

  @activity = activity
  @busy_ticks = ticks
  @step = middle_step
}

fn Race.set_off(edit self) {
  proved require not @is_over()

  @activity = :running
  @busy_ticks = 0
}
