// One ant, and the rules by which it runs, steers, chews, falls and waits. Nothing here knows whose
// ant it is, so the rival can't have rules of its own.
//
// Where a move takes `now`, that's the number of ticks that are left in the race.
import ./strip { Strip }
import ./track { Lane, Spot }
import ./trail { Trail }

// A running ant takes one step in each tick.
pub const steps_per_spot = 5
pub const middle_step = steps_per_spot / 2

// Half a lap takes 180 ticks to run. Falling through an old hole costs more than chewing a new one,
// or nobody would chew after the first lap. Frayed paper is quick, to tempt holes into touching.
pub const chew_ticks = 45
pub const frayed_chew_ticks = 12
pub const landing_ticks = 12
pub const daze_ticks = 90
pub const ink_ticks = 36

pub type Step = Int where 0 <= it < steps_per_spot

pub table Direction | lanes: Int {
  left              | -1
  right             | 1
}

// An ant that isn't running stays where it is along the route, but it can still change lanes.
pub type Activity = running | chewing | landing | stuck | dazed

pub type Ant {
  pub readonly spot: Spot,
  pub readonly step: Step = middle_step,  // how far across its spot the ant is
  pub readonly distance: Size = 0,        // in spots from the start, with shortcuts
  pub readonly activity: Activity = :running,
  pub readonly busy_ticks: Size = 0,     // until an activity other than running is over
  pub readonly chew_length: Size = 0,    // in ticks, as the latest chew began
  pub readonly last_drop: Size? = none,  // `now`, when the ant last went through a hole
  pub readonly crumbs: Size = 0,
  pub readonly holes: Size = 0,  // that it has chewed
}
  // Every stop has an end, which is at most 3 seconds away.
  claim (@activity is :running) == (@busy_ticks == 0) and @busy_ticks <= 90

  // Ink, a fall or a climb leaves the ant in the middle of its spot, and no further on.
  claim if @is_held() { @step == 2 }

  claim if @activity is :chewing { @busy_ticks <= @chew_length }

  claim every method except [gather] { @crumbs == old @crumbs }

// The rules below give their times as numbers of ticks, so that a slip in a constant breaks them.

pub spec fn Ant.is_doing(self, activity: Activity, ticks: Int) -> Bool {
  @activity == activity and @busy_ticks == ticks
}

pub spec fn Ant.is_held(self) -> Bool { @activity is :landing | :stuck | :dazed }

pub spec fn Ant.is_same_but_for_score(self, other: Ant) -> Bool {
  identical(self, Ant { ..other, crumbs: @crumbs })
}

// The ant has stepped onto `spot`. A hole drops it through and dazes it for 3 seconds, and ink
// holds it for 1.2 unless it already has longer to wait. On clean paper it carries on with
// `activity`, for the `ticks` that are left of it.
spec fn meets(strip: Strip, spot: Spot, activity: Activity, ticks: Int, after: Ant) -> Bool {
  if strip.has_hole(spot) {
    after.spot == spot.back() and after.is_doing(:dazed, 90)
  } else if strip.has_ink(spot) and ticks < 36 {
    after.spot == spot and after.is_doing(:stuck, 36)
  } else {
    after.spot == spot and after.is_doing(activity, ticks)
  }
}

// A running ant takes a step, and any other counts down. On the last tick of a chew it goes through
// the paper, and takes 0.4 seconds to climb out, or 1.2 if it comes up in ink.
pub spec fn follows_tick(before: Ant, after: Ant, strip: Strip) -> Bool {
  stays = after.spot == before.spot and after.step == before.step
  if before.activity is :running {
    if before.step < 4 {
      after.is_doing(:running, 0) and after.spot == before.spot and after.step == before.step + 1
    } else {
      meets(strip, before.spot.ahead(1), :running, 0, after)
        and (after.is_held() or after.step == 0)
    }
  } else if before.busy_ticks > 1 {
    after.is_doing(before.activity, before.busy_ticks - 1)
      and stays
      and after.chew_length == before.chew_length
  } else if before.activity is not :chewing {
    after.is_doing(:running, 0) and stays
  } else if strip.has_ink(before.spot.back()) {
    after.is_doing(:stuck, 36) and after.spot == before.spot.back()
  } else {
    after.is_doing(:landing, 12) and after.spot == before.spot.back()
  }
}

// The ant steps into the next lane, if there is one. That never gets it on any sooner.
pub spec fn follows_steering(before: Ant, after: Ant, direction: Direction, strip: Strip) -> Bool {
  lane = Lane.of(before.spot.lane + direction.lanes) else return after.is_same_but_for_score(before)
  spot = Spot { ..before.spot, lane }
  if before.is_held() {
    meets(strip, spot, before.activity, before.busy_ticks, after)
      and after.is_held()
      and after.busy_ticks >= before.busy_ticks
  } else {
    meets(strip, spot, :running, 0, after) and (after.is_held() or after.step == before.step)
  }
}

// Only a running ant that has paper under it starts a chew, which takes 1.5 seconds, or 0.4 if the
// paper is frayed. Nothing else changes.
pub spec fn follows_chewing(before: Ant, after: Ant, strip: Strip) -> Bool {
  if before.activity is :running and not strip.has_hole(before.spot) {
    ticks = if strip.is_frayed(before.spot) { 12 } else { 45 }
    identical(after, Ant { ..before, activity: :chewing, busy_ticks: ticks, chew_length: ticks })
  } else {
    identical(after, before)
  }
}

pub spec fn has_fallen(before: Ant, after: Ant) -> Bool {
  after.spot == before.spot.back() and after.is_doing(:dazed, 90)
}

// An old hole is a hazard, since falling through it takes longer than the slowest way to chew a new
// one. And even that is a shortcut.
pub proof fn falling_is_slower_than_chewing() {
  claim max(chew_ticks, frayed_chew_ticks) + max(landing_ticks, ink_ticks) < daze_ticks
  claim daze_ticks < track.paper_length * steps_per_spot
}

pub fn Ant.new(spot: Spot) -> Ant { Ant { spot } }

pub fn Ant.lap(self) -> Int { @distance / track.route_length + 1 }

// Returns whether the ant's next tick takes it through the paper. The race then makes the hole.
pub fn Ant.is_nearly_through(self) -> Bool { @activity is :chewing and @busy_ticks == 1 }

// Returns whether the ant is on this spot's piece of paper, on either face.
pub fn Ant.is_on_paper_of(self, spot: Spot) -> Bool { @spot == spot or @spot == spot.back() }

pub fn Ant.tick(edit self, strip: Strip, now: Size) {
  claim follows_tick(old self, self, strip)

  if @activity is :running {
    @run(strip, now)
  } else if @busy_ticks > 1 {
    @busy_ticks -= 1
  } else if @activity is :chewing {
    @break_through(strip, now)
  } else {
    @set_off()
  }
}

// Changes lanes, which gives up a chew.
pub fn Ant.steer(edit self, direction: Direction, strip: Strip, now: Size) {
  claim follows_steering(old self, self, direction, strip)

  lane = Lane.of(@spot.lane + direction.lanes) else return
  if @activity is :chewing { @set_off() }
  @enter(Spot { ..@spot, lane }, strip, now)
}

pub fn Ant.chew(edit self, strip: Strip) {
  claim follows_chewing(old self, self, strip)

  if @activity is not :running or strip.has_hole(@spot) { return }

  // `step` stays as it is, or giving up the chew could leave the ant further on.
  @chew_length = if strip.is_frayed(@spot) { frayed_chew_ticks } else { chew_ticks }
  @busy_ticks = @chew_length
  @activity = :chewing
}

// Gathers the crumb that's due if the ant is on it, and returns whether it did.
pub fn Ant.gather(edit self, edit trail: Trail, strip: Strip) -> Bool {
  claim @crumbs == old @crumbs + if @spot == (old trail).due() { 1 } else { 0 }
  claim result == (@crumbs > old @crumbs)

  if @spot != trail.due() { return false }
  @crumbs += 1
  trail.gather_at(@spot, strip)
  true
}

// Drops the ant through a hole that it didn't chew, which ends whatever it was doing.
pub fn Ant.fall(edit self, now: Size) {
  claim has_fallen(old self, self)

  @drop_through(now)
  @stop_for(:dazed, daze_ticks)
}

fn Ant.run(edit self, strip: Strip, now: Size) {
  proved require @activity is :running

  @step = (@step + 1) % steps_per_spot
  if @step == 0 {
    @distance += 1
    @enter(@spot.ahead(1), strip, now)
  }
}

fn Ant.enter(edit self, spot: Spot, strip: Strip, now: Size) {
  @spot = spot
  if strip.has_hole(spot) {
    @fall(now)
  } else if strip.has_ink(spot) and @busy_ticks < ink_ticks {  // Ink is no cure for a longer daze.
    @stop_for(:stuck, ink_ticks)
  }
}

fn Ant.break_through(edit self, strip: Strip, now: Size) {
  @holes += 1
  @drop_through(now)
  if strip.has_ink(@spot) {
    @stop_for(:stuck, ink_ticks)
  } else {
    @stop_for(:landing, landing_ticks)
  }
}

// The ant comes out clinging to the rim, so it only falls again if it enters another hole.
fn Ant.drop_through(edit self, now: Size) {
  @spot = @spot.back()
  @distance += track.paper_length
  @last_drop = now
}

fn Ant.stop_for(edit self, activity: Activity, ticks: Size) {
  proved require activity is :landing | :stuck | :dazed and 0 < ticks <= daze_ticks

  @activity = activity
  @busy_ticks = ticks
  @step = middle_step
}

fn Ant.set_off(edit self) {
  @activity = :running
  @busy_ticks = 0
}
