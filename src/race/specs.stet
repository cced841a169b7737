// The terms that a race's claims are written in. They say what each move has to do, and are kept
// apart from the code that does it, so that one slip can't change both.
part of race

spec fn is_settled(ant: Ant, trail: Trail, strip: Strip) -> Bool {
  ant.spot != trail.due() and not (ant.activity is :chewing and strip.has_hole(ant.spot))
}

spec fn Race.crumbs_of(self, racer: Racer) -> Int { @ant_of(racer)?.crumbs else 0 }

spec fn Race.is_at(self, racer: Racer, spot: Spot) -> Bool {
  @ant_of(racer) is some(ant) and ant.spot == spot
}

spec fn Race.in_a_row(self, racer: Racer) -> Int {
  if @gusts.streak is some(run) and run.racer == racer { run.crumbs } else { 0 }
}

// The mover scores just when it gets to the crumb that's due, and the next in line is then due. The
// other ant scores just if it's on that one. No crumb jumps the line, and the one that's due only
// moves if a hole opens under it, or a gust blows it as it comes due.
spec fn gathers_in_order(before: Race, after: Race, mover: Racer) -> Bool {
  scored = after.crumbs_of(mover) - before.crumbs_of(mover)
  other_scored = after.crumbs_of(mover.other) - before.crumbs_of(mover.other)
  [first, second, third] = before.trail.crumbs
  if not after.is_at(mover, first) {
    scored == 0 and other_scored == 0 and after.trail.due() == first
  } else if after.strip.has_hole(second) {
    scored == 1 and other_scored is 0 | 1
  } else if after.is_at(mover.other, second) {
    scored == 1
      and other_scored == 1
      and (after.trail.due() == third or after.strip.has_hole(third))
  } else {
    scored == 1
      and other_scored == 0
      and (after.trail.due() == second or brings_gust(before, after, mover))
      and (after.trail.crumbs[1] == third or after.strip.has_hole(third))
  }
}

spec fn scores(before: Race, after: Race, racer: Racer) -> Bool {
  after.crumbs_of(racer) > before.crumbs_of(racer)
}

// The mover has gathered its third crumb in a row, and the other ant hasn't gathered the next, but
// has room for it in its lane.
spec fn brings_gust(before: Race, after: Race, mover: Racer) -> Bool {
  before.in_a_row(mover) == 2
    and scores(before, after, mover)
    and not scores(before, after, mover.other)
    and after.ant_of(mover.other) is some(other)
    and after.trail.has_room_ahead_of(other.spot, before.trail.due(), after.strip)
}

// A streak starts again at three, and when the other ant gathers a crumb.
spec fn follows_streak(before: Race, after: Race, mover: Racer) -> Bool {
  if scores(before, after, mover.other) {
    after.in_a_row(mover.other) == 1
  } else if scores(before, after, mover) {
    after.in_a_row(mover) == (before.in_a_row(mover) + 1) % 3 and after.in_a_row(mover.other) == 0
  } else {
    after.gusts.streak == before.gusts.streak
  }
}

// A gust blows just when the move brings one, whichever ant made it, and is then brand new.
spec fn follows_gusts(before: Race, after: Race, mover: Racer) -> Bool {
  follows_streak(before, after, mover)
    and if brings_gust(before, after, mover) {
      after.ant_of(mover.other) is some(other)
        and after.trail.is_blown_to(other.spot, before.trail.due(), after.strip)
        and after.gusts.latest is some(gust)
        and gust.crumb == before.trail.gathered + 2
        and gust.to == mover.other
        and gust.age == 0
    } else {
      after.gusts.latest == before.gusts.latest
    }
}

// A crumb's time as the due one starts as the crumb before it is gathered. No other move restarts
// it.
spec fn follows_ticks_due(before: Race, after: Race) -> Bool {
  is_new = after.trail.gathered != before.trail.gathered
  after.trail.ticks_due == if is_new { 0 } else { before.trail.ticks_due }
}

// The crumb that's due and the latest gust are a tick older, and nothing else has changed.
spec fn is_a_tick_older(before: Race, after: Race) -> Bool {
  identical(after, Race { ..before, trail: after.trail, gusts: after.gusts })
    and after.gusts.streak == before.gusts.streak
    and after.trail.is_a_tick_older_than(before.trail)
    and if before.gusts.latest is some(was) {
      after.gusts.latest is some(now)
        and (now.crumb, now.to, now.age) == (was.crumb, was.to, was.age + 1)
    } else {
      after.gusts.latest is none
    }
}

// On the last tick of a chew, a hole opens at the ant's spot and at its back. On any other tick the
// holes stay as they are.
spec fn opens_hole_when_due(ant: Ant, before: Strip, after: Strip) -> Bool {
  if ant.is_doing(:chewing, 1) {
    every spot: Spot {
      after.has_hole(spot) == (before.has_hole(spot) or spot == ant.spot or spot == ant.spot.back())
    }
  } else {
    identical(after, before)
  }
}

// This ant is just as it was, apart from its score.
spec fn keeps_ant(before: Race, after: Race, racer: Racer) -> Bool {
  was = before.ant_of(racer) else return after.ant_of(racer) is none
  after.ant_of(racer) is some(now) and now.is_same_but_for_score(was)
}

// This ant's next turn opens a hole under the other, on one face or the other.
spec fn Race.undermines(self, racer: Racer) -> Bool {
  @ant_of(racer) is some(ant)
    and ant.is_doing(:chewing, 1)
    and (@is_at(racer.other, ant.spot) or @is_at(racer.other, ant.spot.back()))
}

spec fn drops_ant(before: Race, after: Race, racer: Racer) -> Bool {
  before.ant_of(racer) is some(was) and after.ant_of(racer) is some(now) and has_fallen(was, now)
}

// One ant's part of a tick. The rules are the same whichever ant that is.
spec fn is_turn(before: Race, after: Race, racer: Racer) -> Bool {
  ant = before.ant_of(racer) else return stands_still(before, after)
  after.ant_of(racer) is some(moved)
    and follows_tick(ant, moved, before.strip)
    and opens_hole_when_due(ant, before.strip, after.strip)
    and (if before.undermines(racer) {
      drops_ant(before, after, racer.other)
    } else {
      keeps_ant(before, after, racer.other)
    })
    and gathers_in_order(before, after, racer)
    and follows_gusts(before, after, racer)
    and follows_ticks_due(before, after)
    // No tear comes without warning, and no warning is a false alarm.
    and (after.ending == :torn(racer))
      == (ant.is_doing(:chewing, 1) and before.is_fatal_at(ant.spot))
    and after.ending != :torn(racer.other)
}

// Nothing has changed but the clock, which may have run out.
spec fn stands_still(before: Race, after: Race) -> Bool {
  identical((after.ant, after.rival), (before.ant, before.rival))
    and identical(after.strip, before.strip)
    and identical(after.trail, before.trail)
    and after.gusts == before.gusts
    and (before.ending is none or after.ending == before.ending)
}

// A claim can't edit a race, so these give it the race after each kind of move.
pub fn after_tick(take race: Race) -> Race {
  race.tick()
  race
}

pub fn after_steering(take race: Race, direction: Direction, racer: Racer = :player) -> Race {
  race.steer(direction, racer)
  race
}

pub fn after_chewing(take race: Race, racer: Racer = :player) -> Race {
  race.chew(racer)
  race
}

fn after_aging(take race: Race) -> Race {
  race.age()
  race
}

fn after_turn(take race: Race, racer: Racer) -> Race {
  race.take_turn(racer)
  race
}
