// The rules of one race, which moves on a tick at a time and knows nothing about the screen.
import random
import ./ant { Ant, Direction, follows_chewing, follows_steering, follows_tick }
import ./ink
import ./strip { Strip }
import ./track { Spot }
import ./trail { Trail }

pub const ticks_per_second = 30
pub const race_ticks = 120 * ticks_per_second

pub const start = Spot { along: 0, lane: track.lane_count / 2 }

pub type Ending = out_of_time | torn

pub type Race {
  pub readonly strip: Strip,
  pub readonly trail: Trail,
  pub readonly ant: Ant = Ant.new(start),
  pub readonly ticks_left: Size = race_ticks,
  pub readonly ending: Ending? = none,
  weak_spots: Set<Spot>,  // kept from one hole to the next, as they're slow to find for each frame
}
  claim @is_over() or @strip.is_weak_just_at(@weak_spots)

  // No crumb is ever over a hole, or on ink.
  claim @trail.is_on_paper(@strip) and @trail.is_off_ink(@strip)

  // The race ends when the strip tears or time runs out, and for no other reason.
  claim (@ending is :torn) == @strip.has_tear()
  claim @is_over() == (@strip.has_tear() or @ticks_left == 0)

  // The ant never stands on the crumb that's due without gathering it, and never chews thin air.
  claim @ant.spot != @trail.due()
  claim if @ant.activity is :chewing { not @strip.has_hole(@ant.spot) }

  // No move closes a hole, or changes a race that's over.
  claim every method {
    (if (old self).is_over() { identical(self, old self) })
      and every spot in (old @strip).openings { @strip.has_hole(spot) }
  }

// The score goes up just when the ant gets to the crumb that's due, and the next in line is then
// due. No crumb jumps the line, and the one that's due only moves if a hole opens under it.
spec fn gathers_in_order(before: Race, after: Race) -> Bool {
  is_gathered = after.ant.spot == before.trail.due()
  next = before.trail.crumbs[if is_gathered { 1 } else { 0 }]
  after.trail.gathered == before.trail.gathered + if is_gathered { 1 } else { 0 }
    and (after.trail.due() == next or after.strip.has_hole(next))
}

// On the last tick of a chew, a hole opens at the ant's spot and at its back. On any other tick the
// holes stay as they are.
spec fn opens_hole_when_due(ant: Ant, before: Strip, after: Strip) -> Bool {
  if ant.is_doing(:chewing, 1) {
    every spot: Spot {
      after.has_hole(spot) == (before.has_hole(spot) or spot == ant.spot or spot == ant.spot.back())
    }
  } else {
    identical(after, before)
  }
}

pub fn Race.new(seed: u64) -> Race {
  claim result.ticks_left == 3600 and result.ant.activity is :running
  claim not result.is_over() and result.strip.openings.is_empty() and result.trail.gathered == 0

  var rng = random.new(seed)
  paper = Strip.new(ink.spill(edit rng))
  Race { trail: Trail.new(rng, paper, start), weak_spots: paper.weak_spots(), strip: paper }
}

pub fn Race.is_over(self) -> Bool { @ending is not none }

// The race is on, and a finished chew at this spot would tear the strip.
pub spec fn Race.is_fatal_at(self, spot: Spot) -> Bool {
  not @is_over() and not @strip.has_hole(spot) and @strip.is_weak_at(spot)
}

// The close view, the map and the hint all ask this, so that they can't disagree.
pub fn Race.warns_of(self, spot: Spot) -> Bool {
  claim result == @is_fatal_at(spot)

  not @is_over() and @weak_spots.has(spot)
}

pub fn Race.tick(edit self) {
  claim if (old self).is_over() {
    identical(self, old self)
  } else {
    @ticks_left == old @ticks_left - 1
      and follows_tick(old @ant, @ant, old @strip)
      and opens_hole_when_due(old @ant, old @strip, @strip)
  }

  claim gathers_in_order(old self, self)

  // No tear comes without warning, and no warning is a false alarm.
  claim if not (old self).is_over() {
    (@ending is :torn)
      == ((old @ant).is_doing(:chewing, 1) and (old @strip).is_weak_at((old @ant).spot))
  }

  if @is_over() { return }
  @take_turn()
  @ticks_left -= 1
  if @ticks_left == 0 and @ending is none { @ending = :out_of_time }
}

pub fn Race.steer(edit self, direction: Direction) {
  claim identical(@strip, old @strip) and @ticks_left == old @ticks_left
  claim gathers_in_order(old self, self)
  claim @is_over() or follows_steering(old @ant, @ant, direction, @strip)

  if @is_over() { return }
  @ant.steer(direction, @strip, @ticks_left)
  @trail.gather_at(@ant.spot, @strip)
}

pub fn Race.chew(edit self) {
  claim @is_over() or follows_chewing(old @ant, @ant, @strip)
  claim identical(self, Race { ..old self, ant: @ant })

  if not @is_over() { @ant.chew(@strip) }
}

fn Race.take_turn(edit self) {
  proved require not @is_over()

  breaks_through = @ant.is_nearly_through()
  @ant.tick(@strip, @ticks_left)
  if breaks_through {
    @strip.punch(@ant.spot.back())
    @weak_spots = @strip.weak_spots()
    if @strip.is_torn() { @ending = :torn }
  }

  // An ant that chews up under the crumb that's due gets it before it can roll away.
  @trail.gather_at(@ant.spot, @strip)
  if breaks_through { @trail.move_off_holes(@strip) }
}
