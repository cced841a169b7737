// The rules of one race, which moves on a tick at a time and knows nothing about the screen.
import random
import ./ant { Ant, Direction, follows_chewing, follows_steering, follows_tick, has_fallen }
import ./ink
import ./strip { Strip }
import ./track { Spot }
import ./trail { Trail }

part race/gusts, race/moves, race/specs

pub const ticks_per_second = 30
pub const race_ticks = 120 * ticks_per_second

pub const start = Spot { along: 0, lane: track.lane_count / 2 }
const rival_start = Spot { along: 0, lane: track.last_lane }

pub table Racer | other: Racer {
  player        | :rival
  rival         | :player
}

pub type Ending = out_of_time | torn(by: Racer)

// How a race against a rival went for the player.
pub type Verdict = won | lost | drew

pub type Race {
  pub readonly strip: Strip,
  pub readonly trail: Trail,
  pub readonly ant: Ant = Ant.new(start),  // the player's
  pub readonly rival: Ant? = none,
  pub readonly ticks_left: Size = race_ticks,
  pub readonly ending: Ending? = none,
  gusts: Gusts = Gusts {},

  // These are kept from one hole to the next, as they're slow to find for each frame.
  pub readonly weak_spots: Set<Spot>,
}
  claim @is_over() or @strip.is_weak_just_at(@weak_spots)

  // No crumb is ever over a hole, or on ink.
  claim @trail.is_on_paper(@strip) and @trail.is_off_ink(@strip)

  // The race ends when the strip tears or time runs out, and for no other reason.
  claim (@ending is :torn(_)) == @strip.has_tear()
  claim @is_over() == (@strip.has_tear() or @ticks_left == 0)

  // No ant ever stands on the crumb that's due without gathering it, or chews thin air.
  claim is_settled(@ant, @trail, @strip)
  claim if @rival is some(rival) { is_settled(rival, @trail, @strip) }

  // Each crumb that has been gathered counts once, for one ant.
  claim @trail.gathered == @crumbs_of(:player) + @crumbs_of(:rival)

  // A third crumb in a row never waits for its gust, and an ant is only counted crumbs of its own.
  claim if @gusts.streak is some(run) { run.crumbs <= 2 and run.crumbs <= @crumbs_of(run.racer) }

  // A solo race has no gusts, none blows before crumb 4, and no crumb counts toward two.
  claim if @gusts.latest is some(gust) {
    @rival is not none and 4 <= gust.crumb <= @trail.gathered + 1 - (@gusts.streak?.crumbs else 0)
  }

  // No move closes a hole, or changes a race that's over.
  claim every method {
    (if (old self).is_over() { identical(self, old self) })
      and every spot in (old @strip).openings { @strip.has_hole(spot) }
  }

pub fn Race.new(seed: u64, has_rival: Bool = false) -> Race {
  claim result.ticks_left == 3600 and result.ant.activity is :running
  claim not result.is_over() and result.strip.openings.is_empty() and result.trail.gathered == 0
  claim (result.rival is not none) == has_rival
  claim result.gusts.streak is none and result.gusts.latest is none and result.trail.ticks_due == 0

  var rng = random.new(seed)
  paper = Strip.new(ink.spill(edit rng))
  rival = if has_rival { Ant.new(rival_start) } else { none }
  Race { trail: Trail.new(rng, paper, start), rival, weak_spots: paper.weak_spots(), strip: paper }
}

pub fn Race.ant_of(self, racer: Racer) -> Ant? {
  match racer {
    :player => @ant
    :rival => @rival
  }
}

pub fn Race.is_over(self) -> Bool { @ending is not none }

// Returns none for a solo race, or one that's still on.
pub fn Race.verdict(self) -> Verdict? {
  claim (result is not none) == (@is_over() and @rival is not none)

  // The ant that tears the strip loses, whatever the score.
  claim if @rival is not none and @ending is :torn(racer) {
    result == if racer is :player { Verdict.lost } else { Verdict.won }
  }

  // When time runs out, more crumbs wins, and equal scores draw.
  claim if @rival is some(rival) and @ending is :out_of_time {
    (result is :won) == (@ant.crumbs > rival.crumbs)
      and (result is :lost) == (@ant.crumbs < rival.crumbs)
  }

  lead = @ant.crumbs - (try @rival).crumbs
  match try @ending {
    :torn(:player) => :lost
    :torn(:rival) => :won
    :out_of_time => if lead > 0 { :won } else if lead < 0 { :lost } else { :drew }
  }
}

// The race is on, and a finished chew at this spot would tear the strip.
pub spec fn Race.is_fatal_at(self, spot: Spot) -> Bool {
  not @is_over() and not @strip.has_hole(spot) and @strip.is_weak_at(spot)
}

// The close view, the map and the hint all ask this, so that they can't disagree.
pub fn Race.warns_of(self, spot: Spot) -> Bool {
  claim result == @is_fatal_at(spot)

  not @is_over() and @weak_spots.has(spot)
}

pub fn Race.tick(edit self) {
  claim (old self).is_over() or @ticks_left == old @ticks_left - 1

  // A crumb has been due for a tick longer, unless it has only just come due.
  claim (old self).is_over()
    or @trail.ticks_due
      == if @trail.gathered == (old @trail).gathered { (old @trail).ticks_due + 1 } else { 0 }

  // The player's ant takes its turn, and then the rival does, unless it fell or the strip tore.
  claim if not (old self).is_over() {
    aged = after_aging(old self)
    between = after_turn(aged, :player)
    is_a_tick_older(old self, aged)
      and is_turn(aged, between, :player)
      and if between.is_over() or (old self).undermines(:player) {
        stands_still(between, self)
      } else {
        is_turn(between, self, :rival)
      }
  }

  // Whichever ant has a hole open under it ends the tick with all of its daze still to come.
  claim every racer: Racer {
    if not (old self).is_over() and @ant_of(racer) is some(ant) {
      if ant.activity is :dazed
          and not (old @strip).has_hole(ant.spot)
          and @strip.has_hole(ant.spot) {
        ant.busy_ticks == 90
      }
    }
  }

  if @is_over() { return }
  @age()

  // A fall takes the place of the rival's turn, or its daze would be a tick shorter than the
  // player's.
  drops_rival =
    @ant.is_nearly_through() and @rival is some(rival) and rival.is_on_paper_of(@ant.spot)
  @take_turn(:player)
  if not drops_rival { @take_turn(:rival) }
  @ticks_left -= 1
  if @ticks_left == 0 and @ending is none { @ending = :out_of_time }
}

pub fn Race.steer(edit self, direction: Direction, racer: Racer = :player) {
  claim identical(@strip, old @strip) and @ticks_left == old @ticks_left
  claim gathers_in_order(old self, self, racer) and keeps_ant(old self, self, racer.other)
  claim follows_gusts(old self, self, racer) and follows_ticks_due(old self, self)
  claim if not @is_over() and (old self).ant_of(racer) is some(before) {
    @ant_of(racer) is some(after) and follows_steering(before, after, direction, @strip)
  }

  // Steering off the edge changes nothing at all.
  claim if (old self).ant_of(racer) is some(before)
      and before.spot.lane + direction.lanes is -1 | 5 {
    identical(self, old self)
  }

  if @is_over() { return }
  var ant = @ant_of(racer) else return
  ant.steer(direction, @strip, @ticks_left)
  @finish_move(racer, ant)
}

pub fn Race.chew(edit self, racer: Racer = :player) {
  claim identical(self, Race { ..old self, ant: @ant, rival: @rival })
  claim identical(@ant_of(racer.other), (old self).ant_of(racer.other))
  claim if not @is_over() and (old self).ant_of(racer) is some(before) {
    @ant_of(racer) is some(after) and follows_chewing(before, after, @strip)
  }

  if @is_over() { return }
  var ant = @ant_of(racer) else return
  ant.chew(@strip)
  @finish_move(racer, ant)
}

// This comes before the ants' turns, so that what they bring about is still new as the tick ends.
fn Race.age(edit self) {
  claim (old self).is_over() or is_a_tick_older(old self, self)

  if @is_over() { return }
  @trail.tick()
  @gusts.tick()
}

fn Race.take_turn(edit self, racer: Racer) {
  claim (old self).is_over() or is_turn(old self, self, racer)
  claim @ticks_left == old @ticks_left

  if @is_over() { return }
  var ant = @ant_of(racer) else return
  if ant.is_nearly_through() {
    @finish_chew(racer, ant)
  } else {
    ant.tick(@strip, @ticks_left)
    @finish_move(racer, ant)
  }
}
