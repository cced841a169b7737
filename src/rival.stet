// The computer player, which chooses the rival's moves. Every level looks for the quickest way to
// the crumb that's due, but the weaker ones are slow to act on it.
import random
import ./ant { Ant, Direction, chew_ticks, daze_ticks, ink_ticks, landing_ticks, steps_per_spot }
import ./race { Race, after_chewing, after_steering, ticks_per_second }
import ./strip { Strip }
import ./track { Lane, Spot, lane_count, paper_length, route_length }

// The rival gets a chance to move once in this many ticks, which is a tenth of a second.
const ticks_per_chance = 3

// Once a crumb has been due for this long, the rival takes every chance until it's gathered.
const overdue_ticks = 30 * ticks_per_second

// `alertness` is the share of its chances that a level usually takes.
pub table Level | alertness: F64 {
  easy          | 0.17
  fair          | 0.27
  fierce        | 0.6
}

// Where a level is optional, none means a solo race.
pub fn name_of(level: Level?) -> Str { level?.name else "none" }

type Move = chew | steer(Direction) | wait

// Of two moves that look as good, it makes the first here, since it may miss its next chance.
const moves: [Move; 4] = [:chew, :steer(:left), :steer(:right), :wait]

// The rival has done nothing, or else just what one key would do. That's only on every third tick,
// and never starts a chew that would tear the strip.
pub spec fn moves_legally(before: Race, after: Race) -> Bool {
  if identical(after, before) { return true }
  before.ticks_left % 3 == 0
    and before.rival is some(ant)
    and (identical(after, after_steering(before, :left, :rival))
      or identical(after, after_steering(before, :right, :rival))
      or (identical(after, after_chewing(before, :rival)) and not before.is_fatal_at(ant.spot)))
}

// The rival is in the middle of a chew that would tear the strip.
pub spec fn is_chewing_on_warning(race: Race) -> Bool {
  race.rival is some(ant) and ant.activity is :chewing and race.is_fatal_at(ant.spot)
}

// Gives the rival its chance to move, if it has one now. It moves by the calls that the keys make.
pub fn play(edit race: Race, level: Level) {
  claim moves_legally(old race, race)
  claim race.ticks_left % 3 != 0 or not is_chewing_on_warning(race)

  if race.is_over() or race.ticks_left % ticks_per_chance != 0 { return }
  ant = race.rival else return
  if not takes_chance(race, ant, level) { return }
  match choose(ant, race.strip, race.weak_spots, race.trail.due()) {
    :chew => race.chew(:rival)
    :steer(direction) => race.steer(direction, :rival)
    :wait => {}
  }
}

// A claim can't edit a race, so this gives it the race after the rival's chance.
pub fn after_playing(take race: Race, level: Level) -> Race {
  play(edit race, level)
  race
}

// At any level, the rival has no lapses while its chew would tear the strip, or a crumb is overdue.
fn takes_chance(race: Race, ant: Ant, level: Level) -> Bool {
  claim if race.trail.ticks_due >= 900 { result }

  if ant.activity is :chewing and race.warns_of(ant.spot) { return true }
  if race.trail.ticks_due >= overdue_ticks { return true }

  // Its lapses follow from the clock alone, so the same keys give the same race.
  var lapses = random.new(race.ticks_left)
  lapses.chance(level.alertness)
}

// This isn't given the race, so that the rival can't know more than a player could. The map shows
// all that it reads. A mark there may cover a blot, but ink never moves, and the map showed all of
// it as the race began.
fn choose(ant: Ant, strip: Strip, warnings: Set<Spot>, crumb: Spot) -> Move {
  claim if result is :chew { not warnings.has(ant.spot) }

  move_while_held(ant, strip, crumb) else planned_move(ant, strip, warnings, crumb)
}

// An ant that's held up has time to cross several lanes, while a plan allows for only one. Returns
// its step toward a crumb that's level with it, if there's no hole or ink between them.
fn move_while_held(ant: Ant, strip: Strip, crumb: Spot) -> Move? {
  if ant.activity is :running | :chewing { return none }
  if crumb.along != ant.spot.along or crumb.lane == ant.spot.lane { return none }
  for lane in min(ant.spot.lane, crumb.lane) + 1..max(ant.spot.lane, crumb.lane) {
    between = Spot { ..crumb, lane }
    if strip.has_hole(between) or strip.has_ink(between) { return none }
  }

  :steer(if crumb.lane < ant.spot.lane { :left } else { :right })
}

// Returns the first move of the quickest way to the crumb.
fn planned_move(ant: Ant, strip: Strip, warnings: Set<Spot>, crumb: Spot) -> Move {
  claim if result is :chew { not warnings.has(ant.spot) }

  // A chew on a warning is given up, by steering to a lane that's there.
  claim if ant.activity is :chewing and warnings.has(ant.spot) {
    result is :steer(direction) and ant.spot.lane + direction.lanes is 0..=4
  }

  var plan = Plan { strip, warnings, crumb }
  plan.work_back_to(ant.spot)
  options = moves.filter_map(move => (move, try plan.ticks_for_ant(ant, move)))
  (options.min_by(option => option.1) else panic("an ant can always steer")).0
}

// Running past the crumb costs about a lap.
const missed_ticks = route_length * steps_per_spot

// How long it takes to reach the crumb, with one move on each spot. It takes no account of frays.
type Plan {
  strip: read Strip,
  warnings: read Set<Spot>,
  crumb: Spot,

  // For an ant that runs on from each spot.
  onward: [[Int; lane_count]; route_length] = [[missed_ticks; lane_count]; route_length],
}

// Works out `onward` for both faces of the paper, from the crumb back to `start`.
fn Plan.work_back_to(edit self, start: Spot) {
  // A crumb that's half a lap or more ahead is on the back of nearer paper, and a chew gets there.
  // So the plan only goes as far as the crumb's piece of paper, whichever face that shows first.
  paper_ahead = start.distance_to(@crumb) % paper_length
  for distance in reverse 0..paper_ahead {
    for lane in 0..lane_count {
      front = Spot { ..start.ahead(distance), lane }
      for spot in [front, front.back()] {
        (next, delay) = @step_onto(spot.ahead(1))
        var best = @ticks_onward(next)
        for move in moves {
          if @ticks_for(next, move) is some(ticks) { best = min(best, ticks) }
        }

        @onward[spot.along][spot.lane] = steps_per_spot + delay + best
      }
    }
  }
}

fn Plan.ticks_for_ant(self, ant: Ant, move: Move) -> Int? {
  match (ant.activity, move) {
    (:chewing, :wait) => try @ticks_for(ant.spot, :chew) - (chew_ticks - ant.busy_ticks)
    (:chewing, :chew) => none
    else => @ticks_for(ant.spot, move)
  }
}

// Returns how long it takes from `spot` with this move first, or none if it's not to be made there.
fn Plan.ticks_for(self, spot: Spot, move: Move) -> Int? {
  match move {
    :chew => {
      if @strip.has_hole(spot) or @warnings.has(spot) { return none }
      climb = if @strip.has_ink(spot.back()) { ink_ticks } else { landing_ticks }
      chew_ticks + climb + @ticks_onward(spot.back())
    }
    :steer(direction) => {
      lane = try Lane.of(spot.lane + direction.lanes)
      (next, delay) = @step_onto(Spot { ..spot, lane })

      // Steering takes no time, but it counts for a tick so that the rival doesn't weave.
      1 + delay + @ticks_onward(next)
    }
    :wait => @ticks_onward(spot)
  }
}

fn Plan.ticks_onward(self, spot: Spot) -> Int {
  if spot == @crumb { 0 } else { @onward[spot.along][spot.lane] }
}

// Returns where an ant that steps onto this spot ends up, and how long it's held there.
fn Plan.step_onto(self, spot: Spot) -> (Spot, Int) {
  if @strip.has_hole(spot) { return (spot.back(), daze_ticks) }
  (spot, if @strip.has_ink(spot) { ink_ticks } else { 0 })
}
