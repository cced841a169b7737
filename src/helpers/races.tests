// Plays races for the tests, by the moves that a player has.
import random
import ../ant { Ant, Direction, middle_step }
import ../race { Race, Racer }
import ../rival { Level }
import ../track { Spot }

pub fn at(along: Int, lane: Int) -> Spot { Spot { along, lane } }

pub fn ant_of(race: Race, racer: Racer) -> Ant {
  race.ant_of(racer) else panic("the race has a rival")
}

pub fn is_clear(race: Race, spot: Spot) -> Bool {
  not race.strip.has_hole(spot) and not race.strip.has_ink(spot)
}

// Returns which way this ant has to steer for that lane, or none if it's there.
pub fn direction_to(ant: Ant, lane: Int) -> Direction? {
  if lane == ant.spot.lane { none } else if lane < ant.spot.lane { :left } else { :right }
}

// Takes one step toward this lane, unless the ant is in it.
pub fn steer_toward(edit race: Race, lane: Int, racer: Racer = :player) {
  if direction_to(ant_of(race, racer), lane) is some(direction) { race.steer(direction, racer) }
}

pub fn steer_into(edit race: Race, lane: Int, racer: Racer = :player) {
  while ant_of(race, racer).spot.lane != lane { steer_toward(edit race, lane, racer) }
}

// Steers for the crumb that's due, and takes a tick.
pub fn chase_crumb(edit race: Race) {
  steer_toward(edit race, race.trail.due().lane)
  race.tick()
}

pub fn random_direction(edit rng: random.Rng) -> Direction {
  if rng.chance(0.5) { :left } else { :right }
}

pub fn scatter_rival(edit race: Race, edit rng: random.Rng) {
  for _ in 0..3 { race.steer(random_direction(edit rng), :rival) }
}

// How likely a player is to steer and to chew in any one tick, and whether a `!` puts it off.
pub data Odds { steer: F64, chew: F64, heeds_warnings: Bool }

// Takes a tick in which the player may steer or chew. In time, that riddles the strip with holes.
pub fn blunder(edit race: Race, edit rng: random.Rng, odds: Odds) {
  if race.ant.activity is not :chewing and rng.chance(odds.steer) {
    race.steer(random_direction(edit rng))
  }

  is_put_off = odds.heeds_warnings and race.warns_of(race.ant.spot)
  if rng.chance(odds.chew) and not is_put_off { race.chew() }
  race.tick()
}

// Chews one hole near the last, and waits until the ant can run on.
pub fn chew_nearby(edit race: Race, edit rng: random.Rng) {
  race.steer(random_direction(edit rng))
  while not race.is_over() and race.ant.activity is not :chewing {
    race.tick()
    race.chew()
  }

  while not race.is_over() and race.ant.activity is not :running { race.tick() }
}

// Finds out by trying it, so that this shares no test of danger with the drawing.
pub fn tears_if_chewed(race: Race, spot: Spot) -> Bool {
  var paper = copy race.strip
  paper.punch(spot)
  paper.is_torn()
}

// Takes a tick, and then gives the rival its chance, as the app does.
pub fn take_tick(edit race: Race, level: Level) {
  race.tick()
  rival.play(edit race, level)
}

// Returns the rival after each tick of a whole race in which the player presses no key.
pub fn unopposed(seed: Int, level: Level) -> List<Ant> {
  var race = Race.new(u64(seed), has_rival: true), ants = List<Ant>()
  while not race.is_over() {
    take_tick(edit race, level)
    ants.push(ant_of(race, :rival))
  }

  ants
}

// Strip 7 with a rival, played on until both ants are running in the middle of these spots. Neither
// chews a hole or gathers a crumb on the way.
pub fn duel(mine: Spot, rivals: Spot) -> Race {
  var race = Race.new(7, has_rival: true)
  bring_to(edit race, mine, rivals)
  expect (race.ant.spot, ant_of(race, :rival).spot) == (mine, rivals)
  expect Racer.all.all(racer => ant_of(race, racer).activity is :running)
  expect race.trail.gathered == 0 and race.strip.hole_count() == 0
  race
}

// The same, with this racer's ant at `spot` and the other at `others`.
pub fn duel_for(racer: Racer, spot: Spot, others: Spot) -> Race {
  if racer is :player { duel(spot, others) } else { duel(others, spot) }
}

// Plays on until this ant runs onto the crumb that's due, while the other is running at `others`.
pub fn run_onto_crumb(edit race: Race, racer: Racer, others: Spot = Spot { along: 2, lane: 1 }) {
  (from, crumbs) = (race.trail.due().ahead(-1), ant_of(race, racer).crumbs)
  if racer is :player {
    bring_to(edit race, from, others)
  } else {
    // The player's ant moves first, so it'll be a spot further on by then.
    bring_to(edit race, others.ahead(-1), from)
  }

  while ant_of(race, racer).crumbs == crumbs { race.tick() }
}

// Strip 7 with a rival, just as these ants have gathered its first crumbs.
pub fn gathered_by(racers: [Racer]) -> Race {
  var race = Race.new(7, has_rival: true)
  for racer in racers { run_onto_crumb(edit race, racer) }
  race
}

// Plays on until both ants are in the middle of these spots.
pub fn bring_to(edit race: Race, mine: Spot, rivals: Spot) {
  goals = [(Racer.player, mine), (Racer.rival, rivals)]
  while not goals.all(((racer, goal)) => has_reached(ant_of(race, racer), goal.along)) {
    expect not race.is_over()
    waiting = goals.filter(((racer, goal)) => has_reached(ant_of(race, racer), goal.along))
    for racer in Racer.all {
      if is_in_the_way(race, ant_of(race, racer).spot.ahead(1)) { sidestep(edit race, racer) }
    }

    tick_without(edit race, waiting.map(goal => goal.0))
  }

  for (racer, goal) in goals { steer_into(edit race, goal.lane, racer) }
}

// Takes a tick, which these ants sit out by starting a chew and then giving it up.
pub fn tick_without(edit race: Race, waiting: [Racer]) {
  for racer in waiting { race.chew(racer) }
  race.tick()
  for racer in waiting { sidestep(edit race, racer) }
}

fn sidestep(edit race: Race, racer: Racer) {
  spot = ant_of(race, racer).spot
  is_blocked = spot.lane == 4 or is_in_the_way(race, Spot { ..spot, lane: spot.lane + 1 })
  race.steer(if is_blocked { :left } else { :right }, racer)
}

fn has_reached(ant: Ant, along: Int) -> Bool {
  ant.spot.along == along and ant.step == middle_step and ant.activity is :running
}

fn is_in_the_way(race: Race, spot: Spot) -> Bool {
  not is_clear(race, spot) or spot == race.trail.due()
}

// Plays on until the player has chewed holes at spot 0 in lanes 0 to 2. `slow` has then just
// started a chew in lane 4, and the other ant one in lane 3.
pub fn chewing_toward_a_tear(slow: Racer, take race: Race = Race.new(7, has_rival: true)) -> Race {
  for lane in 0..3 {
    bring_to(edit race, at(0, lane), at(0, 4))
    race.chew()
    while race.ant.activity is :chewing { tick_without(edit race, [:rival]) }
  }

  (mine, rivals) = if slow is :player { (4, 3) } else { (3, 4) }
  bring_to(edit race, at(0, mine), at(0, rivals))
  expect not race.warns_of(at(0, 3)) and not race.warns_of(at(0, 4))
  for racer in Racer.all { race.chew(racer) }
  race
}
