import ./ant { Activity }
import ./app { App, against }
import ./backlog { Backlog }
import ./helpers/players { Player }
import ./helpers/races {
  Odds, ant_of, at, blunder, bring_to, chewing_toward_a_tear, duel, take_tick, tick_without,
  unopposed,
}
import ./race { Racer, after_tick, race_ticks }

with Backlog = backlog.Frames.new()

const riddling = Odds { steer: 0.05, chew: 0.2, heeds_warnings: true }

// Plays on until this many ticks of the race have gone by.
fn Player.wait_until(edit self, ticks: Int) { @wait(ticks - (race_ticks - @state.race.ticks_left)) }

fn lets_chance_go(race: Race, level: Level) -> Bool {
  race.ticks_left % 3 == 0 and not takes_chance(race, ant_of(race, :rival), level)
}

// Plays on until the clock shows `until`, and returns what it showed at each chance that went by.
fn lapses_until(edit race: Race, level: Level, until: Int) -> List<Int> {
  var lapses = List<Int>()
  while race.ticks_left > until {
    race.tick()
    if lets_chance_go(race, level) { lapses.push(race.ticks_left) }
    play(edit race, level)
  }

  lapses
}

// Plays on until the clock shows `until`, and returns what it showed at the last chance to go by.
fn App.last_lapse(edit self, until: Int) -> Int? {
  var last: Int? = none
  while @race.ticks_left > until {
    if lets_chance_go(after_tick(@race), :easy) { last = @race.ticks_left - 1 }
    @tick()
  }

  last
}

// Returns the most ticks for which any one crumb is due, in a race where the player presses no key.
fn longest_wait(seed: Int, level: Level) -> Int {
  var race = Race.new(u64(seed), has_rival: true), waits = Map<Int, Int>()
  while not race.is_over() {
    waits.increment(race.trail.gathered)
    take_tick(edit race, level)
  }

  waits.values().max() else panic("a race has a tick")
}

// Returns a rival that's held up at `spot` in this way, whatever is really there.
fn held_at(spot: Spot, activity: Activity) -> Ant {
  var held = Ant.new(spot.back())
  paper = Strip.new(if activity is :stuck { Set.of([spot]) } else { Set() })
  if activity is :dazed { held.fall(0) } else { held.chew(paper) }
  while held.activity is :chewing { held.tick(paper, 0) }
  expect held.spot == spot and held.activity == activity
  held
}

type Paper = clean | inked | holed

// Returns a strip that has this paper, lane by lane, at one place on the route.
fn strip_with(along: Int, row: [Paper]) -> Strip {
  spots = track.all_spots.filter(spot => spot.along == along)
  var strip = Strip.new(Set.of(spots.filter(spot => row[spot.lane] is :inked)))
  for spot in spots.filter(spot => row[spot.lane] is :holed) { strip.punch(spot) }
  strip
}

// --- The levels ---

// README.md gives the measured figures, so it has to change when they do.
test "over strips 0 to 99, each level gathers as many crumbs as it should, and takes shortcuts" {
  set_time_limit(180s)
  (level, least, most, measured) = each(
    (Level.easy, 900, 1300, (1241, 6, 18)),
    (Level.fair, 1500, 1900, (1678, 8, 25)),
    (Level.fierce, 2200, Int.max_value(), (2493, 17, 33)),
  )

  ants = List.filled_by(100, seed => unopposed(seed, level).last() else panic("a race has a tick"))
  scores = ants.map(ant => Int(ant.crumbs)).sorted()
  expect least <= scores.sum() <= most and (scores.sum(), scores[0], scores[99]) == measured
  expect ants.all(ant => ant.holes > 0)
}

test "on strip 7, the three levels give three different races" {
  [easy, fair, fierce] = Level.all.map(level => unopposed(7, level)) else panic("there are three")
  expect easy != fair and easy != fierce and fair != fierce
}

test "however I choose a level, I get move for move the race that counts toward its figures" {
  set_time_limit(120s)
  level = each(Level.all)

  // This is what --rival gave, which Tab then changes if it has to.
  var player = Player.at_title(7, each(none, some(Level.easy), :fair, :fierce))
  is_rematch = each(false, true)
  if is_rematch {
    player.press("\r")
    player.skip_to_finish()
    player.skip_to_results()
  }

  while not player.screen().contains("Next rival: {level.name} ") { player.press("\t") }
  player.press(if is_rematch { "r" } else { "\r" })
  for other in unopposed(7, level) {
    player.state.tick()
    expect player.state.race.rival == other
  }

  expect player.state.scene is :finish
}

// --- When it moves ---

test "the same strip, level and keys give the same race" (seed: u64, level: Level) {
  races = [0, 1].map(_ => {
    var race = Race.new(seed, has_rival: true), rng = random.new(1), ants = List<Ant?>()
    for _ in 0..300 {
      blunder(edit race, edit rng, riddling)
      play(edit race, level)
      ants.push(race.rival)
    }

    ants
  })

  expect races[0] == races[1]
}

test "on a riddled strip, it leaves a tenth of a second between moves, and never chews on a !" {
  level = each(Level.all)
  var ticks_on_warnings = 0
  for seed in 0..5 {
    var race = Race.new(u64(seed), has_rival: true), rng = random.new(seed), idle_ticks = 0
    while not race.is_over() {
      blunder(edit race, edit rng, riddling)
      before = ant_of(race, :rival)
      play(edit race, level)
      after = ant_of(race, :rival)
      idle_ticks += 1
      if race.warns_of(before.spot) { ticks_on_warnings += 1 }
      if after == before { continue }
      expect idle_ticks >= 3
      expect after.activity is not :chewing or not race.warns_of(after.spot)
      idle_ticks = 0
    }
  }

  expect ticks_on_warnings >= 30
}

test "the rival plays while the race is on, and whatever pauses the player's ant pauses it" {
  var player = Player.new(7, :fierce), unpaused = Player.new(7, :fierce)
  player.wait(10)
  match each("p", "\x1b", "\x1a", "small") {
    "small" => {
      player.session.resize((79, 24))
      expect player.screen().contains("at least 80 by 24")
    }
    key => player.press(key)
  }

  _ = player.session.take_hand_over()  // as main does after Ctrl-Z
  player.wait(30)
  player.session.resize((80, 24))
  player.press("p")
  player.wait(90)
  unpaused.wait(100)
  expect player.state.race.ticks_left == unpaused.state.race.ticks_left
  expect player.state.race.rival == unpaused.state.race.rival
  expect player.state.race.rival?.holes == 1
}

// --- Finding the way ---

test "it gets to a crumb that has holes all round it" {
  crumb = at(10, 0)
  var strip = Strip.new(), ant = Ant.new(Spot { along: each(0, 36), lane: each(0..lane_count) })
  for spot in track.all_spots.filter(spot => spot != crumb and spot.touches(crumb)) {
    strip.punch(spot)
  }

  for ticks in 0..missed_ticks {
    if ticks % ticks_per_chance == 0 {
      match choose(ant, strip, Set(), crumb) {
        :chew => ant.chew(strip)
        :steer(direction) => ant.steer(direction, strip, 0)
        :wait => {}
      }
    }

    if ant.spot == crumb { break }
    ant.tick(strip, 0)
  }

  expect ant.spot == crumb
}

test "on strip 811, fierce steers over to the crumb while it's dazed, and runs on no sooner" {
  var race = Race.new(811, has_rival: true)

  // The clock then shows 1:26, and it has just fallen.
  while race.ticks_left > 2566 { take_tick(edit race, :fierce) }
  expect (race.ant.crumbs, ant_of(race, :rival).crumbs) == (2, 8)
  expect race.trail.number_at(at(71, 2)) == 11

  var lanes = List<Int>()
  for _ in 0..90 {
    ant = ant_of(race, :rival)
    expect ant.activity is :dazed and ant.spot.along == 71
    lanes.push_unique(ant.spot.lane)
    take_tick(edit race, :fierce)
  }

  expect lanes.first_items(3) == [4, 3, 2]
  expect (race.ant.crumbs, ant_of(race, :rival).crumbs) == (2, 9)
}

test "however it's held up, it steers over clean paper to a crumb that's level with it" {
  (activity, along) = (each(Activity.dazed, :stuck, :landing), each(0, 71))
  for layout in 0..3.pow(lane_count) {
    row = List.filled_by(lane_count, lane => Paper.all[layout / 3.pow(lane) % 3])
    strip = strip_with(along, row)
    for lane in 0..lane_count {
      held = held_at(Spot { along, lane }, activity)
      for (move, lanes) in [(Move.steer(:left), -1), (Move.steer(:right), 1)] {
        // It could be at any crumb that's short of the first hole, ink or edge.
        var crumb = lane + lanes
        while row.get(crumb) is some(:clean) {
          expect choose(held, strip, Set(), Spot { along, lane: crumb }) == move
          crumb += lanes
        }
      }
    }
  }
}

test "held up, it doesn't steer into a hole or ink for a crumb that's beyond them" {
  strip = strip_with(71, [:clean, :clean, each(Paper.inked, :holed), :clean, :clean])
  (lane, crumb, toward) = each((3, 0, Move.steer(:left)), (1, 4, Move.steer(:right)))
  held = held_at(Spot { along: 71, lane }, :landing)
  expect choose(held, strip, Set(), Spot { along: 71, lane: crumb }) != toward
}

// --- A warning under its chew ---

test "it gives up a chew that has come to have a !, and otherwise finishes it" {
  var race = duel(at(15, 2), at(15, 4))
  race.chew(:rival)
  ant = ant_of(race, :rival)
  expect choose(ant, race.strip, Set(), race.trail.due()) is :wait
  expect choose(ant, race.strip, Set.of([ant.spot]), race.trail.due()) is :steer(:left)
}

test "the rival steers off a ! within a tenth of a second, though that drops it through a hole" {
  (level, delay) = (each(Level.all), each(0..6))
  var race = Race.new(7, has_rival: true)
  for _ in 0..delay { tick_without(edit race, Racer.all) }
  race = chewing_toward_a_tear(:rival, race)
  for _ in 0..11 { race.tick() }
  var state = against(level, race)
  for _ in 0..3 { state.tick() }
  other = ant_of(state.race, :rival)
  expect (other.spot.along, other.spot.lane) == (36, 1) and other.activity is :dazed
  for _ in 0..60 { state.tick() }
  expect state.scene is :racing
}

test "on strip 408, the rival gives up its chew a tick after my hole puts a ! under it" {
  var player = Player.new(408, each(Level.easy, :fair))
  presses = [
    (1, " "),
    (62, " "),
    (80, "w"),
    (94, " "),
    (157, " "),
    (181, "s "),
    (200, "w"),
    (206, " "),
    (220, "s"),
    (233, " "),
  ]

  for (ticks, keys) in presses {
    player.wait_until(ticks)
    player.press(keys)
  }

  for (ticks, lane, activity, is_warned) in [
    (243, 0, Activity.chewing, false),
    (244, 0, Activity.chewing, false),
    (245, 0, Activity.chewing, true),
    (246, 1, Activity.running, true),
  ] {
    player.wait_until(ticks)
    other = ant_of(player.state.race, :rival)
    expect (other.spot, other.activity) == (track.Spot { along: 2, lane }, activity)
    expect player.state.race.warns_of(at(2, 0)) == is_warned
  }

  player.wait_until(255)
  expect player.state.scene is :racing and not player.state.race.strip.is_torn()
}

// --- A crumb that's overdue ---

test "on strip 796, easy takes every chance from 1:30 until it has crumb 1, and then lapses again" {
  var race = Race.new(796, has_rival: true)
  expect lapses_until(edit race, :easy, 90 * 30 + 1).last() == 90 * 30 + 3
  expect race.trail.gathered == 0 and race.trail.due() == at(11, 0)

  while race.trail.gathered == 0 {
    expect lapses_until(edit race, :easy, race.ticks_left - 1) == [] and race.ticks_left >= 75 * 30
  }

  // Easy takes 17% of its chances, and it gets 200 in 20 seconds.
  expect ant_of(race, :rival).crumbs == 1
  expect 156 <= lapses_until(edit race, :easy, race.ticks_left - 20 * 30).size <= 176
}

test "a pause doesn't count toward a crumb's 30 seconds, and nor does an earlier race" {
  var state = App.new(796, :easy)
  state.play()
  _ = state.last_lapse(91 * 30)
  state.pause()
  for _ in 0..10 * 30 { state.tick() }
  state.play()
  expect state.last_lapse(87 * 30) == 90 * 30 + 3 and state.race.trail.gathered == 0

  while state.scene is not :results { state.tick() }
  state.race_same_strip()
  expect state.last_lapse(87 * 30) == 90 * 30 + 3 and state.race.trail.gathered == 0
}

test "if I gather a crumb after 29.5 seconds, the rival doesn't start to take every chance" {
  var race = Race.new(7, has_rival: true)
  bring_to(edit race, at(48, 1), at(60, 1))
  while race.ticks_left > 91 * 30 { tick_without(edit race, Racer.all) }
  bring_to(edit race, at(48, 1), at(60, 1))
  var state = against(:easy, race)
  state.pause()
  for _ in 0..10 * 30 { state.tick() }
  state.play()
  for _ in 0..15 { state.tick() }
  state.steer(:left)
  expect state.race.ant.crumbs == 1 and state.race.trail.gathered == 1
  expect state.last_lapse(87 * 30) is some(clock) and clock < 88 * 30
}

test "at every level, no crumb stays due for more than 45 seconds" {
  set_time_limit(180s)
  level = each(Level.all)
  for seed in List.filled_by(100, seed => seed) + [282, 452, 790, 796] {
    expect longest_wait(seed, level) <= 45 * 30
  }
}
