import random
import ./ant
import ./backlog { Backlog }
import ./helpers/players { Player }
import ./helpers/races {
  Odds, ant_of, at, blunder, chase_crumb, chew_nearby, duel, scatter_rival, steer_into,
  tears_if_chewed,
}
import ./helpers/screens { Marks }
import ./rival { Level }

with Backlog = backlog.Frames.new()

// Strip 7, with holes at spot 0 in lanes 0 to 3, and the ant on the last lane.
fn Player.at_the_last_lane() -> Player {
  var player = Player.new(7)
  player.chew_four_lanes()
  expect player.state.race.ant.spot == at(0, 4)
  player
}

fn Player.hint(edit self) -> Text { @screen().lines()[0].pad_end(80)[40..].trim() }

// Returns whether a player who takes these words literally would look for the crumb at `spot`.
fn points_to(words: Str, ant: Spot, spot: Spot) -> Bool {
  (_, some(place)) = words.cut_text(" is ") else panic("a hint says where the crumb is")
  if place.starts_with("below you") { return spot == ant.back() }

  from = if place.contains("below") or place.contains("on the back") { ant.back() } else { ant }
  if place.contains("side") { return spot.along == from.along and spot.lane != from.lane }
  distance = place.cut(' ').0.to_int() else panic("any other hint has a distance")
  distance > 0 and spot.along == from.ahead(distance).along
}

fn needs_warning(race: Race, spot: Spot) -> Bool {
  not race.is_over() and not race.strip.has_hole(spot) and tears_if_chewed(race, spot)
}

// --- The map ---

test "the map shows the ant, where it would come out, and the crumbs" {
  var race = Race.new(1)
  race.steer(:left)
  map = Marks.of(race)
  expect map.at(at(0, 1)) == '@' and map.at(at(36, 3)) == '+'
  expect race.trail.crumbs.map(crumb => map.at(crumb)) == ['1', '2', '3']
}

test "the map shows both mouths of a hole" {
  var race = Race.new(1)
  race.steer(:left)
  race.chew()
  for _ in 0..100 { race.tick() }
  map = Marks.of(race)
  expect map.at(at(0, 1)) == 'o' and map.at(at(36, 3)) == 'o'
  expect map.spots_with('o').size == 2
}

test "the map shows ink on its own face only" {
  race = Race.new(u64(each(0..5)))
  map = Marks.of(race)
  expect track.all_spots.all(spot => (map.at(spot) == '▪') == race.strip.has_ink(spot))
}

test "the rival is R, over everything but @" {
  var covered = Set<Char>()
  for seed in 0..8 {
    var race = Race.new(u64(seed), has_rival: true), rng = random.new(seed)
    while not race.is_over() {
      chew_nearby(edit race, edit rng)
      scatter_rival(edit race, edit rng)
      spot = ant_of(race, :rival).spot
      map = Marks.of(race)
      expect map.at(spot) == if spot == race.ant.spot { '@' } else { 'R' }
      expect map.spots_with('R').size <= 1
      if race.strip.has_hole(spot) { covered.add('o') }
      if race.strip.has_ink(spot) { covered.add('▪') }
      if race.warns_of(spot) { covered.add('!') }
    }
  }

  expect covered.size == 3
}

test "R covers a crumb or the +, but not @, and the hint and the + stay the player's" {
  (rivals, mark, pluses) = each((at(12, 2), 'R', 1), (at(41, 3), 'R', 0), (at(5, 1), '@', 1))
  race = duel(at(5, 1), rivals)
  map = Marks.of(race)
  expect map.at(rivals) == mark and map.spots_with('+').size == pluses
  expect hint(race) == "Crumb 1 is 10 ahead on the back: chew!"
}

// --- The hint ---

test "the hint advises chewing just when the crumb is nearer through the paper" {
  var race = Race.new(1), hints = Set<Text>()
  while race.ant.lap() == 1 {
    distance = (race.trail.due().along - race.ant.spot.along).floor_mod(72)
    expect hint(race).contains("chew") == (distance >= 36)
    hints.add(hint(race))
    race.tick()
  }

  expect hints.has("Crumb 1 is 5 ahead") and hints.has("Crumb 1 is 5 ahead on the back: chew!")
}

test "the hint says when the crumb is beside the ant, on either face" {
  var race = Race.new(1), hints = Map<Int, Text>()
  if race.trail.due().lane == race.ant.spot.lane { race.steer(:left) }
  while race.ant.lap() == 1 {
    hints[(race.trail.due().along - race.ant.spot.along).floor_mod(72)] = hint(race)
    race.tick()
  }

  expect hints[0] == "Crumb 1 is beside you" and hints[1] == "Crumb 1 is 1 ahead"
  expect hints[35] == "Crumb 1 is 35 ahead" and hints[36] == "Crumb 1 is below, to one side: chew!"
  expect hints[37] == "Crumb 1 is 1 ahead on the back: chew!"
}

test "a crumb is only below the ant in the lane that mirrors its own" {
  var race = Race.new(7)
  while race.ant.spot.back().along != race.trail.due().along { race.tick() }
  expect race.ant.spot.back() != race.trail.due() and not hint(race).contains("below you")
  for _ in 0..2 { race.steer(:right) }
  expect race.ant.spot.back() == race.trail.due() and hint(race) == "Crumb 1 is below you: chew!"
}

test "wherever the ant is, the hint is true" {
  var race = Race.new(u64(each(0..5)))
  steer_into(edit race, each(0..track.lane_count))
  while race.ant.lap() <= 2 {
    expect points_to(hint(race), race.ant.spot, race.trail.due())
    race.tick()
  }
}

test "the hint and the map count on as crumbs are gathered" {
  var race = Race.new(1)
  while race.trail.gathered < 8 and not race.is_over() { chase_crumb(edit race) }
  map = Marks.of(race)
  expect hint(race).starts_with("Crumb 9 ")
  expect race.trail.crumbs.map(crumb => map.at(crumb)) == ['9', '0', '1']
}

test "a pause keeps its hint" {
  var player = Player.new(7)
  player.press("p")
  expect player.screen().contains("Paused")
  expect player.hint() == "Crumb 1 is 15 ahead on the back: chew!"
}

test "when time runs out, the top line has no hint" {
  (seed, level, line) = each(
    (7, none, " Time 0:00  Crumbs 0   Lap 8   Holes 0"),
    (811, some(Level.fierce), " Time 0:00  You 6   Rival 26  Holes 21"),
  )

  var player = Player.new(u64(seed), level)
  player.skip_to_finish()
  expect player.screen().contains("Time's up!") and player.screen().lines()[0].trim_end() == line
}

// --- Warnings ---

test "the map marks the spots that would tear the strip, over ink and +, until it's torn" {
  var player = Player.at_the_last_lane()
  expect player.on_map('!') == [at(1, 4), at(35, 0), at(36, 0), at(37, 0), at(71, 4)]
  expect player.state.race.strip.has_ink(at(36, 0))
  expect player.on_map('@') == [at(0, 4)] and player.on_map('+') == []
  player.chew_through()
  expect player.state.race.ending is :torn(_) and player.on_map('!') == []
}

test "as a strip is chewed to pieces, the map has a ! just where it would tear" {
  var warnings = 0
  for seed in 0..8 {
    var race = Race.new(u64(seed)), rng = random.new(seed)
    while not race.is_over() {
      chew_nearby(edit race, edit rng)
      map = Marks.of(race)
      for spot in track.all_spots {
        is_covered = spot == race.ant.spot or race.trail.crumbs.has(spot)
        is_marked = map.at(spot) == '!'
        expect is_marked == (needs_warning(race, spot) and not is_covered)
        if is_marked { warnings += 1 }
      }
    }
  }

  expect warnings >= 100
}

test "the hint warns of a chew that would tear the strip, before it and all through it" {
  var player = Player.at_the_last_lane()
  expect player.hint() == "Chewing here tears the strip!"
  player.press(" ")
  while not player.state.race.is_over() {
    expect player.state.race.ant.activity is :chewing
    expect player.hint() == "Chewing here tears the strip!"
    player.wait(1)
  }

  expect player.state.race.ending is :torn(_) and player.hint() == ""
}

test "whatever the ant is doing, the hint warns just where a chew would tear the strip" {
  var warned_while = Set<ant.Activity>()
  for seed in 0..20 {
    var race = Race.new(u64(seed)), rng = random.new(seed)
    while not race.is_over() {
      blunder(edit race, edit rng, Odds { steer: 0.04, chew: 0.5, heeds_warnings: false })
      is_warning = hint(race) == "Chewing here tears the strip!"
      expect is_warning == needs_warning(race, race.ant.spot)
      if is_warning { warned_while.add(race.ant.activity) }
    }
  }

  expect warned_while == Set.of(ant.Activity.all)
}

test "past the danger, the hint is about the crumb again, and the map keeps its warnings" {
  var player = Player.at_the_last_lane()
  while player.state.race.ant.spot.along < 2 { player.wait(1) }
  expect player.hint() == "Crumb 1 is 13 ahead on the back: chew!"
  expect player.on_map('!') == [at(0, 4), at(1, 4), at(35, 0), at(36, 0), at(37, 0), at(71, 4)]
  expect player.on_map('+') == [at(38, 0)]
}
