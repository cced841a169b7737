import random
import ./ant
import ./helpers/races {
  Odds, ant_of, at, blunder, chase_crumb, chew_nearby, duel, scatter_rival, steer_into,
  tears_if_chewed,
}
import ./helpers/screens { Marks }

test "the map shows the ant, where it would come out, and the crumbs" {
  var race = Race.new(1)
  race.steer(:left)
  map = Marks.of(race)
  expect map.at(at(0, 1)) == '@' and map.at(at(36, 3)) == '+'
  expect race.trail.crumbs.map(crumb => map.at(crumb)) == ['1', '2', '3']
}

test "the map shows both mouths of a hole" {
  var race = Race.new(1)
  race.steer(:left)
  race.chew()
  for _ in 0..100 { race.tick() }
  map = Marks.of(race)
  expect map.at(at(0, 1)) == 'o' and map.at(at(36, 3)) == 'o'
  expect map.spots_with('o').size == 2
}

test "the hint advises chewing just when the crumb is nearer through the paper" {
  var race = Race.new(1), hints = Set<Text>()
  while race.ant.lap() == 1 {
    distance = (race.trail.due().along - race.ant.spot.along).floor_mod(72)
    expect hint(race).contains("chew") == (distance >= 36)
    hints.add(hint(race))
    race.tick()
  }

  expect hints.has("Crumb 1 is 5 ahead") and hints.has("Crumb 1 is 5 ahead on the back: chew!")
}

test "the map shows ink on its own face only" {
  race = Race.new(u64(each(0..5)))
  map = Marks.of(race)
  expect track.all_spots.all(spot => (map.at(spot) == '▪') == race.strip.has_ink(spot))
}

test "the hint and the map count on as crumbs are gathered" {
  var race = Race.new(1)
  while race.trail.gathered < 8 and not race.is_over() { chase_crumb(edit race) }
  map = Marks.of(race)
  expect hint(race).starts_with("Crumb 9 ")
  expect race.trail.crumbs.map(crumb => map.at(crumb)) == ['9', '0', '1']
}

test "the hint says when the crumb is beside the ant, on either face" {
  var race = Race.new(1), hints = Map<Int, Text>()
  if race.trail.due().lane == race.ant.spot.lane { race.steer(:left) }
  while race.ant.lap() == 1 {
    hints[(race.trail.due().along - race.ant.spot.along).floor_mod(72)] = hint(race)
    race.tick()
  }

  expect hints[0] == "Crumb 1 is beside you" and hints[1] == "Crumb 1 is 1 ahead"
  expect hints[35] == "Crumb 1 is 35 ahead" and hints[36] == "Crumb 1 is below, to one side: chew!"
  expect hints[37] == "Crumb 1 is 1 ahead on the back: chew!"
}

test "a crumb is only below the ant in the lane that mirrors its own" {
  var race = Race.new(7)
  while race.ant.spot.back().along != race.trail.due().along { race.tick() }
  expect race.ant.spot.back() != race.trail.due() and not hint(race).contains("below you")
  for _ in 0..2 { race.steer(:right) }
  expect race.ant.spot.back() == race.trail.due() and hint(race) == "Crumb 1 is below you: chew!"
}

// Returns whether a player who takes these words literally would look for the crumb at `spot`.
fn points_to(words: Str, ant: Spot, spot: Spot) -> Bool {
  (_, some(place)) = words.cut_text(" is ") else panic("a hint says where the crumb is")
  if place.starts_with("below you") { return spot == ant.back() }

  from = if place.contains("below") or place.contains("on the back") { ant.back() } else { ant }
  if place.contains("side") { return spot.along == from.along and spot.lane != from.lane }
  distance = place.cut(' ').0.to_int() else panic("any other hint has a distance")
  distance > 0 and spot.along == from.ahead(distance).along
}

test "wherever the ant is, the hint is true" {
  var race = Race.new(u64(each(0..5)))
  steer_into(edit race, each(0..track.lane_count))
  while race.ant.lap() <= 2 {
    expect points_to(hint(race), race.ant.spot, race.trail.due())
    race.tick()
  }
}

fn needs_warning(race: Race, spot: Spot) -> Bool {
  not race.is_over() and not race.strip.has_hole(spot) and tears_if_chewed(race, spot)
}

test "as a strip is chewed to pieces, the map has a ! just where it would tear" {
  var warnings = 0
  for seed in 0..8 {
    var race = Race.new(u64(seed)), rng = random.new(seed)
    while not race.is_over() {
      chew_nearby(edit race, edit rng)
      map = Marks.of(race)
      for spot in track.all_spots {
        is_covered = spot == race.ant.spot or race.trail.crumbs.has(spot)
        is_marked = map.at(spot) == '!'
        expect is_marked == (needs_warning(race, spot) and not is_covered)
        if is_marked { warnings += 1 }
      }
    }
  }

  expect warnings >= 100
}

test "whatever the ant is doing, the hint warns just where a chew would tear the strip" {
  var warned_while = Set<ant.Activity>()
  for seed in 0..20 {
    var race = Race.new(u64(seed)), rng = random.new(seed)
    while not race.is_over() {
      blunder(edit race, edit rng, Odds { steer: 0.04, chew: 0.5, heeds_warnings: false })
      is_warning = hint(race) == "Chewing here tears the strip!"
      expect is_warning == needs_warning(race, race.ant.spot)
      if is_warning { warned_while.add(race.ant.activity) }
    }
  }

  expect warned_while == Set.of(ant.Activity.all)
}

test "the rival is R, over everything but @" {
  var covered = Set<Char>()
  for seed in 0..8 {
    var race = Race.new(u64(seed), has_rival: true), rng = random.new(seed)
    while not race.is_over() {
      chew_nearby(edit race, edit rng)
      scatter_rival(edit race, edit rng)
      spot = ant_of(race, :rival).spot
      map = Marks.of(race)
      expect map.at(spot) == if spot == race.ant.spot { '@' } else { 'R' }
      expect map.spots_with('R').size <= 1
      if race.strip.has_hole(spot) { covered.add('o') }
      if race.strip.has_ink(spot) { covered.add('▪') }
      if race.warns_of(spot) { covered.add('!') }
    }
  }

  expect covered.size == 3
}

test "R covers a crumb or the +, but not @, and the hint and the + stay the player's" {
  (rivals, mark, pluses) = each((at(12, 2), 'R', 1), (at(41, 3), 'R', 0), (at(5, 1), '@', 1))
  race = duel(at(5, 1), rivals)
  map = Marks.of(race)
  expect map.at(rivals) == mark and map.spots_with('+').size == pluses
  expect hint(race) == "Crumb 1 is 10 ahead on the back: chew!"
}
