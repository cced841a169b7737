import ../ant { chew_ticks, steps_per_spot }
import ../helpers/races { ant_of, at, chewing_toward_a_tear, duel, duel_for, gathered_by }

fn standing_at(spot: Spot) -> Race { Race { ..on_clean_paper(), ant: Ant.new(spot) } }

// --- Crumbs ---

test "running over a crumb gathers it only if it's due" {
  crumbs = on_clean_paper().trail.crumbs
  at = each(0..3)
  var race = standing_at(crumbs[at].ahead(-1))
  race.wait(steps_per_spot)
  expect race.trail.gathered == if at == 0 { 1 } else { 0 }
}

test "running over its shadow doesn't gather a crumb, but chewing up under it does" {
  var race = standing_at(on_clean_paper().trail.due().back().ahead(-1))
  race.wait(steps_per_spot)
  expect race.trail.gathered == 0
  race.chew()
  race.wait(chew_ticks)
  expect race.trail.gathered == 1
}

test "a later crumb rolls away from a new hole, whichever face it's on" {
  [first, second, third] = on_clean_paper().trail.crumbs
  var race = standing_at(each(second, second.back()))
  race.chew()
  race.wait(chew_ticks)
  expect race.trail.gathered == 0 and race.strip.has_hole(second)
  expect race.trail.crumbs is [a, b, c] and a == first and c == third and not race.strip.has_hole(b)
}

test "if both ants run onto the crumb in the same tick, it's the player's" {
  var race = duel(at(50, 0), at(50, 0))
  race.wait(3)
  expect race.ant.spot == at(51, 0) and ant_of(race, :rival).spot == at(51, 0)
  expect race.score() == (1, 0) and race.trail.due() == at(31, 0)
}

test "a rival that gets to the crumb one tick sooner has it" {
  var race = duel(at(50, 0), at(50, 0))
  race.take_turn(:rival)
  race.wait(2)
  expect race.ant.spot == at(50, 0) and race.score() == (0, 1)
  race.wait(1)
  expect race.ant.spot == at(51, 0) and race.score() == (0, 1) and race.trail.due() == at(31, 0)
}

test "an ant that's chewing on the next crumb gathers it as it comes due, and chews on" {
  (chewer, steers) = (each(Racer.all), each(false, true))
  var race = duel_for(chewer, at(31, 0), if steers { at(51, 1) } else { at(50, 0) })
  race.chew(chewer)
  race.wait(2)
  expect race.score() == (0, 0)
  if steers { race.steer(:left, chewer.other) } else { race.tick() }
  expect race.score() == (1, 1) and race.trail.due() == at(12, 2)
  expect ant_of(race, chewer).activity is :chewing
  expect ant_of(race, chewer).busy_ticks == if steers { 43 } else { 42 }
}

test "if a hole drops both ants onto the crumb, it goes to the one that chewed" {
  chewer = each(Racer.all)
  var race = duel(at(15, 4), at(15, 4))
  race.chew(chewer)
  race.tick()
  race.chew(chewer.other)
  race.wait(44)
  expect Racer.all.all(racer => ant_of(race, racer).spot == at(51, 0))
  expect ant_of(race, chewer).crumbs == 1 and ant_of(race, chewer.other).crumbs == 0
}

// --- The other ant, and its holes ---

test "the ants pass through each other" {
  var race = duel(at(0, 2), at(0, 4))
  for _ in 0..4 { race.steer(:left, :rival) }
  race.wait(5)
  expect race.ant.spot == at(1, 2) and ant_of(race, :rival).spot == at(1, 0)
}

test "if two chews of one piece of paper would end together, the hole is the player's" {
  var race = duel(at(5, 1), at(41, 3))
  for racer in Racer.all { race.chew(racer) }
  race.wait(45)
  expect race.strip.hole_count() == 1 and (race.ant.holes, ant_of(race, :rival).holes) == (1, 0)
  expect race.ant.spot == at(41, 3) and race.ant.activity is :landing
  expect ant_of(race, :rival).spot == at(5, 1) and ant_of(race, :rival).activity is :dazed
}

test "if the rival's chew ends a tick sooner, the player falls through its hole" {
  var race = duel(at(5, 1), at(41, 3))
  race.chew(:rival)
  race.tick()
  race.chew()
  race.wait(45)
  expect race.strip.hole_count() == 1 and (race.ant.holes, ant_of(race, :rival).holes) == (0, 1)
  expect race.ant.spot == at(41, 3) and race.ant.activity is :dazed
  expect ant_of(race, :rival).spot == at(5, 1) and ant_of(race, :rival).activity is :landing
}

test "a hole that opens under either ant, on either face, dazes it for just 3 seconds" {
  (chewer, spot, chews) = (each(Racer.all), each(at(5, 1), at(41, 3)), each(false, true))
  var race = duel_for(chewer, at(5, 1), spot.ahead(-9))
  race.strip = Strip.new()
  race.chew(chewer)
  race.wait(44)
  if chews { race.chew(chewer.other) }
  expect ant_of(race, chewer.other).spot == spot
  race.tick()
  expect ant_of(race, chewer.other).spot == spot.back()
  for _ in 0..90 {
    expect ant_of(race, chewer.other).activity is :dazed
    race.tick()
  }

  expect ant_of(race, chewer.other).activity is :running and race.strip.hole_count() == 1
}

test "an ant falls through a hole that the other chewed earlier" {
  chewer = each(Racer.all)
  var race = duel_for(chewer, at(5, 1), at(67, 1))
  race.strip = Strip.new()
  race.chew(chewer)
  race.wait(48)
  expect ant_of(race, chewer.other).spot == at(41, 3)
    and ant_of(race, chewer.other).activity is :dazed
}

// --- A chew that the other ant makes fatal ---

test "the other ant's hole can make a chew fatal, and the ant that finishes it loses despite a lead" {
  (slow, verdict) = each((Racer.player, Verdict.lost), (Racer.rival, Verdict.won))
  var race = chewing_toward_a_tear(slow, gathered_by([slow]))
  race.wait(11)
  expect not race.warns_of(at(0, 4))
  race.tick()
  expect race.warns_of(at(0, 4))
  race.wait(32)
  expect race.verdict() is none
  race.tick()
  expect ant_of(race, slow).crumbs == 1 and ant_of(race, slow.other).crumbs == 0
  expect race.ending == :torn(slow) and race.verdict() == verdict
}

test "an ant that steers off that chew falls through the new hole, and the race goes on" {
  slow = each(Racer.all)
  var race = chewing_toward_a_tear(slow, gathered_by([slow]))
  race.wait(12)
  race.steer(:left, slow)
  expect ant_of(race, slow).spot == at(36, 1) and ant_of(race, slow).activity is :dazed
  race.wait(100)
  expect not race.is_over()
}

test "if the player tears the strip, the rival doesn't move in that tick, or ever again" {
  var race = chewing_toward_a_tear(:player, gathered_by([:player]))
  race.wait(44)
  rival = copy race.rival
  race.tick()
  race.steer(:left, :rival)
  race.chew(:rival)
  race.wait(10)
  expect race.ending == :torn(:player) and race.rival == rival
}
