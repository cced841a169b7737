// When a gust blows, and from where. src/trail.tests has the search for room in a lane, and
// src/scenes.tests the message.
import ../ant { frayed_chew_ticks, steps_per_spot }
import ../helpers/races {
  ant_of, at, bring_to, chase_crumb, direction_to, duel_for, gathered_by, is_clear, run_onto_crumb,
}

// Strip 7, with this racer's ant at `spot`, and only one more crumb from a gust.
fn on_a_streak(racer: Racer, spot: Spot, others: Spot) -> Race {
  Race { ..duel_for(racer, spot, others), gusts: Gusts { streak: Streak { racer, crumbs: 2 } } }
}

// Has these ants gather the next crumbs, and returns the numbers of those that moved as they came
// due. Each of them has to land in front of the other ant.
fn Race.blown_as_gathered_by(edit self, racers: [Racer]) -> List<Int> {
  var blown = List<Int>()
  for racer in racers {
    [_, next, last] = copy @trail.crumbs
    run_onto_crumb(edit self, racer, others: at(69, 1))
    expect @trail.crumbs[1] == last
    if @trail.due() == next { continue }
    expect @trail.due() == at(5, 1) and @recent_gust()?.to == racer.other
    blown.push(@trail.gathered + 1)
  }

  blown
}

// --- When a gust blows ---

test "the rival's third crumb in a row blows the next to the player, who runs onto it" {
  var race = gathered_by([:rival])
  expect race.trail.crumbs == [at(31, 0), at(12, 2), at(29, 4)]
  run_onto_crumb(edit race, :rival)
  expect race.trail.crumbs == [at(12, 2), at(29, 4), at(44, 3)]
  run_onto_crumb(edit race, :rival, others: at(2, 1))
  expect race.ant.spot == at(2, 1) and race.score() == (0, 3)
  expect race.trail.crumbs == [at(10, 1), at(44, 3), at(54, 3)]
  expect race.trail.number_at(at(10, 1)) == 4
  while race.ant.spot.along < 10 { race.tick() }
  expect race.score() == (1, 3) and race.trail.due() == at(44, 3)
}

test "steering onto a third crumb brings the gust at once, even past the start line" {
  var race = gathered_by([:player, :player])
  bring_to(edit race, at(12, 3), at(68, 3))
  expect race.score() == (2, 0)
  race.steer(:left)
  expect race.score() == (3, 0) and race.trail.crumbs == [at(4, 3), at(44, 3), at(54, 3)]
}

test "there's no gust if the other ant is on the next crumb, which is then its first in a row" {
  var race = gathered_by([:player, :player])
  run_onto_crumb(edit race, :player, others: at(29, 4))
  expect race.score() == (3, 1) and race.trail.due() == at(44, 3)
  expect race.blown_as_gathered_by([:rival, :rival]) == [7]
}

test "the count starts again after a gust or the other ant's crumb, and ignores the scores" {
  a = each(Racer.all)
  b = a.other
  cases: List<(List<Racer>, List<Int>)> = [
    ([a, a, b, a, a, a], [7]),
    ([a, a, a, a, a, a, a], [4, 7]),
    ([a, a, a, a, a, b, b, b], [4, 9]),
  ]

  for (racers, blown) in cases {
    var race = Race.new(7, has_rival: true)
    expect race.blown_as_gathered_by(racers) == blown
  }
}

test "the chew that tears the strip can still bring a gust" {
  racer = each(Racer.all)
  var race = on_a_streak(racer, at(15, 4), at(2, 1))
  for lane in 0..4 { race.strip.punch(at(15, lane)) }
  race.chew(racer)
  race.wait(frayed_chew_ticks)
  expect race.ending == :torn(racer) and race.trail.due() == ant_of(race, racer.other).spot.ahead(8)
}

test "a solo race has no gusts" {
  var race = Race.new(7)
  while race.trail.gathered < 3 { chase_crumb(edit race) }
  expect race.trail.crumbs == [at(29, 4), at(44, 3), at(54, 3)]
}

// --- Where its crumb lands ---

test "a blown crumb doesn't come down under the ant that brought the gust" {
  var race = gathered_by([:player, :player])
  run_onto_crumb(edit race, :player, others: at(4, 2))
  expect race.trail.due() == at(13, 2) and race.score() == (3, 0)

  // It goes to whichever ant gets there first.
  race.wait(steps_per_spot)
  expect race.score() == (4, 0)
}

test "a gust counts from where the rival was before its own turn in that tick" {
  var race = gathered_by([:player, :player])
  run_onto_crumb(edit race, :player, others: at(2, 1))
  expect ant_of(race, :rival).spot == at(3, 1) and race.trail.due() == at(10, 1)
}

test "if the chew that gathers a third crumb drops the other ant, the gust counts from there" {
  racer = each(Racer.all)
  var race = on_a_streak(racer, at(15, 4), at(15, 4))
  race.chew(racer)
  race.tick()
  race.chew(racer.other)
  race.wait(44)
  expect ant_of(race, racer.other).spot == at(51, 0) and race.trail.due() == at(59, 0)
}

test "if the other ant's lane is all holes, the crumb stays, and the count starts again" {
  racer = each(Racer.all)
  var race = on_a_streak(racer, at(51, 1), at(5, 2))
  for along in 0..36 { race.strip.punch(at(along, 2)) }
  race.steer(:left, racer)
  expect ant_of(race, racer).crumbs == 1
    and race.trail.due() == at(31, 0)
    and race.gusts.streak is none
  expect race.recent_gust() is none
}

// --- Against a model ---

// A slow model of gusts, as README.md and NOTES.md describe them. It keeps who has gathered each
// crumb since the last gust.
type Referee { gatherers: List<Racer> = [], gusts: List<Racer> = [], detours: Int = 0 }

fn Referee.watch(edit self, before: Race, after: Race, mover: Racer) {
  scorers =
    [mover, mover.other].filter(racer => ant_of(after, racer).crumbs > ant_of(before, racer).crumbs)
  @gatherers.extend(scorers)
  if @gatherers.last_items(3) != [mover, mover, mover] {
    expect after.gusts.latest == before.gusts.latest
    laid = before.trail.crumbs[scorers.size]
    expect after.trail.due() == laid or after.strip.has_hole(laid)
    return
  }

  var landing = ant_of(after, mover.other).spot.ahead(8)
  while not is_clear(after, landing)
      or after.trail.crumbs[1..].has(landing)
      or landing == ant_of(after, mover).spot {
    landing = landing.ahead(1)
    @detours += 1
  }

  expect after.trail.due() == landing and scorers == [mover]
  expect after.trail.crumbs[1] == before.trail.crumbs[2]
    or after.strip.has_hole(before.trail.crumbs[2])
  expect after.recent_gust() is some(gust)
    and gust.to == mover.other
    and gust.crumb == after.trail.number_at(landing)
  @gatherers.clear()
  @gusts.push(mover.other)
}

test "in races where both ants chase crumbs and chew at random, gusts match a simple model" {
  var referee = Referee {}
  for seed in 0..120 {
    var race = Race.new(u64(seed), has_rival: true), rng = random.new(seed)
    referee.gatherers.clear()
    for _ in 0..race_ticks {
      for racer in Racer.all {
        ant = ant_of(race, racer)

        // They take turns at being the keen one, since a close race has few gusts.
        keenness = if Int(racer) == seed % 2 { 0.5 } else { 0.005 }
        if direction_to(ant, race.trail.due().lane) is some(direction)
            and ant.activity is not :chewing
            and rng.chance(keenness) {
          steered = after_steering(race, direction, racer)
          referee.watch(race, steered, racer)
          race = steered
        }

        if rng.chance(0.004) { race.chew(racer) }
        turned = after_turn(race, racer)
        referee.watch(race, turned, racer)
        race = turned
      }
    }
  }

  expect Racer.all.all(racer => referee.gusts.count(to => to == racer) >= 10)
    and referee.detours >= 10
}
