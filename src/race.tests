import ./ant {
  Activity, chew_ticks, daze_ticks, frayed_chew_ticks, ink_ticks, landing_ticks, middle_step,
  steps_per_spot,
}
import ./helpers/races {
  ant_of, at, bring_to, chewing_toward_a_tear, direction_to, duel, duel_for, gathered_by,
  run_onto_crumb, steer_toward,
}
import ./track { Lane }

fn Race.wait(edit self, ticks: Int) {
  for _ in 0..ticks { @tick() }
}

fn with_ink(inked: [Spot]) -> Race { Race { ..Race.new(0), strip: Strip.new(Set.of(inked)) } }

fn on_clean_paper() -> Race { with_ink([]) }

test "a lap covers both faces of the paper" {
  var race = on_clean_paper()
  race.wait(36 * steps_per_spot)
  expect race.ant.spot == at(36, 2) and race.ant.lap() == 1
  race.wait(36 * steps_per_spot)
  expect race.ant.spot == start and race.ant.lap() == 2
}

test "the ant can't steer off the paper" {
  var race = on_clean_paper()
  for _ in 0..9 { race.steer(:left) }
  expect race.ant.spot.lane == 0
  for _ in 0..9 { race.steer(:right) }
  expect race.ant.spot.lane == 4
}

test "chewing takes time, and then drops the ant half a lap away in the mirrored lane" {
  var race = on_clean_paper()
  race.steer(:left)
  race.chew()
  race.wait(chew_ticks - 1)
  expect race.ant.spot == at(0, 1) and race.strip.hole_count() == 0
  race.wait(1)
  expect race.ant.spot == at(36, 3) and race.strip.hole_count() == 1
  race.wait(landing_ticks + steps_per_spot)
  expect race.ant.spot == at(37, 3)
}

test "a held space bar neither restarts a chew nor chews the new hole" {
  var race = on_clean_paper()
  for _ in 0..chew_ticks + landing_ticks + 2 {
    race.chew()
    race.tick()
  }

  expect race.strip.hole_count() == 1 and race.ant.activity is :running
}

test "steering gives up a chew, and leaves no hole" {
  var race = on_clean_paper()
  race.chew()
  race.wait(chew_ticks - 1)
  race.steer(:right)
  race.wait(chew_ticks)
  expect race.strip.hole_count() == 0 and race.ant.spot == at(9, 3)
}

test "starting a chew and giving it up neither gains ground nor loses it" {
  step = each(0..steps_per_spot)
  var race = on_clean_paper()
  for _ in 0..30 {
    if race.ant.step == step {
      race.chew()
      race.steer(if race.ant.spot.lane == 2 { :left } else { :right })
    }

    race.tick()
  }

  expect race.ant.spot.along == 6 and race.ant.step == middle_step
}

test "frayed paper is quicker to chew" {
  var race = on_clean_paper()
  race.strip.punch(at(1, 1))
  race.chew()
  race.wait(frayed_chew_ticks)
  expect race.strip.hole_count() == 2
}

test "a hole is still there half a lap later, and the ant falls through it" {
  var race = on_clean_paper()
  race.chew()
  race.wait(chew_ticks + landing_ticks + 36 * steps_per_spot)
  expect race.ant.spot == at(36, 2) and race.ant.activity is :dazed and race.ant.lap() == 2
  expect race.strip.hole_count() == 1
}

fn held_up(activity: Activity) -> Race {
  var race = with_ink([at(0, 3)])
  race.strip.punch(at(0, 1))
  match activity {
    :stuck => race.steer(:right)
    :dazed => race.steer(:left)
    else => {
      race.chew()
      race.wait(race.ant.busy_ticks)
    }
  }

  race
}

test "an ant that's held up can't chew, even on paper, and runs on just when its time is up" {
  (activity, ticks) = each((Activity.stuck, 36), (Activity.dazed, 90), (Activity.landing, 12))
  var race = held_up(activity)
  race.steer(if activity is :landing { :left } else { :right })
  expect race.is_clear(race.ant.spot)
  for _ in 0..ticks {
    race.chew()
    expect race.ant.activity == activity
    race.tick()
  }

  expect race.ant.activity is :running
}

test "steering into a hole is a fall too, and a daze can't be steered off" {
  var race = on_clean_paper()
  race.strip.punch(at(0, 1))
  race.steer(:left)
  expect race.ant.spot == at(36, 3)
  race.steer(:right)
  race.wait(daze_ticks - 1)
  expect race.ant.spot == at(36, 4) and race.ant.activity is :dazed
}

// A Race has no `==`, because its random generator has none.
fn Race.summary(self) -> Text {
  "{@strip.openings.keys()} {@trail.crumbs} {@trail.gathered} {@ant.spot} {@ant.step} {@ant.distance} "
    + "{@ant.activity} {@ant.busy_ticks} {@ticks_left} {@ending is :torn(_)}"
}

fn nearly_torn() -> Race {
  var race = on_clean_paper()
  for lane in [0, 1, 3, 4] { race.strip.punch(at(0, lane)) }
  race
}

test "the hole that completes a path tears the strip, and the race stops there" {
  var race = nearly_torn()
  race.chew()
  race.wait(frayed_chew_ticks - 1)
  expect not race.is_over()
  race.wait(1)
  expect race.ending == :torn(:player)

  ended = copy race
  race.steer(:left)
  race.chew()
  race.wait(100)
  expect race.summary() == ended.summary()
}

test "ink holds the ant up once, and then lets it run on" {
  var race = with_ink([start.ahead(1)])
  race.wait(3 + ink_ticks - 1)
  expect race.ant.spot == start.ahead(1) and race.ant.activity is :stuck
  race.wait(1 + 3)
  expect race.ant.spot == start.ahead(2) and race.ant.activity is :running
}

test "ink on the back only catches an ant that chews up into it" {
  var race = with_ink([start.ahead(1).back()])
  race.wait(3)
  expect race.ant.activity is :running
  race.chew()
  race.wait(chew_ticks)
  expect race.ant.activity is :stuck and not race.strip.has_ink(race.ant.spot)
}

test "stepping into ink doesn't shorten a daze" {
  var race = with_ink([at(36, 4)])
  race.strip.punch(at(0, 1))
  race.steer(:left)
  race.steer(:right)
  expect race.ant.busy_ticks == daze_ticks
}

fn standing_at(spot: Spot) -> Race { Race { ..on_clean_paper(), ant: Ant.new(spot) } }

test "running over a crumb gathers it only if it's due" {
  crumbs = on_clean_paper().trail.crumbs
  at = each(0..3)
  var race = standing_at(crumbs[at].ahead(-1))
  race.wait(steps_per_spot)
  expect race.trail.gathered == if at == 0 { 1 } else { 0 }
}

test "running over its shadow doesn't gather a crumb, but chewing up under it does" {
  var race = standing_at(on_clean_paper().trail.due().back().ahead(-1))
  race.wait(steps_per_spot)
  expect race.trail.gathered == 0
  race.chew()
  race.wait(chew_ticks)
  expect race.trail.gathered == 1
}

test "a later crumb rolls away from a new hole, whichever face it's on" {
  [first, second, third] = on_clean_paper().trail.crumbs
  var race = standing_at(each(second, second.back()))
  race.chew()
  race.wait(chew_ticks)
  expect race.trail.gathered == 0 and race.strip.has_hole(second)
  expect race.trail.crumbs is [a, b, c] and a == first and c == third and not race.strip.has_hole(b)
}

test "time runs out after two minutes, even in the middle of a chew" {
  var race = on_clean_paper()
  race.wait(120 * 30 - 1)
  expect not race.is_over()
  race.chew()
  race.wait(100)
  expect race.ending == :out_of_time and race.strip.hole_count() == 0
}

test "a strip that tears on the last tick counts as torn" {
  var race = Race { ..nearly_torn(), ticks_left: frayed_chew_ticks }
  race.chew()
  race.wait(frayed_chew_ticks)
  expect race.ending == :torn(:player) and race.ticks_left == 0
}

test "random keys never break a rule, from the start of a race to its end" {
  seed = each(0..30)
  var race = Race.new(u64(seed)), rng = random.new(seed)
  while not race.is_over() {
    before = copy race
    match rng.below(20) {
      0 => race.steer(:left)
      1 => race.steer(:right)
      2 | 3 => race.chew()
      else => if race.ant.activity is :chewing {
        race.wait(race.ant.busy_ticks)
      } else {
        race.tick()
      }
    }

    expect race.strip.openings.has_all(before.strip.openings)
    expect race.strip.hole_count() == before.strip.hole_count() or before.ant.activity is :chewing
    expect race.trail.crumbs.all(crumb => not race.strip.has_hole(crumb))
    expect (race.trail.gathered > before.trail.gathered) == (race.ant.spot == before.trail.due())
    expect race.ant.crumbs == race.trail.gathered and race.ant.holes == race.strip.hole_count()
    expect race.ant.distance % track.route_length == race.ant.spot.along
  }

  expect race.ending == if race.strip.is_torn() { :torn(:player) } else { :out_of_time }
}

// A simple player, to check that the game rewards what it's meant to.
data Habits { chews: Bool, heeds_warnings: Bool = true }

fn Race.is_clear(self, spot: Spot) -> Bool {
  not @strip.has_hole(spot) and not @strip.has_ink(spot)
}

// Returns the lane to be in now. It dodges what's just ahead, and prefers the lane of the crumb.
fn Race.best_lane(self) -> Int {
  crumb = @trail.due()
  reachable = [0, -1, 1]
    .filter_map(lanes => Lane.of(@ant.spot.lane + lanes))
    .map(lane => Spot { ..@ant.spot, lane })
    .filter(spot => spot == @ant.spot or @is_clear(spot))
  best = reachable.min_by(spot => {
    is_due = @ant.spot.distance_to(crumb) == 0 and spot == crumb
    (not is_due, not @is_clear(spot.ahead(1)), (spot.lane - crumb.lane).abs())
  })

  (best else panic("the ant's own lane is reachable")).lane
}

fn Race.wants_to_chew(self, habits: Habits) -> Bool {
  distance = @ant.spot.distance_to(@trail.due())
  habits.chews
    and distance >= track.paper_length
    and (@strip.is_frayed(@ant.spot) or distance <= track.paper_length + 4)
    and not @strip.has_ink(@ant.spot.back())
    and not (habits.heeds_warnings and @strip.would_tear_at(@ant.spot))
}

fn played(seed: Int, habits: Habits) -> Race {
  var race = Race.new(u64(seed))
  while not race.is_over() {
    // It presses a key at most ten times a second.
    if race.ant.activity is not :chewing and race.ticks_left % 3 == 0 {
      if race.ant.activity is :running
          and race.wants_to_chew(habits)
          and not race.strip.has_hole(race.ant.spot) {
        race.chew()
      } else {
        steer_toward(edit race, race.best_lane())
      }
    }

    race.tick()
  }

  race
}

fn total_crumbs(races: [Race]) -> Int { races.sum(race => race.trail.gathered) }

test "chewing pays, and careless chewing tears the strip" {
  runner = List.filled_by(20, seed => played(seed, Habits { chews: false }))
  careful = List.filled_by(20, seed => played(seed, Habits { chews: true }))
  careless = List.filled_by(20, seed => played(seed, Habits { chews: true, heeds_warnings: false }))
  expect 4 * total_crumbs(careful) > 5 * total_crumbs(runner)
  expect careful.all(race => race.ending is :out_of_time)
  expect careless.count(race => race.ending is :torn(_)) >= 3
}

fn Race.score(self) -> (Int, Int) { (@ant.crumbs, ant_of(self, :rival).crumbs) }

test "the rival starts at spot 0, lane 4, on the strip that a solo race has" {
  race = Race.new(7, has_rival: true)
  expect race.ant.spot == at(0, 2)
    and ant_of(race, :rival).spot == at(0, 4)
    and race.score() == (0, 0)
  expect race.trail.crumbs == [at(51, 0), at(31, 0), at(12, 2)]
  expect Race.new(7).rival is none and Race.new(7).trail.crumbs == race.trail.crumbs
}

test "the ants pass through each other" {
  var race = duel(at(0, 2), at(0, 4))
  for _ in 0..4 { race.steer(:left, :rival) }
  race.wait(5)
  expect race.ant.spot == at(1, 2) and ant_of(race, :rival).spot == at(1, 0)
}

test "if both ants run onto the crumb in the same tick, it's the player's" {
  var race = duel(at(50, 0), at(50, 0))
  race.wait(3)
  expect race.ant.spot == at(51, 0) and ant_of(race, :rival).spot == at(51, 0)
  expect race.score() == (1, 0) and race.trail.due() == at(31, 0)
}

test "a rival that gets to the crumb one tick sooner has it" {
  var race = duel(at(50, 0), at(50, 0))
  race.take_turn(:rival)
  race.wait(2)
  expect race.ant.spot == at(50, 0) and race.score() == (0, 1)
  race.wait(1)
  expect race.ant.spot == at(51, 0) and race.score() == (0, 1) and race.trail.due() == at(31, 0)
}

test "an ant that's chewing on the next crumb gathers it as it comes due, and chews on" {
  (chewer, steers) = (each(Racer.all), each(false, true))
  var race = duel_for(chewer, at(31, 0), if steers { at(51, 1) } else { at(50, 0) })
  race.chew(chewer)
  race.wait(2)
  expect race.score() == (0, 0)
  if steers { race.steer(:left, chewer.other) } else { race.tick() }
  expect race.score() == (1, 1) and race.trail.due() == at(12, 2)
  expect ant_of(race, chewer).activity is :chewing
  expect ant_of(race, chewer).busy_ticks == if steers { 43 } else { 42 }
}

test "in a solo race, a move for the rival does nothing" {
  var race = Race.new(7)
  race.steer(:left, :rival)
  race.chew(:rival)
  expect race.rival is none and race.summary() == Race.new(7).summary()
}

test "if two chews of one piece of paper would end together, the hole is the player's" {
  var race = duel(at(5, 1), at(41, 3))
  for racer in Racer.all { race.chew(racer) }
  race.wait(45)
  expect race.strip.hole_count() == 1 and (race.ant.holes, ant_of(race, :rival).holes) == (1, 0)
  expect race.ant.spot == at(41, 3) and race.ant.activity is :landing
  expect ant_of(race, :rival).spot == at(5, 1) and ant_of(race, :rival).activity is :dazed
}

test "if the rival's chew ends a tick sooner, the player falls through its hole" {
  var race = duel(at(5, 1), at(41, 3))
  race.chew(:rival)
  race.tick()
  race.chew()
  race.wait(45)
  expect race.strip.hole_count() == 1 and (race.ant.holes, ant_of(race, :rival).holes) == (0, 1)
  expect race.ant.spot == at(41, 3) and race.ant.activity is :dazed
  expect ant_of(race, :rival).spot == at(5, 1) and ant_of(race, :rival).activity is :landing
}

test "a hole that opens under either ant, on either face, dazes it for just 3 seconds" {
  (chewer, spot, chews) = (each(Racer.all), each(at(5, 1), at(41, 3)), each(false, true))
  var race = duel_for(chewer, at(5, 1), spot.ahead(-9))
  race.strip = Strip.new()
  race.chew(chewer)
  race.wait(44)
  if chews { race.chew(chewer.other) }
  expect ant_of(race, chewer.other).spot == spot
  race.tick()
  expect ant_of(race, chewer.other).spot == spot.back()
  for _ in 0..90 {
    expect ant_of(race, chewer.other).activity is :dazed
    race.tick()
  }

  expect ant_of(race, chewer.other).activity is :running and race.strip.hole_count() == 1
}

test "an ant falls through a hole that the other chewed earlier" {
  chewer = each(Racer.all)
  var race = duel_for(chewer, at(5, 1), at(67, 1))
  race.strip = Strip.new()
  race.chew(chewer)
  race.wait(48)
  expect ant_of(race, chewer.other).spot == at(41, 3)
    and ant_of(race, chewer.other).activity is :dazed
}

test "if a hole drops both ants onto the crumb, it goes to the one that chewed" {
  chewer = each(Racer.all)
  var race = duel(at(15, 4), at(15, 4))
  race.chew(chewer)
  race.tick()
  race.chew(chewer.other)
  race.wait(44)
  expect Racer.all.all(racer => ant_of(race, racer).spot == at(51, 0))
  expect ant_of(race, chewer).crumbs == 1 and ant_of(race, chewer.other).crumbs == 0
}

test "the other ant's hole can make a chew fatal, and the ant that finishes it loses despite a lead" {
  (slow, verdict) = each((Racer.player, Verdict.lost), (Racer.rival, Verdict.won))
  var race = chewing_toward_a_tear(slow, gathered_by([slow]))
  race.wait(11)
  expect not race.warns_of(at(0, 4))
  race.tick()
  expect race.warns_of(at(0, 4))
  race.wait(32)
  expect race.verdict() is none
  race.tick()
  expect ant_of(race, slow).crumbs == 1 and ant_of(race, slow.other).crumbs == 0
  expect race.ending == :torn(slow) and race.verdict() == verdict
}

test "an ant that steers off that chew falls through the new hole, and the race goes on" {
  slow = each(Racer.all)
  var race = chewing_toward_a_tear(slow, gathered_by([slow]))
  race.wait(12)
  race.steer(:left, slow)
  expect ant_of(race, slow).spot == at(36, 1) and ant_of(race, slow).activity is :dazed
  race.wait(100)
  expect not race.is_over()
}

test "if the player tears the strip, the rival doesn't move in that tick, or ever again" {
  var race = chewing_toward_a_tear(:player, gathered_by([:player]))
  race.wait(44)
  rival = copy race.rival
  race.tick()
  race.steer(:left, :rival)
  race.chew(:rival)
  race.wait(10)
  expect race.ending == :torn(:player) and race.rival == rival
}

test "when time runs out, more crumbs wins, and equal scores draw" {
  (mine, rivals, verdict) = each((0, 4, Verdict.won), (4, 0, Verdict.lost), (4, 4, Verdict.drew))
  var race = Race { ..duel(at(50, mine), at(50, rivals)), ticks_left: 3 }
  race.wait(2)
  expect race.verdict() is none
  race.tick()
  expect race.verdict() == verdict
}

test "a solo race has no verdict" {
  var race = Race.new(7)
  race.wait(race_ticks)
  expect race.is_over() and race.verdict() is none
}

test "two ants that move at random, and keep meeting, never break a rule" {
  var falls = 0
  for seed in 0..30 {
    var race = Race { ..Race.new(u64(seed)), rival: Ant.new(start) }, rng = random.new(seed)
    while not race.is_over() {
      before = copy race

      // They start together and mostly make the same move, or they'd seldom be on the same paper.
      move = rng.below(60)
      for racer in Racer.all.filter(_ => rng.chance(0.9)) {
        match move {
          0 => race.steer(:left, racer)
          1 => race.steer(:right, racer)
          2 | 3 => race.chew(racer)
          else => {}
        }
      }

      race.tick()
      ants = Racer.all.map(racer => ant_of(race, racer))
      expect race.strip.openings.has_all(before.strip.openings)
      expect ants.sum(ant => ant.holes) == race.strip.hole_count()
      expect ants.sum(ant => ant.crumbs) == race.trail.gathered
      expect race.trail.crumbs.all(crumb => not race.strip.has_hole(crumb))
      expect ants.all(ant => ant.spot != race.trail.due())
      expect ants.all(ant => ant.activity is not :chewing or not race.strip.has_hole(ant.spot))
      falls += ants.count(ant => {
        ant.activity is :dazed
          and race.strip.has_hole(ant.spot)
          and not before.strip.has_hole(ant.spot)
      })
    }

    expect (race.ending is :torn(_)) == race.strip.is_torn()
  }

  expect falls >= 10
}

test "the rival's third crumb in a row blows the next to the player, who runs onto it" {
  var race = gathered_by([:rival])
  expect race.trail.crumbs == [at(31, 0), at(12, 2), at(29, 4)]
  run_onto_crumb(edit race, :rival)
  expect race.trail.crumbs == [at(12, 2), at(29, 4), at(44, 3)]
  run_onto_crumb(edit race, :rival, others: at(2, 1))
  expect race.ant.spot == at(2, 1) and race.score() == (0, 3)
  expect race.trail.crumbs == [at(10, 1), at(44, 3), at(54, 3)]
  expect race.trail.number_at(at(10, 1)) == 4
  while race.ant.spot.along < 10 { race.tick() }
  expect race.score() == (1, 3) and race.trail.due() == at(44, 3)
}

test "steering onto a third crumb brings the gust at once, even past the start line" {
  var race = gathered_by([:player, :player])
  bring_to(edit race, at(12, 3), at(68, 3))
  expect race.score() == (2, 0)
  race.steer(:left)
  expect race.score() == (3, 0) and race.trail.crumbs == [at(4, 3), at(44, 3), at(54, 3)]
}

test "a blown crumb doesn't come down under the ant that brought the gust" {
  var race = gathered_by([:player, :player])
  run_onto_crumb(edit race, :player, others: at(4, 2))
  expect race.trail.due() == at(13, 2) and race.score() == (3, 0)

  // It goes to whichever ant gets there first.
  race.wait(steps_per_spot)
  expect race.score() == (4, 0)
}

test "a gust counts from where the rival was before its own turn in that tick" {
  var race = gathered_by([:player, :player])
  run_onto_crumb(edit race, :player, others: at(2, 1))
  expect ant_of(race, :rival).spot == at(3, 1) and race.trail.due() == at(10, 1)
}

test "there's no gust if the other ant is on the next crumb, which is then its first in a row" {
  var race = gathered_by([:player, :player])
  run_onto_crumb(edit race, :player, others: at(29, 4))
  expect race.score() == (3, 1) and race.trail.due() == at(44, 3)
  expect race.blown_as_gathered_by([:rival, :rival]) == [7]
}

// Has these ants gather the next crumbs, and returns the numbers of those that moved as they came
// due. Each of them has to land in front of the other ant.
fn Race.blown_as_gathered_by(edit self, racers: [Racer]) -> List<Int> {
  var blown = List<Int>()
  for racer in racers {
    [_, next, last] = copy @trail.crumbs
    run_onto_crumb(edit self, racer, others: at(69, 1))
    expect @trail.crumbs[1] == last
    if @trail.due() == next { continue }
    expect @trail.due() == at(5, 1) and @recent_gust()?.to == racer.other
    blown.push(@trail.gathered + 1)
  }

  blown
}

test "the count starts again after a gust or the other ant's crumb, and ignores the scores" {
  a = each(Racer.all)
  b = a.other
  cases: List<(List<Racer>, List<Int>)> = [
    ([a, a, b, a, a, a], [7]),
    ([a, a, a, a, a, a, a], [4, 7]),
    ([a, a, a, a, a, b, b, b], [4, 9]),
  ]

  for (racers, blown) in cases {
    var race = Race.new(7, has_rival: true)
    expect race.blown_as_gathered_by(racers) == blown
  }
}

// Strip 7, with this racer's ant at `spot`, and only one more crumb from a gust.
fn on_a_streak(racer: Racer, spot: Spot, others: Spot) -> Race {
  Race { ..duel_for(racer, spot, others), gusts: Gusts { streak: Streak { racer, crumbs: 2 } } }
}

test "if the chew that gathers a third crumb drops the other ant, the gust counts from there" {
  racer = each(Racer.all)
  var race = on_a_streak(racer, at(15, 4), at(15, 4))
  race.chew(racer)
  race.tick()
  race.chew(racer.other)
  race.wait(44)
  expect ant_of(race, racer.other).spot == at(51, 0) and race.trail.due() == at(59, 0)
}

test "the chew that tears the strip can still bring a gust" {
  racer = each(Racer.all)
  var race = on_a_streak(racer, at(15, 4), at(2, 1))
  for lane in 0..4 { race.strip.punch(at(15, lane)) }
  race.chew(racer)
  race.wait(frayed_chew_ticks)
  expect race.ending == :torn(racer) and race.trail.due() == ant_of(race, racer.other).spot.ahead(8)
}

test "if the other ant's lane is all holes, the crumb stays, and the count starts again" {
  racer = each(Racer.all)
  var race = on_a_streak(racer, at(51, 1), at(5, 2))
  for along in 0..36 { race.strip.punch(at(along, 2)) }
  race.steer(:left, racer)
  expect ant_of(race, racer).crumbs == 1
    and race.trail.due() == at(31, 0)
    and race.gusts.streak is none
  expect race.recent_gust() is none
}

test "a solo race has no gusts" {
  var race = Race.new(7)
  while race.trail.gathered < 3 { races.chase_crumb(edit race) }
  expect race.trail.crumbs == [at(29, 4), at(44, 3), at(54, 3)]
}

// A slow model of gusts, from the ticket's words. It keeps who has gathered each crumb since the
// last gust.
type Referee { gatherers: List<Racer> = [], gusts: List<Racer> = [], detours: Int = 0 }

fn Referee.watch(edit self, before: Race, after: Race, mover: Racer) {
  scorers =
    [mover, mover.other].filter(racer => ant_of(after, racer).crumbs > ant_of(before, racer).crumbs)
  @gatherers.extend(scorers)
  if @gatherers.last_items(3) != [mover, mover, mover] {
    expect after.gusts.latest == before.gusts.latest
    laid = before.trail.crumbs[scorers.size]
    expect after.trail.due() == laid or after.strip.has_hole(laid)
    return
  }

  var landing = ant_of(after, mover.other).spot.ahead(8)
  while not after.is_clear(landing)
      or after.trail.crumbs[1..].has(landing)
      or landing == ant_of(after, mover).spot {
    landing = landing.ahead(1)
    @detours += 1
  }

  expect after.trail.due() == landing and scorers == [mover]
  expect after.trail.crumbs[1] == before.trail.crumbs[2]
    or after.strip.has_hole(before.trail.crumbs[2])
  expect after.recent_gust() is some(gust)
    and gust.to == mover.other
    and gust.crumb == after.trail.number_at(landing)
  @gatherers.clear()
  @gusts.push(mover.other)
}

test "in races where both ants chase crumbs and chew at random, gusts match a simple model" {
  var referee = Referee {}
  for seed in 0..120 {
    var race = Race.new(u64(seed), has_rival: true), rng = random.new(seed)
    referee.gatherers.clear()
    for _ in 0..race_ticks {
      for racer in Racer.all {
        ant = ant_of(race, racer)

        // They take turns at being the keen one, since a close race has few gusts.
        keenness = if Int(racer) == seed % 2 { 0.5 } else { 0.005 }
        if direction_to(ant, race.trail.due().lane) is some(direction)
            and ant.activity is not :chewing
            and rng.chance(keenness) {
          steered = after_steering(race, direction, racer)
          referee.watch(race, steered, racer)
          race = steered
        }

        if rng.chance(0.004) { race.chew(racer) }
        turned = after_turn(race, racer)
        referee.watch(race, turned, racer)
        race = turned
      }
    }
  }

  expect Racer.all.all(racer => referee.gusts.count(to => to == racer) >= 10)
    and referee.detours >= 10
}

test "between two holes that lie side by side, each step is another fall and a full daze" {
  var race = Race.new(7)
  race.chew()
  race.wait(chew_ticks)
  race.steer(:right)
  race.wait(landing_ticks)
  race.chew()
  race.wait(frayed_chew_ticks)
  expect race.ant.spot == at(0, 1) and race.ant.lap() == 2
  for (spot, lap) in [(at(36, 2), 2), (at(0, 1), 3), (at(36, 2), 3)] {
    race.steer(:right)
    expect race.ant.spot == spot and race.ant.lap() == lap and race.strip.hole_count() == 2
    expect race.ant.activity is :dazed and race.ant.busy_ticks == 3 * 30
    race.wait(30)
  }
}
