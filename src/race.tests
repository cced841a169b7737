// One ant's rules, and a race's start and end. The tests in src/race use these helpers too.
import ./ant {
  Activity, chew_ticks, daze_ticks, frayed_chew_ticks, ink_ticks, landing_ticks, middle_step,
  steps_per_spot,
}
import ./helpers/races { ant_of, at, duel, is_clear }

fn Race.wait(edit self, ticks: Int) {
  for _ in 0..ticks { @tick() }
}

fn Race.score(self) -> (Int, Int) { (@ant.crumbs, ant_of(self, :rival).crumbs) }

// A Race has no `==`, because its random generator has none.
fn Race.summary(self) -> Text {
  "{@strip.openings.keys()} {@trail.crumbs} {@trail.gathered} {@ant.spot} {@ant.step} {@ant.distance} "
    + "{@ant.activity} {@ant.busy_ticks} {@ticks_left} {@ending is :torn(_)}"
}

fn with_ink(inked: [Spot]) -> Race { Race { ..Race.new(0), strip: Strip.new(Set.of(inked)) } }

fn on_clean_paper() -> Race { with_ink([]) }

fn held_up(activity: Activity) -> Race {
  var race = with_ink([at(0, 3)])
  race.strip.punch(at(0, 1))
  match activity {
    :stuck => race.steer(:right)
    :dazed => race.steer(:left)
    else => {
      race.chew()
      race.wait(race.ant.busy_ticks)
    }
  }

  race
}

fn nearly_torn() -> Race {
  var race = on_clean_paper()
  for lane in [0, 1, 3, 4] { race.strip.punch(at(0, lane)) }
  race
}

// --- Starting, running and steering ---

test "the rival starts at spot 0, lane 4, on the strip that a solo race has" {
  race = Race.new(7, has_rival: true)
  expect race.ant.spot == at(0, 2)
    and ant_of(race, :rival).spot == at(0, 4)
    and race.score() == (0, 0)
  expect race.trail.crumbs == [at(51, 0), at(31, 0), at(12, 2)]
  expect Race.new(7).rival is none and Race.new(7).trail.crumbs == race.trail.crumbs
}

test "in a solo race, a move for the rival does nothing" {
  var race = Race.new(7)
  race.steer(:left, :rival)
  race.chew(:rival)
  expect race.rival is none and race.summary() == Race.new(7).summary()
}

test "a lap covers both faces of the paper" {
  var race = on_clean_paper()
  race.wait(36 * steps_per_spot)
  expect race.ant.spot == at(36, 2) and race.ant.lap() == 1
  race.wait(36 * steps_per_spot)
  expect race.ant.spot == start and race.ant.lap() == 2
}

test "the ant can't steer off the paper" {
  var race = on_clean_paper()
  for _ in 0..9 { race.steer(:left) }
  expect race.ant.spot.lane == 0
  for _ in 0..9 { race.steer(:right) }
  expect race.ant.spot.lane == 4
}

// --- Chewing ---

test "chewing takes time, and then drops the ant half a lap away in the mirrored lane" {
  var race = on_clean_paper()
  race.steer(:left)
  race.chew()
  race.wait(chew_ticks - 1)
  expect race.ant.spot == at(0, 1) and race.strip.hole_count() == 0
  race.wait(1)
  expect race.ant.spot == at(36, 3) and race.strip.hole_count() == 1
  race.wait(landing_ticks + steps_per_spot)
  expect race.ant.spot == at(37, 3)
}

test "a held space bar neither restarts a chew nor chews the new hole" {
  var race = on_clean_paper()
  for _ in 0..chew_ticks + landing_ticks + 2 {
    race.chew()
    race.tick()
  }

  expect race.strip.hole_count() == 1 and race.ant.activity is :running
}

test "steering gives up a chew, and leaves no hole" {
  var race = on_clean_paper()
  race.chew()
  race.wait(chew_ticks - 1)
  race.steer(:right)
  race.wait(chew_ticks)
  expect race.strip.hole_count() == 0 and race.ant.spot == at(9, 3)
}

test "starting a chew and giving it up neither gains ground nor loses it" {
  step = each(0..steps_per_spot)
  var race = on_clean_paper()
  for _ in 0..30 {
    if race.ant.step == step {
      race.chew()
      race.steer(if race.ant.spot.lane == 2 { :left } else { :right })
    }

    race.tick()
  }

  expect race.ant.spot.along == 6 and race.ant.step == middle_step
}

test "frayed paper is quicker to chew" {
  var race = on_clean_paper()
  race.strip.punch(at(1, 1))
  race.chew()
  race.wait(frayed_chew_ticks)
  expect race.strip.hole_count() == 2
}

// --- Falls and ink ---

test "a hole is still there half a lap later, and the ant falls through it" {
  var race = on_clean_paper()
  race.chew()
  race.wait(chew_ticks + landing_ticks + 36 * steps_per_spot)
  expect race.ant.spot == at(36, 2) and race.ant.activity is :dazed and race.ant.lap() == 2
  expect race.strip.hole_count() == 1
}

test "steering into a hole is a fall too, and a daze can't be steered off" {
  var race = on_clean_paper()
  race.strip.punch(at(0, 1))
  race.steer(:left)
  expect race.ant.spot == at(36, 3)
  race.steer(:right)
  race.wait(daze_ticks - 1)
  expect race.ant.spot == at(36, 4) and race.ant.activity is :dazed
}

test "between two holes that lie side by side, each step is another fall and a full daze" {
  var race = Race.new(7)
  race.chew()
  race.wait(chew_ticks)
  race.steer(:right)
  race.wait(landing_ticks)
  race.chew()
  race.wait(frayed_chew_ticks)
  expect race.ant.spot == at(0, 1) and race.ant.lap() == 2
  for (spot, lap) in [(at(36, 2), 2), (at(0, 1), 3), (at(36, 2), 3)] {
    race.steer(:right)
    expect race.ant.spot == spot and race.ant.lap() == lap and race.strip.hole_count() == 2
    expect race.ant.activity is :dazed and race.ant.busy_ticks == 3 * 30
    race.wait(30)
  }
}

test "ink holds the ant up once, and then lets it run on" {
  var race = with_ink([start.ahead(1)])
  race.wait(3 + ink_ticks - 1)
  expect race.ant.spot == start.ahead(1) and race.ant.activity is :stuck
  race.wait(1 + 3)
  expect race.ant.spot == start.ahead(2) and race.ant.activity is :running
}

test "ink on the back only catches an ant that chews up into it" {
  var race = with_ink([start.ahead(1).back()])
  race.wait(3)
  expect race.ant.activity is :running
  race.chew()
  race.wait(chew_ticks)
  expect race.ant.activity is :stuck and not race.strip.has_ink(race.ant.spot)
}

test "stepping into ink doesn't shorten a daze" {
  var race = with_ink([at(36, 4)])
  race.strip.punch(at(0, 1))
  race.steer(:left)
  race.steer(:right)
  expect race.ant.busy_ticks == daze_ticks
}

test "an ant that's held up can't chew, even on paper, and runs on just when its time is up" {
  (activity, ticks) = each((Activity.stuck, 36), (Activity.dazed, 90), (Activity.landing, 12))
  var race = held_up(activity)
  race.steer(if activity is :landing { :left } else { :right })
  expect is_clear(race, race.ant.spot)
  for _ in 0..ticks {
    race.chew()
    expect race.ant.activity == activity
    race.tick()
  }

  expect race.ant.activity is :running
}

// --- The end of a race ---

test "the hole that completes a path tears the strip, and the race stops there" {
  var race = nearly_torn()
  race.chew()
  race.wait(frayed_chew_ticks - 1)
  expect not race.is_over()
  race.wait(1)
  expect race.ending == :torn(:player)

  ended = copy race
  race.steer(:left)
  race.chew()
  race.wait(100)
  expect race.summary() == ended.summary()
}

test "time runs out after two minutes, even in the middle of a chew" {
  var race = on_clean_paper()
  race.wait(120 * 30 - 1)
  expect not race.is_over()
  race.chew()
  race.wait(100)
  expect race.ending == :out_of_time and race.strip.hole_count() == 0
}

test "a strip that tears on the last tick counts as torn" {
  var race = Race { ..nearly_torn(), ticks_left: frayed_chew_ticks }
  race.chew()
  race.wait(frayed_chew_ticks)
  expect race.ending == :torn(:player) and race.ticks_left == 0
}

test "when time runs out, more crumbs wins, and equal scores draw" {
  (mine, rivals, verdict) = each((0, 4, Verdict.won), (4, 0, Verdict.lost), (4, 4, Verdict.drew))
  var race = Race { ..duel(at(50, mine), at(50, rivals)), ticks_left: 3 }
  race.wait(2)
  expect race.verdict() is none
  race.tick()
  expect race.verdict() == verdict
}

test "a solo race has no verdict" {
  var race = Race.new(7)
  race.wait(race_ticks)
  expect race.is_over() and race.verdict() is none
}

// --- Whole races, played at random ---

test "random keys never break a rule, from the start of a race to its end" {
  seed = each(0..30)
  var race = Race.new(u64(seed)), rng = random.new(seed)
  while not race.is_over() {
    before = copy race
    match rng.below(20) {
      0 => race.steer(:left)
      1 => race.steer(:right)
      2 | 3 => race.chew()
      else => if race.ant.activity is :chewing {
        race.wait(race.ant.busy_ticks)
      } else {
        race.tick()
      }
    }

    expect race.strip.openings.has_all(before.strip.openings)
    expect race.strip.hole_count() == before.strip.hole_count() or before.ant.activity is :chewing
    expect race.trail.crumbs.all(crumb => not race.strip.has_hole(crumb))
    expect (race.trail.gathered > before.trail.gathered) == (race.ant.spot == before.trail.due())
    expect race.ant.crumbs == race.trail.gathered and race.ant.holes == race.strip.hole_count()
    expect race.ant.distance % track.route_length == race.ant.spot.along
  }

  expect race.ending == if race.strip.is_torn() { :torn(:player) } else { :out_of_time }
}

test "two ants that move at random, and keep meeting, never break a rule" {
  var falls = 0
  for seed in 0..30 {
    var race = Race { ..Race.new(u64(seed)), rival: Ant.new(start) }, rng = random.new(seed)
    while not race.is_over() {
      before = copy race

      // They start together and mostly make the same move, or they'd seldom be on the same paper.
      move = rng.below(60)
      for racer in Racer.all.filter(_ => rng.chance(0.9)) {
        match move {
          0 => race.steer(:left, racer)
          1 => race.steer(:right, racer)
          2 | 3 => race.chew(racer)
          else => {}
        }
      }

      race.tick()
      ants = Racer.all.map(racer => ant_of(race, racer))
      expect race.strip.openings.has_all(before.strip.openings)
      expect ants.sum(ant => ant.holes) == race.strip.hole_count()
      expect ants.sum(ant => ant.crumbs) == race.trail.gathered
      expect race.trail.crumbs.all(crumb => not race.strip.has_hole(crumb))
      expect ants.all(ant => ant.spot != race.trail.due())
      expect ants.all(ant => ant.activity is not :chewing or not race.strip.has_hole(ant.spot))
      falls += ants.count(ant => {
        ant.activity is :dazed
          and race.strip.has_hole(ant.spot)
          and not before.strip.has_hole(ant.spot)
      })
    }

    expect (race.ending is :torn(_)) == race.strip.is_torn()
  }

  expect falls >= 10
}
