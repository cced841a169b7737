// Checks with a simple computer player that the game rewards what it's meant to.
import ./helpers/races { is_clear, steer_toward }
import ./race { Race }
import ./track { Lane, Spot }

data Habits { chews: Bool, heeds_warnings: Bool = true }

// Returns the lane to be in now. It dodges what's just ahead, and prefers the lane of the crumb.
fn Race.best_lane(self) -> Int {
  crumb = @trail.due()
  reachable = [0, -1, 1]
    .filter_map(lanes => Lane.of(@ant.spot.lane + lanes))
    .map(lane => Spot { ..@ant.spot, lane })
    .filter(spot => spot == @ant.spot or is_clear(self, spot))
  best = reachable.min_by(spot => {
    is_due = @ant.spot.distance_to(crumb) == 0 and spot == crumb
    (not is_due, not is_clear(self, spot.ahead(1)), (spot.lane - crumb.lane).abs())
  })

  (best else panic("the ant's own lane is reachable")).lane
}

fn Race.wants_to_chew(self, habits: Habits) -> Bool {
  distance = @ant.spot.distance_to(@trail.due())
  habits.chews
    and distance >= track.paper_length
    and (@strip.is_frayed(@ant.spot) or distance <= track.paper_length + 4)
    and not @strip.has_ink(@ant.spot.back())
    and not (habits.heeds_warnings and @strip.would_tear_at(@ant.spot))
}

fn played(seed: Int, habits: Habits) -> Race {
  var race = Race.new(u64(seed))
  while not race.is_over() {
    // It presses a key at most ten times a second.
    if race.ant.activity is not :chewing and race.ticks_left % 3 == 0 {
      if race.ant.activity is :running
          and race.wants_to_chew(habits)
          and not race.strip.has_hole(race.ant.spot) {
        race.chew()
      } else {
        steer_toward(edit race, race.best_lane())
      }
    }

    race.tick()
  }

  race
}

fn total_crumbs(races: [Race]) -> Int { races.sum(race => race.trail.gathered) }

test "chewing pays, and careless chewing tears the strip" {
  runner = List.filled_by(20, seed => played(seed, Habits { chews: false }))
  careful = List.filled_by(20, seed => played(seed, Habits { chews: true }))
  careless = List.filled_by(20, seed => played(seed, Habits { chews: true, heeds_warnings: false }))
  expect 4 * total_crumbs(careful) > 5 * total_crumbs(runner)
  expect careful.all(race => race.ending is :out_of_time)
  expect careless.count(race => race.ending is :torn(_)) >= 3
}
