// For the tests of the close view and the map.
import random
import ./race { Race }
import ./track { Spot }

// Chews one hole near the last, and waits until the ant can run on.
pub fn chew_nearby(edit race: Race, edit rng: random.Rng) {
  race.steer(if rng.chance(0.5) { :left } else { :right })
  while not race.is_over() and race.ant.activity is not :chewing {
    race.tick()
    race.chew()
  }

  while not race.is_over() and race.ant.activity is not :running { race.tick() }
}

// Finds out by trying it, so that this shares no test of danger with the drawing.
pub fn tears_if_chewed(race: Race, spot: Spot) -> Bool {
  var paper = copy race.strip
  paper.punch(spot)
  paper.is_torn()
}

// Steers for the crumb that's due, and takes a tick.
pub fn chase_crumb(edit race: Race) {
  lanes = race.trail.due().lane - race.ant.spot.lane
  if lanes != 0 {
    race.steer(if lanes < 0 { :left } else { :right })
  }

  race.tick()
}
