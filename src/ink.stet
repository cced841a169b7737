// Spills the ink for a new strip.
import random { Rng }
import ./track { Spot, lane_count, route_length }

// The ant gets a clean run at the first blot, and room to swerve between one and the next.
const first_blot = 9
const blot_spacing = 3
const blot_chance = 0.8
const widest_blot = 2

pub fn spill(edit rng: Rng) -> Set<Spot> {
  var inked = Set<Spot>()
  for along in first_blot..route_length by blot_spacing {
    if not rng.chance(blot_chance) { continue }
    width = rng.between(1, widest_blot)
    first_lane = rng.between(0, lane_count - width)
    for lane in first_lane..first_lane + width { inked.add(Spot { along, lane }) }
  }

  inked
}

test "ink leaves the start clean, and never blocks the way" (seed: u64) {
  var rng = random.new(seed)
  inked = spill(edit rng)
  for spot in inked {
    expect spot.along >= 9
    expect inked.count(other => spot.distance_to(other) < 3) <= 2
  }
}
