// The geometry of a paper loop with a half twist. Its one side is a route that's twice as long as
// the paper, so each piece of paper is at two spots on the route.

pub const paper_length = 36
pub const route_length = 2 * paper_length
pub const lane_count = 5
pub const last_lane = lane_count - 1

pub type Along = Int where 0 <= it < route_length

// Lanes are counted from the ant's left.
pub type Lane = Int where 0 <= it < lane_count

pub data Spot { along: Along, lane: Lane }

pub const all_spots: List<Spot> = List.filled_by(route_length * lane_count, index => {
  Spot { along: index / lane_count, lane: index % lane_count }
})

pub proof fn lists_every_spot() {
  claim every spot: Spot { all_spots.has(spot) }

  prove every along in 0..route_length {
    every lane in 0..lane_count { all_spots.has(Spot { along, lane }) }
  }
}

// Returns the spot on the other face of the same piece of paper.
pub fn Spot.back(self) -> Spot {
  // It's half the route away, and as far from one edge as this spot is from the other.
  claim 2 * (result.along - @along).abs() == route_length
  claim result.lane + @lane == lane_count - 1

  Spot { along: (@along + paper_length) % route_length, lane: last_lane - @lane }
}

// Returns the spot that's this much further on in the same lane. A negative distance goes back.
pub fn Spot.ahead(self, distance: Int) -> Spot {
  claim result.lane == @lane and (result.along - @along - distance) % route_length == 0

  Spot { along: (@along + distance.floor_mod(route_length)) % route_length, lane: @lane }
}

// Returns how far an ant has to run from this spot to draw level with `other`.
pub fn Spot.distance_to(self, other: Spot) -> Along {
  claim @ahead(result).along == other.along

  if other.along >= @along { other.along - @along } else { other.along + route_length - @along }
}

// Two spots touch if they share a side or a corner.
pub fn Spot.touches(self, other: Spot) -> Bool {
  // The last place on the route is next to the first.
  claim result == (@lane - other.lane is -1..=1 and (@along - other.along).abs() is 0 | 1 | 71)

  (@lane - other.lane).abs() <= 1 and min(@distance_to(other), other.distance_to(self)) <= 1
}

test "`all_spots` has every spot once" {
  expect all_spots.size == 72 * 5 and Set.of(all_spots).size == 72 * 5
}

test "the back of the back is where you started" (spot: Spot) {
  expect spot.back() != spot and spot.back().back() == spot
}

test "the route is a loop" {
  expect Spot { along: 71, lane: 1 }.ahead(1) == Spot { along: 0, lane: 1 }
  expect Spot { along: 0, lane: 1 }.ahead(-2) == Spot { along: 70, lane: 1 }
  expect Spot { along: 40, lane: 1 }.back() == Spot { along: 4, lane: 3 }
}
