// The paper, with its ink and the holes that have been chewed in it.
import ./tear
import ./track { Spot, last_lane }

// `openings` has both mouths of each hole.
pub type Strip { pub readonly openings: Set<Spot> = Set(), inked: Set<Spot> }
  // Every hole goes right through the paper.
  claim every spot in @openings { @openings.has(spot.back()) }

pub fn Strip.new(take inked: Set<Spot> = Set()) -> Strip {
  claim result.openings.is_empty()

  Strip { inked }
}

pub fn Strip.has_hole(self, spot: Spot) -> Bool { @openings.has(spot) }

pub fn Strip.hole_count(self) -> Int { @openings.size / 2 }

// Ink is on one face only, and a hole takes it away with the paper.
pub fn Strip.has_ink(self, spot: Spot) -> Bool { @inked.has(spot) and not @has_hole(spot) }

// Paper that touches a hole is frayed.
pub fn Strip.is_frayed(self, spot: Spot) -> Bool {
  claim result
    == (not @has_hole(spot) and any other: Spot { @has_hole(other) and other.touches(spot) })

  not @has_hole(spot) and @openings.any(opening => opening.touches(spot))
}

pub fn Strip.punch(edit self, spot: Spot) {
  // The hole opens at these two spots, and no other spot changes.
  claim every other: Spot {
    @has_hole(other) == ((old self).has_hole(other) or other == spot or other == spot.back())
  }

  // It takes away the ink on both faces, and no other.
  claim every other: Spot {
    @has_ink(other) == ((old self).has_ink(other) and other != spot and other != spot.back())
  }

  @openings.add(spot)
  @openings.add(spot.back())
}

// Returns the holes that the strip has torn along, or none if it holds.
pub fn Strip.tear_line(self) -> List<Spot>? { tear.find(@openings) }

pub spec fn Strip.has_tear(self) -> Bool {
  any path: List<Spot> { tear.is_tear(path, @openings) }
}

pub fn Strip.is_torn(self) -> Bool {
  claim result == @has_tear()

  @tear_line() is not none
}

// Touching spots, each of which would be a hole once `spot` had been chewed.
spec fn Strip.is_chain_with(self, spot: Spot, path: [Spot]) -> Bool {
  path.size > 0
    and (every other in path { @has_hole(other) or other == spot or other == spot.back() })
    and (every at in 1..path.size { path[at - 1].touches(path[at]) })
}

spec fn Strip.is_tear_with(self, spot: Spot, path: [Spot]) -> Bool {
  @is_chain_with(spot, path) and path[0].lane == 0 and path[path.size - 1].lane == last_lane
}

// One more hole, at this spot, would complete a path from edge to edge.
pub spec fn Strip.is_weak_at(self, spot: Spot) -> Bool {
  any path: List<Spot> { @is_tear_with(spot, path) }
}

// Returns whether one more hole, at this spot, would tear the strip.
pub fn Strip.would_tear_at(self, spot: Spot) -> Bool {
  claim result == @is_weak_at(spot)

  var weakened = copy self
  weakened.punch(spot)
  weakened.is_torn()
}

pub spec fn Strip.is_weak_just_at(self, spots: Set<Spot>) -> Bool {
  every spot: Spot {
    spots.has(spot) == (not @has_hole(spot) and @is_weak_at(spot))
  }
}

// Returns all the paper where one more hole would tear a strip that still holds.
pub fn Strip.weak_spots(self) -> Set<Spot> {
  claim @has_tear() or @is_weak_just_at(result)

  prove every spot: Spot {
    @has_tear() or @has_hole(spot) or @is_frayed(spot) or not @is_weak_at(spot)
  } by {
    if not @has_tear() and not @has_hole(spot) and not @is_frayed(spot) {
      only_frayed_paper_is_weak(self, spot)
    }
  }

  proof track.lists_every_spot()
  Set.of(track.all_spots.filter(spot => @is_frayed(spot) and @would_tear_at(spot)))
}

// Only frayed paper can tear a strip that still holds, so there's no need to search from the rest.
pub proof fn only_frayed_paper_is_weak(strip: Strip, spot: Spot) {
  require not strip.has_tear() and not strip.has_hole(spot) and not strip.is_frayed(spot)
  claim not strip.is_weak_at(spot)

  prove every path: List<Spot> { not strip.is_tear_with(spot, path) } by {
    lone_hole_joins_nothing(strip, spot, path)
  }
}

// If a new hole touches no other, a chain either keeps to the old holes or never leaves its start.
proof fn lone_hole_joins_nothing(strip: Strip, spot: Spot, path: [Spot]) {
  require not strip.has_hole(spot) and not strip.is_frayed(spot)
  claim if strip.is_chain_with(spot, path) {
    every other in path {
      if strip.has_hole(path[0]) { strip.has_hole(other) } else { other == path[0] }
    }
  }

  if path.size > 1 {
    lone_hole_joins_nothing(strip, spot, path[..path.size - 1])
    spec (a, b) = (path[path.size - 2], path[path.size - 1])
    prove a.touches(b) == b.touches(a) and a.touches(b) == a.back().touches(b.back())
  }
}

test "a hole opens half the route away, mirrored" {
  var strip = Strip.new()
  strip.punch(Spot { along: 50, lane: 0 })
  expect strip.openings == Set.of([Spot { along: 50, lane: 0 }, Spot { along: 14, lane: 4 }])
  expect strip.hole_count() == 1
}

test "a hole frays the eight spots around it, on both faces" {
  var strip = Strip.new()
  strip.punch(Spot { along: 0, lane: 1 })
  expect track.all_spots.count(spot => strip.is_frayed(spot)) == 16
  expect strip.is_frayed(Spot { along: 71, lane: 0 })
  expect strip.is_frayed(Spot { along: 35, lane: 4 })
}
