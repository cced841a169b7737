// The paper, with its ink and the holes that have been chewed in it.
import ./tear
import ./track { Spot }

// `openings` has both mouths of each hole.
pub type Strip { pub readonly openings: Set<Spot> = Set(), inked: Set<Spot> }
  // Every hole goes right through the paper.
  claim every spot in @openings { @openings.has(spot.back()) }

pub fn Strip.new(take inked: Set<Spot> = Set()) -> Strip {
  claim result.openings.is_empty()

  Strip { inked }
}

pub fn Strip.has_hole(self, spot: Spot) -> Bool { @openings.has(spot) }

pub fn Strip.hole_count(self) -> Int { @openings.size / 2 }

// Ink is on one face only, and a hole takes it away with the paper.
pub fn Strip.has_ink(self, spot: Spot) -> Bool { @inked.has(spot) and not @has_hole(spot) }

// Paper that touches a hole is frayed.
pub fn Strip.is_frayed(self, spot: Spot) -> Bool {
  claim result
    == (not @has_hole(spot) and any other: Spot { @has_hole(other) and other.touches(spot) })

  not @has_hole(spot) and @openings.any(opening => opening.touches(spot))
}

pub fn Strip.punch(edit self, spot: Spot) {
  // The hole opens at these two spots, and no other spot changes.
  claim every other: Spot {
    @has_hole(other) == ((old self).has_hole(other) or other == spot or other == spot.back())
  }

  // It takes away the ink on both faces, and no other.
  claim every other: Spot {
    @has_ink(other) == ((old self).has_ink(other) and other != spot and other != spot.back())
  }

  @openings.add(spot)
  @openings.add(spot.back())
}

// Returns the holes that the strip has torn along, or none if it holds.
pub fn Strip.tear_line(self) -> List<Spot>? { tear.find(@openings) }

pub fn Strip.is_torn(self) -> Bool {
  claim result == any path: List<Spot> { tear.is_tear(path, @openings) }

  @tear_line() is not none
}

// Returns whether one more hole, at this spot, would tear the strip.
pub fn Strip.would_tear_at(self, spot: Spot) -> Bool {
  var weakened = copy self
  weakened.punch(spot)
  weakened.is_torn()
}

test "a hole opens half the route away, mirrored" {
  var strip = Strip.new()
  strip.punch(Spot { along: 50, lane: 0 })
  expect strip.openings == Set.of([Spot { along: 50, lane: 0 }, Spot { along: 14, lane: 4 }])
  expect strip.hole_count() == 1
}

test "a hole frays the eight spots around it, on both faces" {
  var strip = Strip.new()
  strip.punch(Spot { along: 0, lane: 1 })
  expect track.all_spots.count(spot => strip.is_frayed(spot)) == 16
  expect strip.is_frayed(Spot { along: 71, lane: 0 })
  expect strip.is_frayed(Spot { along: 35, lane: 4 })
}
