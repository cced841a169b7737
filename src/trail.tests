import ./ink

const start = Spot { along: 0, lane: 2 }

test "only the crumb that's due can be gathered" (seed: u64) {
  paper = Strip.new()
  var trail = Trail.new(random.new(seed), paper, start)
  [first, second, third] = trail.crumbs
  trail.gather_at(third, paper)
  trail.gather_at(second, paper)
  trail.gather_at(first.back(), paper)
  expect trail.gathered == 0 and trail.crumbs == [first, second, third]
  trail.gather_at(first, paper)
  expect trail.gathered == 1 and trail.due() == second
  expect trail.number_at(first) is none and trail.number_at(third) == 3
}

test "crumbs keep off the ink and each other, and each is a short way past the last" (seed: u64) {
  var rng = random.new(seed)
  paper = Strip.new(ink.spill(edit rng))
  var trail = Trail.new(rng, paper, start)
  for _ in 0..20 {
    expect trail.crumbs.all(crumb => not paper.has_ink(crumb)) and Set.of(trail.crumbs).size == 3
    expect 7 <= trail.crumbs[0].distance_to(trail.crumbs[1]) % 36 <= 20
    trail.gather_at(trail.due(), paper)
  }
}

test "the first crumbs, and one that a hole displaces, are a short way on too" (seed: u64) {
  var paper = Strip.new()
  var trail = Trail.new(random.new(seed), paper, start)
  [first, second, third] = trail.crumbs
  displaced = each(0..3)
  hole = trail.crumbs[displaced]
  paper.punch(hole)
  trail.move_off_holes(paper)
  for (from, to) in [
    (start, first),
    (first, second),
    (second, third),
    (hole, trail.crumbs[displaced]),
  ] {
    expect 7 <= (to.along - from.along).floor_mod(36) <= 20
  }
}

test "crumbs find room on the least paper that a race can leave" (seed: u64) {
  // Only the middle lane is left, with ink wherever it can be spilled, and then that's cut too.
  var paper = Strip.new(Set.of(track.all_spots.filter(spot => spot.along % 3 == 0)))
  for spot in track.all_spots.filter(spot => spot.lane != 2) { paper.punch(spot) }
  var trail = Trail.new(random.new(seed), paper, start)
  paper.punch(trail.crumbs[each(0..3)])
  trail.move_off_holes(paper)
  for _ in 0..20 {
    trail.gather_at(trail.due(), paper)
    expect trail.crumbs.all(crumb => not paper.has_hole(crumb) and not paper.has_ink(crumb))
    expect 7 <= trail.crumbs[1].distance_to(trail.crumbs[2]) % 36 <= 20
  }
}
