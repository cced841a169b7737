import ./helpers/races { at }
import ./ink

const start = Spot { along: 0, lane: 2 }

test "only the crumb that's due can be gathered" (seed: u64) {
  paper = Strip.new()
  var trail = Trail.new(random.new(seed), paper, start)
  [first, second, third] = trail.crumbs
  trail.gather_at(third, paper)
  trail.gather_at(second, paper)
  trail.gather_at(first.back(), paper)
  expect trail.gathered == 0 and trail.crumbs == [first, second, third]
  trail.gather_at(first, paper)
  expect trail.gathered == 1 and trail.due() == second
  expect trail.number_at(first) is none and trail.number_at(third) == 3
}

test "crumbs keep off the ink and each other, and each is a short way past the last" (seed: u64) {
  var rng = random.new(seed)
  paper = Strip.new(ink.spill(edit rng))
  var trail = Trail.new(rng, paper, start)
  for _ in 0..20 {
    expect trail.crumbs.all(crumb => not paper.has_ink(crumb)) and Set.of(trail.crumbs).size == 3
    expect 7 <= trail.crumbs[0].distance_to(trail.crumbs[1]) % 36 <= 20
    trail.gather_at(trail.due(), paper)
  }
}

test "the first crumbs, and one that a hole displaces, are a short way on too" (seed: u64) {
  var paper = Strip.new()
  var trail = Trail.new(random.new(seed), paper, start)
  [first, second, third] = trail.crumbs
  displaced = each(0..3)
  hole = trail.crumbs[displaced]
  paper.punch(hole)
  trail.move_off_holes(paper)
  for (from, to) in [
    (start, first),
    (first, second),
    (second, third),
    (hole, trail.crumbs[displaced]),
  ] {
    expect 7 <= (to.along - from.along).floor_mod(36) <= 20
  }
}

test "crumbs find room on the least paper that a race can leave" (seed: u64) {
  // Only the middle lane is left, with ink wherever it can be spilled, and then that's cut too.
  var paper = Strip.new(Set.of(track.all_spots.filter(spot => spot.along % 3 == 0)))
  for spot in track.all_spots.filter(spot => spot.lane != 2) { paper.punch(spot) }
  var trail = Trail.new(random.new(seed), paper, start)
  paper.punch(trail.crumbs[each(0..3)])
  trail.move_off_holes(paper)
  for _ in 0..20 {
    trail.gather_at(trail.due(), paper)
    expect trail.crumbs.all(crumb => not paper.has_hole(crumb) and not paper.has_ink(crumb))
    expect 7 <= trail.crumbs[1].distance_to(trail.crumbs[2]) % 36 <= 20
  }
}

fn laid_at(crumbs: [Spot; 3]) -> Trail { Trail { crumbs, gathered: 3, rng: random.new(0) } }

test "a blown crumb lands 8 ahead in the ant's lane, past the start line too, and keeps its number" {
  (ant, landing) = each((at(2, 1), at(10, 1)), (at(68, 3), at(4, 3)), (at(21, 4), at(29, 4)))
  var trail = laid_at([at(29, 4), at(44, 3), at(54, 3)])
  expect trail.blow_to(ant, at(12, 2), Strip.new())
  expect trail.crumbs == [landing, at(44, 3), at(54, 3)] and trail.number_at(landing) == 4
}

test "it carries on past ink, a hole, the other crumbs and the other ant, but not their shadows" {
  var paper = Strip.new(Set.of([at(10, 1), at(15, 1).back()]))
  paper.punch(at(11, 1).back())
  var trail = laid_at([at(29, 4), at(12, 1), at(13, 1)])
  expect trail.blow_to(at(2, 1), at(14, 1), paper)
  expect trail.crumbs == [at(15, 1), at(12, 1), at(13, 1)]
  expect trail.blow_to(at(6, 1), at(14, 1).back(), paper) and trail.due() == at(14, 1)
}

test "it goes up to a lap to find room, and stays where it is if there's none" {
  gap = each(0..72)
  var paper = Strip.new(Set.of([at(gap, 2).back()]))
  for along in 0..36 {
    if along != gap % 36 { paper.punch(at(along, 2)) }
  }

  var trail = laid_at([at(29, 4), at(44, 3), at(54, 3)])
  expect trail.blow_to(at(0, 2), at(12, 0), paper) == (gap >= 8)
  expect trail.due() == if gap >= 8 { at(gap, 2) } else { at(29, 4) }
}
