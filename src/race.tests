fn Race.wait(edit self, ticks: Int) {
  for _ in 0..ticks { @tick() }
}

test "a lap covers both faces of the paper" {
  var race = Race.new()
  race.wait(36 * steps_per_spot)
  expect race.ant == Spot { along: 36, lane: 2 } and race.lap() == 1
  race.wait(36 * steps_per_spot)
  expect race.ant == start and race.lap() == 2
}

test "the ant can't steer off the paper" {
  var race = Race.new()
  for _ in 0..9 { race.steer(:left) }
  expect race.ant.lane == 0
  for _ in 0..9 { race.steer(:right) }
  expect race.ant.lane == 4
}
