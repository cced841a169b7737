// Returns the marks on the map, by lane and then by distance from the start line.
fn marks(race: Race) -> List<List<Char>> {
  var frame = Frame.new((columns, rows))
  draw(edit frame, race)
  frame.text().split('\n').map(line => line.pad_end(columns).char_list())
}

test "the map shows the ant, where it would come out, and the crumbs" {
  var race = Race.new(1)
  race.steer(:left)
  map = marks(race)
  expect map[1][0] == '@' and map[3][36] == '+'
  expect race.trail.crumbs.map(crumb => map[crumb.lane][crumb.along]) == ['1', '2', '3']
}

test "the map shows both mouths of a hole" {
  var race = Race.new(1)
  race.steer(:left)
  race.chew()
  for _ in 0..100 { race.tick() }
  map = marks(race)
  expect map[1][0] == 'o' and map[3][36] == 'o'
  expect map.sum(lane => lane.count(mark => mark == 'o')) == 2
}

test "the hint advises chewing just when the crumb is nearer through the paper" {
  var race = Race.new(1), hints = Set<Text>()
  while race.lap() == 1 {
    distance = (race.trail.due().along - race.ant.along).floor_mod(72)
    expect hint(race).contains("chew") == (distance >= 36)
    hints.add(hint(race))
    race.tick()
  }

  expect hints.has("Crumb 1 is 5 ahead") and hints.has("Crumb 1 is 5 ahead on the back: chew!")
}
