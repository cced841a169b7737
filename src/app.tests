import ./backlog { Backlog }
import ./helpers/players { Player, up }

with Backlog = backlog.Frames.new()

// Only this file may write an App's fields, so it has the two helpers that set up a race in one.
pub fn against(level: Level, take race: Race) -> App {
  App { ..App.new(7, level), scene: :racing, level, race }
}

pub fn edit_race(edit state: App, change: fn(edit Race)) { change(edit state.race) }

test "the race waits at the title, and while it's paused" {
  var player = Player.at_title()
  player.wait(10)
  expect player.screen().contains("ANT ON A TWISTED LOOP")
  player.press("\rp" + up)
  player.wait(10)
  expect player.screen().contains("Paused")
  expect player.state.race.ticks_left == race.race_ticks
    and player.state.race.ant.spot == race.start
  player.press("p")
  player.wait(10)
  expect player.state.race.ticks_left == race.race_ticks - 10
}

test "a race that runs out of time says so for 2 seconds, and then shows its results" {
  var player = Player.in_scene(:finish)
  player.wait(59)
  expect player.screen().contains("Time's up!") and player.screen().contains("Time 0:00")
  player.wait(1)
  expect player.screen().contains("Time's up!")
    and player.screen().contains("You gathered 1 crumb.")
}

test "the results outlast the space bar, and lead to the same strip or a new one" {
  (key, seed) = each(("r", 1), ("\r", 2))
  var player = Player.new()
  player.tear_the_strip()
  player.wait(60)
  player.press("   ")
  expect player.screen().contains("You gathered 0 crumbs.") and player.screen().contains("5 holes")
  player.press(key)
  expect player.state.seed == u64(seed) and player.screen().contains("Holes 0")
  player.tear_the_strip()
  player.wait(60)
  expect player.screen().contains("Your best is 0.")
}

test "a race from the results looks just like a first race on the strip with that number" {
  (key, seed) = each(("r", 1), ("\r", 2))
  var player = Player.in_scene(:results)
  var fresh = Player.new(u64(seed))
  var other = Player.new(u64(3 - seed))
  player.press(key)
  expect player.screen() == fresh.screen() and player.screen() != other.screen()
}

test "Tab steps round the rivals at the title and the results, and does nothing in any other scene" {
  scene = each(Scene.all)
  var player = Player.in_scene(scene)
  before = player.screen()
  for name in ["easy", "fair", "fierce", "none"] {
    player.press("\t")
    if scene is :title | :results {
      expect player.screen().contains(" Next rival: {name.pad_end(8)}tab changes it")
    } else {
      expect player.screen() == before and player.state.next_level is none
    }
  }

  expect player.screen() == before
}

test "the next race has the rival that was chosen" {
  (scene, key) = each((Scene.title, "\r"), (Scene.results, "\r"), (Scene.results, "r"))
  (tabs, level) =
    each((1, some(Level.easy)), (2, some(Level.fair)), (3, some(Level.fierce)), (4, none))
  var player = Player.in_scene(scene)
  player.press("\t".repeat(tabs) + key)
  expect player.state.scene is :racing and player.state.level == level
  expect (player.state.race.rival is none) == (level is none)
}
