import random
import ./ant
import ./helpers/players { Player, down, up }
import ./helpers/races { at }
import ./helpers/screens { cells_of }
import ./overview
import ./palette
import ./rival { Level }

with Backlog = backlog.Frames.new()

test "the arrows, w and s, and k and j all steer" {
  (left, right) = each((up, down), ("w", "s"), ("k", "j"), ("W", "S"))
  var player = Player.new()
  expect player.ant_row() == 9
  player.press(left)
  expect player.ant_row() == 6
  player.press(right + right)
  expect player.ant_row() == 12
}

test "the ant runs by itself, at six spots a second" {
  var player = Player.new()
  player.wait(ticks_per_second)
  expect player.state.race.ant.spot.along == 6 and player.screen().contains("Time 1:59")
}

test "at 80 by 24, the title gives the length of a race and the map's marks, and nothing is cut" {
  var player = Player.at_title()
  lines = cells_of(player.screen(), 80)
  beside_picture = lines[..23].flat_map(line => line[39..].map(cell => "{cell}")).join("")
  text = beside_picture.words().list().join(" ")
  expect text.starts_with("ANT ON A TWISTED LOOP")
  expect text.contains("A race lasts two minutes.")
  expect text.ends_with(
    "On the map, @ is you, o is a hole, + is where you'd come out of a chew, "
      + "and ! is where a chew tears the strip."
  )

  expect player.screen().lines()[23].trim() == "enter start   ↑↓ steer   space chew   q quit"
}

test "the race waits at the title, and while it's paused" {
  var player = Player.at_title()
  player.wait(10)
  expect player.screen().contains("ANT ON A TWISTED LOOP")
  player.press("\rp" + up)
  player.wait(10)
  expect player.screen().contains("Paused")
  expect player.state.race.ticks_left == race.race_ticks
    and player.state.race.ant.spot == race.start
  player.press("p")
  player.wait(10)
  expect player.state.race.ticks_left == race.race_ticks - 10
}

test "a terminal that gets too small pauses the race" {
  var player = Player.new()
  player.session.resize(each((79, 24), (80, 23)))
  expect player.screen().contains("at least 80 by 24")
  player.wait(10)
  player.session.resize((80, 24))
  expect player.screen().contains("Paused") and player.state.race.ticks_left == race.race_ticks
}

test "every scene can be drawn at any size, and q quits it" {
  var player = Player.at_title()
  scene = each(app.Scene.all)
  if scene is not :title { player.press("\r") }
  if scene is :paused { player.press("p") }
  if scene is :finish | :results { player.tear_the_strip() }
  if scene is :results { player.wait(60) }
  expect player.state.scene == scene
  for size in [(0, 0), (1, 1), (81, 25), (500, 100)] {
    player.session.resize(size)
    _ = player.screen()
  }

  player.press("q")
  expect player.session.has_quit()
}

test "the results outlast the space bar, and lead to the same strip or a new one" {
  (key, seed) = each(("r", 1), ("\r", 2))
  var player = Player.new()
  player.tear_the_strip()
  player.wait(60)
  player.press("   ")
  expect player.screen().contains("You gathered 0 crumbs.") and player.screen().contains("5 holes")
  player.press(key)
  expect player.state.seed == u64(seed) and player.screen().contains("Holes 0")
  player.tear_the_strip()
  player.wait(60)
  expect player.screen().contains("Your best is 0.")
}

test "every cell of a race is painted, out to the right edge" {
  var player = Player.new(), frame = tui.Frame.new((80, 24))
  if each(false, true) { player.chew_through() }
  scenes.draw(edit frame, player.state)

  // `runs` drops the blanks at the end of a row, so this puts a mark after them.
  var marked = tui.Frame.new((81, 24))
  marked.put_frame(0, 0, frame)
  for row in 0..24 { marked.put(80, row, "|", palette.plain) }
  expect marked.runs().all(line => line.all(run => run.style.background != :usual))
}

test "the largest seed fits on the results, and the strip after it is 0" {
  var player = Player.new(u64.max_value())
  player.tear_the_strip()
  player.wait(60)
  expect player.screen().contains("strip 18446744073709551615.")
  player.press("\r")
  expect player.state.seed == 0
}

type Effect =
  | nothing
  | goes_left
  | goes_right
  | chews
  | pauses
  | plays
  | same_strip
  | next_strip
  | next_rival
  | quits

// This is README.md's table of keys, with NOTES.md's additions.
table effect_of(scene: app.Scene, key: Str) -> Effect {
  _                  | "q"                          => :quits
  :title             | "\r" or " "                  => :plays
  :racing            | "\x1b[A" or "w" or "k"       => :goes_left
  :racing            | "\x1b[B" or "s" or "j"       => :goes_right
  :racing            | " "                          => :chews
  :racing            | "\x1b" or "p" or "\x1a"      => :pauses
  :paused            | "\x1b" or "p" or "\r" or " " => :plays
  :results           | "r"                          => :same_strip
  :results           | "\r"                         => :next_strip
  :title or :results | "\t"                         => :next_rival
  _                  | _                            => :nothing
}

// Returns the scene, the strip's number, the ant's lane and activity, and whether the player quit.
fn Player.status(self) -> (app.Scene, u64, Int, ant.Activity, Bool) {
  (
    @state.scene,
    @state.seed,
    @state.race.ant.spot.lane,
    @state.race.ant.activity,
    @session.has_quit(),
  )
}

test "every key does its one job in every scene, and otherwise nothing" {
  set_time_limit(120s)
  scene = each(app.Scene.all)
  before = Player.in_scene(scene)
  (_, seed, lane, activity, _) = before.status()
  letters = "wksjprqxWKSJPRQ".chars.map(letter => "{letter}")
  for key in letters + ["\r", " ", "\x1b", "\x1a", "\t", "{up}", "{down}", "\x1b[C", "\x1b[D"] {
    var player = copy before
    player.press(key)
    effect = effect_of(scene, if key.size == 1 { key.lower_ascii() } else { key })
    expect (player.state.next_level == :easy) == (effect is :next_rival)
    expect player.status() == match effect {
      :nothing | :next_rival => (scene, seed, lane, activity, false)
      :goes_left => (:racing, seed, lane - 1, :running, false)
      :goes_right => (:racing, seed, lane + 1, :running, false)
      :chews => (:racing, seed, lane, :chewing, false)
      :pauses => (:paused, seed, lane, activity, false)
      :plays => (:racing, seed, lane, activity, false)
      :same_strip => (:racing, seed, 2, :running, false)
      :next_strip => (:racing, seed + 1, 2, :running, false)
      :quits => (scene, seed, lane, activity, true)
    }
  }
}

test "a race from the results looks just like a first race on the strip with that number" {
  (key, seed) = each(("r", 1), ("\r", 2))
  var player = Player.in_scene(:results)
  var fresh = Player.new(u64(seed))
  var other = Player.new(u64(3 - seed))
  player.press(key)
  expect player.screen() == fresh.screen() and player.screen() != other.screen()
}

test "the results show the best of all the earlier races, on any strip" {
  var player = Player.new()
  player.finish_with(2)
  player.skip_to_results()
  expect player.screen().contains("You gathered 2 crumbs.") and not player.screen().contains("best")
  races: List<(Text, Int, Text)> = [
    ("r", 1, "Your best is 2."),
    ("\r", 0, "Your best is 2."),
    ("r", 2, "Your best is 2."),
    ("\r", 3, "That beats your best of 2!"),
    ("\r", 1, "Your best is 3."),
  ]

  for (key, crumbs, remark) in races {
    player.press(key)
    player.finish_with(crumbs)
    expect player.screen().contains("Crumbs {crumbs} ")
    player.skip_to_results()
    expect player.screen().contains("You gathered {crumbs} crumb")
      and player.screen().contains(remark)
  }
}

test "a race that runs out of time says so for 2 seconds, and then shows its results" {
  var player = Player.in_scene(:finish)
  player.wait(59)
  expect player.screen().contains("Time's up!") and player.screen().contains("Time 0:00")
  player.wait(1)
  expect player.screen().contains("Time's up!")
    and player.screen().contains("You gathered 1 crumb.")
}

test "Tab steps round the rivals at the title and the results, and does nothing in any other scene" {
  scene = each(app.Scene.all)
  var player = Player.in_scene(scene)
  before = player.screen()
  for name in ["easy", "fair", "fierce", "none"] {
    player.press("\t")
    if scene is :title | :results {
      expect player.screen().contains(" Next rival: {name.pad_end(8)}tab changes it")
    } else {
      expect player.screen() == before and player.state.next_level is none
    }
  }

  expect player.screen() == before
}

test "the next race has the rival that was chosen" {
  (scene, key) = each((app.Scene.title, "\r"), (app.Scene.results, "\r"), (app.Scene.results, "r"))
  (tabs, level) =
    each((1, some(Level.easy)), (2, some(Level.fair)), (3, some(Level.fierce)), (4, none))
  var player = Player.in_scene(scene)
  player.press("\t".repeat(tabs) + key)
  expect player.state.scene is :racing and player.state.level == level
  expect (player.state.race.rival is none) == (level is none)
}

test "at 80 by 24, the title says how to win" {
  var player = Player.at_title()
  lines = player.screen().lines()
  expect lines[20].starts_with(" More crumbs than the rival, R, wins.  ")
  expect lines[21].trim() == "Whoever tears the strip loses."
}

test "a race against a rival starts with both ants on the map, and no score" {
  var player = Player.new(7, :fair)
  expect player.on_map('@') == [at(0, 2)] and player.on_map('R') == [at(0, 4)]
  lines = player.screen().lines().map(line => "{line}")
  expect lines[0].starts_with(" Time 2:00  You 0   Rival 0   Holes 0  ")
  expect lines[23].starts_with(" Lap 1  ")
}

test "at 80 by 24, both scores, everyone's holes and the whole hint show throughout" {
  var player = Player.new(7, :fierce), rng = random.new(3), longest = 0
  while player.state.scene is :racing {
    player.play_at_random(edit rng)
    race = copy player.state.race
    (mine, theirs) = (race.ant, races.ant_of(race, :rival))
    line = player.screen().lines()[0].words().list().join(" ")
    status = " You {mine.crumbs} Rival {theirs.crumbs} Holes {mine.holes + theirs.holes}"
    expect line.ends_with(if race.is_over() { status } else { "{status} {overview.hint(race)}" })

    longest = max(longest, line.size)
  }

  // That has two digits for the rival, the holes, the crumb and its distance.
  expect longest >= "Time 1:00 You 0 Rival 10 Holes 10 Crumb 11 is 10 ahead on the back: chew!".size
}

// Returns the clock on the top line, and its color.
fn Player.clock(edit self) -> (Text, tui.Color) {
  frame = @frame()
  run = frame.runs()[0].first_where(run => run.text.contains("Time")) else panic("there's a clock")
  (copy run.text, run.style.color)
}

test "the clock turns from white to red as it gets to 0:10" {
  var player = Player.new(7)
  for _ in 0..3299 { player.state.tick() }
  expect player.clock() == ("Time 0:11", :numbered(231))
  player.wait(1)
  expect player.clock() == ("Time 0:10", :numbered(203))
}

test "the last moment keeps the race's keys, and a solo race's results sum it up over their own" {
  var player = Player.new(7)
  player.skip_to_finish()
  expect player.screen().lines()[23].trim() == "↑↓ steer   space chew   p pause   q quit"
  player.skip_to_results()
  for words in [
    "Time's up!",
    "You gathered 0 crumbs.",
    "You chewed 0 holes by lap 8.",
    "This was strip 7.",
  ] {
    expect player.screen().contains(words)
  }

  expect player.screen().lines()[23].trim() == "enter new strip   r same strip   q quit"
}

test "after a solo tear, the top line and the results count the holes and the laps" {
  var player = Player.new(7)
  player.tear_the_strip()
  expect player.screen().lines()[0] == " Time 1:56  Crumbs 0   Lap 3   Holes 5"
  player.skip_to_results()
  expect player.screen().contains("The strip tore!")
  expect player.screen().contains("You chewed 5 holes by lap 3.")
}

test "a larger terminal has the race in its middle, and shows more of the paper" {
  var player = Player.new(7, :fair)
  expect not player.screen().contains("░ 1 ░")
  player.session.resize((100, 31))
  lines = player.screen().split('\n').map(line => "{line}")
  expect [0, 1, 2, 27, 28, 29, 30].all(row => lines[row].is_blank())
  expect lines[3].starts_with(" Time 2:00") and lines[3].ends_with("chew!") and lines[3].size == 99
  expect lines[4] == "▄".repeat(100)
  expect lines[23].char_list()[14] == '@' and lines[25].char_list()[14] == 'R'
  expect lines[20] == "▀".repeat(100) and lines[26].starts_with(" Lap 1 ")
  expect lines[5..20].any(line => line.contains("░ 1 ░"))
}
