import random
import ./app { Scene, against, edit_race }
import ./backlog { Backlog }
import ./helpers/players { Player }
import ./helpers/races {
  ant_of, at, bring_to, chase_crumb, chewing_toward_a_tear, gathered_by, run_onto_crumb, steer_into,
  steer_toward, tick_without,
}
import ./helpers/screens { cells_of }
import ./race { Racer }

with Backlog = backlog.Frames.new()

const keys = "↑↓ steer space chew p pause q quit"

fn App.screen(self) -> Text {
  var frame = Frame.new((80, 24))
  draw(edit frame, self)
  frame.text()
}

// Returns what the bottom line says after the player's lap.
fn App.news(self) -> Text {
  line = @screen().lines()[23].words().list().join(" ")
  line.strip_prefix("Lap {@race.ant.lap()} ") else panic("the lap is missing from {line}")
}

// Returns the clock on the top line, and its color.
fn Player.clock(edit self) -> (Text, tui.Color) {
  frame = @frame()
  run = frame.runs()[0].first_where(run => run.text.contains("Time")) else panic("there's a clock")
  (copy run.text, run.style.color)
}

fn App.play_to_results(edit self) {
  while @scene is not :results { @tick() }
}

// Plays all but the last tick of this race, so that the ants gather just these crumbs on foot. The
// rival sets off half a lap late, so that there's an ant on each face.
fn App.gather(edit self, mine: Int, rivals: Int = 0) {
  edit_race(edit self, (edit race) => {
    while race.ticks_left > 1 {
      var waiting = List<Racer>()
      for (racer, wanted) in [(Racer.player, mine), (Racer.rival, rivals)] {
        ant = race.ant_of(racer) else continue
        if ant.crumbs == wanted or (racer is :rival and race.ticks_left > 3600 - 180) {
          waiting.push(racer)
        } else {
          steer_toward(edit race, race.trail.due().lane, racer)
        }
      }

      tick_without(edit race, waiting)
    }
  })
}

// Returns a race just after the other ant's hole has made this one's chew fatal.
fn about_to_tear(racer: Racer) -> Race {
  var race = chewing_toward_a_tear(racer)
  for _ in 0..11 { race.tick() }
  expect not against(:easy, race).screen().contains("Chewing here")
  race.tick()
  race
}

// --- The title ---

test "at 80 by 24, the title gives the length of a race and the map's marks, and nothing is cut" {
  var player = Player.at_title()
  lines = cells_of(player.screen(), 80)
  beside_picture = lines[..23].flat_map(line => line[39..].map(cell => "{cell}")).join("")
  text = beside_picture.words().list().join(" ")
  expect text.starts_with("ANT ON A TWISTED LOOP")
  expect text.contains("A race lasts two minutes.")
  expect text.ends_with(
    "On the map, @ is you, o is a hole, + is where you'd come out of a chew, "
      + "and ! is where a chew tears the strip."
  )

  expect player.screen().lines()[23].trim() == "enter start   ↑↓ steer   space chew   q quit"
}

test "at 80 by 24, the title says how to win" {
  var player = Player.at_title()
  lines = player.screen().lines()
  expect lines[20].starts_with(" More crumbs than the rival, R, wins.  ")
  expect lines[21].trim() == "Whoever tears the strip loses."
}

// --- The layout of a race ---

test "every cell of a race is painted, out to the right edge" {
  var player = Player.new(), frame = Frame.new((80, 24))
  if each(false, true) { player.chew_through() }
  draw(edit frame, player.state)

  // `runs` drops the blanks at the end of a row, so this puts a mark after them.
  var marked = Frame.new((81, 24))
  marked.put_frame(0, 0, frame)
  for row in 0..24 { marked.put(80, row, "|", palette.plain) }
  expect marked.runs().all(line => line.all(run => run.style.background != :usual))
}

test "a larger terminal has the race in its middle, and shows more of the paper" {
  var player = Player.new(7, :fair)
  expect not player.screen().contains("░ 1 ░")
  player.session.resize((100, 31))
  lines = player.screen().split('\n').map(line => "{line}")
  expect [0, 1, 2, 27, 28, 29, 30].all(row => lines[row].is_blank())
  expect lines[3].starts_with(" Time 2:00") and lines[3].ends_with("chew!") and lines[3].size == 99
  expect lines[4] == "▄".repeat(100)
  expect lines[23].char_list()[14] == '@' and lines[25].char_list()[14] == 'R'
  expect lines[20] == "▀".repeat(100) and lines[26].starts_with(" Lap 1 ")
  expect lines[5..20].any(line => line.contains("░ 1 ░"))
}

// --- The top line ---

test "the clock turns from white to red as it gets to 0:10" {
  var player = Player.new(7)
  for _ in 0..3299 { player.state.tick() }
  expect player.clock() == ("Time 0:11", :numbered(231))
  player.wait(1)
  expect player.clock() == ("Time 0:10", :numbered(203))
}

test "a race against a rival starts with both ants on the map, and no score" {
  var player = Player.new(7, :fair)
  expect player.on_map('@') == [at(0, 2)] and player.on_map('R') == [at(0, 4)]
  lines = player.screen().lines().map(line => "{line}")
  expect lines[0].starts_with(" Time 2:00  You 0   Rival 0   Holes 0  ")
  expect lines[23].starts_with(" Lap 1  ")
}

test "at 80 by 24, both scores, everyone's holes and the whole hint show throughout" {
  var player = Player.new(7, :fierce), rng = random.new(3), longest = 0
  while player.state.scene is :racing {
    player.play_at_random(edit rng)
    race = copy player.state.race
    (mine, theirs) = (race.ant, ant_of(race, :rival))
    line = player.screen().lines()[0].words().list().join(" ")
    status = " You {mine.crumbs} Rival {theirs.crumbs} Holes {mine.holes + theirs.holes}"
    expect line.ends_with(if race.is_over() { status } else { "{status} {overview.hint(race)}" })

    longest = max(longest, line.size)
  }

  // That has two digits for the rival, the holes, the crumb and its distance.
  expect longest >= "Time 1:00 You 0 Rival 10 Holes 10 Crumb 11 is 10 ahead on the back: chew!".size
}

test "the hint warns at once when the rival's hole makes the player's chew fatal, and only then" {
  racer = each(Racer.all)
  expect against(:easy, about_to_tear(racer)).screen().contains("Chewing here tears the strip!")
    == (racer is :player)
}

// --- A gust's message ---

test "a gust is announced for 2 seconds of the race's clock, which a pause stops" {
  var state = against(:easy, gathered_by([:rival, :rival]))
  expect state.news() == keys
  edit_race(edit state, (edit race) => run_onto_crumb(edit race, :rival, others: at(2, 1)))
  expect state.screen().contains("You 0   Rival 3 ")
    and state.screen().contains("Crumb 4 is 8 ahead\n")
  for (scene, ticks) in [(Scene.racing, 30), (Scene.paused, 300), (Scene.racing, 30)] {
    if scene is :paused { state.pause() } else { state.play() }
    for _ in 0..ticks {
      expect state.scene == scene and state.news() == "A gust blew crumb 4 your way!"
      state.tick()
    }
  }

  expect state.news() == keys and state.screen().contains("You 1   Rival 3 ")
}

test "a gust that a key brings is announced at once, and for just as long" {
  var race = gathered_by([:player, :player])
  bring_to(edit race, at(12, 3), at(68, 3))
  var state = against(:easy, race)
  state.steer(:left)
  for _ in 0..60 {
    expect state.news() == "A gust blew crumb 4 to the rival!"
    state.tick()
  }

  expect state.news() == keys
}

test "nothing is announced if the other ant gathers the next crumb at once" {
  var race = gathered_by([:player, :player])
  run_onto_crumb(edit race, :player, others: at(29, 4))
  var state = against(:easy, race)
  expect state.news() == keys and state.screen().contains("You 3   Rival 1 ")
}

test "the count starts again in each race, and a solo race has no gusts" {
  var state = against(:easy, gathered_by([:rival, :rival]))
  state.gather(0, 2)
  state.play_to_results()
  expect state.screen().contains("You had 0 crumbs")
    and state.screen().contains("rival had 2 crumbs")
  state.race_same_strip()
  edit_race(edit state, (edit race) => run_onto_crumb(edit race, :rival))
  expect state.race.trail.due() == Race.new(7).trail.crumbs[1] and state.news() == keys

  state.play_to_results()
  while state.next_level is not none { state.choose_next_level() }
  state.race_same_strip()
  while state.race.trail.gathered < 3 {
    edit_race(edit state, (edit race) => chase_crumb(edit race))
  }

  expect state.race.trail.due() == at(29, 4)
  expect state.screen().lines()[23].words().list().join(" ") == keys
}

test "a gust's message stays through the last moment of a race, but not into the next" {
  var race = gathered_by([:player, :player])
  bring_to(edit race, at(12, 3), at(68, 3))
  while race.ticks_left > 2 { tick_without(edit race, Racer.all) }
  steer_into(edit race, 2)
  expect race.ant.crumbs == 3
  var state = against(:easy, race)
  while state.scene is not :results {
    expect state.news() == "A gust blew crumb 4 to the rival!"
    state.tick()
  }

  state.race_same_strip()
  expect state.news() == keys
}

// --- The last moment and the results ---

test "the last moment keeps the race's keys, and a solo race's results sum it up over their own" {
  var player = Player.new(7)
  player.skip_to_finish()
  expect player.screen().lines()[23].trim() == "↑↓ steer   space chew   p pause   q quit"
  player.skip_to_results()
  for words in [
    "Time's up!",
    "You gathered 0 crumbs.",
    "You chewed 0 holes by lap 8.",
    "This was strip 7.",
  ] {
    expect player.screen().contains(words)
  }

  expect player.screen().lines()[23].trim() == "enter new strip   r same strip   q quit"
}

test "after a solo tear, the top line and the results count the holes and the laps" {
  var player = Player.new(7)
  player.tear_the_strip()
  expect player.screen().lines()[0] == " Time 1:56  Crumbs 0   Lap 3   Holes 5"
  player.skip_to_results()
  expect player.screen().contains("The strip tore!")
  expect player.screen().contains("You chewed 5 holes by lap 3.")
}

test "the last moment and the results say who tore the strip, who won, and who chewed what" {
  (racer, verdict, record) = each(
    (Racer.player, "You tore the strip! You lost.", "0 won, 1 lost"),
    (Racer.rival, "The rival tore the strip! You won.", "1 won, 0 lost"),
  )

  var race = about_to_tear(racer)
  while not ant_of(race, racer).is_nearly_through() { race.tick() }
  var state = against(:easy, race)
  state.tick()
  expect state.scene is :finish and state.screen().contains(verdict)
  expect state.screen().contains("You 0   Rival 0   Holes 5")
  state.play_to_results()
  for words in [
    verdict,
    "You had 0 crumbs and 4 holes.",
    "The rival had 0 crumbs and 1 hole.",
    record,
  ] {
    expect state.screen().contains(words)
  }
}

test "the largest seed fits on the results, and the strip after it is 0" {
  var player = Player.new(u64.max_value())
  player.tear_the_strip()
  player.wait(60)
  expect player.screen().contains("strip 18446744073709551615.")
  player.press("\r")
  expect player.state.seed == 0
}

// --- The best score and the record ---

test "the results show the best of all the earlier races, on any strip" {
  var player = Player.new()
  player.finish_with(2)
  player.skip_to_results()
  expect player.screen().contains("You gathered 2 crumbs.") and not player.screen().contains("best")
  races: List<(Text, Int, Text)> = [
    ("r", 1, "Your best is 2."),
    ("\r", 0, "Your best is 2."),
    ("r", 2, "Your best is 2."),
    ("\r", 3, "That beats your best of 2!"),
    ("\r", 1, "Your best is 3."),
  ]

  for (key, crumbs, remark) in races {
    player.press(key)
    player.finish_with(crumbs)
    expect player.screen().contains("Crumbs {crumbs} ")
    player.skip_to_results()
    expect player.screen().contains("You gathered {crumbs} crumb")
      and player.screen().contains(remark)
  }
}

test "a first solo race has no best to beat, whatever came before it" {
  var state = App.new(7, :fierce)
  state.play()
  state.gather(3, 1)
  state.play_to_results()
  state.choose_next_level()
  state.race_next_strip()
  state.play_to_results()
  expect state.screen().contains("You gathered") and not state.screen().contains("best")
}

test "the results keep a record for each level, and a best score for solo races" {
  var state = App.new(7)
  state.play()
  state.gather(8)
  state.play_to_results()
  expect state.screen().contains("You gathered 8 crumbs.")

  for _ in 0..2 { state.choose_next_level() }
  state.race_same_strip()
  state.gather(12, 9)
  state.play_to_results()
  for words in [
    "Time's up! You won.",
    "You had 12 crumbs and 0 holes.",
    "The rival had 9 crumbs and ",
  ] {
    expect state.screen().contains(words)
  }

  expect not state.screen().contains("best")

  state.race_same_strip()
  state.gather(11, 11)
  state.play_to_results()
  state.choose_next_level()
  for words in [
    "Time's up! You drew.",
    "You had 11 crumbs",
    "The rival had 11 crumbs",
    "Your races against fair:",
    "1 won, 0 lost and 1 drawn.",
    "Next rival: fierce",
  ] {
    expect state.screen().contains(words)
  }

  state.race_same_strip()
  state.play_to_results()
  for words in [
    "Time's up! You lost.",
    "Your races against fierce:",
    "0 won, 1 lost and 0 drawn.",
  ] {
    expect state.screen().contains(words)
  }

  state.choose_next_level()
  state.race_same_strip()
  state.gather(6)
  state.play_to_results()
  expect state.screen().contains("You gathered 6 crumbs.")
    and state.screen().contains("Your best is 8.")
}
