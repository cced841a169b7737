import extra/tui { Frame }
import ./helpers/races {
  ant_of, at, bring_to, chase_crumb, chewing_toward_a_tear, gathered_by, run_onto_crumb, steer_into,
  steer_toward, tick_without,
}
import ./race { Racer }
import ./scenes

// Only this file may write an App's fields, so it has the two helpers that set up a race in one.
pub fn against(level: Level, take race: Race) -> App {
  App { ..App.new(7, level), scene: :racing, level, race }
}

pub fn edit_race(edit state: App, change: fn(edit Race)) { change(edit state.race) }

fn App.screen(self) -> Text {
  var frame = Frame.new((80, 24))
  scenes.draw(edit frame, self)
  frame.text()
}

fn App.play_to_results(edit self) {
  while @scene is not :results { @tick() }
}

// Plays all but the last tick of this race, so that the ants gather just these crumbs on foot. The
// rival sets off half a lap late, so that there's an ant on each face.
fn App.gather(edit self, mine: Int, rivals: Int = 0) {
  while @race.ticks_left > 1 {
    var waiting = List<Racer>()
    for (racer, wanted) in [(Racer.player, mine), (Racer.rival, rivals)] {
      ant = @race.ant_of(racer) else continue
      if ant.crumbs == wanted or (racer is :rival and @race.ticks_left > 3600 - 180) {
        waiting.push(racer)
      } else {
        steer_toward(edit @race, @race.trail.due().lane, racer)
      }
    }

    tick_without(edit @race, waiting)
  }
}

test "the results keep a record for each level, and a best score for solo races" {
  var app = App.new(7)
  app.play()
  app.gather(8)
  app.play_to_results()
  expect app.screen().contains("You gathered 8 crumbs.")

  for _ in 0..2 { app.choose_next_level() }
  app.race_same_strip()
  app.gather(12, 9)
  app.play_to_results()
  for words in [
    "Time's up! You won.",
    "You had 12 crumbs and 0 holes.",
    "The rival had 9 crumbs and ",
  ] {
    expect app.screen().contains(words)
  }

  expect not app.screen().contains("best")

  app.race_same_strip()
  app.gather(11, 11)
  app.play_to_results()
  app.choose_next_level()
  for words in [
    "Time's up! You drew.",
    "You had 11 crumbs",
    "The rival had 11 crumbs",
    "Your races against fair:",
    "1 won, 0 lost and 1 drawn.",
    "Next rival: fierce",
  ] {
    expect app.screen().contains(words)
  }

  app.race_same_strip()
  app.play_to_results()
  for words in [
    "Time's up! You lost.",
    "Your races against fierce:",
    "0 won, 1 lost and 0 drawn.",
  ] {
    expect app.screen().contains(words)
  }

  app.choose_next_level()
  app.race_same_strip()
  app.gather(6)
  app.play_to_results()
  expect app.screen().contains("You gathered 6 crumbs.")
    and app.screen().contains("Your best is 8.")
}

test "a first solo race has no best to beat, whatever came before it" {
  var app = App.new(7, :fierce)
  app.play()
  app.gather(3, 1)
  app.play_to_results()
  app.choose_next_level()
  app.race_next_strip()
  app.play_to_results()
  expect app.screen().contains("You gathered") and not app.screen().contains("best")
}

// A race against easy, just after the rival's or the player's hole has made the other's chew fatal.
fn about_to_tear(racer: Racer) -> App {
  var app = against(:easy, chewing_toward_a_tear(racer))
  for _ in 0..11 { app.race.tick() }
  expect not app.screen().contains("Chewing here")
  app.race.tick()
  app
}

test "the hint warns at once when the rival's hole makes the player's chew fatal, and only then" {
  racer = each(Racer.all)
  expect about_to_tear(racer).screen().contains("Chewing here tears the strip!")
    == (racer is :player)
}

test "the last moment and the results say who tore the strip, who won, and who chewed what" {
  (racer, verdict, record) = each(
    (Racer.player, "You tore the strip! You lost.", "0 won, 1 lost"),
    (Racer.rival, "The rival tore the strip! You won.", "1 won, 0 lost"),
  )

  var app = about_to_tear(racer)
  while not ant_of(app.race, racer).is_nearly_through() { app.race.tick() }
  app.tick()
  expect app.scene is :finish and app.screen().contains(verdict)
  expect app.screen().contains("You 0   Rival 0   Holes 5")
  app.play_to_results()
  for words in [
    verdict,
    "You had 0 crumbs and 4 holes.",
    "The rival had 0 crumbs and 1 hole.",
    record,
  ] {
    expect app.screen().contains(words)
  }
}

const keys = "↑↓ steer space chew p pause q quit"

// Returns what the bottom line says after the player's lap.
fn App.news(self) -> Text {
  line = @screen().lines()[23].words().list().join(" ")
  line.strip_prefix("Lap {@race.ant.lap()} ") else panic("the lap is missing from {line}")
}

test "a gust is announced for 2 seconds of the race's clock, which a pause stops" {
  var app = against(:easy, gathered_by([:rival, :rival]))
  expect app.news() == keys
  run_onto_crumb(edit app.race, :rival, others: at(2, 1))
  expect app.screen().contains("You 0   Rival 3 ") and app.screen().contains("Crumb 4 is 8 ahead\n")
  for (scene, ticks) in [(Scene.racing, 30), (Scene.paused, 300), (Scene.racing, 30)] {
    if scene is :paused { app.pause() } else { app.play() }
    for _ in 0..ticks {
      expect app.scene == scene and app.news() == "A gust blew crumb 4 your way!"
      app.tick()
    }
  }

  expect app.news() == keys and app.screen().contains("You 1   Rival 3 ")
}

test "a gust that a key brings is announced at once, and for just as long" {
  var app = against(:easy, gathered_by([:player, :player]))
  bring_to(edit app.race, at(12, 3), at(68, 3))
  app.steer(:left)
  for _ in 0..60 {
    expect app.news() == "A gust blew crumb 4 to the rival!"
    app.tick()
  }

  expect app.news() == keys
}

test "nothing is announced if the other ant gathers the next crumb at once" {
  var app = against(:easy, gathered_by([:player, :player]))
  run_onto_crumb(edit app.race, :player, others: at(29, 4))
  expect app.news() == keys and app.screen().contains("You 3   Rival 1 ")
}

test "the count starts again in each race, and a solo race has no gusts" {
  var app = against(:easy, gathered_by([:rival, :rival]))
  app.gather(0, 2)
  app.play_to_results()
  expect app.screen().contains("You had 0 crumbs") and app.screen().contains("rival had 2 crumbs")
  app.race_same_strip()
  run_onto_crumb(edit app.race, :rival)
  expect app.race.trail.due() == Race.new(7).trail.crumbs[1] and app.news() == keys

  app.play_to_results()
  while app.next_level is not none { app.choose_next_level() }
  app.race_same_strip()
  while app.race.trail.gathered < 3 { chase_crumb(edit app.race) }
  expect (app.race.trail.due().along, app.race.trail.due().lane) == (29, 4)
  expect app.screen().lines()[23].words().list().join(" ") == keys
}

test "a gust's message stays through the last moment of a race, but not into the next" {
  var app = against(:easy, gathered_by([:player, :player]))
  bring_to(edit app.race, at(12, 3), at(68, 3))
  while app.race.ticks_left > 2 { tick_without(edit app.race, Racer.all) }
  steer_into(edit app.race, 2)
  expect app.race.ant.crumbs == 3
  while app.scene is not :results {
    expect app.news() == "A gust blew crumb 4 to the rival!"
    app.tick()
  }

  app.race_same_strip()
  expect app.news() == keys
}
