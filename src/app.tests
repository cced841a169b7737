import extra/tui { Frame }
import ./helpers/races {
  ant_of, at, bring_to, chase_crumb, chewing_toward_a_tear, gathered_by, run_onto_crumb, steer_into,
  steer_toward, tick_without,
}
import ./race { Racer }
import ./scenes

fn App.screen(self) -> Text {
  var frame = Frame.new((80, 24))
  scenes.draw(edit frame, self)
  frame.text()
}

fn App.play_to_results(edit self) {
  while @scene is not :results { @tick() }
}

// Plays all but the last tick of this race, so that the ants gather just these crumbs on foot. The
// rival sets off half a lap late, so that there's an ant on each face.
fn App.gather(edit self, mine: Int, rivals: Int = 0) {
  while @race.ticks_left > 1 {
    var waiting = List<Racer>()
    for (racer, wanted) in [(Racer.player, mine), (Racer.rival, rivals)] {
      ant = @race.ant_of(racer) else continue
      if ant.crumbs == wanted or (racer is :rival and @race.ticks_left > 3600 - 180) {
        waiting.push(racer)
      } else {
        steer_toward(edit @race, @race.trail.due().lane, racer)
      }
    }

    tick_without(edit @race, waiting)
  }
}

test "the results keep a record for each level, and a best score for solo races" {
  var app = App.new(7)
  app.play()
  app.gather(8)
  app.play_to_results()
  expect app.screen().contains("You gathered 8 crumbs.")

  for _ in 0..2 { app.choose_next_level() }
  app.race_same_strip()
  app.gather(12, 9)
  app.play_to_results()
  for words in [
    "Time's up! You won.",
    "You had 12 crumbs and 0 holes.",
    "The rival had 9 crumbs and ",
  ] {
    expect app.screen().contains(words)
  }

  expect not app.screen().contains("best")

  app.race_same_strip()
  app.gather(11, 11)
  app.play_to_results()
  app.choose_next_level()
  for words in [
    "Time's up! You drew.",
    "You had 11 crumbs",
    "The rival had 11 crumbs",
    "Your races against fair:",
    "1 won, 0 lost and 1 drawn.",
    "Next rival: fierce",
  ] {
    expect app.screen().contains(words)
  }

  app.race_same_strip()
  app.play_to_results()
  for words in [
    "Time's up! You lost.",
    "Your races against fierce:",
    "0 won, 1 lost and 0 drawn.",
  ] {
    expect app.screen().contains(words)
  }

  app.choose_next_level()
  app.race_same_strip()
  app.gather(6)
  app.play_to_results()
  expect app.screen().contains("You gathered 6 crumbs.")
    and app.screen().contains("Your best is 8.")
}

test "a first solo race has no best to beat, whatever came before it" {
  var app = App.new(7, :fierce)
  app.play()
  app.gather(3, 1)
  app.play_to_results()
  app.choose_next_level()
  app.race_next_strip()
  app.play_to_results()
  expect app.screen().contains("You gathered") and not app.screen().contains("best")
}

fn against(level: Level, take race: Race) -> App {
  App { ..App.new(7, level), scene: :racing, level, race }
}

// A race against easy, just after the rival's or the player's hole has made the other's chew fatal.
fn about_to_tear(racer: Racer) -> App {
  var app = against(:easy, chewing_toward_a_tear(racer))
  for _ in 0..11 { app.race.tick() }
  expect not app.screen().contains("Chewing here")
  app.race.tick()
  app
}

test "the hint warns at once when the rival's hole makes the player's chew fatal, and only then" {
  racer = each(Racer.all)
  expect about_to_tear(racer).screen().contains("Chewing here tears the strip!")
    == (racer is :player)
}

test "the last moment and the results say who tore the strip, who won, and who chewed what" {
  (racer, verdict, record) = each(
    (Racer.player, "You tore the strip! You lost.", "0 won, 1 lost"),
    (Racer.rival, "The rival tore the strip! You won.", "1 won, 0 lost"),
  )

  var app = about_to_tear(racer)
  while not ant_of(app.race, racer).is_nearly_through() { app.race.tick() }
  app.tick()
  expect app.scene is :finish and app.screen().contains(verdict)
  expect app.screen().contains("You 0   Rival 0   Holes 5")
  app.play_to_results()
  for words in [
    verdict,
    "You had 0 crumbs and 4 holes.",
    "The rival had 0 crumbs and 1 hole.",
    record,
  ] {
    expect app.screen().contains(words)
  }
}

test "the rival steers off a ! within a tenth of a second, though that drops it through a hole" {
  (level, delay) = (each(Level.all), each(0..6))
  var race = Race.new(7, has_rival: true)
  for _ in 0..delay { tick_without(edit race, Racer.all) }
  var app = against(level, chewing_toward_a_tear(:rival, race))
  for _ in 0..11 { app.race.tick() }
  for _ in 0..3 { app.tick() }
  other = ant_of(app.race, :rival)
  expect (other.spot.along, other.spot.lane) == (36, 1) and other.activity is :dazed
  for _ in 0..60 { app.tick() }
  expect app.scene is :racing
}

// Plays on until the clock shows `until`, and returns what it showed at the last chance to go by.
fn App.last_lapse(edit self, until: Int) -> Int? {
  var last: Int? = none
  while @race.ticks_left > until {
    if rival.lets_chance_go(after_tick(@race), :easy) { last = @race.ticks_left - 1 }
    @tick()
  }

  last
}

test "a pause doesn't count toward a crumb's 30 seconds, and nor does an earlier race" {
  var app = App.new(796, :easy)
  app.play()
  _ = app.last_lapse(91 * 30)
  app.pause()
  for _ in 0..10 * 30 { app.tick() }
  app.play()
  expect app.last_lapse(87 * 30) == 90 * 30 + 3 and app.race.trail.gathered == 0

  app.play_to_results()
  app.race_same_strip()
  expect app.last_lapse(87 * 30) == 90 * 30 + 3 and app.race.trail.gathered == 0
}

test "if I gather a crumb after 29.5 seconds, the rival doesn't start to take every chance" {
  var app = against(:easy, Race.new(7, has_rival: true))
  bring_to(edit app.race, at(48, 1), at(60, 1))
  while app.race.ticks_left > 91 * 30 { tick_without(edit app.race, Racer.all) }
  bring_to(edit app.race, at(48, 1), at(60, 1))
  app.pause()
  for _ in 0..10 * 30 { app.tick() }
  app.play()
  for _ in 0..15 { app.tick() }
  app.steer(:left)
  expect app.race.ant.crumbs == 1 and app.race.trail.gathered == 1
  expect app.last_lapse(87 * 30) is some(clock) and clock < 88 * 30
}

const keys = "↑↓ steer space chew p pause q quit"

// Returns what the bottom line says after the player's lap.
fn App.news(self) -> Text {
  line = @screen().lines()[23].words().list().join(" ")
  line.strip_prefix("Lap {@race.ant.lap()} ") else panic("the lap is missing from {line}")
}

test "a gust is announced for 2 seconds of the race's clock, which a pause stops" {
  var app = against(:easy, gathered_by([:rival, :rival]))
  expect app.news() == keys
  run_onto_crumb(edit app.race, :rival, others: at(2, 1))
  expect app.screen().contains("You 0   Rival 3 ") and app.screen().contains("Crumb 4 is 8 ahead\n")
  for (scene, ticks) in [(Scene.racing, 30), (Scene.paused, 300), (Scene.racing, 30)] {
    if scene is :paused { app.pause() } else { app.play() }
    for _ in 0..ticks {
      expect app.scene == scene and app.news() == "A gust blew crumb 4 your way!"
      app.tick()
    }
  }

  expect app.news() == keys and app.screen().contains("You 1   Rival 3 ")
}

test "a gust that a key brings is announced at once, and for just as long" {
  var app = against(:easy, gathered_by([:player, :player]))
  bring_to(edit app.race, at(12, 3), at(68, 3))
  app.steer(:left)
  for _ in 0..60 {
    expect app.news() == "A gust blew crumb 4 to the rival!"
    app.tick()
  }

  expect app.news() == keys
}

test "nothing is announced if the other ant gathers the next crumb at once" {
  var app = against(:easy, gathered_by([:player, :player]))
  run_onto_crumb(edit app.race, :player, others: at(29, 4))
  expect app.news() == keys and app.screen().contains("You 3   Rival 1 ")
}

test "the count starts again in each race, and a solo race has no gusts" {
  var app = against(:easy, gathered_by([:rival, :rival]))
  app.gather(0, 2)
  app.play_to_results()
  expect app.screen().contains("You had 0 crumbs") and app.screen().contains("rival had 2 crumbs")
  app.race_same_strip()
  run_onto_crumb(edit app.race, :rival)
  expect app.race.trail.due() == Race.new(7).trail.crumbs[1] and app.news() == keys

  app.play_to_results()
  while app.next_level is not none { app.choose_next_level() }
  app.race_same_strip()
  while app.race.trail.gathered < 3 { chase_crumb(edit app.race) }
  expect (app.race.trail.due().along, app.race.trail.due().lane) == (29, 4)
  expect app.screen().lines()[23].words().list().join(" ") == keys
}

test "a gust's message stays through the last moment of a race, but not into the next" {
  var app = against(:easy, gathered_by([:player, :player]))
  bring_to(edit app.race, at(12, 3), at(68, 3))
  while app.race.ticks_left > 2 { tick_without(edit app.race, Racer.all) }
  steer_into(edit app.race, 2)
  expect app.race.ant.crumbs == 3
  while app.scene is not :results {
    expect app.news() == "A gust blew crumb 4 to the rival!"
    app.tick()
  }

  app.race_same_strip()
  expect app.news() == keys
}
