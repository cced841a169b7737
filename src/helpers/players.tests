// Plays the game by its keys, on a Session, which runs the view with no terminal. A file that uses
// a Player has to provide the Backlog.
import random
import extra/term_ui as ui
import extra/tui { Frame }
import ../app { App, Scene }
import ../race { ticks_per_second }
import ../rival { Level }
import ../track { Spot }
import ../view
import ./races { direction_to, random_direction }
import ./screens { Marks, Picture }

pub const up = "\x1b[A"
pub const down = "\x1b[B"

pub data Player { state: App, session: ui.Session }

pub fn Player.at_title(seed: u64 = 1, level: Level? = none) -> Player {
  var player = Player { state: App.new(seed, level), session: ui.Session.new((80, 24)) }
  _ = player.screen()
  player
}

// Returns a player whose race has just begun.
pub fn Player.new(seed: u64 = 1, level: Level? = none) -> Player {
  var player = Player.at_title(seed, level)
  player.press("\r")
  player
}

pub fn Player.in_scene(scene: Scene) -> Player {
  var player = Player.at_title()
  if scene is not :title { player.state.play() }
  if scene is :paused { player.state.pause() }
  if scene is :finish | :results { player.finish_with(1) }
  if scene is :results { player.skip_to_results() }
  _ = player.screen()
  player
}

// Runs the view, as the program does after each key or timer.
pub fn Player.frame(edit self) -> Frame {
  @session.render((edit provider) => with ui.View = edit provider { view.show(edit @state) })
}

pub fn Player.screen(edit self) -> Text { @frame().text() }

pub fn Player.on_map(edit self, mark: Char) -> List<Spot> { Marks.on(@screen()).spots_with(mark) }

pub fn Player.picture(edit self) -> Picture {
  screen = @screen()
  Picture.on(screen, @state.race.ant)
}

pub fn Player.ant_row(edit self) -> Int? {
  @screen().lines().find_where(line => line.contains("██━●█"))
}

pub fn Player.press(edit self, keys: Str) {
  @session.send_keys(keys)
  _ = @screen()
}

pub fn Player.wait(edit self, ticks: Int) {
  for _ in 0..ticks {
    @session.advance(1s / ticks_per_second)
    _ = @screen()
  }
}

pub fn Player.chew_through(edit self) {
  @press(" ")
  while @state.race.ant.activity is :chewing and not @state.race.is_over() { @wait(1) }
}

// Chews straight across the start line, and stops on the last lane. Each hole mirrors the lanes.
pub fn Player.chew_four_lanes(edit self) {
  @press(up + up)
  for hole in 0..4 {
    @chew_through()
    @press(if hole % 2 == 0 { up } else { down })
    while @state.race.ant.activity is not :running { @wait(1) }
  }
}

pub fn Player.tear_the_strip(edit self) {
  @chew_four_lanes()
  @chew_through()
}

// Steers or chews at random, and then plays on for up to 2 seconds without drawing.
pub fn Player.play_at_random(edit self, edit rng: random.Rng) {
  if rng.chance(0.5) { @state.steer(random_direction(edit rng)) }
  if rng.chance(0.5) { @state.chew() }
  for _ in 0..rng.between(1, 60) {
    if @state.scene is :racing { @state.tick() }
  }
}

// Plays out a race without drawing it, and gathers just this many crumbs on foot.
pub fn Player.finish_with(edit self, crumbs: Int) {
  while @state.scene is :racing {
    trail = copy @state.race.trail
    wanted = if trail.gathered < crumbs { trail.due().lane } else { (trail.due().lane + 1) % 5 }
    if direction_to(@state.race.ant, wanted) is some(direction) { @state.steer(direction) }
    @state.tick()
  }

  expect @state.race.trail.gathered == crumbs
}

// Plays on to the race's last moment, without drawing or pressing a key.
pub fn Player.skip_to_finish(edit self) {
  while @state.scene is :racing { @state.tick() }
}

pub fn Player.skip_to_results(edit self) {
  while @state.scene is :finish { @state.tick() }
  _ = @screen()
}
