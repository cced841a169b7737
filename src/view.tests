import ./ant
import ./helpers/players { Player, down, up }

with Backlog = backlog.Frames.new()

type Effect =
  | nothing
  | goes_left
  | goes_right
  | chews
  | pauses
  | plays
  | same_strip
  | next_strip
  | next_rival
  | quits

// This is README.md's table of keys, with NOTES.md's additions.
table effect_of(scene: app.Scene, key: Str) -> Effect {
  _                  | "q"                          => :quits
  :title             | "\r" or " "                  => :plays
  :racing            | "\x1b[A" or "w" or "k"       => :goes_left
  :racing            | "\x1b[B" or "s" or "j"       => :goes_right
  :racing            | " "                          => :chews
  :racing            | "\x1b" or "p" or "\x1a"      => :pauses
  :paused            | "\x1b" or "p" or "\r" or " " => :plays
  :results           | "r"                          => :same_strip
  :results           | "\r"                         => :next_strip
  :title or :results | "\t"                         => :next_rival
  _                  | _                            => :nothing
}

// Returns the scene, the strip's number, the ant's lane and activity, and whether the player quit.
fn Player.status(self) -> (app.Scene, u64, Int, ant.Activity, Bool) {
  (
    @state.scene,
    @state.seed,
    @state.race.ant.spot.lane,
    @state.race.ant.activity,
    @session.has_quit(),
  )
}

// --- The keys ---

test "the arrows, w and s, and k and j all steer" {
  (left, right) = each((up, down), ("w", "s"), ("k", "j"), ("W", "S"))
  var player = Player.new()
  expect player.ant_row() == 9
  player.press(left)
  expect player.ant_row() == 6
  player.press(right + right)
  expect player.ant_row() == 12
}

test "every key does its one job in every scene, and otherwise nothing" {
  set_time_limit(120s)
  scene = each(app.Scene.all)
  before = Player.in_scene(scene)
  (_, seed, lane, activity, _) = before.status()
  letters = "wksjprqxWKSJPRQ".chars.map(letter => "{letter}")
  for key in letters + ["\r", " ", "\x1b", "\x1a", "\t", "{up}", "{down}", "\x1b[C", "\x1b[D"] {
    var player = copy before
    player.press(key)
    effect = effect_of(scene, if key.size == 1 { key.lower_ascii() } else { key })
    expect (player.state.next_level == :easy) == (effect is :next_rival)
    expect player.status() == match effect {
      :nothing | :next_rival => (scene, seed, lane, activity, false)
      :goes_left => (:racing, seed, lane - 1, :running, false)
      :goes_right => (:racing, seed, lane + 1, :running, false)
      :chews => (:racing, seed, lane, :chewing, false)
      :pauses => (:paused, seed, lane, activity, false)
      :plays => (:racing, seed, lane, activity, false)
      :same_strip => (:racing, seed, 2, :running, false)
      :next_strip => (:racing, seed + 1, 2, :running, false)
      :quits => (scene, seed, lane, activity, true)
    }
  }
}

// --- The timer and the size of the terminal ---

test "the ant runs by itself, at six spots a second" {
  var player = Player.new()
  player.wait(ticks_per_second)
  expect player.state.race.ant.spot.along == 6 and player.screen().contains("Time 1:59")
}

test "a terminal that gets too small pauses the race" {
  var player = Player.new()
  player.session.resize(each((79, 24), (80, 23)))
  expect player.screen().contains("at least 80 by 24")
  player.wait(10)
  player.session.resize((80, 24))
  expect player.screen().contains("Paused") and player.state.race.ticks_left == race.race_ticks
}

test "every scene can be drawn at any size, and q quits it" {
  var player = Player.at_title()
  scene = each(app.Scene.all)
  if scene is not :title { player.press("\r") }
  if scene is :paused { player.press("p") }
  if scene is :finish | :results { player.tear_the_strip() }
  if scene is :results { player.wait(60) }
  expect player.state.scene == scene
  for size in [(0, 0), (1, 1), (81, 25), (500, 100)] {
    player.session.resize(size)
    _ = player.screen()
  }

  player.press("q")
  expect player.session.has_quit()
}
