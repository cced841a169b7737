// A Session runs the view with no terminal.
import ./palette
import ./track

with Backlog = backlog.Frames.new()

const up = "\x1b[A"
const down = "\x1b[B"

type Player { state: App, session: ui.Session }

fn Player.at_title(seed: u64 = 1) -> Player {
  var player = Player { state: App.new(seed), session: ui.Session.new((80, 24)) }
  _ = player.screen()
  player
}

// Returns a player whose race has just begun.
fn Player.new(seed: u64 = 1) -> Player {
  var player = Player.at_title(seed)
  player.press("\r")
  player
}

fn Player.screen(edit self) -> Text {
  frame = @session.render((edit provider) => with ui.View = edit provider { show(edit @state) })
  frame.text()
}

fn Player.press(edit self, keys: Str) {
  @session.send_keys(keys)
  _ = @screen()
}

fn Player.wait(edit self, ticks: Int) {
  for _ in 0..ticks {
    @session.advance(tick)
    _ = @screen()
  }
}

fn Player.ant_row(edit self) -> Int? {
  @screen().lines().find_where(line => line.contains("██━●█"))
}

test "the arrows, w and s, and k and j all steer" {
  (left, right) = each((up, down), ("w", "s"), ("k", "j"), ("W", "S"))
  var player = Player.new()
  expect player.ant_row() == 9
  player.press(left)
  expect player.ant_row() == 6
  player.press(right + right)
  expect player.ant_row() == 12
}

test "the ant runs by itself, at six spots a second" {
  var player = Player.new()
  player.wait(ticks_per_second)
  expect player.state.race.ant.along == 6 and player.screen().contains("Time 1:59")
}

test "space chews, with a bar that fills, and the hole is drawn" {
  var player = Player.new()
  player.press(up + " ")
  player.wait(23)
  expect player.screen().contains(" ███░░░ ")
  player.wait(27)  // The rest of the chew, and the flip.
  expect player.ant_row() == 12 and player.screen().contains("Holes 1")
  player.wait(15)
  expect player.screen().contains("▛▘ ▝▜")
}

test "a chewing ant is drawn in the middle of its spot, wherever on it the chew began" {
  var player = Player.new(), from_the_middle = Player.new()
  player.wait(each(3..8))
  from_the_middle.wait(5)
  player.press(" ")
  from_the_middle.press(" ")
  expect player.screen() == from_the_middle.screen()
}

fn Player.chew_through(edit self) {
  @press(" ")
  while @state.race.activity is :chewing and not @state.race.is_over() { @wait(1) }
}

// Chews straight across the start line, and stops on the last lane. Each hole mirrors the lanes.
fn Player.chew_four_lanes(edit self) {
  @press(up + up)
  for hole in 0..4 {
    @chew_through()
    @press(if hole % 2 == 0 { up } else { down })
    while @state.race.activity is not :running { @wait(1) }
  }
}

test "a spot that would tear the strip is marked, and chewing it ends the race" {
  var player = Player.new()
  expect not player.screen().contains("!~  !")
  player.chew_four_lanes()
  expect player.screen().contains("!~  !")
  player.chew_through()
  expect player.screen().contains("The strip tore")
}

// Returns the middle row of a spot that's near the start, as the first screen shows it.
fn middle_of(screen: Str, spot: track.Spot) -> Text {
  cells = screen.lines()[3 + 3 * spot.lane].pad_end(80).char_list()
  cells[10 + 5 * spot.along..15 + 5 * spot.along].map(cell => "{cell}").join("")
}

test "ink is solid on this face, and a mirrored shadow if it's on the back" {
  var player = Player.new()
  screen = player.screen()
  for spot in track.all_spots.filter(spot => 1 <= spot.along <= 13) {
    if player.state.race.trail.crumbs.any(crumb => crumb == spot or crumb == spot.back()) {
      continue
    }

    is_inked = player.state.race.strip.has_ink(spot)
    behind = track.Spot { along: spot.along + 36, lane: 4 - spot.lane }
    expect middle_of(screen, spot).contains("███") == is_inked
    expect (middle_of(screen, spot) == "░░░░░")
      == (player.state.race.strip.has_ink(behind) and not is_inked)
  }

  expect screen.contains("███") and screen.contains("░░░░░")
}

test "a crumb shows its number, and so does its shadow" {
  var faces_seen = Set<Bool>()
  for seed in 0..20 {
    var player = Player.new(u64(seed))
    crumb = player.state.race.trail.due()
    is_in_front = crumb.along < 36
    spot = if is_in_front { crumb } else { crumb.back() }
    if spot.along > 13 or player.state.race.strip.has_ink(spot) { continue }
    expect middle_of(player.screen(), spot) == if is_in_front { "█ 1 █" } else { "░ 1 ░" }
    faces_seen.add(is_in_front)
  }

  expect faces_seen.size == 2
}

test "the race waits at the title, and while it's paused" {
  var player = Player.at_title()
  player.wait(10)
  expect player.screen().contains("ANT ON A TWISTED LOOP")
  player.press("\rp" + up)
  player.wait(10)
  expect player.screen().contains("Paused")
  expect player.state.race.ticks_left == race.race_ticks and player.state.race.ant == race.start
  player.press("p")
  player.wait(10)
  expect player.state.race.ticks_left == race.race_ticks - 10
}

test "a terminal that gets too small pauses the race" {
  var player = Player.new()
  player.session.resize(each((79, 24), (80, 23)))
  expect player.screen().contains("at least 80 by 24")
  player.wait(10)
  player.session.resize((80, 24))
  expect player.screen().contains("Paused") and player.state.race.ticks_left == race.race_ticks
}

test "every scene can be drawn at any size, and q quits it" {
  var player = Player.at_title()
  scene = each(app.Scene.all)
  if scene is not :title { player.press("\r") }
  if scene is :paused { player.press("p") }
  if scene is :finish | :results { player.tear_the_strip() }
  if scene is :results { player.wait(60) }
  expect player.state.scene == scene
  for size in [(0, 0), (1, 1), (81, 25), (500, 100)] {
    player.session.resize(size)
    _ = player.screen()
  }

  player.press("q")
  expect player.session.has_quit()
}

fn Player.tear_the_strip(edit self) {
  @chew_four_lanes()
  @chew_through()
}

test "the results outlast the space bar, and lead to the same strip or a new one" {
  (key, seed) = each(("r", 1), ("\r", 2))
  var player = Player.new()
  player.tear_the_strip()
  player.wait(60)
  player.press("   ")
  expect player.screen().contains("You gathered 0 crumbs.") and player.screen().contains("5 holes")
  player.press(key)
  expect player.state.seed == u64(seed) and player.screen().contains("Holes 0")
  player.tear_the_strip()
  player.wait(60)
  expect player.screen().contains("Your best is 0.")
}

test "the paper swings over after a drop, and is flat again before the ant runs on" {
  var player = Player.new()
  player.chew_through()
  expect player.screen().lines()[1].is_blank()
  player.wait(5)
  expect player.screen().lines()[1] == "▄".repeat(80) and player.state.race.activity is :landing
}

test "every cell of a race is painted, out to the right edge" {
  var player = Player.new(), frame = tui.Frame.new((80, 24))
  if each(false, true) { player.chew_through() }
  scenes.draw(edit frame, player.state)

  // `runs` drops the blanks at the end of a row, so this puts a mark after them.
  var marked = tui.Frame.new((81, 24))
  marked.put_frame(0, 0, frame)
  for row in 0..24 { marked.put(80, row, "|", palette.plain) }
  expect marked.runs().all(line => line.all(run => run.style.background != :usual))
}

test "the largest seed fits on the results, and the strip after it is 0" {
  var player = Player.new(u64.max_value())
  player.tear_the_strip()
  player.wait(60)
  expect player.screen().contains("strip 18446744073709551615.")
  player.press("\r")
  expect player.state.seed == 0
}
