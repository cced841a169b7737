// What the screen shows, and what each key does.
import extra/term_ui as ui
import extra/tui { Frame, Key }
import ./close_up
import ./overview
import ./palette
import ./race { Ending, Race, ticks_per_second }

const tick = 1s / ticks_per_second
const hurry_seconds = 10

// This runs again after every key or timer, so the state only changes inside a handler.
pub fn show(edit race: Race) {
  if ui.every("tick", tick) { race.tick() }
  if is_any_pressed([:up, :char('w'), :char('k')]) { race.steer(:left) }
  if is_any_pressed([:down, :char('s'), :char('j')]) { race.steer(:right) }
  if ui.is_pressed(:char(' ')) { race.chew() }
  if ui.is_pressed(:char('q')) { ui.quit() }
  ui.canvas((edit frame) => draw_race(edit frame, race))
}

fn is_any_pressed(keys: [Key]) -> Bool { keys.any(key => ui.is_pressed(key)) }

fn draw_race(edit frame: Frame, race: Race) {
  for row in 0..frame.rows { frame.put(0, row, " ".repeat(frame.columns), palette.plain) }
  draw_status(edit frame, race)

  var paper = Frame.new((frame.columns, close_up.rows))
  close_up.draw(edit paper, race)
  frame.put_frame(0, 1, paper)

  var map = Frame.new((overview.columns, overview.rows))
  overview.draw(edit map, race)
  frame.put_frame(4, 1 + close_up.rows, map)
  frame.put(1, 23, "↑↓ steer  space chew  q quit", palette.quiet)
  if race.ending is some(ending) { frame.put(40, 23, headline(ending), palette.alarm) }
}

fn draw_status(edit frame: Frame, race: Race) {
  seconds = race.ticks_left.ceil_div(ticks_per_second)
  clock_style = if seconds <= hurry_seconds { palette.alarm } else { palette.strong }
  frame.put(1, 0, "Time {seconds / 60}:{(seconds % 60).zero_pad(2)}", clock_style)
  frame.put(12, 0, "Crumbs {race.trail.gathered}", palette.strong)
  frame.put(23, 0, "Lap {race.lap()}", palette.plain)
  frame.put(31, 0, "Holes {race.strip.hole_count()}", palette.plain)
  hint = overview.hint(race)
  frame.put(frame.columns - 1 - hint.size, 0, hint, palette.hint)
}

table headline(ending: Ending) -> Str {
  :out_of_time => "Time's up!"
  :torn        => "The strip tore!"
}
