// What the screen shows, and what each key does.
import extra/term_ui as ui
import extra/tui { Frame, Key }
import ./close_up
import ./palette
import ./race { Ending, Race, ticks_per_second }

const tick = 1s / ticks_per_second
const hurry_seconds = 10

// This runs again after every key or timer, so the state only changes inside a handler.
pub fn show(edit race: Race) {
  if ui.every("tick", tick) { race.tick() }
  if is_any_pressed([:up, :char('w'), :char('k')]) { race.steer(:left) }
  if is_any_pressed([:down, :char('s'), :char('j')]) { race.steer(:right) }
  if ui.is_pressed(:char(' ')) { race.chew() }
  if ui.is_pressed(:char('q')) { ui.quit() }
  ui.canvas((edit frame) => draw_race(edit frame, race))
}

fn is_any_pressed(keys: [Key]) -> Bool { keys.any(key => ui.is_pressed(key)) }

fn draw_race(edit frame: Frame, race: Race) {
  for row in 0..frame.rows { frame.put(0, row, " ".repeat(frame.columns), palette.plain) }
  draw_status(edit frame, race)

  var paper = Frame.new((frame.columns, close_up.rows))
  close_up.draw(edit paper, race)
  frame.put_frame(0, 1, paper)
  frame.put(1, 23, "↑↓ steer  space chew  q quit", palette.quiet)
  if race.ending is some(ending) { frame.put(40, 23, headline(ending), palette.alarm) }
}

fn draw_status(edit frame: Frame, race: Race) {
  seconds = race.ticks_left.ceil_div(ticks_per_second)
  clock_style = if seconds <= hurry_seconds { palette.alarm } else { palette.strong }
  frame.put(1, 0, "Time {seconds / 60}:{(seconds % 60).zero_pad(2)}", clock_style)
  frame.put(13, 0, "Crumbs {race.trail.gathered}", palette.strong)
  frame.put(25, 0, "Lap {race.lap()}", palette.plain)
  frame.put(34, 0, "Holes {race.strip.hole_count()}", palette.plain)
}

table headline(ending: Ending) -> Str {
  :out_of_time => "Time's up!"
  :torn        => "The strip tore!"
}
