// What the screen shows, and what each key does.
import extra/term_ui as ui
import extra/tui { Frame, Key }
import ./close_up
import ./palette
import ./race { Race, ticks_per_second }

const tick = 1s / ticks_per_second

// This runs again after every key or timer, so the state only changes inside a handler.
pub fn show(edit race: Race) {
  if ui.every("tick", tick) { race.tick() }
  if is_any_pressed([:up, :char('w'), :char('k')]) { race.steer(:left) }
  if is_any_pressed([:down, :char('s'), :char('j')]) { race.steer(:right) }
  if ui.is_pressed(:char(' ')) { race.chew() }
  if ui.is_pressed(:char('q')) { ui.quit() }
  ui.canvas((edit frame) => draw_race(edit frame, race))
}

fn is_any_pressed(keys: [Key]) -> Bool { keys.any(key => ui.is_pressed(key)) }

fn draw_race(edit frame: Frame, race: Race) {
  for row in 0..frame.rows { frame.put(0, row, " ".repeat(frame.columns), palette.plain) }
  frame.put(
    1,
    0,
    "Crumbs {race.trail.gathered}   Lap {race.lap()}   Holes {race.strip.hole_count()}",
    palette.plain,
  )
  if race.ending is :torn { frame.put(40, 0, "The strip tore!", palette.plain) }

  var paper = Frame.new((frame.columns, close_up.rows))
  close_up.draw(edit paper, race)
  frame.put_frame(0, 1, paper)
  frame.put(1, 23, "↑↓ steer  space chew  q quit", palette.quiet)
}
