// Connects the keys, the timer and the screen to the game.
import extra/term_ui as ui
import extra/tui { Key }
import ./app { App }
import ./backlog { Backlog }
import ./race { Race, ticks_per_second }
import ./scenes

const tick = 1s / ticks_per_second

// This runs again after every key or timer, so the state only changes inside a handler.
pub fn show(edit state: App) {
  // No key, timer or resize changes a race that's waiting or over, except to start a fresh one.
  claim match old state.scene {
    :paused => identical(state.race, old state.race)
    :racing =>
      state.seed == old state.seed and old state.race.ticks_left - state.race.ticks_left is 0 | 1
    :title | :finish | :results => identical(state.race, old state.race)
      or identical(state.race, Race.new(state.seed, state.level is not none))
  }

  if is_letter_pressed('q') { ui.quit() }

  // A hand-over has main suspend the program. If term_ui did that itself, an Esc that came right
  // behind the key would be read after `fg`, and end the pause.
  if ui.is_pressed(:char('z'), mods: :ctrl) {
    state.pause()
    ui.hand_over()
  }

  ui.with_size((columns, rows) => {
    if columns < scenes.min_columns or rows < scenes.rows {
      // The player can't see the race, so it waits for them.
      if ui.every("hidden", tick) { state.pause() }
      ui.text(
        "Make the terminal at least {scenes.min_columns} by {scenes.rows}, or press q to quit."
      )
    } else {
      // The game waits for a terminal that's behind, so that the ant doesn't run on unseen.
      if ui.every("tick", tick) and Backlog.is_empty() { state.tick() }
      handle_keys(edit state)
      ui.canvas((edit frame) => scenes.draw(edit frame, state))
    }
  })
}

fn handle_keys(edit state: App) {
  claim match old state.scene {
    :paused | :finish => identical(state.race, old state.race)
    :racing => state.seed == old state.seed and state.race.ticks_left == old state.race.ticks_left
    :title | :results => identical(state.race, old state.race)
      or identical(state.race, Race.new(state.seed, state.level is not none))
  }

  match state.scene {
    :title => {
      if ui.is_pressed(:tab) { state.choose_next_level() }
      if is_any_pressed([:enter, :char(' ')], "") { state.play() }
    }
    :racing => {
      if is_any_pressed([:up], "wk") { state.steer(:left) }
      if is_any_pressed([:down], "sj") { state.steer(:right) }
      if ui.is_pressed(:char(' ')) { state.chew() }
      if is_any_pressed([:escape], "p") { state.pause() }
    }
    :paused => if is_any_pressed([:enter, :escape, :char(' ')], "p") { state.play() }
    :finish => {}

    // Space does nothing here, since a player may still be trying to chew.
    :results => {
      if ui.is_pressed(:tab) { state.choose_next_level() }
      if ui.is_pressed(:enter) { state.race_next_strip() }
      if is_letter_pressed('r') { state.race_same_strip() }
    }
  }
}

fn is_any_pressed(keys: [Key], letters: Str) -> Bool {
  keys.any(key => ui.is_pressed(key)) or letters.chars.any(letter => is_letter_pressed(letter))
}

// Caps Lock makes no difference.
fn is_letter_pressed(letter: Char) -> Bool {
  ui.is_pressed(:char(letter)) or ui.is_pressed(:char(letter.upper_ascii()))
}
