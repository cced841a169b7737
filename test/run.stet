// Types into the built program, PROGRAM, on a terminal of its own, and checks what it draws.
import exec
import net
import settings
import tasks
import extra/tui

// Plays the program's output on `screen`, which is a terminal emulator, until that shows `text`.
fn wait_for(terminal: net.Conn, edit screen: tui.Pane, text: Str) {
  while not screen.frame(0).text().contains(text) {
    output = tasks.limit_waits(10s, () => terminal.next()) catch _ { none }
    _ = screen.push(output else panic("it didn't show {text}, but {screen.frame(0).text()}"))
  }
}

// Returns the seconds that are left on the clock.
fn clock(screen: tui.Pane) -> Int {
  (_, time) = screen.frame(0).text().cut_text("Time 1:")
  60
    + ((time else panic("there's no clock")).first_bytes(2).to_int()
      else panic("it has no seconds"))
}

// While nobody reads the terminal, the race only gets as far as the frames that fit in its buffer.
// That's usually a few ticks, but can be seconds if the ant is stuck, since little is redrawn then.
fn check_that_the_race_waits(terminal: net.Conn, edit screen: tui.Pane) {
  before = clock(screen)
  _ = tasks.sleep(10s)
  terminal.add("p".bytes)
  wait_for(terminal, edit screen, "Paused")
  lost = before - clock(screen)
  if lost > 5 { panic("{lost} seconds of the race went by unseen") }
}

fn main() {
  program = settings.program("PROGRAM") else panic("PROGRAM isn't set")
  options = exec.Start {
    input: :terminal,
    output: :terminal,
    rows: 24,
    columns: 80,
    input_permit: exec.any_input(),
  }

  :started(child) = exec.start(program, options) else panic("it didn't start")
  terminal = Exec.stream(child, :input) else panic("it has no terminal")
  var screen = tui.Pane.new(80, 24, 0)
  wait_for(terminal, edit screen, "TWISTED LOOP")
  terminal.add("\r".bytes)
  wait_for(terminal, edit screen, "Holes 0")
  terminal.add(" ".bytes)
  wait_for(terminal, edit screen, "Holes 1")
  check_that_the_race_waits(terminal, edit screen)
  terminal.add("q".bytes)

  // Read to the end, since it can't end while the terminal's buffer is full.
  while tasks.limit_waits(10s, () => terminal.next()) is not none {}
  if not exec.wait_for_end(child) is :exited(0) { panic("it didn't end cleanly") }
}
