// twisted-loop
//
// Ant on a Twisted Loop: a race around a paper strip with a half twist.
import cli
import io
import screen_io { ScreenIo }
import terminal
import extra/term_ui as ui
import ./app { App }
import ./backlog { Backlog }
import ./rival { Level }
import ./view

// Races an ant around a paper loop with a half twist.
data Options {
  seed: u64?,                           // race on the strip with this number, and not a random one
  rival: LevelOption = LevelOption {},  // race a computer ant: none, easy, fair or fierce
}

Options is cli.Cli { seed as "--seed N", rival as "--rival LEVEL" }

// The value of --rival. `none` can't be the name of a case, so this can't be a plain choice.
data LevelOption { level: Level? = none }

LevelOption is Shown {
  fn text(self) -> Text { rival.name_of(@level) }
}

LevelOption is FromText {
  misfit = "has to be none, easy, fair or fierce"

  fn read(text: Str) -> LevelOption? {
    if text == rival.name_of(none) { return LevelOption { level: none } }
    LevelOption { level: try Level.from_name(text) }
  }
}

// A random seed is kept short enough to read off the screen and type again.
const random_seeds = 1_000_000

// How long the program has to finish after a signal such as SIGTERM.
const time_to_stop = 5s

// Takes over the terminal, runs the view until it ends, and then puts the terminal back.
fn run_on_screen(edit app: App) -> ui.Ending {
  // With `uses_alt`, Esc and a quick second key would be read as one Alt key, and both be lost.
  options = ui.Options { uses_mouse: false, uses_alt: false }
  (ending, received) = terminal.full_screen(time_to_stop, screen => with ScreenIo = screen.io() {
    with Backlog = backlog.Frames.new(), ScreenIo = backlog.CountedScreen {} {
      ui.run_with_hand_over(
        edit app,
        options,
        (edit draft, edit provider) => with ui.View = edit provider { view.show(edit draft) },
        on_hand_over: (edit _app) => { _ = ScreenIo.suspend() },
      )
    }
  })

  // If a signal stopped the program, it exits by that signal once main has returned.
  if received is some(signal) { Signals.exit_with_signal(signal) }
  ending
}

fn main() -> u8 {
  options = cli.read<Options>("twisted-loop") catch e { return cli.report(e) }
  var app = App.new(options.seed else u64(Random.below(random_seeds)), options.rival.level)
  ending = run_on_screen(edit app) catch e {
    return io.report(1, "twisted-loop: can't use the terminal: {e}")
  }

  match ending {
    :quit => 0
    :interrupted => 130  // as a shell reports Ctrl-C
  }
}
