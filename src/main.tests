// These tests run the real main on a fake terminal. Time is simulated, so waiting takes no time.
import sockets { FakeSignals }
import system { FakeEnv, FakeLog, FakeStdin, FakeStdout }
import tasks
import unix { FakeTerminal }
import extra/tui
import ./helpers/races { unopposed }
import ./helpers/screens { Marks }

with Env = FakeEnv.new(),
  Log = FakeLog.new(),
  Signals = FakeSignals.new(),
  Stdin = FakeStdin { input: [], stays_open: true },
  Stdout, Console = FakeStdout.new(),
  Terminal = FakeTerminal.new()

// Only changes are sent to the terminal, so this replays them, up to where the screen is given
// back.
fn last_screen() -> Text {
  var terminal_screen = tui.Pane.new(80, 24, 0)
  (drawn, _) = Stdout.out.cut_bytes("\x1b[?1049l")
  _ = terminal_screen.push(drawn)
  terminal_screen.frame(0).text()
}

test "q quits, and the terminal is put back" {
  // If the q were lost, the program would rightly keep running.
  run_as_written()
  Stdin.after(1s, "\r")
  Stdin.after(2s, "q")
  expect main() == 0 and Terminal.mode is :normal
  expect last_screen().contains("Lap 1")
}

test "Ctrl-C isn't a success" {
  run_as_written()
  Stdin.after(1s, "\x03")
  expect main() == 130
}

test "the terminal is put back after SIGTERM" {
  run_as_written()  // If the signal were lost, the program would rightly keep running.
  Signals.after(1s, :term)
  _ = main()
  expect Terminal.mode is :normal and Signals.exit_signal == :term
}

test "it says so if there's no terminal" {
  Terminal.attached = false
  expect main() == 1 and Log.lines.any(line => line.contains("can't use the terminal"))
}

test "the clock keeps real time, whatever keys are pressed" {
  run_as_written()
  (quits_at, time) = each((3.95s, "Time 1:58"), (4.05s, "Time 1:57"))
  Stdin.after(1s, "\r")
  for tenth in 11..39 { Stdin.after(100ms * tenth, "ws") }
  Stdin.after(quits_at, "q")
  expect main() == 0 and last_screen().contains(time)
}

// Returns the first moment of a race.
fn opening_screen(take arguments: List<Text>) -> Text {
  Env.arguments = arguments
  Stdout.out = []
  Stdin.after(100ms, "\rp")
  Stdin.after(200ms, "q")
  expect main() == 0
  last_screen()
}

test "--seed gives the same strip every time, and without it each is different" {
  run_as_written()
  expect opening_screen(["--seed", "7"]) == opening_screen(["--seed", "7"])
  expect opening_screen(["--seed", "7"]) != opening_screen(["--seed", "8"])
  expect opening_screen([]) != opening_screen([])
}

test "--rival chooses the first rival, and Tab steps on from there" {
  run_as_written()
  (chosen, keys, shown) = each(
    ("none", "x", "none"),
    ("easy", "x", "easy"),
    ("fierce", "x", "fierce"),
    ("fair", "x", "fair"),
    ("fair", "\t", "fierce"),
    ("fair", "\t\t", "none"),
    ("fair", "\t\t\t", "easy"),
    ("fair", "\t\t\t\t", "fair"),
  )

  Env.arguments = ["--seed", "7", "--rival", chosen]
  Stdin.after(100ms, keys)
  Stdin.after(200ms, "q")
  expect main() == 0 and last_screen().contains("Next rival: {shown} ")
}

test "the rival plays at the level that --rival gives" {
  run_as_written()
  set_time_limit(120s)
  level = each(Level.all)
  Env.arguments = ["--seed", "7", "--rival", level.name]
  Stdin.after(10ms, "\r")
  Stdin.after(11.01s, "q")
  expect main() == 0

  // After 11 seconds, each level has the rival at a different spot on the map.
  map = Marks.on(last_screen())
  for other in Level.all {
    spot = unopposed(7, other)[11 * 30 - 1].spot
    expect (map.at(spot) == 'R') == (other == level)
  }
}

test "--rival refuses anything else, as --seed does" {
  (option, value) = each(("--rival", "hard"), ("--rival", ""), ("--rival", "Fair"), ("--seed", "x"))
  Env.arguments = [option, value]
  expect main() == 2 and Log.lines.any(line => line.contains("{option} has to be"))
}

test "Esc pauses" {
  run_as_written()
  Stdin.after(1s, "\r")
  Stdin.after(1.5s, "\x1b")
  Stdin.after(3s, "q")
  expect main() == 0 and last_screen().contains("Paused") and last_screen().contains("Time 2:00")
}

test "Esc pauses even if the player is still steering" {
  run_as_written()
  Stdin.after(1s, "\r")
  Stdin.after(1.5s, "\x1b")
  Stdin.after(1.53s, "w")
  Stdin.after(3s, "q")
  expect main() == 0 and last_screen().contains("Paused") and last_screen().contains("Time 2:00")
}

// What a few keys have done, in the first second of a race.
data Outcome { is_paused: Bool = false, lane: Int = 2, is_chewing: Bool = false }

// This follows README.md's keys, with NOTES.md's additions.
fn Outcome.after(self, key: Str) -> Outcome {
  match (@is_paused, key) {
    (_, "\x1b" | "p" | "P") => Outcome { ..self, is_paused: not @is_paused }
    (true, " " | "\r") => Outcome { ..self, is_paused: false }
    (false, " ") => Outcome { ..self, is_chewing: true }
    (false, "w" | "\x1b[A") => Outcome { lane: @lane - 1 }
    (false, "S" | "\x1b[B") => Outcome { lane: @lane + 1 }
    else => self
  }
}

fn Outcome.on(screen: Str) -> Outcome {
  lines = screen.lines()
  row = lines.find_where(line => line.contains("██━●█")) else panic("the ant is in sight")
  Outcome {
    is_paused: screen.contains("Paused"),
    lane: row / 3 - 1,
    is_chewing: lines[row].replace("█", "░").contains(" ░░░░░░ "),
  }
}

test "any two keys both count, however close together they arrive" {
  run_as_written()
  set_time_limit(120s)
  keys = ["\x1b", "p", "P", " ", "\r", "w", "S", "\x1b[A", "\x1b[B"]
  (first, second, gap) = (each(keys), each(keys), each(0ms, 30ms))
  Env.arguments = ["--seed", "7"]
  Stdin.after(10ms, "\r")
  Stdin.after(20ms, first)
  Stdin.after(20ms + gap, second)
  Stdin.after(200ms, "q")
  Signals.after(1s, :term)  // in case the q is lost
  expect main() == 0
  expect Outcome.on(last_screen()) == Outcome {}.after(first).after(second)
}

test "a race that's left alone runs out of time, and shows its results" {
  run_as_written()
  set_time_limit(180s)  // It draws every frame of a whole race.
  Env.arguments = ["--seed", "7"]
  Stdin.after(1s, "\r")
  Stdin.after(125s, "q")
  expect main() == 0 and last_screen().contains("Time's up!") and last_screen().contains("strip 7.")
}

// For a while, this terminal needs `frame_time` to take each frame.
data SlowTerminal { from: MonotonicTime, lasts: Duration, frame_time: Duration }

SlowTerminal is Stdout {
  forward write, flush

  fn write_unbuffered(self, data: [u8], more_ms: Int) -> Stdout.write_unbuffered {
    if @from <= Clock.monotonic() < @from + @lasts { _ = tasks.sleep(@frame_time) }
    Stdout.write_unbuffered(data, more_ms)
  }
}

test "the race waits while the terminal takes no output, and goes on when it does" {
  run_as_written()
  Stdin.after(1s, "\r")
  Stdin.after(14.5s, "q")
  with Stdout = SlowTerminal { from: Clock.monotonic() + 2.2s, lasts: 10s, frame_time: 10s } {
    expect main() == 0
  }

  // It was seen for 1.2 seconds before the jam, and 2.3 after.
  expect last_screen().contains("Time 1:57")
}

test "a slow terminal slows the whole game, to a tick for each frame" {
  run_as_written()
  frame_time = each(100ms, 700ms, 3s)
  Env.arguments = ["--seed", "7"]
  Stdin.after(1s, "\r")

  // Unlike a real terminal, the fake has no keys for a program that's too busy to wait for them.
  Signals.after(1.1s + frame_time * 35, :term)
  with Stdout = SlowTerminal { from: Clock.monotonic() + 1.1s, lasts: 1h, frame_time } {
    _ = main()
  }

  // 3 quick frames and 35 slow ones are a little over a second of the race.
  expect last_screen().contains("Time 1:59")
}

// Returns the last screen of a run on strip 7, which gets each of these keys at its time.
fn screen_after(keys: [(Duration, Str)], quits_at: Duration) -> Text {
  Env.arguments = ["--seed", "7"]
  Stdout.out = []
  for (time, key) in keys {
    Stdin.after(time, key)
    if key.starts_with(ctrl_z) { Signals.after(time + 100ms, :cont) }  // as `fg` sends
  }

  Stdin.after(quits_at, "q")
  expect main() == 0

  // Each suspension gives the screen back too, so this drops what was drawn before the last.
  Stdout.out = copy Stdout.out.split_bytes("\x1b[?1049h").last() else panic("it drew a screen")
  last_screen()
}

fn suspensions() -> Int {
  Terminal.set_input_mode.calls.count(call => call.args.mode is :stopped)
}

const ctrl_z = "\x1a"

// The fake terminal can't really stop the program, so the five seconds pass after it has resumed.
test "Ctrl-Z suspends a race, which comes back just as p would leave it, and goes on from there" {
  run_as_written()
  set_time_limit(120s)
  resumed = screen_after([(10ms, "\r"), (10.05s, ctrl_z)], 15.05s)
  expect suspensions() == 1 and resumed.contains("Paused") and resumed.contains("Time 1:50")
  expect resumed == screen_after([(10ms, "\r"), (10.05s, "p")], 10.1s)

  later = screen_after([(10ms, "\r"), (10.05s, ctrl_z), (15.05s, "p")], 16.05s)
  expect not later.contains("Paused") and later.contains("Time 1:49")
}

test "a key that arrives right behind Ctrl-Z doesn't end its pause" {
  run_as_written()
  keys = ctrl_z + each(" ", "p", "\r", "\x1b")
  expect screen_after([(10ms, "\r"), (100ms, keys)], 400ms).contains("Paused")
    and suspensions() == 1
}

test "Ctrl-Z comes back to the title, or to a pause" {
  run_as_written()
  (keys, words) = each(("x", "ANT ON A TWISTED LOOP"), ("\rp", "Paused"))
  expect screen_after([(10ms, keys), (100ms, ctrl_z)], 400ms).contains(words) and suspensions() == 1
}

test "--help lists the options, and starts no game" {
  Env.arguments = ["--help"]
  tasks.each_index(1, _ => { _ = main() })  // The help ends the program, and so this task.
  expect tasks.Exit.quit.calls.map(call => call.args.code) == [0]
  expect Terminal.set_input_mode.calls.is_empty()
  help = Stdout.out.utf8_lossy()
  expect help.contains("--seed N ") and not help.contains("\x1b")
  expect help.lines().any(line => {
    line.contains("--rival LEVEL ")
      and line.ends_with("none, easy, fair or fierce (none by default)")
  })
}
