import colors { ColorSupport }
import random
import extra/tui
import ./backlog { Backlog }
import ./helpers/players { Player }
import ./race { ticks_per_second }
import ./rival { Level }

with Backlog = backlog.Frames.new()

// Returns what a terminal with 16 colors is sent for this one.
fn rounded(color: Color) -> Text {
  tui.format_runs([tui.Run { text: "x", style: Style { color } }], :ansi16)
}

// Returns the marks that can't be seen on a terminal with these colors, because it shows them in
// the color of their background.
fn Player.invisible_marks(edit self, support: ColorSupport) -> List<Text> {
  frame = @frame()
  var display = tui.Display.new(tui.Modes { palette: support })
  var terminal_screen = tui.Pane.new(frame.columns, frame.rows, 0)
  _ = terminal_screen.push(display.draw(frame))
  terminal_screen.frame(0).runs().flat_map(line => {
    line
      .filter(run => run.style.color == run.style.background and not run.text.is_blank())
      .map(run => copy run.text)
  })
}

// Some of these pairs, such as a crumb on fatal paper, are too rare for random races to reach.
test "with 16 colors, every mark can be seen on every kind of paper" {
  mark = each(ant, rival, rival_shadow, ink, ink_shadow, crumb, later_crumb, fray, ruling)
  background = each(paper(0), paper(track.paper_length), frayed_paper, fatal_paper)
  expect rounded(mark) != rounded(background)
}

test "with 16 colors, the crumb that's due differs from the later ones" {
  expect rounded(crumb) != rounded(later_crumb)
}

test "with 16 colors, the shadow of the crumb that's due can be seen" {
  var player = Player.new(7)
  player.wait(ticks_per_second)
  expect player.screen().contains("░ 1 ░") and player.invisible_marks(:ansi16) == []
}

test "with 16 colors, a warning can be seen" {
  var player = Player.new()
  player.chew_four_lanes()
  expect player.screen().contains("!~  !") and not player.invisible_marks(:ansi16).has("!")
}

test "whatever meets whatever in a race, no mark has the color of its background" {
  set_time_limit(120s)
  support = each(ColorSupport.ansi16, :ansi256)
  (seed, level) =
    each((0, none), (1, none), (2, none), (3, some(Level.easy)), (4, some(Level.fierce)))
  var player = Player.new(u64(seed), level), rng = random.new(seed)
  player.session.resize((400, 24))  // This is wide enough to show every spot.
  while player.state.scene is :racing {
    player.play_at_random(edit rng)
    expect player.invisible_marks(support) == []
  }
}
