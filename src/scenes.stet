// Draws each scene of the game.
import extra/tui { Frame, Style }
import ./ant { Ant, steps_per_spot }
import ./app { App }
import ./close_up
import ./overview
import ./palette
import ./portrait
import ./race { Ending, Gust, Race, ticks_per_second }
import ./rival { Level }

// Every scene fits in this. A wider terminal shows more of the paper ahead.
pub const min_columns = 80
pub const rows = 24

const last_row = rows - 1
const choice_row = 1 + portrait.rows
const hurry_seconds = 10
const spin_per_tick = 0.012  // in radians

const instructions = [
  "This paper loop has a half twist, so it",
  "has one side, and you must run it all.",
  "",
  "A race lasts two minutes. Gather the",
  "numbered crumbs in order, and keep out",
  "of the ink. Shadows show what's on the",
  "back of the paper.",
  "",
  "Chew a hole to drop through, half a lap",
  "away. Mind it on the next lap!",
  "",
  "Paper beside a hole is quick to chew,",
  "but holes that join from edge to edge",
  "tear the strip. A ! marks the danger.",
  "",
  "On the map, @ is you, o is a hole,",
  "+ is where you'd come out of a chew,",
  "and ! is where a chew tears the strip.",
]

const how_to_win = ["More crumbs than the rival, R, wins.", "Whoever tears the strip loses."]

// Says how a race ended, and who won if there was a rival.
fn headline(race: Race, ending: Ending) -> Text {
  verdict = race.verdict()
    else return if ending is :out_of_time { "Time's up!" } else { "The strip tore!" }
  cause = match ending {
    :out_of_time => "Time's up!"
    :torn(:player) => "You tore the strip!"
    :torn(:rival) => "The rival tore the strip!"
  }

  "{cause} You {verdict.name}."
}

// Draws the app's scene in the middle of the frame.
pub fn draw(edit frame: Frame, state: App) {
  var stage = Frame.new((frame.columns, rows))
  clear(edit stage)
  match state.scene {
    :title => draw_title(edit stage, state)
    :racing | :finish => draw_race(edit stage, state.race)
    :paused => {
      draw_race(edit stage, state.race)
      draw_banner(edit stage, "Paused. Press p to go on.")
    }
    :results => draw_results(edit stage, state)
  }

  clear(edit frame)
  frame.put_frame(0, (frame.rows - rows) / 2, stage)
}

fn clear(edit frame: Frame) {
  for row in 0..frame.rows { frame.put(0, row, " ".repeat(frame.columns), palette.plain) }
}

fn put_centered(edit frame: Frame, row: Int, text: Str, style: Style) {
  frame.put((frame.columns - text.char_count()) / 2, row, text, style)
}

fn draw_title(edit frame: Frame, state: App) {
  draw_page(edit frame, state, "ANT ON A TWISTED LOOP", instructions.map(line => "{line}"))
  for at, line in how_to_win {
    frame.put(page_margin(frame) + 1, choice_row + 1 + at, line, palette.plain)
  }

  put_centered(edit frame, last_row, "enter start   ↑↓ steer   space chew   q quit", palette.quiet)
}

fn draw_results(edit frame: Frame, state: App) {
  ending = state.race.ending else panic("results follow a race that's over")
  lines = if state.level is some(level) {
    results_against(level, state)
  } else {
    solo_results(state)
  }

  draw_page(edit frame, state, headline(state.race, ending), lines)
  put_centered(edit frame, last_row, "enter new strip   r same strip   q quit", palette.quiet)
}

fn solo_results(state: App) -> List<Text> {
  ant = state.race.ant
  var lines: List<Text> = [
    "You gathered {crumb_count(ant)}.",
    "",
    "You chewed {hole_count(ant)} by lap {ant.lap()}.",
    "This was strip {state.seed}.",
  ]

  if state.earlier_best is some(best) {
    lines.push("")
    lines.push(
      if ant.crumbs > best { "That beats your best of {best}!" } else { "Your best is {best}." }
    )
  }

  lines
}

fn results_against(level: Level, state: App) -> List<Text> {
  other = state.race.rival else panic("a race at a level has a rival")
  [
    "You had {tally(state.race.ant)}.",
    "The rival had {tally(other)}.",
    "",
    "This was strip {state.seed}.",
    "",
    "Your races against {level.name}:",
    "{state.times(:won, level)} won, {state.times(:lost, level)} lost and {state.times(:drew, level)} drawn.",
  ]
}

fn tally(ant: Ant) -> Text { "{crumb_count(ant)} and {hole_count(ant)}" }

fn crumb_count(ant: Ant) -> Text { ant.crumbs.with_noun("crumb", "crumbs") }

fn hole_count(ant: Ant) -> Text { ant.holes.with_noun("hole", "holes") }

fn page_margin(frame: Frame) -> Int { (frame.columns - min_columns) / 2 }

// Draws some text beside the turning loop, with an ant that strolls round it, and the choice of
// rival below it.
fn draw_page(edit frame: Frame, state: App, heading: Str, lines: [Text]) {
  margin = page_margin(frame)
  ant = state.race.ant.spot.ahead(state.scene_ticks / steps_per_spot)
  var picture = Frame.new((portrait.columns, portrait.rows))
  portrait.draw(edit picture, state.race, ant, F64(state.scene_ticks) * spin_per_tick)
  frame.put_frame(margin, 1, picture)

  left = margin + portrait.columns + 2
  top = (rows - lines.size - 2) / 2 - 1
  frame.put(left, top, heading, palette.hint)
  for at, line in lines { frame.put(left, top + 2 + at, line, palette.plain) }

  frame.put(margin + 1, choice_row, "Next rival: {rival.name_of(state.next_level)}", palette.hint)
  frame.put(margin + 21, choice_row, "tab changes it", palette.quiet)
}

fn draw_race(edit frame: Frame, race: Race) {
  draw_status(edit frame, race)

  var paper = Frame.new((frame.columns, close_up.rows))
  close_up.draw(edit paper, race)
  frame.put_frame(0, 1, paper)

  var map = Frame.new((overview.columns, overview.rows))
  overview.draw(edit map, race)
  frame.put_frame((frame.columns - overview.columns) / 2, 1 + close_up.rows, map)

  if race.recent_gust() is some(gust) {
    put_centered(edit frame, last_row, news_of(gust), palette.hint)
  } else {
    put_centered(edit frame, last_row, "↑↓ steer   space chew   p pause   q quit", palette.quiet)
  }

  if race.ending is some(ending) { draw_banner(edit frame, headline(race, ending)) }
}

fn news_of(gust: Gust) -> Text {
  match gust.to {
    :player => "A gust blew crumb {gust.crumb} your way!"
    :rival => "A gust blew crumb {gust.crumb} to the rival!"
  }
}

fn draw_status(edit frame: Frame, race: Race) {
  seconds = race.ticks_left.ceil_div(ticks_per_second)
  clock_style = if seconds <= hurry_seconds { palette.alarm } else { palette.strong }
  frame.put(1, 0, "Time {seconds / 60}:{(seconds % 60).zero_pad(2)}", clock_style)

  // The top line counts every hole in the strip, whichever ant chewed it.
  (lap, holes) = ("Lap {race.ant.lap()}", "Holes {race.strip.hole_count()}")
  if race.rival is some(other) {
    // With two scores, the top line has no room for both the lap and the whole hint.
    frame.put(12, 0, "You {race.ant.crumbs}", palette.strong)
    frame.put(20, 0, "Rival {other.crumbs}", palette.strong)
    frame.put(30, 0, holes, palette.plain)
    frame.put(1, last_row, lap, palette.plain)
  } else {
    frame.put(12, 0, "Crumbs {race.ant.crumbs}", palette.strong)
    frame.put(23, 0, lap, palette.plain)
    frame.put(31, 0, holes, palette.plain)
  }

  hint = overview.hint(race)
  frame.put(frame.columns - 1 - hint.size, 0, hint, palette.hint)
}

fn draw_banner(edit frame: Frame, text: Str) {
  margin = " ".repeat(text.size + 6)
  for at, line in [margin, "   {text}   ", margin] {
    put_centered(edit frame, close_up.rows / 2 + at, line, palette.remark)
  }
}
