// Draws the paper around the ant, which stays near the left while the paper scrolls past.
import extra/tui { Color, Frame, Style }
import ./ant { Ant, middle_step, steps_per_spot }
import ./palette
import ./race { Race }
import ./track { Lane, Spot }

// A spot is as many columns wide as the ant has steps across it, so a step scrolls one column.
const lane_rows = 3
const paper_rows = track.lane_count * lane_rows

// The paper, and a row for each of its edges.
pub const rows = paper_rows + 2

// The column of the middle of the ant.
const ant_column = 12

type Sprite = [Str; lane_rows]

const blank: Sprite = ["     ", "     ", "    ·"]
const seam: Sprite = ["┆    ", "┆    ", "┆   ·"]
const start_line: Sprite = ["▀▄   ", "▀▄   ", "▀▄  ·"]
const hole: Sprite = ["▛▘ ▝▜", "     ", "▙▖ ▗▟"]
const frayed: Sprite = [" ~  ~", "~  ~ ", "  ~ ·"]
const due_crumb: Sprite = ["▗▟█▙▖", "█████", "▝▜█▛▘"]
const later_crumb: Sprite = [" ▄▄▄ ", "▐███▌", " ▀▀▀ "]
const shadow: Sprite = [" ░░░ ", "░░░░░", " ░░░ "]

const blots: [Sprite; 3] = [
  ["▗▟█▄▝", "▐███▙", "▖▜█▀▘"],
  ["▘▄█▙▖", "▟███▌", "▝▀█▛▗"],
  ["▗▙▟█▖", "▝███▙", "▗▛▜▛ "],
]

const running_ant: [Sprite; 2] = [[` \|/╭`, "██━●█", ` /|\╰`], [` /|\╭`, "██━●█", ` \|/╰`]]

// The rival's top row alone says which face it's on and whether it's chewing, since that's all that
// shows where it shares a spot. The player's ant never covers both ends of that row.
table rival_sprite(is_behind: Bool, is_chewing: Bool, is_first: Bool) -> Sprite {
  false | false | true  => [`R\|/╭`, "()=oO", ` /|\╰`]
  false | false | false => [`R/|\╭`, "()=oO", ` \|/╰`]
  false | true  | _     => [`*\R/*`, "()=oO", `*/|\*`]
  true  | false | _     => ["R░░░░", "::.::", " ' ' "]
  true  | true  | _     => ["*░R░*", "::.::", "*' '*"]
}

// Where another hole touches a corner, a slanting crack takes the place of the rim's two cells
// there. It keeps to the holes' own cells, so that it hides nothing on the paper beside them.
table Corner   | ahead: Int | lanes: Int | column: Int | crack: Str {
  top_left     | -1         | -1         | 0           | "\u{2572} "
  top_right    | 1          | -1         | 3           | " \u{2571}"
  bottom_left  | -1         | 1          | 0           | "\u{2571} "
  bottom_right | 1          | 1          | 3           | " \u{2572}"
}

// What's on one face of a spot. A crumb has its number.
type Content = bare | blot | crumb(Int) | hole

// What's on one spot, and how that looks.
type Tile {
  content: Content,
  sprite: Sprite,
  color: Color,
  background: Color,
  behind: Shadow? = none,
  is_fatal: Bool = false,
  cracks: List<Corner> = [],
  crack_color: Color = palette.fray,
}

// What shows of a crumb or a blot on the back. Only a crumb has a number.
type Shadow { color: Color, number: Int? = none }

// After a drop, the new face swings into view over this many ticks.
const flip_ticks = 6

pub fn draw(edit frame: Frame, race: Race) {
  // `runs` drops the blanks at the end of a row, and their color with them. So each row ends in a
  // mark that's just out of sight.
  var flat = Frame.new((frame.columns + 1, rows))
  draw_flat(edit flat, race)
  for row in 0..rows { flat.put(frame.columns, row, "|", palette.plain) }

  // While it swings, the paper is squeezed toward its middle row.
  lines = flat.runs()
  middle = rows / 2
  for row in 0..rows {
    source = middle + (row - middle) * flip_ticks / flip_progress(race)
    if lines.get(source) is some(line) {
      frame.put_row(0, row, line)
    } else {
      frame.put(0, row, " ".repeat(frame.columns), palette.plain)
    }
  }
}

// Returns a number from 1, for paper that's nearly edge on, to `flip_ticks`, for paper that's flat.
fn flip_progress(race: Race) -> Int {
  if race.ant.last_drop is some(dropped) and not race.is_over() {
    min(1 + dropped - race.ticks_left, flip_ticks)
  } else {
    flip_ticks
  }
}

fn draw_flat(edit frame: Frame, race: Race) {
  // The frame's first column is this many steps into the ant's spot.
  first_step = shown_step(race.ant) - ant_column
  for distance in first_step.floor_div(steps_per_spot)
      ..=(first_step + frame.columns) / steps_per_spot {
    along = race.ant.spot.ahead(distance).along
    column = distance * steps_per_spot - first_step
    edge = Style { color: palette.paper(along), background: palette.desk }
    frame.put(column, 0, "▄".repeat(steps_per_spot), edge)
    frame.put(column, rows - 1, "▀".repeat(steps_per_spot), edge)
    for lane in 0..track.lane_count {
      draw_tile(edit frame, column, top_row(lane), tile_at(race, Spot { along, lane }))
    }
  }

  if race.rival is some(rival) { draw_rival(edit frame, race, rival, first_step) }
  draw_ant(edit frame, race)
  if not race.is_over() { draw_remark(edit frame, race) }
}

// A chewing ant is drawn squarely on the spot that it's chewing.
fn shown_step(ant: Ant) -> Int {
  if ant.activity is :chewing { middle_step } else { ant.step }
}

// Returns the spot that's this many columns from the ant's middle, since it may be astride two.
fn spot_under(ant: Ant, offset: Int) -> Spot {
  ant.spot.ahead((shown_step(ant) + offset).floor_div(steps_per_spot))
}

fn is_first_pose(ant: Ant) -> Bool {
  if ant.activity is :running { ant.step < middle_step } else { ant.busy_ticks % 8 < 4 }
}

fn top_row(lane: Lane) -> Int { 1 + lane * lane_rows }

fn tile_at(race: Race, spot: Spot) -> Tile {
  // A spot has a warning just when chewing it would end the race.
  claim result.is_fatal == race.is_fatal_at(spot)

  // Whatever is on this face, a crumb or a blot on the back has a shadow, and nothing else does.
  claim (result.behind is not none)
    == (race.trail.crumbs.has(spot.back()) or race.strip.has_ink(spot.back()))

  // Each crumb's number goes with its own face.
  claim result.number() == race.trail.number_at(spot)
  claim if result.behind is some(behind) { behind.number == race.trail.number_at(spot.back()) }

  // It's a hole or a blot just when the strip has one there.
  claim (result.content is :hole) == race.strip.has_hole(spot)
  claim (result.content is :blot) == race.strip.has_ink(spot)

  content = content_at(race, spot)
  behind = shadow_at(race, spot)
  (sprite, color) = match content {
    :hole => return hole_tile(race, spot)
    :crumb(_) =>
      (if spot == race.trail.due() { due_crumb } else { later_crumb }, crumb_color(race, spot))
    :blot => (blots[(spot.along / 3 + spot.lane) % blots.size], palette.ink)
    :bare => if behind is some(cast) { (shadow, cast.color) } else { paper_marks(race, spot) }
  }

  is_fatal = race.warns_of(spot)
  background = if is_fatal {
    palette.fatal_paper
  } else if race.strip.is_frayed(spot) {
    palette.frayed_paper
  } else {
    palette.paper(spot.along)
  }

  Tile { content, sprite, color, background, behind, is_fatal }
}

spec fn Tile.number(self) -> Int? {
  if @content is :crumb(number) { number } else { none }
}

fn content_at(race: Race, spot: Spot) -> Content {
  if race.strip.has_hole(spot) { return :hole }
  if race.trail.number_at(spot) is some(number) { return :crumb(number) }
  if race.strip.has_ink(spot) { :blot } else { :bare }
}

fn shadow_at(race: Race, spot: Spot) -> Shadow? {
  if race.trail.number_at(spot.back()) is some(number) {
    return Shadow { color: crumb_color(race, spot.back()), number }
  }

  if race.strip.has_ink(spot.back()) { Shadow { color: palette.ink_shadow } } else { none }
}

fn hole_tile(race: Race, spot: Spot) -> Tile {
  (rim, crack_color) = if is_on_tear(race, spot) {
    (palette.danger, palette.danger)
  } else {
    (palette.frayed_paper, palette.fray)
  }

  cracks = Corner.all.filter(corner => has_hole_past(race, spot, corner))
  Tile { content: :hole, sprite: hole, color: rim, background: palette.desk, cracks, crack_color }
}

fn has_hole_past(race: Race, spot: Spot, corner: Corner) -> Bool {
  Lane.of(spot.lane + corner.lanes) is some(lane)
    and race.strip.has_hole(Spot { ..spot.ahead(corner.ahead), lane })
}

fn is_on_tear(race: Race, spot: Spot) -> Bool {
  race.ending is :torn(_)
    and race.strip.tear_line() is some(line)
    and (line.has(spot) or line.has(spot.back()))
}

// Returns what fills a spot that has nothing on either face.
fn paper_marks(race: Race, spot: Spot) -> (Sprite, Color) {
  if race.strip.is_frayed(spot) { return (frayed, palette.fray) }
  if spot.along == 0 { return (start_line, palette.ruling) }
  if spot.along == track.paper_length { return (seam, palette.ruling) }
  (blank, palette.ruling)
}

fn crumb_color(race: Race, crumb: Spot) -> Color {
  if crumb == race.trail.due() { palette.crumb } else { palette.later_crumb }
}

fn draw_tile(edit frame: Frame, column: Int, row: Int, tile: Tile) {
  style = Style { color: tile.color, background: tile.background }
  for down, line in tile.sprite { frame.put(column, row + down, line, style) }
  for corner in tile.cracks {
    crack = Style { ..style, color: tile.crack_color }
    frame.put(column + corner.column, row + 1 + corner.lanes, corner.crack, crack)
  }

  // Numbers, shadows and warnings go on top, each in cells of its own, so that none is ever hidden.
  if tile.content is :crumb(number) {
    label = Style { color: palette.desk, background: tile.color, bold: true }
    frame.put(column + 1, row + 1, centered(number), label)
  }

  // A crumb or a blot gives up its bottom row to the middle of the shadow behind it.
  is_shared = tile.behind is not none and tile.content is not :bare
  if tile.behind is some(behind) {
    shadow_row = row + if is_shared { 2 } else { 1 }
    shade = Style { color: behind.color, background: tile.background }
    frame.put(column, shadow_row, shadow[1], shade)
    if behind.number is some(number) {
      frame.put(column + 1, shadow_row, centered(number), Style { ..shade, bold: true })
    }
  }

  if tile.is_fatal {
    bottom = if is_shared { 1 } else { 2 }
    for (across, down) in [(0, 0), (4, 0), (0, bottom), (4, bottom)] {
      frame.put(column + across, row + down, "!", palette.warning)
    }
  }
}

fn centered(number: Int) -> Text { "{number}".pad_start(2).pad_end(3) }

fn draw_ant(edit frame: Frame, race: Race) {
  sprite = running_ant[if is_first_pose(race.ant) { 0 } else { 1 }]
  for down, line in sprite {
    for across, char in line.char_list() {
      if char == ' ' { continue }

      // The paper shows between the ant's legs.
      offset = across - middle_step
      tile = tile_at(race, spot_under(race.ant, offset))
      color = if tile.content is :hole { palette.ant_in_hole } else { palette.ant }
      style = Style { color, background: tile.background, bold: true }
      frame.put(ant_column + offset, top_row(race.ant.spot.lane) + down, "{char}", style)
    }
  }
}

// Draws the rival, and its shadow on the other face, wherever the frame shows their spots.
fn draw_rival(edit frame: Frame, race: Race, rival: Ant, first_step: Int) {
  for (spot, is_behind) in [(rival.spot, false), (rival.spot.back(), true)] {
    // It may be a little behind the player's ant, and a very wide frame shows it on each lap.
    lap = track.route_length * steps_per_spot
    first_column = race.ant.spot.distance_to(spot) * steps_per_spot + shown_step(rival) - first_step
    for column in first_column - lap..frame.columns + middle_step by lap {
      draw_rival_at(edit frame, race, rival, column, is_behind)
    }
  }
}

// `column` is that of the rival's middle.
fn draw_rival_at(edit frame: Frame, race: Race, rival: Ant, column: Int, is_behind: Bool) {
  sprite = rival_sprite(is_behind, rival.activity is :chewing, is_first_pose(rival))
  for offset in -middle_step..=middle_step {
    under = spot_under(rival, offset)
    spot = if is_behind { under.back() } else { under }
    tile = tile_at(race, spot)
    color = if tile.content is :hole {
      palette.rival_in_hole
    } else if is_behind {
      palette.rival_shadow
    } else {
      palette.rival
    }

    for down in 0..tile.spare_rows() {
      char = sprite[down].char_list()[middle_step + offset]
      if char == ' ' { continue }
      style = if char == '*' {
        palette.sawdust
      } else {
        Style { color, background: tile.background, bold: not is_behind }
      }

      frame.put(column + offset, top_row(spot.lane) + down, "{char}", style)
    }
  }
}

// Returns how many rows, from the top, can be covered without losing anything that a player needs.
fn Tile.spare_rows(self) -> Int {
  if @behind is not none { return 1 }
  match @content {
    :blot | :crumb(_) => 1
    :hole => lane_rows - 1
    :bare => if @is_fatal { lane_rows - 1 } else { lane_rows }
  }
}

// Says why the ant has stopped. It goes behind the ant, so as not to hide what's coming.
fn draw_remark(edit frame: Frame, race: Race) {
  remark: Text = match race.ant.activity {
    :running | :landing => return
    :chewing => chewing_bar(race)
    :stuck => " inked! "
    :dazed => " dazed! "
  }

  frame.put(1, top_row(race.ant.spot.lane) + 1, remark, palette.remark)
}

fn chewing_bar(race: Race) -> Text {
  width = 6
  left = (width * race.ant.busy_ticks).ceil_div(race.ant.chew_length)
  " {"█".repeat(width - left)}{"░".repeat(left)} "
}
