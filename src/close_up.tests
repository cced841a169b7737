import random
import ./backlog { Backlog }
import ./helpers/players { Player, up }
import ./helpers/races {
  ant_of, at, chase_crumb, chew_nearby, duel, scatter_rival, steer_toward, tears_if_chewed,
}
import ./helpers/screens { Picture }
import ./tear

with Backlog = backlog.Frames.new()

type Sight = bare | blot | crumb(Int)

fn sight_at(race: Race, spot: Spot) -> Sight {
  if race.trail.number_at(spot) is some(number) { return :crumb(number) }
  if race.strip.has_ink(spot) { :blot } else { :bare }
}

// Returns what a player with no colors sees on this face, and on the back. A row with shading in it
// is a shadow, and any other is on this face.
fn sights_in(tile: [Text]) -> (Sight, Sight) {
  front = tile.filter(row => not row.contains("░")).join("|")
  back = tile.filter(row => row.contains("░")).join("|")
  (sight_in(front, "█"), sight_in(back, "░"))
}

fn sight_in(rows: Str, ink: Str) -> Sight {
  if rows.bytes.filter(byte => byte.is_digit()).to_int() is some(number) { return :crumb(number) }
  if rows.contains(ink) { :blot } else { :bare }
}

fn kind(sight: Sight) -> Text { "{sight}".cut('(').0 }

fn number_of(sight: Sight) -> Int? {
  if sight is :crumb(number) { number } else { none }
}

// Returns how a hole at this spot should look: cracked toward each hole that it touches by a
// corner, and with its rim at the other corners.
fn hole_picture(race: Race, spot: Spot) -> List<Text> {
  var corners = ["▛▘", "▝▜", "▙▖", "▗▟"]
  for other in race.strip.openings {
    if not other.touches(spot) or other.along == spot.along or other.lane == spot.lane { continue }
    first_in_row = if other.lane < spot.lane { 0 } else { 2 }
    corner = first_in_row + if spot.distance_to(other) == 1 { 1 } else { 0 }
    corners[corner] = [`\ `, ` /`, `/ `, ` \`][corner]
  }

  ["{corners[0]} {corners[1]}", "     ", "{corners[2]} {corners[3]}"]
}

// Runs to each of these spots in turn, and chews it.
fn with_holes(holes: [Spot]) -> Race {
  var race = Race.new(7)
  for spot in holes {
    while not race.strip.has_hole(spot) {
      expect not race.is_over()
      if race.ant.activity is :running { steer_toward(edit race, spot.lane) }
      if race.ant.spot == spot { race.chew() }
      race.tick()
    }
  }

  while race.ant.activity is not :running { race.tick() }
  race
}

// Returns two lanes of two spots, from this one at the top left.
fn Picture.square(self, along: Int, lane: Int) -> List<Text> {
  [lane, lane + 1].flat_map(row => {
    left = Spot { along, lane: row }
    [0, 1, 2].map(down => @at(left)[down] + @at(left.ahead(1))[down])
  })
}

// Plays on, without drawing, until this place on the route is well in view.
fn Player.run_up_to(edit self, along: Int) {
  while @state.race.ant.spot.along < along - 5 { @state.tick() }
}

// --- The paper, ink, crumbs and shadows ---

test "the start line and the seam are drawn across the paper" {
  var player = Player.new(7)
  expect player.picture().at(at(0, 0)) == ["▀▄   ", "▀▄   ", "▀▄  ·"]
  player.run_up_to(36)
  expect player.state.race.ant.spot.along == 31
  expect player.picture().at(at(36, 2)) == ["┆    ", "┆    ", "┆   ·"]
}

test "the paper swings over after a drop, and is flat again before the ant runs on" {
  var player = Player.new()
  player.chew_through()
  expect player.screen().lines()[1].is_blank()
  player.wait(5)
  expect player.screen().lines()[1] == "▄".repeat(80) and player.state.race.ant.activity is :landing
}

test "ink is solid on this face, and a mirrored shadow if it's on the back" {
  var player = Player.new()
  (screen, picture) = (player.screen(), player.picture())
  for spot in track.all_spots.filter(spot => 1 <= spot.along <= 13) {
    if player.state.race.trail.crumbs.any(crumb => crumb == spot or crumb == spot.back()) {
      continue
    }

    is_inked = player.state.race.strip.has_ink(spot)
    behind = Spot { along: spot.along + 36, lane: 4 - spot.lane }
    expect picture.at(spot)[1].contains("███") == is_inked
    expect (picture.at(spot)[1] == "░░░░░")
      == (player.state.race.strip.has_ink(behind) and not is_inked)
  }

  expect screen.contains("███") and screen.contains("░░░░░")
}

test "a blot shows a shadow just if there's ink behind it" {
  var player = Player.new(118)
  expect player.picture().at(at(12, 2)) == ["▗▟█▄▝", "▐███▙", "▖▜█▀▘"]
  player.run_up_to(18)
  expect player.picture().at(at(18, 0)) == ["▗▟█▄▝", "▐███▙", "░░░░░"]
}

test "only the crumb that's due is bright" {
  race = Race.new(1)
  tiles = race.trail.crumbs.map(crumb => tile_at(race, crumb))
  expect tiles.map(tile => tile.color == palette.crumb) == [true, false, false]
  expect tiles.map(tile => tile.sprite == due_crumb) == [true, false, false]
}

test "a crumb shows its number, and so does its shadow" {
  var faces_seen = Set<Bool>()
  for seed in 0..20 {
    var player = Player.new(u64(seed))
    crumb = player.state.race.trail.due()
    is_in_front = crumb.along < 36
    spot = if is_in_front { crumb } else { crumb.back() }
    if spot.along > 13 or player.state.race.strip.has_ink(spot) { continue }
    expect player.picture().at(spot)[1] == if is_in_front { "█ 1 █" } else { "░ 1 ░" }
    faces_seen.add(is_in_front)
  }

  expect faces_seen.size == 2
}

test "a crumb shows the shadow of a blot behind it" {
  var player = Player.new(30)
  expect player.state.race.strip.has_ink(at(48, 3))
  expect player.picture().at(at(12, 1)) == ["▗▟█▙▖", "█ 1 █", "░░░░░"]

  // From the other face, the number is in the shadow, so that the blot can't pass for the crumb.
  player.run_up_to(48)
  expect player.picture().at(at(48, 3)) == ["▘▄█▙▖", "▟███▌", "░ 1 ░"]
}

test "crumbs that lie back to back each show the other's shadow, with its number" {
  var player = Player.new(118)
  expect player.picture().at(at(10, 1)) == [" ▄▄▄ ", "▐ 3 ▌", "░ 1 ░"]
  player.run_up_to(46)
  expect player.picture().at(at(46, 3)) == ["▗▟█▙▖", "█ 1 █", "░ 3 ░"]
}

test "crumbs 10 and 12, back to back, show both numbers whole" {
  var race = Race.new(9)
  while race.trail.gathered < 9 { chase_crumb(edit race) }
  picture = Picture.of(race)
  expect picture.at(race.trail.due()) == ["▗▟█▙▖", "█10 █", "░12 ░"]
  expect picture.at(race.trail.due().back()) == [" ▄▄▄ ", "▐12 ▌", "░10 ░"]
}

test "whatever lies back to back, both show, and it's plain which is on which face" {
  var pairs = Set<(Text, Text)>()
  for seed in 100..130 {  // Strip 118 has crumbs back to back.
    var race = Race.new(u64(seed)), rng = random.new(seed)
    for _ in 0..20 {
      picture = Picture.of(race)
      for spot in track.all_spots {
        (front, back) = (sight_at(race, spot), sight_at(race, spot.back()))
        expect sights_in(picture.at(spot)) == (front, back)
        pairs.add((kind(front), kind(back)))
      }

      chew_nearby(edit race, edit rng)
      if race.is_over() { break }
    }
  }

  expect pairs.size == 3 * 3
}

// --- Holes and cracks ---

const crack_down: List<Text> = [
  `▛▘ ▝▜ ~  ~`,
  `     ~  ~ `,
  `▙▖  \  ~ ·`,
  ` ~  ~\  ▝▜`,
  `~  ~      `,
  `  ~ ·▙▖ ▗▟`,
]

const crack_up: List<Text> = [
  ` ~  ~▛▘ ▝▜`,
  `~  ~      `,
  `  ~ ·/  ▗▟`,
  `▛▘  / ~  ~`,
  `     ~  ~ `,
  `▙▖ ▗▟  ~ ·`,
]

test "holes that meet at a corner are joined by a crack, on both faces" {
  picture = Picture.of(with_holes([at(5, 2), at(6, 3)]))
  expect picture.square(5, 2) == crack_down and picture.square(41, 1) == crack_up
}

test "a crack crosses the start line, and the seam" {
  picture = Picture.of(with_holes([at(71, 1), at(0, 2)]))
  expect picture.square(71, 1) == crack_down and picture.square(35, 2) == crack_up
}

test "holes that don't touch keep their rims, and the paper between them" {
  race = with_holes([at(5, 2), at(7, 3)])
  picture = Picture.of(race)
  expect race.strip.openings.all(spot => picture.at(spot) == ["▛▘ ▝▜", "     ", "▙▖ ▗▟"])
  expect picture.at(at(6, 2)) == [" ~  ~", "~  ~ ", "  ~ ·"]
  expect picture.at(at(6, 3)) == [" ░░░ ", "░░░░░", " ░░░ "]  // Ink is behind it.
}

test "a tear is outlined in red on both faces, and no other hole is" {
  var race = Race.new(1), rng = random.new(1)
  while not race.is_over() { chew_nearby(edit race, edit rng) }
  outlined = race.strip.openings.keys().filter(spot => tile_at(race, spot).color == palette.danger)
  expect race.ending is :torn(_) and tear.find(Set.of(outlined)) is not none
  expect outlined.all(spot => outlined.has(spot.back()))
    and outlined.size < race.strip.openings.size
}

// --- Warnings ---

test "a spot that would tear the strip is marked, and chewing it ends the race" {
  var player = Player.new()
  expect not player.screen().contains("!~  !")
  player.chew_four_lanes()
  expect player.screen().contains("!~  !")
  player.chew_through()
  expect player.screen().contains("The strip tore")
}

test "as a strip is chewed to pieces, each spot shows what's there, and ! just where it would tear" {
  var warnings = 0, safe_frays = 0
  for seed in 0..8 {
    var race = Race.new(u64(seed)), rng = random.new(seed)
    while not race.is_over() {
      picture = Picture.of(race)
      for spot in track.all_spots {
        tile = picture.at(spot)
        is_hole = race.strip.has_hole(spot)
        is_fatal = not is_hole and tears_if_chewed(race, spot)
        expect tile.sum(row => row.count("!")) == if is_fatal { 4 } else { 0 }
        expect (tile == hole_picture(race, spot)) == is_hole
        if is_fatal { warnings += 1 }

        is_bare = [spot, spot.back()].all(face => {
          not race.strip.has_ink(face) and not race.trail.crumbs.has(face)
        })

        expect tile[1].contains("~") == (is_bare and race.strip.is_frayed(spot))
        if tile[1].contains("~") and not is_fatal { safe_frays += 1 }

        expect sights_in(tile) == (sight_at(race, spot), sight_at(race, spot.back()))
      }

      chew_nearby(edit race, edit rng)
    }
  }

  expect warnings >= 100 and safe_frays >= 100
}

// Random races seldom put a warning on a spot that has something on both faces.
test "a warning hides no number and none of a shadow, whatever else is on its spot" {
  (sprite, front) = each(
    (shadow, Sight.bare),
    (blots[0], Sight.blot),
    (blots[1], Sight.blot),
    (blots[2], Sight.blot),
    (due_crumb, Sight.crumb(1)),
    (later_crumb, Sight.crumb(102)),
  )

  back = each(Sight.blot, :crumb(3), :crumb(12), :crumb(100))
  tiles = [false, true].map(is_fatal => {
    behind = Shadow { color: palette.ink_shadow, number: number_of(back) }
    content: Content = match front {
      :bare => :bare
      :blot => :blot
      :crumb(number) => :crumb(number)
    }

    tile = Tile {
      content,
      sprite,
      color: palette.ink,
      background: palette.fatal_paper,
      behind,
      is_fatal,
    }

    var frame = Frame.new((5, 3))
    draw_tile(edit frame, 0, 0, tile)
    frame.text()
  })

  expect tiles.all(tile => sights_in(tile.lines().map(row => "{row}")) == (front, back))
  expect tiles[1].count("!") == 4 and tiles[1].count("░") == tiles[0].count("░")
}

// --- The player's ant ---

test "space chews, with a bar that fills, and the hole is drawn" {
  var player = Player.new()
  player.press(up + " ")
  player.wait(23)
  expect player.screen().contains(" ███░░░ ")
  player.wait(27)  // The rest of the chew, and the flip.
  expect player.ant_row() == 12 and player.screen().contains("Holes 1")
  player.wait(15)
  expect player.screen().contains("▛▘ ▝▜")
}

test "a chewing ant is drawn in the middle of its spot, wherever on it the chew began" {
  var player = Player.new(), from_the_middle = Player.new()
  player.wait(each(3..8))
  from_the_middle.wait(5)
  player.press(" ")
  from_the_middle.press(" ")
  expect player.screen() == from_the_middle.screen()
}

test "a chew keeps its length, and its bar is steady, though the rival frays its paper" {
  var race = duel(at(5, 1), at(6, 1)), bars = List<Int>()
  race.chew(:rival)

  // The player waits in a chew that it gives up, until the rival has a fifth of a second to go.
  race.chew()
  for _ in 0..39 { race.tick() }
  race.steer(:left)
  race.steer(:right)
  race.chew()
  while race.ant.activity is :chewing {
    expect race.strip.is_frayed(at(5, 1)) == (bars.size >= 6)
    bars.push(Picture.of(race).cells[5][..10].count(cell => cell == '█'))
    race.tick()
  }

  expect bars == List.filled_by(45, ticks => 6 * ticks / 45) and race.strip.hole_count() == 2
}

test "the screen says why the ant has stopped" {
  activity = each(ant.Activity.running, :stuck, :dazed)
  var player = Player.new()
  player.press(" ")
  while player.state.race.ant.activity != activity { player.state.tick() }
  player.wait(6)  // After a drop, the paper swings over first.
  expect player.screen().contains("inked!") == (activity is :stuck)
  expect player.screen().contains("dazed!") == (activity is :dazed)
}

// --- The rival ---

test "a rival on this face is unlike the player's ant, and changes as it chews" {
  var race = duel(at(0, 2), at(5, 1))
  expect Picture.of(race).at(at(5, 1)) == [`R/|\╭`, "()=oO", ` \|/╰`]
  race.chew(:rival)
  expect Picture.of(race).at(at(5, 1)) == [`*\R/*`, "()=oO", `*/|\*`]
}

test "a rival on the back has a shadow that's unlike a blot's, and changes as it chews" {
  var race = duel(at(0, 2), at(41, 3))
  expect Picture.of(race).at(at(5, 1)) == ["R░░░░", "::.::", " ' '·"]
  expect Picture.of(race).at(at(6, 3)) == [" ░░░ ", "░░░░░", " ░░░ "]
  race.chew(:rival)
  expect Picture.of(race).at(at(5, 1)) == ["*░R░*", "::.::", "*' '*"]
}

test "a crumb's number can be read under the rival, from either face" {
  picture = Picture.of(duel(at(0, 2), at(12, 2)))
  expect picture.at(at(12, 2))[..2] == [`R/|\╭`, "▐ 3 ▌"]
  expect picture.at(at(48, 2))[0] == "R░░░░"
  expect sights_in(picture.at(at(48, 2))[1..]).1 == :crumb(3)
}

test "a rival that's behind the player's ant is drawn there" {
  picture = Picture.of(duel(at(1, 2), at(each(71, 35), 2)))
  expect picture.cells_from(0, at(71, 2))[0].starts_with("R")
}

test "the player's ant is drawn over the rival, but never hides that it's chewing" {
  var race = duel(at(4, 1), each(at(5, 1), at(41, 3)))
  race.chew(:rival)
  for _ in 0..10 {
    race.tick()
    cells = Picture.of(race).cells
    expect cells[5][10..15] == "██━●█".char_list() and cells[4][..22].has('*')
  }
}

test "wherever the rival goes, its top row shows on both faces, and what's under it can be made out" {
  set_time_limit(120s)
  var shared_with = Set<Text>()
  for seed in 0..12 {
    var race = Race.new(u64(seed), has_rival: true), rng = random.new(seed)
    while not race.is_over() {
      scatter_rival(edit race, edit rng)
      if rng.chance(0.3) { race.chew(:rival) }
      rival = ant_of(race, :rival)
      picture = Picture.of(race)
      for face in [rival.spot, rival.spot.back()] {
        // `Picture.at` wraps round at this place, which would cut the rival in two.
        if race.ant.spot.distance_to(face) is 2 | 3 { continue }
        top = [-1, 0, 1].map(ahead => picture.at(face.ahead(ahead))[0]).join("")
        expect top.count("R") == 1
          and top.count("*") == if rival.activity is :chewing { 2 } else { 0 }
        expect top.contains("R░") == (face != rival.spot)
        for spot in [-1, 0, 1].map(ahead => face.ahead(ahead)) {
          rest = copy picture.at(spot)[1..]
          is_hole = race.strip.has_hole(spot)
          is_fatal = not is_hole and tears_if_chewed(race, spot)
          expect sights_in(rest) == (sight_at(race, spot), sight_at(race, spot.back()))
          expect rest.sum(row => row.count("!")) == if is_fatal { 2 } else { 0 }
          expect (rest[1] == hole_picture(race, spot)[2]) == is_hole
          if spot != face { continue }
          shared_with.add(
            if is_hole { "hole" } else if is_fatal { "!" } else { kind(sight_at(race, spot)) }
          )
        }
      }

      chew_nearby(edit race, edit rng)
    }
  }

  expect shared_with == Set.of(["hole", "!", "bare", "blot", "crumb"].map(name => "{name}"))
}
