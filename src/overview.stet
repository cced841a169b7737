// Draws the whole route as a small map, and says where the next crumb is.
import extra/tui { Frame, Style }
import ./palette
import ./race { Race }
import ./track { Spot, paper_length }

pub const columns = track.route_length
pub const rows = track.lane_count

// The map starts at the start line, so both mouths of a hole are always half its width apart.
pub fn draw(edit frame: Frame, race: Race) {
  for spot in track.all_spots {
    (mark, style) = mark_at(race, spot)
    frame.put(spot.along, spot.lane, mark, style)
  }
}

fn mark_at(race: Race, spot: Spot) -> (Text, Style) {
  // The map warns of each spot where a chew would end the race, unless an ant or a crumb is there.
  claim (result.0 == "!")
    == (race.is_fatal_at(spot)
      and spot != race.ant.spot
      and spot != race.rival?.spot
      and not race.trail.crumbs.has(spot))

  // The rival goes over everything but the player's ant.
  claim (result.0 == "R") == (spot == race.rival?.spot and spot != race.ant.spot)

  paper = Style { background: palette.paper(spot.along), bold: true }
  if spot == race.ant.spot {
    return ("@", Style { ..paper, color: palette.paper(spot.along), background: palette.ant })
  }

  if spot == race.rival?.spot {
    return ("R", Style { ..paper, color: palette.paper(spot.along), background: palette.rival })
  }

  if race.trail.number_at(spot) is some(number) {
    background = if spot == race.trail.due() { palette.crumb } else { palette.later_crumb }
    return ("{number % 10}", Style { ..paper, color: palette.desk, background })
  }

  if race.strip.has_hole(spot) { return ("o", palette.quiet) }
  if race.warns_of(spot) { return ("!", palette.warning) }
  if race.strip.has_ink(spot) { return ("▪", Style { ..paper, color: palette.ink }) }

  // This is where the ant would come out if it chewed now.
  if spot == race.ant.spot.back() { return ("+", Style { ..paper, color: palette.ant }) }
  (" ", paper)
}

pub fn hint(race: Race) -> Text {
  // Wherever the crumb is, the hint is a warning just when a chew would end the race.
  claim (result == "Chewing here tears the strip!") == race.is_fatal_at(race.ant.spot)

  // There's a hint for just as long as the race is on.
  claim result.is_empty() == race.is_over()

  if race.is_over() { return "" }
  if race.warns_of(race.ant.spot) { return "Chewing here tears the strip!" }
  crumb = "Crumb {race.trail.due_number()}"
  distance = race.ant.spot.distance_to(race.trail.due())
  if distance == 0 { return "{crumb} is beside you" }
  if distance < paper_length { return "{crumb} is {distance} ahead" }
  if race.ant.spot.back() == race.trail.due() { return "{crumb} is below you: chew!" }
  if distance == paper_length { return "{crumb} is below, to one side: chew!" }
  "{crumb} is {distance - paper_length} ahead on the back: chew!"
}
