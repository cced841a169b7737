// Reads the map and the close view back, from a whole screen or drawn by themselves.
import extra/tui { Frame }
import ../ant { Ant }
import ../close_up
import ../overview
import ../race { Race }
import ../track { Spot }

// Returns the characters by row and then by column, with the blanks at the end of each row.
pub fn cells_of(text: Str, columns: Int) -> List<List<Char>> {
  text.split('\n').map(line => line.pad_end(columns).char_list())
}

// The marks on the map, by lane and then by distance from the start line.
pub type Marks { cells: List<List<Char>> }

pub fn Marks.of(race: Race) -> Marks {
  var frame = Frame.new((overview.columns, overview.rows))
  overview.draw(edit frame, race)
  Marks { cells: cells_of(frame.text(), overview.columns) }
}

// The screen is 80 by 24.
pub fn Marks.on(screen: Str) -> Marks {
  Marks { cells: cells_of(screen, 80)[18..23].map(row => copy row[4..76]) }
}

pub fn Marks.at(self, spot: Spot) -> Char { @cells[spot.lane][spot.along] }

pub fn Marks.spots_with(self, mark: Char) -> List<Spot> {
  track.all_spots.filter(spot => @at(spot) == mark)
}

// The close view, once the paper is flat. Its spots are read from `nearest` ahead of the ant.
pub type Picture { pub cells: List<List<Char>>, ant: Ant, nearest: Int }

// This is wide enough to show every spot once, clear of the player's ant.
pub fn Picture.of(race: Race) -> Picture {
  var frame = Frame.new((400, close_up.rows))
  close_up.draw(edit frame, race)

  // Source code can't have the cracks' own characters, so slashes stand in for them.
  text = frame.text().replace("\u{2571}", "/").replace("\u{2572}", `\`)
  Picture { cells: cells_of(text, 400), ant: race.ant, nearest: 3 }
}

// The screen is 80 by 24, and `ant` is the player's.
pub fn Picture.on(screen: Str, ant: Ant) -> Picture {
  Picture { cells: copy cells_of(screen, 80)[1..18], ant, nearest: -2 }
}

// Returns the spot's three rows of five cells.
pub fn Picture.at(self, spot: Spot) -> List<Text> {
  ahead = @nearest + (spot.along - @ant.spot.along - @nearest).floor_mod(72)
  @cells_from(12 + 5 * ahead - @ant.step, spot)
}

// Returns three rows of five cells in the spot's lane, from the column `left`.
pub fn Picture.cells_from(self, left: Int, spot: Spot) -> List<Text> {
  @cells[1 + 3 * spot.lane..4 + 3 * spot.lane].map(row => {
    row[left..left + 5].map(cell => "{cell}").join("")
  })
}
