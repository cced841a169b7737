import random
import ./strip { Strip }

fn tears(holes: [(Int, Int)]) -> Bool {
  var paper = Strip.new()
  for (along, lane) in holes { paper.punch(Spot { along, lane }) }
  find(paper.openings) is not none
}

test "a straight, slanted or winding path tears the strip, and any gap in it doesn't" {
  straight: List<(Int, Int)> = [(9, 0), (9, 1), (9, 2), (9, 3), (9, 4)]
  slanted: List<(Int, Int)> = [(9, 0), (8, 1), (7, 2), (6, 3), (5, 4)]
  over_the_start: List<(Int, Int)> = [(70, 0), (71, 1), (0, 2), (1, 3), (0, 4)]
  over_the_seam: List<(Int, Int)> = [(34, 0), (35, 1), (36, 2), (37, 3), (38, 4)]
  doubling_back: List<(Int, Int)> = [
    (1, 0),
    (1, 1),
    (1, 2),
    (2, 3),
    (3, 2),
    (4, 1),
    (5, 2),
    (6, 3),
    (7, 4),
  ]
  var holes = each(straight, slanted, over_the_start, over_the_seam, doubling_back)
  expect tears(holes)
  _ = holes.remove(each(0..holes.size))
  expect not tears(holes)
}

test "holes chewed from opposite faces join up" {
  expect tears([(9, 0), (9, 1), (45, 2), (45, 1), (45, 0)])
}

test "two holes that meet at the seam on the same edge don't tear it" {
  // On the flat sheet, these are in its top row and its bottom row.
  expect not tears([(35, 0), (36, 0)])
}

test "a cut all the way down the middle holds, until it's joined to the edge" {
  middle = List.filled_by(36, along => (along, 2))
  expect not tears([]) and not tears(middle) and not tears(middle + [(5, 1)])
  expect tears(middle + [(5, 1), (5, 0)])
}

// This model cuts the flat sheet, with its ends glued the other way up, and asks whether paper
// still joins up all the way round. It shares no geometry with the code.
fn sheet_holds(is_cut: [[Bool; 5]; 36]) -> Bool {
  for first_row in 0..5 {
    if is_cut[0][first_row] { continue }

    // Columns go on past the glue, so coming back to the start after two circuits is column 72.
    var seen = Set.of([(0, first_row)]), pending: List<(Int, Int)> = [(0, first_row)]
    while pending.pop() is some((column, row)) {
      if column == 72 and row == first_row { return true }
      for (x, y) in [(column + 1, row), (column - 1, row), (column, row + 1), (column, row - 1)] {
        if not (0 <= y < 5 and -72 <= x <= 144) { continue }
        sheet_row = if x.floor_div(36).floor_mod(2) == 0 { y } else { 4 - y }
        if not is_cut[x.floor_mod(36)][sheet_row] and seen.add((x, y)) { pending.push((x, y)) }
      }
    }
  }

  false
}

test "the strip tears just when a paper model falls open" {
  var rng = random.new(each(0..40)), paper = Strip.new(), is_cut = [[false; 5]; 36]
  while sheet_holds(is_cut) {
    expect find(paper.openings) is none
    (along, lane) = (rng.below(72), rng.below(5))
    paper.punch(Spot { along, lane })
    is_cut[along % 36][if along < 36 { lane } else { 4 - lane }] = true
  }

  expect find(paper.openings) is not none
}
