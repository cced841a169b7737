// Draws the strip as it would look on a desk: a twisted loop, with its ink, holes and crumbs.
import math { tau }
import extra/tui { Color, Frame, Style }
import ./palette
import ./race { Race }
import ./track { Spot, lane_count, paper_length }

pub const columns = 38
pub const rows = 18

// Each cell is two pixels, one above the other, and these lengths are in pixels.
const radius = 14.5
const width = 8.5

// How far the loop leans back from facing the viewer, in radians.
const tilt = 0.75

// Each spot is drawn as a square of this many dots each way, which is enough to leave no gaps.
const dots = 7

// x is to the right, y is up and z is toward the viewer.
data Vector { x: F64, y: F64, z: F64 }

// A point on the paper, and the unit vector that points out of its face there.
data Dot { position: Vector, normal: Vector }

data Pixel { color: Color = palette.desk, depth: F64 = -F64.infinity() }

// Draws the race's strip with the ant at `ant`, and the loop turned by `spin` radians.
pub fn draw(edit frame: Frame, race: Race, ant: Spot, spin: F64) {
  var pixels = [[Pixel {}; columns]; 2 * rows]
  for spot in track.all_spots {
    if race.strip.has_hole(spot) { continue }
    pigment = pigment_at(race, ant, spot)
    for index in 0..dots * dots {
      along = F64(spot.along) + (F64(index / dots) + 0.5) / F64(dots)
      across = F64(spot.lane) + (F64(index % dots) + 0.5) / F64(dots)
      plot(edit pixels, dot_at(along, across, spin), pigment)
    }
  }

  for row in 0..rows {
    for column in 0..columns {
      put_cell(
        edit frame,
        column,
        row,
        pixels[2 * row][column].color,
        pixels[2 * row + 1][column].color,
      )
    }
  }
}

fn pigment_at(race: Race, ant: Spot, spot: Spot) -> (u8, u8, u8) {
  if spot == ant or spot == ant.ahead(-1) { return (220, 30, 20) }
  if race.trail.crumbs.has(spot) { return (255, 95, 0) }
  if race.strip.has_ink(spot) { return (50, 70, 190) }
  if spot.along < paper_length { (255, 255, 215) } else { (190, 240, 255) }
}

// `along` and `across` are in spots. The paper turns over once for each two circuits of the loop.
fn dot_at(along: F64, across: F64, spin: F64) -> Dot {
  circuit = tau * along / F64(paper_length)
  (twist_sin, twist_cos) = ((circuit / 2.0).sin(), (circuit / 2.0).cos())
  offset = width * (across / F64(lane_count) - 0.5)
  reach = radius + offset * twist_cos

  // Here x points out from the loop's center, y along the paper and z along the loop's axis.
  position = Vector { x: reach, y: 0.0, z: offset * twist_sin }
  length = reach.hypot(offset / 2.0)
  normal = Vector {
    x: reach * twist_sin / length,
    y: offset / 2.0 / length,
    z: -reach * twist_cos / length,
  }

  Dot { position: position.as_seen(circuit + spin), normal: normal.as_seen(circuit + spin) }
}

// Turns this about the loop's axis, and then leans the loop back.
fn Vector.as_seen(self, angle: F64) -> Vector {
  y = @x * angle.sin() + @y * angle.cos()
  Vector {
    x: @x * angle.cos() - @y * angle.sin(),
    y: y * tilt.cos() + @z * tilt.sin(),
    z: @z * tilt.cos() - y * tilt.sin(),
  }
}

fn plot(edit pixels: [[Pixel; columns]; 2 * rows], dot: Dot, pigment: (u8, u8, u8)) {
  // If this face is turned away, the spot on its back is drawn here in its place.
  if dot.normal.z < 0.0 { return }
  column = (F64(columns) / 2.0 + dot.position.x).to_int_clamped(0, columns - 1)
  row = (F64(rows) - dot.position.y).to_int_clamped(0, 2 * rows - 1)
  if dot.position.z <= pixels[row][column].depth { return }

  light = 0.45 + 0.55 * dot.normal.z
  color = Color.rgb(shade(pigment.0, light), shade(pigment.1, light), shade(pigment.2, light))
  pixels[row][column] = Pixel { color, depth: dot.position.z }
}

fn shade(channel: u8, light: F64) -> u8 { u8((F64(channel) * light).to_int_clamped(0, 255)) }

// The desk is always the background, so that the loop keeps its outline without colors.
fn put_cell(edit frame: Frame, column: Int, row: Int, upper: Color, lower: Color) {
  if upper != palette.desk {
    frame.put(column, row, "▀", Style { color: upper, background: lower })
  } else if lower != palette.desk {
    frame.put(column, row, "▄", Style { color: lower, background: upper })
  } else {
    frame.put(column, row, " ", palette.plain)
  }
}

test "a spot and its back are drawn in the same place, facing opposite ways" {
  spot = each(track.all_spots)
  front = dot_at(F64(spot.along) + 0.5, F64(spot.lane) + 0.5, 1.0)
  back = dot_at(F64(spot.back().along) + 0.5, F64(spot.back().lane) + 0.5, 1.0)
  expect (front.position.x - back.position.x).hypot(front.position.y - back.position.y) < 1e-9
  expect (front.normal.z + back.normal.z).abs() < 1e-9
}

test "the loop fits its frame however it's turned" {
  spin = F64(each(0..63)) / 10.0
  for tenth in 0..720 {
    position = dot_at(F64(tenth) / 10.0, 0.0, spin).position
    expect position.x.abs() < F64(columns) / 2.0 and position.y.abs() < F64(rows)
  }
}
