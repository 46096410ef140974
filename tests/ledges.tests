// Spills a gutter on ledges of several shapes, and reads from `wetting()` where its drops went.
import stains { Area, Material, Wall, Weather }
import ./helpers { aged, gutters_only, wall_of }

// Nothing but a ledge turns a drop on this, and nothing soaks in.
const glass = Material { name: "glass", soaks: 0, roughness: 0.0 }

const clinging = Weather { ..gutters_only, cling: 1.0 }
const dripping = Weather { ..gutters_only, cling: 0.0 }

// Adds up each cell's runoff after one day, over this many seeds.
fn total_runoff(wall: Wall, weather: Weather, seeds: Int) -> List<Int> {
  var totals = List.filled(wall.width * wall.height, 0)
  for seed in 0..seeds {
    for at, cell in aged(wall, 1, Weather { ..weather, seed }).wetting() {
      totals[at] += cell.runoff
    }
  }

  totals
}

const band_width = 120
const band_middle = 60
const band_rows = 6

// Spills 100,000 drops in the middle of a sheltered wall with a square band across it. `tops` has
// the band's top row in each column. Returns each column's drops on the cell `depth` below that.
fn crossings(tops: [Int], gutter_row: Int, depth: Int) -> List<Int> {
  var wall = wall_of(glass, band_width, 270)
  wall.shelter(Area { x: 0, y: 0, width: wall.width, height: wall.height })
  for x, y in tops { wall.set_relief(Area { x, y, height: band_rows }, 50) }
  wall.add_gutter("leak", Area { x: band_middle, y: gutter_row }, 500)

  runoff = total_runoff(wall, Weather { rainy_days: 1.0, cling: 1.0 }, 200)
  counts = List.filled_by(band_width, x => runoff[wall.index_of(x, tops[x] + depth)])
  expect counts.sum() == 100_000
  counts
}

fn percent(counts: [Int]) -> Int { 100 * counts.sum() / 100_000 }

test "drops slide down the top of a sloping ledge" {
  set_time_limit(120s)
  (rows, columns) = each((1, 1), (1, 4), (2, 1))
  over = crossings(List.filled_by(band_width, x => 5 + x * rows / columns), 0, 0)
  expect percent(over[64..]) >= 50 and over[..60].sum() == 0
}

test "drops slide down a ledge that slopes to the left" {
  set_time_limit(120s)
  (rows, columns) = each((1, 1), (1, 4), (2, 1))
  over = crossings(List.filled_by(band_width, x => 5 + (band_width - x) * rows / columns), 0, 0)
  expect percent(over[..57]) >= 50 and over[61..].sum() == 0
}

test "drops slide down the lip of a sloping ledge" {
  set_time_limit(120s)
  under = crossings(List.filled_by(band_width, x => 5 + x), 67, band_rows)
  expect percent(under[64..]) >= 30 and under[..60].sum() == 0
}

test "drops slide down both sides of a gable" {
  set_time_limit(120s)
  over = crossings(List.filled_by(band_width, x => 5 + (x - band_middle).abs()), 0, 0)
  expect percent(over[64..]) >= 25 and percent(over[..57]) >= 25
}

// Each of these gives the relief at a distance below a band's middle line.
fn half_round(rows: F64) -> F64 {
  if rows.abs() < 6.0 { 50.0 * (1.0 - rows * rows / 36.0).sqrt() } else { 0.0 }
}

fn softened(rows: F64) -> F64 { (20.0 * (6.5 - rows.abs())).clamp(0.0, 20.0) }

// Spills 10,000 drops in the middle column, and returns how many reach the bottom to its left and
// to its right. The band falls to the right by `rows` in every `columns`.
fn left_and_right(profile: fn(F64) -> F64, rows: Int, columns: Int, gutter_row: Int) -> (Int, Int) {
  var wall = wall_of(glass, 121, 200)
  for y in 0..200 {
    for x in 0..121 {
      relief = profile(F64(y - 100) - F64((x - 60) * rows) / F64(columns))
      wall.set_relief(Area { x, y }, i16(relief.round().to_int_clamped(0, 50)))
    }
  }

  wall.add_gutter("leak", Area { x: 60, y: gutter_row }, 100)
  bottom = copy total_runoff(wall, clinging, 100)[wall.index_of(0, 199)..]
  (bottom[..60].sum(), bottom[61..].sum())
}

test "a half-round molding leads drops toward its lower end, from above it or on it" {
  set_time_limit(120s)
  (rows, columns) = each((1, 3), (1, 4), (2, 5))
  (way, gutter_row) = (each(1, -1), each(100, 80))
  (left, right) = left_and_right(half_round, way * rows, columns, gutter_row)
  (higher, lower) = if way == 1 { (left, right) } else { (right, left) }
  expect higher == 0 and lower > 5000
}

test "a band with softened edges leads drops toward its lower end" {
  set_time_limit(120s)
  (left, right) = left_and_right(softened, 1, 4, 80)
  expect left == 0 and right > 5000
}

test "a level half-round molding sends drops both ways" {
  set_time_limit(120s)
  (left, right) = left_and_right(half_round, 0, 1, each(100, 80))
  expect left >= 4000 and right >= 4000
}

const stud_column = 30

// A gutter on a stud, over a band that starts on row 30 and falls by `slope` rows in each column.
fn stud_over_band(stud_relief: i16, slope: Int) -> Wall {
  var wall = wall_of(glass, 61, 120)
  wall.shelter(Area { x: 0, y: 0, width: 61, height: 120 })
  for x in 0..61 {
    wall.set_relief(Area { x, y: 30 + slope * x, height: 6 }, 50)
  }

  wall.set_relief(Area { x: stud_column, y: 0, height: 5 }, stud_relief)
  wall.add_gutter("leak", Area { x: stud_column, y: 0 }, 1000)
  wall
}

test "a sloping sill leads away the drips that land on it" {
  set_time_limit(120s)
  wall = stud_over_band(20, 1)
  runoff = total_runoff(wall, dripping, 100)
  over = List.filled_by(61, x => runoff[wall.index_of(x, 30 + x)])
  expect over[..stud_column].sum() == 0
  expect 85_000 <= over[stud_column + 1..].sum() <= 91_000
  for y in 5..=58 { expect runoff[wall.index_of(stud_column, y)] == 0 }
}

test "a level sill leads drips both ways" {
  set_time_limit(120s)
  wall = stud_over_band(20, 0)
  runoff = total_runoff(wall, dripping, 100)
  over = List.filled_by(61, x => runoff[wall.index_of(x, 30)])
  expect 40_000 <= over[..stud_column].sum() <= 48_000
  expect 40_000 <= over[stud_column + 1..].sum() <= 48_000
}

test "drips from further out miss the sill" {
  set_time_limit(120s)
  wall = stud_over_band(58, 0)
  expect total_runoff(wall, dripping, 100)[wall.index_of(0, 5)..].all(runoff => runoff == 0)
}

test "a drip goes on from the cell that catches it, or from above the step that leads out to it" (
  seed: Int,
) {
  // Row 15 catches the drip. The relief only comes out at every row down to it if the sill slants.
  (slant, first_wet_row) = each((0, 14), (1, 9))
  var wall = wall_of(glass, 1, 20)
  wall.set_relief(Area { x: 0, y: 0 }, 40)
  for y in 10..15 {
    wall.set_relief(Area { x: 0, y }, i16(20 + slant * (y - 10)))
  }

  wall.set_relief(Area { x: 0, y: 15, height: 5 }, 40)
  wall.add_gutter("leak", Area { x: 0, y: 0 }, 1)
  for y, cell in aged(wall, 1, Weather { ..dripping, seed }).wetting() {
    expect if y == 0 or y >= first_wet_row { cell.runoff == 1 } else { cell.has_stayed_dry() }
  }
}

// Spills 1,000 drops on a stud that's on a sloping ledge's face. The ledge's top is on row 15
// there. Returns the runoff to the left and the right of the gutter.
fn beside_stud(stud_row: Int) -> (Int, Int) {
  var wall = wall_of(glass, 21, 40)
  for x in 0..21 { wall.set_relief(Area { x, y: 5 + x, height: 35 - x }, 50) }
  wall.set_relief(Area { x: 10, y: stud_row }, 70)
  y = stud_row - 1
  wall.add_gutter("leak", Area { x: 10, y }, 1000)
  runoff = total_runoff(wall, gutters_only, 1)
  (runoff[wall.index_of(9, y)], runoff[wall.index_of(11, y)])
}

test "a stud takes the slope of an edge that's up to four rows above it" {
  (left, right) = beside_stud(19)
  expect left == 0 and right > 800
}

test "a stud that's any further below a sloping edge is level" {
  (left, right) = beside_stud(20)
  expect 380 <= left <= 500 and 380 <= right <= 500
}
