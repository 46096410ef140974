import math { pi }
import ./chemistry { Chemistry, Material }
import ./wall { Area, Length }

fn flat_wall(roughness: Fraction) -> Wall {
  Wall(Chemistry([], [Material { name: "stone", roughness }], []), 9, 12, "stone")
}

// The cells that a drop touches, from the middle of the top row.
fn path(wall: Wall, weather: Weather) -> List<(Int, Int)> {
  var rng = random.new(weather.seed), spot = Spot { x: 4, y: 0 }, touched = List<(Int, Int)>()
  terrain = Terrain(wall, weather, edit rng)
  loop {
    touched.push((spot.x, spot.y))
    spot = terrain.next(spot, edit rng) else return touched
  }
}

fn paths(wall: Wall, cling: Fraction) -> List<List<(Int, Int)>> {
  List.filled_by(100, seed => path(wall, Weather { seed, cling }))
}

test "a drop runs straight down a smooth wall" (seed: Int) {
  expect path(flat_wall(0.0), Weather { seed }) == List.filled_by(12, y => (4, y))
}

test "a drop wanders on a rough wall, but not out of a groove" {
  var wall = flat_wall(1.0)
  expect paths(wall, 1.0).all(cells => cells.size == 12 and cells[1].0 != 4)

  wall.set_relief(Area { x: 4, y: 0, height: 12 }, -2)
  expect paths(wall, 1.0).all(cells => cells.all(((x, _)) => x == 4))
}

test "most drops go round the ends of a short ledge, and some go over it" {
  var wall = flat_wall(0.0)
  wall.set_relief(Area { x: 3, y: 4, width: 3 }, 8)
  all = paths(wall, 1.0)
  left = all.count(cells => cells.has((2, 3)) and cells.has((2, 11)))
  right = all.count(cells => cells.has((6, 3)) and cells.has((6, 11)))
  expect left > 25 and right > 25 and left + right < 100
}

test "a clinging drop creeps along an overhang, and curls back to the wall" {
  var wall = flat_wall(0.0)
  wall.set_relief(Area { x: 0, y: 0, width: 9, height: 2 }, 8)
  all = paths(wall, 1.0)
  expect all.all(cells => cells.count(((_, y)) => y >= 2) == 10)
  expect all.count(cells => cells.count(((_, y)) => y == 1) > 1) > 50
}

test "a drip misses the recess, and lands on a sill or else leaves the wall" {
  var wall = flat_wall(0.0)
  wall.set_relief(Area { x: 0, y: 2, width: 9, height: 10 }, -8)
  expect paths(wall, 0.0).all(cells => cells.all(((_, y)) => y < 2))

  wall.set_relief(Area { x: 0, y: 7, width: 9 }, 0)
  for cells in paths(wall, 0.0) {
    expect cells.map(((_, y)) => y).filter(y => y >= 2).first() == 6
    expect cells.any(((_, y)) => y == 7) and cells.all(((_, y)) => y < 2 or y == 6 or y == 7)
  }
}

test "a drop strays only from the cells whose own material is rough" {
  smooth = Material { name: "glass", roughness: 0.0 }
  rough = Material { name: "render", roughness: 1.0 }
  var wall = Wall(Chemistry([], each([smooth, rough], [rough, smooth]), []), 9, 12, "glass")
  wall.set_material(Area { x: 0, y: 5, width: 9, height: 3 }, "render")
  for cells in paths(wall, 1.0) {
    for y in 0..11 { expect (cells[y + 1].0 != cells[y].0) == (5 <= y < 8) }
  }
}

// Where a drop goes from one spot, with each of 1000 seeds.
fn steps(wall: Wall, weather: Weather, spot: Spot) -> List<Spot?> {
  List.filled_by(1000, seed => {
    var rng = random.new(seed)
    Terrain(wall, weather, edit rng).next(spot, edit rng)
  })
}

test "a step in the relief is a ledge only if it's as deep as the weather says" {
  relief = each(-4, -3, -2, 2, 3, 4)
  var wall = flat_wall(0.0)
  wall.set_relief(Area { x: 0, y: 1, width: 9 }, i16(relief))
  next = steps(wall, Weather { ledge_depth: 3 }, Spot { x: 4, y: 0 })
  expect next.all(spot => spot == Spot { x: 4, y: 1 }) == (relief.abs() < 3)
}

test "roughness is how often a drop strays, to either side and right up to the edges" {
  var wall = flat_wall(0.5)
  (x, groove) = each((1, 0), (7, 0), (4, -7))
  wall.set_relief(Area { x: x + 1, y: 1 }, i16(groove))
  next = steps(wall, Weather {}, Spot { x, y: 0 })
  for side in [-1, 1] { expect 200 < next.count(spot => spot?.x == x + side) < 300 }
}

test "a drop doesn't stray or slide across the side of a ledge" {
  var wall = flat_wall(1.0)
  for x in [3, 5] {
    wall.set_relief(Area { x, y: 0, height: 12 }, each(i16(-8), 8))
  }

  wall.set_relief(Area { x: 4, y: 6, height: 3 }, 20)
  expect paths(wall, 1.0).all(cells => cells == List.filled_by(12, y => (4, y)))
}

test "most drops follow the wall's grain, and some go their own way" {
  var rng = random.new(1)
  terrain = Terrain(flat_wall(1.0), Weather {}, edit rng)
  left = List
    .filled_by(1000, _ => terrain.next(Spot { x: 4, y: 0 }, edit rng))
    .count(spot => spot?.x == 3)
  expect 800 < max(left, 1000 - left) < 900
}

test "drops always let go at an overhang's drip points, and seldom elsewhere" {
  var wall = Wall(Chemistry([], [Material { name: "stone" }], []), 202, 2, "stone")
  wall.set_relief(Area { x: 0, y: 0, width: 202 }, 8)
  var rng = random.new(1), always = 0
  terrain = Terrain(wall, Weather { cling: 0.0 }, edit rng)
  for x in 1..=200 {
    drips =
      List.filled_by(200, _ => terrain.next(Spot { x, y: 0 }, edit rng)).count(spot => spot is none)
    if drips == 200 { always += 1 } else { expect 0 < drips < 40 }
  }

  expect 10 < always < 40
}

test "cling is how often a drop curls back, and a drip lands on what's less than a ledge behind" {
  var wall = flat_wall(0.0)
  wall.set_relief(Area { x: 4, y: 0 }, 8)
  (relief, y) = each((1, 11), (7, 11), (8, 10), (100, 10))
  wall.set_relief(Area { x: 4, y: 11 }, i16(relief))
  next = steps(wall, Weather { cling: 0.25 }, Spot { x: 4, y: 0 })
  curled = next.count(spot => spot == Spot { x: 4, y: 1 })
  expect 200 < curled < 300 and next.count(spot => spot == Spot { x: 4, y }) == 1000 - curled
}

const band_width = 24

// A wall with a band across it, and the row where a drop meets each column's top or lip.
data Band { wall: Wall, edge_rows: List<Int> }

fn band(tops: [Int], thickness: Int, edge: Edge, roughness: Fraction) -> Band {
  chemistry = Chemistry([], [Material { name: "stone", roughness }], [])
  var wall = Wall(chemistry, Length(tops.size), 64, "stone")
  for x, y in tops { wall.set_relief(Area { x, y, height: thickness }, 8) }
  Band { wall, edge_rows: tops.map(y => if edge == :top { y - 1 } else { y + thickness - 1 }) }
}

// Puts drops on the edge in one column, and returns how many leave it in each. On the way, a drop
// must touch the edge in every column, skip no cell, and stay on its own side of the edge.
fn Band.leavers(self, start: Int, seeds: Int, drops: Int) -> List<Int> {
  var counts = List.filled(@wall.width, 0)
  for seed in 0..seeds {
    var rng = random.new(seed)
    terrain = Terrain(@wall, Weather { cling: 1.0 }, edit rng)
    for _ in 0..drops {
      var spot = Spot { x: start, y: @edge_rows[start] }
      loop {
        next = terrain.next(spot, edit rng) else panic("a clinging drop stays on the wall")
        expect 0 <= next.y - spot.y <= 1
        if next.x != spot.x { expect spot.y == @edge_rows[spot.x] }
        if next.y > @edge_rows[next.x] {
          expect next.x == spot.x
          break
        }

        expect @wall.relief_at(next.x, next.y) == @wall.relief_at(spot.x, spot.y)
        spot = next
      }

      counts[spot.x] += 1
    }
  }

  counts
}

type Twelfths = Int where 3 <= it <= 24
type Phase = Int where 0 <= it < 12
type Thickness = Int where 1 <= it <= 6
type Column = Int where 0 <= it < band_width

// The top rows of a band that drops by `slope` twelfths of a row in each column.
fn descent(slope: Twelfths, phase: Phase) -> List<Int> {
  List.filled_by(band_width, x => 3 + (x * slope + phase) / 12)
}

// A band that's any thinner than its steps has gaps in it.
fn unbroken(thickness: Thickness, slope: Twelfths) -> Int { max(thickness, slope.ceil_div(12)) }

test "from anywhere on any slope in the range, a drop slides only toward the lower end" (
  slope: Twelfths,
  phase: Phase,
  thickness: Thickness,
  roughness: Fraction,
  edge: Edge,
  start: Column,
) {
  tops = descent(slope, phase)
  thick = unbroken(thickness, slope)
  to_right = band(tops, thick, edge, roughness).leavers(start, 50, 2)
  to_left = band(tops.reversed(), thick, edge, roughness).leavers(band_width - 1 - start, 50, 2)
  for counts in [to_right, to_left.reversed()] {
    expect counts[..start].sum() == 0
    expect start == band_width - 1 or counts[start] < 70
  }
}

test "at each column, a drop is as likely to leave a slope as a level ledge" {
  set_time_limit(120s)
  edge = each(Edge.all)
  slope = each(3, 5, 12, 17, 24)

  // Drops go both ways on the level ledge, so its two halves are folded together.
  level = band(List.filled(band_width, 3), 3, edge, 0.5).leavers(12, 1000, 10)
  sloping = band(descent(slope, 0), 3, edge, 0.5).leavers(12, 1000, 10)
  for distance in 0..8 {
    expected = level[12 + distance] + if distance > 0 { level[12 - distance] } else { 0 }

    // Drops share their wall's drip points, so counts on a lip differ by about 150 by chance.
    expect (sloping[12 + distance] - expected).abs() < if edge == :top { 150 } else { 450 }
  }
}

test "at a peak, either side is equally likely" {
  (edge, slope) = (each(Edge.all), each(3, 4, 12, 24))
  tops = List.filled_by(25, x => 3 + (x - 12).abs() * slope / 12)
  counts = band(tops, 3, edge, 1.0).leavers(12, 200, 10)
  (left, right) = (counts[..12].sum(), counts[13..].sum())
  expect min(left, right) > 700 and (left - right).abs() < 150
}

test "at the bottom of a V, a drop leaves and doesn't climb the other side" (
  slope: Twelfths,
  phase: Phase,
  thickness: Thickness,
  roughness: Fraction,
  edge: Edge,
) {
  arm = descent(slope, phase)
  tops = arm + arm.reversed()[1..]
  bottom = arm[band_width - 1]
  counts = band(tops, unbroken(thickness, slope), edge, roughness).leavers(band_width - 6, 50, 2)
  expect counts[band_width - 1..].sum() > 0
  for x in band_width..tops.size {
    if tops[x] < bottom { expect counts[x] == 0 }
  }
}

// Says whether drops set off both ways from a spot, about equally often.
fn goes_both_ways(wall: Wall, spot: Spot) -> Bool {
  next = steps(wall, Weather {}, spot)
  [-1, 1].all(side => 350 < next.count(to => to?.x == spot.x + side and to?.y == spot.y) < 500)
}

test "a tread of five columns is a level ledge, and one of four is part of a slope" {
  columns = each(4, 5)
  wall = band(List.filled_by(band_width, x => 3 + x / columns), 3, :top, 0.0).wall
  expect goes_both_ways(wall, Spot { x: 2 * columns + 1, y: 4 }) == (columns == 5)
}

test "a tread between steps of three rows is a level ledge" {
  rows = each(2, 3)
  wall = band(List.filled_by(band_width, x => 3 + x / 3 * rows), 6, :top, 0.0).wall
  expect goes_both_ways(wall, Spot { x: 4, y: 2 + rows }) == (rows == 3)
}

test "a short ledge is still level beside one that it doesn't touch" {
  var wall = flat_wall(0.0)
  wall.set_relief(Area { x: 3, y: 4, width: 3 }, 8)
  wall.set_relief(each(Area { x: 6, y: 6 }, Area { x: 0, y: 2, width: 3 }, Area { x: 7, y: 5 }), 8)
  expect goes_both_ways(wall, Spot { x: 4, y: 3 })
}

test "a drop doesn't squeeze through a thin band to the slope behind it" {
  // The band climbs to the right, and the stud is under it.
  var wall = flat_wall(0.0)
  for x in 0..9 { wall.set_relief(Area { x, y: 9 - x }, 8) }
  wall.set_relief(Area { x: 5, y: 6 }, 8)
  expect steps(wall, Weather {}, Spot { x: 4, y: 4 }).all(to => to?.x != 5)
  expect steps(wall, Weather {}, Spot { x: 4, y: 4 }).count(to => to?.x == 3) > 800
}

type Profile = square | softened | half_round | ridged | ogee | weathered | undercut

// The share of its depth that a molding has at some rows below its middle line.
fn Profile.share(self, rows: F64, radius: F64) -> F64 {
  across = rows / radius
  if not (-1.0 <= across < 1.0) { return 0.0 }
  match self {
    :square => 1.0
    :softened => min(1.0, radius - rows.abs())
    :half_round => (1.0 - across * across).sqrt()
    :ridged => 1.0 - across.abs()
    :ogee => (1.0 + (across * pi).cos()) / 2.0
    :weathered => (1.0 + across) / 2.0
    :undercut => (1.0 - across) / 2.0
  }
}

type MoldingRows = Int where 4 <= it <= 14
type MoldingDepth = Int where 1 <= it <= 400
type Hundredths = Int where 25 <= it <= 200
type LedgeDepth = Int where 1 <= it <= 16

// A straight ledge right across a smooth wall, as a height map gives it.
data Molding { profile: Profile, rows: MoldingRows, depth: MoldingDepth, phase: Phase }

const molding_width = 13
const molding_height = 48

// `slope` is the rows that it falls in a hundred columns to the right.
fn Molding.middle(self, x: Int, slope: Int) -> F64 {
  23.0 + F64(@phase) / 12.0 + F64((x - molding_width / 2) * slope) / 100.0
}

// With a `sign` of -1, it's cut into the wall as a groove.
fn Molding.wall(self, slope: Int, sign: Int = 1) -> Wall {
  chemistry = Chemistry([], [Material { name: "stone", roughness: 0.0 }], [])
  var wall = Wall(chemistry, molding_width, molding_height, "stone")
  for y in 0..molding_height {
    for x in 0..molding_width {
      share = @profile.share(F64(y) - @middle(x, slope), F64(@rows) / 2.0)
      relief = (F64(@depth) * share).round().to_int_clamped(0, @depth)
      wall.set_relief(Area { x, y }, i16(sign * relief))
    }
  }

  wall
}

test "whatever a sloping ledge's profile, no drop slides toward its higher end" (
  molding: Molding,
  slope: Hundredths,
  ledge_depth: LedgeDepth,
  seed: Int,
) {
  (way, sign) = (each(1, -1), each(1, -1))
  var rng = random.new(seed)
  terrain = Terrain(molding.wall(way * slope, sign), Weather { ledge_depth }, edit rng)
  for at in 0..molding_width * molding_height {
    spot = Spot { x: at % molding_width, y: at / molding_width }
    for _ in 0..4 {
      if terrain.next(spot, edit rng) is some(next) { expect (next.x - spot.x) * way >= 0 }
    }
  }
}

// Starts 400 drops in the middle column, above a molding or on it, and returns how many end to the
// left and to the right. The molding is made deep enough to be a ledge in every column.
fn Molding.left_and_right(self, slope: Int, is_on_it: Bool) -> (Int, Int) {
  wall = Molding { ..self, depth: max(@depth, 120) }.wall(slope)
  start = Spot { x: molding_width / 2, y: if is_on_it { 24 } else { 0 } }
  var rng = random.new(1), ends = List<Int>()
  for _ in 0..40 {
    terrain = Terrain(wall, Weather { cling: 1.0 }, edit rng)
    for _ in 0..10 {
      var spot = start
      while terrain.next(spot, edit rng) is some(next) { spot = next }
      ends.push(spot.x)
    }
  }

  (ends.count(x => x < start.x), ends.count(x => x > start.x))
}

test "whatever a sloping ledge's profile, most drops slide toward its lower end" (
  molding: Molding,
  slope: Hundredths,
  is_on_it: Bool,
) {
  expect molding.left_and_right(slope, is_on_it).1 > 200
  expect molding.left_and_right(-slope, is_on_it).0 > 200
}

test "whatever a level ledge's profile, drops slide both ways" (molding: Molding, is_on_it: Bool) {
  (left, right) = molding.left_and_right(0, is_on_it)
  expect min(left, right) > 100
}

test "a domed bolt sheds drops to both sides" {
  var wall = flat_wall(0.0)
  wall.set_relief(Area { x: 3, y: 4, width: 3, height: 3 }, 10)
  wall.set_relief(Area { x: 4, y: 5 }, 20)
  for y in [3, 4] { expect goes_both_ways(wall, Spot { x: 4, y }) }
}

test "a drop on a sloping ledge doesn't slide across the side of a shallower pier" {
  var wall = flat_wall(0.0)
  wall.set_relief(Area { x: 3, y: 0, width: 3, height: 12 }, each(i16(-20), 20))
  for x in 0..9 { wall.set_relief(Area { x, y: 5 + x / 2, height: 3 }, 50) }
  for x in [2, 5] {
    expect steps(wall, Weather {}, Spot { x, y: 4 + x / 2 }).all(to => to?.x == x)
  }
}

type AnySlope = Int where -200 <= it <= 200
type Overhang = i16 where 8 <= it <= 420

test "whatever a ledge's profile, a drip goes on from where a running drop would meet its top" (
  molding: Molding,
  slope: AnySlope,
  overhang: Overhang,
) {
  var wall = Molding { ..molding, depth: max(molding.depth, 120) }.wall(slope)
  x = molding_width / 2
  wall.set_relief(Area { x, y: 0 }, overhang)
  reliefs = List.filled_by(molding_height, y => Int(wall.relief_at(x, y)))
  rows = List.filled_by(molding_height - 2, at => at + 1)
  catcher = rows.first_where(y => overhang - reliefs[y] < 8)
  top = rows.first_where(y => reliefs[y + 1] - reliefs[y] >= 8) else molding_height

  var rng = random.new(1)
  terrain = Terrain(wall, Weather { cling: 0.0 }, edit rng)
  expect terrain.next(Spot { x, y: 0 }, edit rng) == catcher.map(y => Spot { x, y: min(y, top) })
}

test "drops slide along the lip of a steeply weathered sill, whose depth varies by column" {
  sill = Molding { profile: :weathered, rows: 4, depth: 120, phase: 0 }
  expect sill.left_and_right(26, true).1 > 200
}
