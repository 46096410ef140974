import ./chemistry { Chemistry, Material }
import ./wall { Area }

fn flat_wall(roughness: Fraction) -> Wall {
  Wall(Chemistry([], [Material { name: "stone", roughness }], []), 9, 12, "stone")
}

// The cells that a drop touches, from the middle of the top row.
fn path(wall: Wall, weather: Weather) -> List<(Int, Int)> {
  var rng = random.new(weather.seed), spot = Spot { x: 4, y: 0 }, touched = List<(Int, Int)>()
  terrain = Terrain(wall, weather, edit rng)
  loop {
    touched.push((spot.x, spot.y))
    spot = terrain.next(spot, edit rng) else return touched
  }
}

fn paths(wall: Wall, cling: Fraction) -> List<List<(Int, Int)>> {
  List.filled_by(100, seed => path(wall, Weather { seed, cling }))
}

test "a drop runs straight down a smooth wall" (seed: Int) {
  expect path(flat_wall(0.0), Weather { seed }) == List.filled_by(12, y => (4, y))
}

test "a drop wanders on a rough wall, but not out of a groove" {
  var wall = flat_wall(1.0)
  expect paths(wall, 1.0).all(cells => cells.size == 12 and cells[1].0 != 4)

  wall.set_relief(Area { x: 4, y: 0, height: 12 }, -2)
  expect paths(wall, 1.0).all(cells => cells.all(((x, _)) => x == 4))
}

test "most drops go round the ends of a short ledge, and some go over it" {
  var wall = flat_wall(0.0)
  wall.set_relief(Area { x: 3, y: 4, width: 3 }, 8)
  all = paths(wall, 1.0)
  left = all.count(cells => cells.has((2, 3)) and cells.has((2, 11)))
  right = all.count(cells => cells.has((6, 3)) and cells.has((6, 11)))
  expect left > 25 and right > 25 and left + right < 100
}

test "a clinging drop creeps along an overhang, and curls back to the wall" {
  var wall = flat_wall(0.0)
  wall.set_relief(Area { x: 0, y: 0, width: 9, height: 2 }, 8)
  all = paths(wall, 1.0)
  expect all.all(cells => cells.count(((_, y)) => y >= 2) == 10)
  expect all.count(cells => cells.count(((_, y)) => y == 1) > 1) > 50
}

test "a drip misses the recess, and lands on a sill or else leaves the wall" {
  var wall = flat_wall(0.0)
  wall.set_relief(Area { x: 0, y: 2, width: 9, height: 10 }, -8)
  expect paths(wall, 0.0).all(cells => cells.all(((_, y)) => y < 2))

  wall.set_relief(Area { x: 0, y: 7, width: 9 }, 0)
  for cells in paths(wall, 0.0) {
    expect cells.any(((_, y)) => y == 7) and cells.all(((_, y)) => y < 2 or y == 7)
  }
}

test "a drop strays only from the cells whose own material is rough" {
  smooth = Material { name: "glass", roughness: 0.0 }
  rough = Material { name: "render", roughness: 1.0 }
  var wall = Wall(Chemistry([], each([smooth, rough], [rough, smooth]), []), 9, 12, "glass")
  wall.set_material(Area { x: 0, y: 5, width: 9, height: 3 }, "render")
  for cells in paths(wall, 1.0) {
    for y in 0..11 { expect (cells[y + 1].0 != cells[y].0) == (5 <= y < 8) }
  }
}

// Where a drop goes from one spot, with each of 1000 seeds.
fn steps(wall: Wall, weather: Weather, spot: Spot) -> List<Spot?> {
  List.filled_by(1000, seed => {
    var rng = random.new(seed)
    Terrain(wall, weather, edit rng).next(spot, edit rng)
  })
}

test "a step in the relief is a ledge only if it's as deep as the weather says" {
  relief = each(-4, -3, -2, 2, 3, 4)
  var wall = flat_wall(0.0)
  wall.set_relief(Area { x: 0, y: 1, width: 9 }, i16(relief))
  next = steps(wall, Weather { ledge_depth: 3 }, Spot { x: 4, y: 0 })
  expect next.all(spot => spot == Spot { x: 4, y: 1 }) == (relief.abs() < 3)
}

test "roughness is how often a drop strays, to either side and right up to the edges" {
  var wall = flat_wall(0.5)
  (x, groove) = each((1, 0), (7, 0), (4, -7))
  wall.set_relief(Area { x: x + 1, y: 1 }, i16(groove))
  next = steps(wall, Weather {}, Spot { x, y: 0 })
  for side in [-1, 1] { expect 200 < next.count(spot => spot?.x == x + side) < 300 }
}

test "a drop doesn't stray or slide across the side of a ledge" {
  var wall = flat_wall(1.0)
  for x in [3, 5] {
    wall.set_relief(Area { x, y: 0, height: 12 }, each(i16(-8), 8))
  }

  wall.set_relief(Area { x: 4, y: 6, height: 3 }, 20)
  expect paths(wall, 1.0).all(cells => cells == List.filled_by(12, y => (4, y)))
}

test "most drops follow the wall's grain, and some go their own way" {
  var rng = random.new(1)
  terrain = Terrain(flat_wall(1.0), Weather {}, edit rng)
  left = List
    .filled_by(1000, _ => terrain.next(Spot { x: 4, y: 0 }, edit rng))
    .count(spot => spot?.x == 3)
  expect 800 < max(left, 1000 - left) < 900
}

test "drops always let go at an overhang's drip points, and seldom elsewhere" {
  var wall = Wall(Chemistry([], [Material { name: "stone" }], []), 202, 2, "stone")
  wall.set_relief(Area { x: 0, y: 0, width: 202 }, 8)
  var rng = random.new(1), always = 0
  terrain = Terrain(wall, Weather { cling: 0.0 }, edit rng)
  for x in 1..=200 {
    drips =
      List.filled_by(200, _ => terrain.next(Spot { x, y: 0 }, edit rng)).count(spot => spot is none)
    if drips == 200 { always += 1 } else { expect 0 < drips < 40 }
  }

  expect 10 < always < 40
}

test "cling is how often a drop curls back, and a drip lands on what's less than a ledge behind" {
  var wall = flat_wall(0.0)
  wall.set_relief(Area { x: 4, y: 0 }, 8)
  wall.set_relief(Area { x: 4, y: 11 }, each(i16(1), 8, 100))
  next = steps(wall, Weather { cling: 0.25 }, Spot { x: 4, y: 0 })
  curled = next.count(spot => spot == Spot { x: 4, y: 1 })
  expect 200 < curled < 300 and next.count(spot => spot == Spot { x: 4, y: 11 }) == 1000 - curled
}
