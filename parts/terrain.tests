import ./chemistry { Chemistry, Material }
import ./wall { Area }

fn flat_wall(roughness: Fraction) -> Wall {
  Wall(Chemistry([], [Material { name: "stone", roughness }], []), 9, 12, "stone")
}

// The cells that a drop touches, from the middle of the top row.
fn path(wall: Wall, weather: Weather) -> List<(Int, Int)> {
  var rng = random.new(weather.seed), spot = Spot { x: 4, y: 0 }, touched = List<(Int, Int)>()
  terrain = Terrain(wall, weather, edit rng)
  loop {
    touched.push((spot.x, spot.y))
    spot = terrain.next(spot, edit rng) else return touched
  }
}

fn paths(wall: Wall, cling: Fraction) -> List<List<(Int, Int)>> {
  List.filled_by(100, seed => path(wall, Weather { seed, cling }))
}

test "a drop runs straight down a smooth wall" (seed: Int) {
  expect path(flat_wall(0.0), Weather { seed }) == List.filled_by(12, y => (4, y))
}

test "a drop wanders on a rough wall, but not out of a groove" {
  var wall = flat_wall(1.0)
  expect paths(wall, 1.0).all(cells => cells.size == 12 and cells[1].0 != 4)

  wall.set_relief(Area { x: 4, y: 0, height: 12 }, -2)
  expect paths(wall, 1.0).all(cells => cells.all(((x, _)) => x == 4))
}

test "most drops go round the ends of a short ledge, and some go over it" {
  var wall = flat_wall(0.0)
  wall.set_relief(Area { x: 3, y: 4, width: 3 }, 8)
  all = paths(wall, 1.0)
  left = all.count(cells => cells.has((2, 3)) and cells.has((2, 11)))
  right = all.count(cells => cells.has((6, 3)) and cells.has((6, 11)))
  expect left > 25 and right > 25 and left + right < 100
}

test "a clinging drop creeps along an overhang, and curls back to the wall" {
  var wall = flat_wall(0.0)
  wall.set_relief(Area { x: 0, y: 0, width: 9, height: 2 }, 8)
  all = paths(wall, 1.0)
  expect all.all(cells => cells.count(((_, y)) => y >= 2) == 10)
  expect all.count(cells => cells.count(((_, y)) => y == 1) > 1) > 50
}

test "a drip misses the recess, and lands on a sill or else leaves the wall" {
  var wall = flat_wall(0.0)
  wall.set_relief(Area { x: 0, y: 2, width: 9, height: 10 }, -8)
  expect paths(wall, 0.0).all(cells => cells.all(((_, y)) => y < 2))

  wall.set_relief(Area { x: 0, y: 7, width: 9 }, 0)
  for cells in paths(wall, 0.0) {
    expect cells.any(((_, y)) => y == 7) and cells.all(((_, y)) => y < 2 or y == 7)
  }
}

test "a drop strays only from the cells whose own material is rough" {
  smooth = Material { name: "glass", roughness: 0.0 }
  rough = Material { name: "render", roughness: 1.0 }
  var wall = Wall(Chemistry([], each([smooth, rough], [rough, smooth]), []), 9, 12, "glass")
  wall.set_material(Area { x: 0, y: 5, width: 9, height: 3 }, "render")
  for cells in paths(wall, 1.0) {
    for y in 0..11 { expect (cells[y + 1].0 != cells[y].0) == (5 <= y < 8) }
  }
}
