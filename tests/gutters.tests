// Checks when and where a gutter spills.
import stains { Area, Chemistry, Material, Wall, Weather }
import ./helpers { aged, drought, gutters_only, smooth, wall_of }

test "a gutter spills only on rainy days" {
  var wall = wall_of(smooth, 1, 1)
  wall.add_gutter("leak", Area { x: 0, y: 0 }, 3)
  expect aged(wall, 20, drought).wetting()[0].has_stayed_dry()
}

test "a gutter spills evenly from all of its area, and from nowhere else" {
  // Each drop dries on the cell that it was spilled on.
  var wall = wall_of(smooth, 6, 5)
  wall.add_gutter("leak", Area { x: 2, y: 1, width: 3, height: 2 }, 600)
  weathering = aged(wall, 10, Weather { ..gutters_only, drop_size: 1 })
  expect weathering.wetting().sum(cell => cell.runoff) == 6000
  for at, cell in weathering.wetting() {
    is_in_gutter = 2 <= at % 6 < 5 and 1 <= at / 6 < 3
    expect if is_in_gutter { 880 < cell.runoff < 1120 } else { cell.runoff == 0 }
  }
}

test "the rain falls before the gutters spill" {
  // Two raindrops aim at the two cells each day. The first drop on the top cell fills it and dries,
  // so the gutter's drop only gets any further on a day when it comes after a raindrop.
  var wall = Wall(Chemistry([], [Material { ..smooth, holds: 6, dries: 1.0 }], []), 1, 2, "stone")
  wall.add_gutter("leak", Area { x: 0, y: 0 }, 1)
  weather = Weather { rainy_days: 1.0, rainfall: 1.0, drop_size: 7, size_spread: 0.0 }
  expect aged(wall, 20, weather).gutters_over(Area { x: 0, y: 1 }).size == 1
}
