import ./chemistry { Chemistry, Material }
import ./wall { Area }

fn porous_wall() -> Wall {
  stone = Material { name: "stone", soaks: 60, holds: 100, dries: 0.5 }
  Wall(Chemistry([], [stone], []), 20, 20, "stone")
}

test "a cell soaks up water until it's full" {
  var water = Water(porous_wall(), Weather {})
  expect water.wet(0, :rain, 5) == 5
  expect water.wet(0, :runoff, 300) == 60
  expect water.wet(0, :runoff, 300) == 35
  expect water.wet(0, :runoff, 300) == 0
  expect water.cells[0] == Wetting { raindrops: 1, runoff: 3, dampness: 100 }
}

test "a cell dries out completely, and remembers that it was wet" {
  var water = Water(porous_wall(), Weather {})
  _ = water.wet(0, :rain, 300)
  for left in [30, 15, 7, 3, 1, 0, 0] {
    water.dry_for_a_day()
    expect Int(water.cells[0].dampness) == left
  }

  expect not water.cells[0].has_stayed_dry() and water.cells[1].has_stayed_dry()
}

test "a full cell of the default material loses 30% of its water, and no more" {
  var water =
    Water(Wall(Chemistry([], [Material { name: "stone" }], []), 1, 1, "stone"), Weather {})
  while water.wet(0, :rain, 300) > 0 {}
  expect water.cells[0].dampness == 200
  water.dry_for_a_day()
  expect water.cells[0].dampness == 140
}

type Parts = Int where 1 <= it <= 1000

// Most of these rates aren't exact as floats. The whole multiples are where rounding up can slip.
test "a cell loses just its share of its water, rounded up, at any rate" (
  a: Parts,
  b: Parts,
  drawn: u16,
) {
  (part, whole) = (min(a, b), max(a, b))
  held = each(drawn, u16(drawn / whole * whole))
  stone = Material { name: "stone", soaks: held, holds: held, dries: F64(part) / F64(whole) }
  var water = Water(Wall(Chemistry([], [stone], []), 1, 1, "stone"), Weather {})
  _ = water.wet(0, :rain, held)
  water.dry_for_a_day()
  expect Int(held) - water.cells[0].dampness == (held * part).ceil_div(whole)
}

test "each cell soaks, holds and dries as its own material does" {
  materials = [
    Material { name: "stone", soaks: 60, holds: 100, dries: 0.5 },
    Material { name: "brick", soaks: 30, holds: 40, dries: 0.25 },
    Material { name: "glass", soaks: 0, holds: 9, dries: 0.0 },
    Material { name: "steel", soaks: 9, holds: 0, dries: 0.0 },
  ]

  var wall = Wall(Chemistry([], materials, []), 4, 1, "brick")
  for x, material in materials {
    if material.name != "brick" { wall.set_material(Area { x, y: 0 }, material.name) }
  }

  var water = Water(wall, Weather {})
  for soaked in [[60, 30, 0, 0], [40, 10, 0, 0]] {
    for at in 0..4 { expect Int(water.wet(at, :runoff, 300)) == soaked[at] }
  }

  water.dry_for_a_day()
  expect water.cells.map(cell => Int(cell.dampness)) == [50, 30, 0, 0]
}
