import ./chemistry { Chemistry, Material }
import ./wall { Area, Wall }
import ./weather { Depth }

const width = 5
const height = 10

// Small steps make long flanks, and the others reach the limits of a relief.
type Bump = small(i8) | large(i16)

fn relief_of(bumps: [Bump], ledge_depth: Depth, column_of: fn(Int) -> Int) -> Relief {
  var wall = Wall(Chemistry([], [Material { name: "stone" }], []), width, height, "stone")
  for at, bump in bumps {
    wall.set_relief(Area { x: column_of(at % width), y: at / width }, match bump {
      :small(relief) => i16(relief)
      :large(relief) => relief
    })
  }

  Relief(wall, ledge_depth)
}

test "on any height map, a mirror reverses each slope" (
  bumps: [Bump; width * height],
  drawn: Depth,
) {
  ledge_depth = each(1, 2, 8, drawn)
  relief = relief_of(bumps, ledge_depth, x => x)
  mirrored = relief_of(bumps, ledge_depth, x => width - 1 - x)
  for at in 0..width * height {
    spot = Spot { x: at % width, y: at / width }
    edge = relief.edge_at(spot) else continue
    expect downhill_at(mirrored, Spot { ..spot, x: width - 1 - spot.x }, edge)
      == -downhill_at(relief, spot, edge)
  }
}
