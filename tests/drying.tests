// Checks where a wall stays damp.
import stains { Area, Chemistry, Material, Rule, Wall, Weather }
import ./helpers { aged, gutters_only, smooth, wall_of }

test "the damp around a bolt reaches out from its corners too" {
  set_time_limit(120s)
  var wall = Wall(Chemistry([], [Material { name: "stone" }], []), 61, 61, "stone")
  wall.set_relief(Area { x: 29, y: 29, width: 3, height: 3 }, 10)
  wall.add_leak("soak", Area { x: 0, y: 0, width: 61, height: 61 }, 500_000, until: 1)
  damp = aged(wall, 6, gutters_only).wetting().map(cell => Int(cell.dampness))

  expect [(32, 31), (40, 31), (5, 5)].map(((x, y)) => damp[wall.index_of(x, y)]) == [135, 69, 32]
  at_corner = damp[wall.index_of(32, 32)]
  expect 114 <= at_corner <= 135 and damp[wall.index_of(28, 28)] == at_corner
  for y in 21..=39 {
    for x in 21..=39 {
      expect wall.relief_at(x, y) == 10 or damp[wall.index_of(x, y)] > 32
    }
  }

  for (right, down) in [(1, 1), (1, -1), (-1, 1), (-1, -1)] {
    inward =
      List.filled_by(19, at => damp[wall.index_of(30 + right * (20 - at), 30 + down * (20 - at))])
    expect inward.is_sorted()
  }
}

test "moss grows in a damp corner, and not on the open wall" {
  var wall = wall_of(smooth, 30, 20, [Rule.changes("soot", "moss", 0.01, dampness: 170)])
  wall.set_relief(Area { x: 0, y: 0, height: 20 }, 50)
  wall.set_relief(Area { x: 0, y: 19, width: 30 }, 50)
  wall.add_source("coat", Area { x: 0, y: 0, width: 30, height: 20 }, "soot", 1000)
  moss = aged(wall, 300, Weather { rainfall: 0.1 }).layer("moss").deposited
  expect moss[wall.index_of(1, 18)] > 300 and moss[wall.index_of(15, 8)] == 0
}

test "a second bolt slows a cell's drying from the opposite quarter, and not from the next one" {
  var wall = wall_of(Material { name: "stone", soaks: 64, dries: 0.5 }, 9, 7)
  wall.add_leak("leak", Area { x: 4, y: 3 }, 1, from: 0, until: 1)
  wall.set_relief(Area { x: 3, y: 4 }, 8)
  (second_row, left) = each((none, 50), (some(4), 50), (some(2), 55))
  if second_row is some(y) { wall.set_relief(Area { x: 6, y }, 8) }

  weather = Weather { ..gutters_only, lee_reach: 4 }
  at = wall.index_of(4, 3)
  expect aged(wall, 1, weather).wetting()[at].dampness == 64
  expect Int(aged(wall, 2, weather).wetting()[at].dampness) == left
}
