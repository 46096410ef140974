// Checks what drops pick up, and where they leave it.
import stains { Area, Chemistry, Material, Rule, Wall, Weather, Weathering }
import ./helpers { aged, downpour, smooth, wall_of }

test "a new wall has every unit at its source" {
  var wall = wall_of(smooth, 3, 2)
  wall.add_source("bolt", Area { x: 1, y: 1, width: 2 }, "rust", 7)
  layers = Weathering(wall).layers()
  expect layers.keys() == ["iron", "rust", "soot", "moss"]
  expect layers.get("rust")
    == stains.Layer { at_source: [0, 0, 0, 0, 7, 7], deposited: [0, 0, 0, 0, 0, 0] }
  expect Weathering(wall).layer("tin") fails :unknown_substance("tin")
}

test "a drop leaves its load as it dries" {
  // Rain reaches just the top cell, and the rust only dissolves there. A drop of 35 loses 7 units
  // on each cell, so it dries on the fifth.
  materials = [Material { ..smooth, dries: 1.0 }, Material { ..smooth, name: "steel" }]
  rules = [Rule.dissolves("rust", 1.0, on: "steel")]
  var wall = Wall(Chemistry(["rust"], materials, rules), 1, 7, "stone")
  wall.set_material(Area { x: 0, y: 0 }, "steel")
  wall.add_source("bolt", Area { x: 0, y: 0 }, "rust", 1200)
  wall.shelter(Area { x: 0, y: 1, height: 6 })
  rust = aged(wall, 200, Weather { ..downpour, drop_size: 35, size_spread: 0.0 }).layer("rust")
  expect rust.at_source.sum() == 0
  expect rust.deposited == [0, 300, 300, 300, 300, 0, 0]
}

test "a streak runs down from a bolt, and fades" {
  var wall =
    wall_of(smooth, 3, 40, [Rule.dissolves("rust", 0.001, up_to: 500), Rule.settles("rust", 0.1)])
  wall.add_source("bolt", Area { x: 1, y: 5 }, "rust", 1_000_000)
  rust = aged(wall, 50, downpour).layer("rust").deposited
  expect rust[wall.index_of(1, 6)] > 3 * rust[wall.index_of(1, 25)] > 0
  for at, units in rust { expect (units > 0) == (at % 3 == 1 and at / 3 > 5) }
}

test "rain washes the open wall, and leaves the soot under shelter" {
  var wall = wall_of(smooth, 2, 10, [Rule.dissolves("soot", 0.2)])
  wall.add_source("coat", Area { x: 0, y: 0, width: 2, height: 10 }, "soot", 100)
  wall.shelter(Area { x: 0, y: 0, height: 10 })
  weathering = aged(wall, 1000, downpour)
  for at, units in weathering.layer("soot").at_source {
    expect units == if at % 2 == 0 { 100 } else { 0 }
  }

  expect weathering.budget("soot") == stains.Budget {
    supplied: 2000,
    made: 0,
    converted: 0,
    at_source: 1000,
    deposited: 0,
    carried_off: 1000,
  }
}
