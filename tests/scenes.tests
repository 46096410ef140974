// Small walls whose stains are known. These tests see only what a user of the package does.
import stains { Area, Chemistry, Material, Rule, Wall, Weather, Weathering }
import ./helpers {
  aged, downpour, drought, gutters_only, readme_bolt, readme_wall, readme_weather, readme_whole,
  iron_bar, smooth, steel, wall_of,
}

test "a new wall has every unit at its source" {
  var wall = wall_of(smooth, 3, 2)
  wall.add_source("bolt", Area { x: 1, y: 1, width: 2 }, "rust", 7)
  layers = Weathering(wall).layers()
  expect layers.keys() == ["iron", "rust", "soot", "moss"]
  expect layers.get("rust")
    == stains.Layer { at_source: [0, 0, 0, 0, 7, 7], deposited: [0, 0, 0, 0, 0, 0] }
  expect Weathering(wall).layer("tin") fails :unknown_substance("tin")
}

test "a drop leaves its load as it dries" {
  // Rain reaches just the top cell, and the rust only dissolves there. A drop of 35 loses 7 units
  // on each cell, so it dries on the fifth.
  materials = [Material { ..smooth, dries: 1.0 }, Material { ..smooth, name: "steel" }]
  rules = [Rule.dissolves("rust", 1.0, on: "steel")]
  var wall = Wall(Chemistry(["rust"], materials, rules), 1, 7, "stone")
  wall.set_material(Area { x: 0, y: 0 }, "steel")
  wall.add_source("bolt", Area { x: 0, y: 0 }, "rust", 1200)
  wall.shelter(Area { x: 0, y: 1, height: 6 })
  rust = aged(wall, 200, Weather { ..downpour, drop_size: 35, size_spread: 0.0 }).layer("rust")
  expect rust.at_source.sum() == 0
  expect rust.deposited == [0, 300, 300, 300, 300, 0, 0]
}

test "a streak runs down from a bolt, and fades" {
  var wall =
    wall_of(smooth, 3, 40, [Rule.dissolves("rust", 0.001, up_to: 500), Rule.settles("rust", 0.1)])
  wall.add_source("bolt", Area { x: 1, y: 5 }, "rust", 1_000_000)
  rust = aged(wall, 50, downpour).layer("rust").deposited
  expect rust[wall.index_of(1, 6)] > 3 * rust[wall.index_of(1, 25)] > 0
  for at, units in rust { expect (units > 0) == (at % 3 == 1 and at / 3 > 5) }
}

test "rain washes the open wall, and leaves the soot under shelter" {
  var wall = wall_of(smooth, 2, 10, [Rule.dissolves("soot", 0.2)])
  wall.add_source("coat", Area { x: 0, y: 0, width: 2, height: 10 }, "soot", 100)
  wall.shelter(Area { x: 0, y: 0, height: 10 })
  weathering = aged(wall, 1000, downpour)
  for at, units in weathering.layer("soot").at_source {
    expect units == if at % 2 == 0 { 100 } else { 0 }
  }

  expect weathering.budget("soot") == stains.Budget {
    supplied: 2000,
    made: 0,
    converted: 0,
    at_source: 1000,
    deposited: 0,
    carried_off: 1000,
  }
}

test "iron rusts where it gets wet, and the rust runs" {
  var wall =
    wall_of(smooth, 2, 10, [Rule.changes("iron", "rust", 0.1), Rule.dissolves("rust", 0.5)])
  wall.add_source("bar", Area { x: 0, y: 4, width: 2 }, "iron", 100)
  wall.shelter(Area { x: 0, y: 0, height: 10 })
  weathering = aged(wall, 1000, downpour)
  expect weathering.layer("iron").at_source[8..10] == [100, 0]
  expect weathering.budget("iron") == stains.Budget {
    supplied: 200,
    made: 0,
    at_source: 100,
    deposited: 0,
    converted: 100,
    carried_off: 0,
  }

  expect weathering.budget("rust") == stains.Budget {
    supplied: 0,
    made: 100,
    at_source: 0,
    deposited: 0,
    converted: 0,
    carried_off: 100,
  }
}

test "a change needs its dampness, and no more" {
  // The one cell gets one drop a day, and then holds 6 units of water.
  dampness = each(0, 6, 7)
  rules = [Rule.changes("iron", "rust", 1.0, dampness: u16(dampness))]
  var wall =
    Wall(Chemistry(["iron", "rust"], [Material { ..smooth, dries: 1.0 }], rules), 1, 1, "stone")
  wall.add_source("bolt", Area { x: 0, y: 0 }, "iron", 5)
  wet = aged(wall, 9, Weather { rainy_days: 1.0, rainfall: 1.0 })
  dry = aged(wall, 9, drought)
  expect wet.layer("rust").deposited == [if dampness <= 6 { 5 } else { 0 }]
  expect dry.layer("rust").deposited == [if dampness == 0 { 5 } else { 0 }]
}

test "bare metal rusts where a drop has crossed it, though nothing soaks in" {
  (days, rust) = each((1, 500), (2, 750))
  weathering = aged(iron_bar(1000), days, downpour)
  expect weathering.layer("rust").deposited == [0, rust, rust]
  expect weathering.wetting().all(cell => cell.dampness == 0)
}

test "a passing drop isn't enough for a change that needs a dampness of 2" {
  expect aged(iron_bar(1000, dampness: 2), 100, downpour).layer("rust").deposited == [0, 0, 0]
}

test "bare metal rusts on just the days when water runs over it" (seed: Int) {
  var weathering = Weathering(iron_bar(1 << 40), Weather { seed, rainy_days: 0.5 })
  for day in 1..=20 {
    before = copy weathering
    weathering.age_to(day)
    for at in 0..3 {
      expect (weathering.layer("rust").deposited[at] > before.layer("rust").deposited[at])
        == (weathering.wetting()[at].runoff > before.wetting()[at].runoff)
    }
  }
}

test "a drip rusts the bare metal that it lands on, and not what it falls past" {
  rules = [Rule.changes("iron", "rust", 0.5)]
  var wall = Wall(Chemistry(["iron", "rust"], [steel], rules), 1, 5, "steel")
  wall.add_source("bar", Area { x: 0, y: 0, height: 5 }, "iron", 1000)
  wall.set_relief(Area { x: 0, y: 1, height: 2 }, -50)
  wall.add_gutter("leak", Area { x: 0, y: 0 }, 1)

  // The drop lands on top of the sill, and dries on the sill's face.
  weather = Weather { ..gutters_only, drop_size: 3, size_spread: 0.0, cling: 0.0 }
  expect aged(wall, 1, weather).layer("rust").deposited == [500, 0, 500, 500, 0]
}

test "a change that's listed for one material happens only there" {
  materials = [smooth, Material { ..smooth, name: "glass" }]
  rules = [Rule.changes("soot", "moss", 1.0, on: "stone")]
  var wall = Wall(Chemistry(["soot", "moss"], materials, rules), 2, 1, "stone")
  wall.set_material(Area { x: 1, y: 0 }, "glass")
  wall.add_source("coat", Area { x: 0, y: 0, width: 2 }, "soot", 5)
  expect aged(wall, 200, downpour).layer("moss").deposited == [5, 0]
}

test "rules that undo each other can convert more units than an Int holds" {
  rules = [
    Rule.changes("iron", "rust", 1.0, dampness: 0),
    Rule.changes("rust", "iron", 1.0, dampness: 0),
  ]
  var wall = wall_of(smooth, 1, 1, rules)
  wall.add_source("bolt", Area { x: 0, y: 0 }, "iron", 1 << 56)
  budget = aged(wall, 1024, downpour).budget("iron")
  expect budget.converted == i128(1) << 66 and budget.deposited == 1 << 56
}

test "what's dated 200 changes nothing before that, and only its gutter moves the water" {
  set_time_limit(120s)
  whole = readme_whole
  var wall = readme_wall()
  wall.add_source("the new bolt", Area { ..readme_bolt, x: 10 }, "iron", 50_000, at: 200)
  wall.add_fallout("dust", whole, "rust", 3, from: 200)
  wall.add_cleaning(whole, "rust", 1.0, at: 200)
  var leaky = copy wall
  leaky.add_leak("leak", Area { x: 30, y: 2 }, 5, from: 200)

  weather = readme_weather
  var plain = aged(readme_wall(), 199, weather)
  early = aged(leaky, 199, weather)
  expect early.layers() == plain.layers() and early.wetting() == plain.wetting()
  expect early.gutters_over(whole) == []
  for substance in ["iron", "rust"] {
    expect early.budget(substance) == plain.budget(substance)
    expect early.origins(whole, substance) == plain.origins(whole, substance)
  }

  plain.age_to(365)
  expect aged(wall, 365, weather).wetting() == plain.wetting()
}
