// Checks where and when one substance changes into another.
import stains { Area, Chemistry, Material, Rule, Wall, Weather, Weathering }
import ./helpers { aged, downpour, drought, gutters_only, iron_bar, smooth, steel, wall_of }

test "iron rusts where it gets wet, and the rust runs" {
  var wall =
    wall_of(smooth, 2, 10, [Rule.changes("iron", "rust", 0.1), Rule.dissolves("rust", 0.5)])
  wall.add_source("bar", Area { x: 0, y: 4, width: 2 }, "iron", 100)
  wall.shelter(Area { x: 0, y: 0, height: 10 })
  weathering = aged(wall, 1000, downpour)
  expect weathering.layer("iron").at_source[8..10] == [100, 0]
  expect weathering.budget("iron") == stains.Budget {
    supplied: 200,
    made: 0,
    at_source: 100,
    deposited: 0,
    converted: 100,
    carried_off: 0,
  }

  expect weathering.budget("rust") == stains.Budget {
    supplied: 0,
    made: 100,
    at_source: 0,
    deposited: 0,
    converted: 0,
    carried_off: 100,
  }
}

test "a change needs its dampness, and no more" {
  // The one cell gets one drop a day, and then holds 6 units of water.
  dampness = each(0, 6, 7)
  rules = [Rule.changes("iron", "rust", 1.0, dampness: u16(dampness))]
  var wall =
    Wall(Chemistry(["iron", "rust"], [Material { ..smooth, dries: 1.0 }], rules), 1, 1, "stone")
  wall.add_source("bolt", Area { x: 0, y: 0 }, "iron", 5)
  wet = aged(wall, 9, Weather { rainy_days: 1.0, rainfall: 1.0 })
  dry = aged(wall, 9, drought)
  expect wet.layer("rust").deposited == [if dampness <= 6 { 5 } else { 0 }]
  expect dry.layer("rust").deposited == [if dampness == 0 { 5 } else { 0 }]
}

test "bare metal rusts where a drop has crossed it, though nothing soaks in" {
  (days, rust) = each((1, 500), (2, 750))
  weathering = aged(iron_bar(1000), days, downpour)
  expect weathering.layer("rust").deposited == [0, rust, rust]
  expect weathering.wetting().all(cell => cell.dampness == 0)
}

test "a passing drop isn't enough for a change that needs a dampness of 2" {
  expect aged(iron_bar(1000, dampness: 2), 100, downpour).layer("rust").deposited == [0, 0, 0]
}

test "bare metal rusts on just the days when water runs over it" (seed: Int) {
  var weathering = Weathering(iron_bar(1 << 40), Weather { seed, rainy_days: 0.5 })
  for day in 1..=20 {
    before = copy weathering
    weathering.age_to(day)
    for at in 0..3 {
      expect (weathering.layer("rust").deposited[at] > before.layer("rust").deposited[at])
        == (weathering.wetting()[at].runoff > before.wetting()[at].runoff)
    }
  }
}

test "a drip rusts the bare metal that it lands on, and not what it falls past" {
  rules = [Rule.changes("iron", "rust", 0.5)]
  var wall = Wall(Chemistry(["iron", "rust"], [steel], rules), 1, 5, "steel")
  wall.add_source("bar", Area { x: 0, y: 0, height: 5 }, "iron", 1000)
  wall.set_relief(Area { x: 0, y: 1, height: 2 }, -50)
  wall.add_gutter("leak", Area { x: 0, y: 0 }, 1)

  // The drop lands on top of the sill, and dries on the sill's face.
  weather = Weather { ..gutters_only, drop_size: 3, size_spread: 0.0, cling: 0.0 }
  expect aged(wall, 1, weather).layer("rust").deposited == [500, 0, 500, 500, 0]
}

test "a change that's listed for one material happens only there" {
  materials = [smooth, Material { ..smooth, name: "glass" }]
  rules = [Rule.changes("soot", "moss", 1.0, on: "stone")]
  var wall = Wall(Chemistry(["soot", "moss"], materials, rules), 2, 1, "stone")
  wall.set_material(Area { x: 1, y: 0 }, "glass")
  wall.add_source("coat", Area { x: 0, y: 0, width: 2 }, "soot", 5)
  expect aged(wall, 200, downpour).layer("moss").deposited == [5, 0]
}

test "rules that undo each other can convert more units than an Int holds" {
  rules = [
    Rule.changes("iron", "rust", 1.0, dampness: 0),
    Rule.changes("rust", "iron", 1.0, dampness: 0),
  ]
  var wall = wall_of(smooth, 1, 1, rules)
  wall.add_source("bolt", Area { x: 0, y: 0 }, "iron", 1 << 56)
  budget = aged(wall, 1024, downpour).budget("iron")
  expect budget.converted == i128(1) << 66 and budget.deposited == 1 << 56
}
