// Small walls with dated entries, whose answers are known at each age.
import stains { Area, Budget, Chemistry, Material, Origin, Rule, Wall, Weather, Weathering }
import ./helpers {
  aged, corner, drought, gutters_only, readme_bolt, readme_wall, readme_weather, readme_whole,
  sooty_square, stone, wall_of,
}

test "a later source shows at its age, after that day's changes" {
  var wall = wall_of(stone, 1, 1, [Rule.changes("iron", "rust", 0.5, dampness: 0)])
  wall.add_source("bolt", corner, "iron", 64, at: 2)
  var weathering = Weathering(wall, drought)
  for (age, supplied, iron) in [(0, 0, 0), (1, 0, 0), (2, 64, 64), (3, 64, 32), (1, 0, 0)] {
    weathering.age_to(age)
    expect weathering.budget("iron").supplied == supplied
    expect weathering.layer("iron").at_source == [iron]
  }
}

test "a later source counts toward the limit when it's added" {
  var wall = wall_of(stone, 1, 1)
  wall.add_source("bolt", corner, "iron", 1 << 56, at: 1 << 56)
  expect wall.add_source("nail", corner, "iron", 1) fails stains.WallError.too_many_units
}

test "fallout lands on each of its days, sheltered or not, and wets nothing" {
  var weathering = Weathering(sooty_square(), drought)
  for (age, units, supplied) in [
    (10, 0, 0),
    (11, 5, 20),
    (30, 100, 400),
    (500, 100, 400),
    (11, 5, 20),
  ] {
    weathering.age_to(age)
    expect weathering.layer("soot")
      == stains.Layer { at_source: List.filled(4, units), deposited: [0, 0, 0, 0] }
    expect weathering.budget("soot").supplied == supplied
    expect weathering.wetting().all(cell => cell.has_stayed_dry())
  }
}

test "an old wall is dirtier than a new one, and dirtiest under shelter" {
  set_time_limit(120s)
  var wall = wall_of(stone, 10, 40, [Rule.dissolves("soot", 0.004), Rule.settles("soot", 0.002)])
  wall.shelter(Area { ..corner, width: 10, height: 5 })
  wall.add_fallout("air", Area { ..corner, width: 10, height: 40 }, "soot", 10)
  young = aged(wall, 365, Weather {}).layer("soot")
  expect young.at_source[50..].sum() + young.deposited[50..].sum() < 3650 * 350

  soot = aged(wall, 7300, Weather {}).layer("soot")
  expect soot.at_source[..50].all(units => units == 73_000) and soot.deposited[..50].sum() == 0
  expect 30_000 * 350 < soot.at_source[50..].sum() + soot.deposited[50..].sum() < 42_000 * 350
}

test "fallout with no dates lands from age 0 until 1,000,000" {
  set_time_limit(120s)
  var wall = wall_of(stone, 1, 1)
  wall.add_fallout("air", corner, "soot", 1)
  expect aged(wall, 1, drought).budget("soot").supplied == 1
  expect aged(wall, 1_000_001, drought).budget("soot").supplied == 1_000_000
}

test "an end has to be after its start, and all the fallout that will land counts toward the limit" {
  var wall = wall_of(stone, 1, 1)
  expect wall.add_fallout(
    "air",
    corner,
    "soot",
    1,
    from: 30,
    until: 30,
  ) fails stains.DateError.empty_period(30, 30)
  expect wall.add_leak("leak", corner, 1, from: 5, until: 3) fails stains.DateError.empty_period(
    5,
    3,
  )
  expect wall.add_fallout("air", corner, "soot", 1 << 37) fails stains.WallError.too_many_units
  wall.add_fallout("air", corner, "soot", 1 << 36)
  expect aged(wall, 2, drought).budget("soot").supplied == 1 << 37

  var other = wall_of(stone, 1, 1)
  expect other.add_fallout("air", corner, "soot", 1 << 37, until: 100) succeeds
}

test "an entry is refused for its dates first, then for its area, and then for its substance" {
  var wall = wall_of(stone, 1, 1)
  outside = Area { x: 1, y: 0 }
  no_days = stains.DateError.empty_period(5, 5)
  expect wall.add_leak("leak", outside, 1, 5, 5) fails stains.DateError.empty_period(5, 5)
  expect wall.add_fallout("air", outside, "tin", 1, 5, 5) fails stains.DateError.empty_period(5, 5)
  expect "{no_days}" == "the end, at age 5, isn't after the start, at age 5"

  no_place = stains.WallError.outside_wall(outside)
  expect wall.add_leak("leak", outside, 1, 5, 6) fails stains.WallError.outside_wall(outside)
  expect wall.add_fallout("air", outside, "tin", 1, 5, 6) fails stains.WallError.outside_wall(
    outside
  )
  expect "{no_place}" == "the 1 by 1 area at (1, 0) isn't inside the wall"
}

test "a leak spills on just its days, and is still named once it's mended" {
  chemistry =
    Chemistry(["soot"], [Material { name: "tile", soaks: 0 }], [Rule.dissolves("soot", 1.0)])
  var wall = Wall(chemistry, 1, 3, "tile")
  wall.shelter(Area { ..corner, height: 3 })
  wall.add_fallout("air", corner, "soot", 8)
  wall.add_leak("leak", corner, 2, from: 3, until: 5)
  weather = Weather { rainy_days: 1.0 }
  for (age, runoff, soot) in [(3, 0, 24), (4, 2, 0), (5, 4, 0), (6, 4, 8)] {
    weathering = aged(wall, age, weather)
    expect weathering.wetting().all(cell => cell.runoff == runoff)
    expect weathering.layer("soot").at_source[0] == soot
  }

  foot = Area { x: 0, y: 2 }
  expect aged(wall, 3, weather).gutters_over(foot) == []
  expect aged(wall, 100, weather).gutters_over(foot) == [Origin { source: "leak", amount: 4 }]
}

test "a gutter with no end given outlasts fallout" {
  set_time_limit(120s)
  var wall = wall_of(stone, 1, 1)
  wall.add_gutter("gutter", corner, 1)
  wall.add_leak("leak", corner, 1, from: 1_000_000)
  weathering = aged(wall, 1_000_002, Weather { ..gutters_only, drop_size: 1 })
  expect weathering.gutters_over(corner).map(each => each.amount) == [1_000_002, 2]
}

test "a bolt can be replaced in a day, whatever the order of the entries" {
  var wall = wall_of(stone, 1, 1, [Rule.changes("iron", "rust", 0.5, dampness: 0)])
  wall.add_source("old", corner, "iron", 1024)
  wall.add_source("new", corner, "iron", 64, at: 2)
  wall.add_cleaning(corner, "rust", 0.5, at: 3)
  wall.add_cleaning(corner, "iron", 1.0, at: 2)
  for (age, iron, rust) in [(1, 512, 512), (2, 64, 768), (3, 32, 400)] {
    expect aged(wall, age, drought).layer("iron").at_source == [iron]
    expect aged(wall, age, drought).layer("rust").deposited == [rust]
  }

  expect aged(wall, 1, drought).budget("iron").supplied == 1024
  expect aged(wall, 2, drought).origins(corner, "rust") == [Origin { source: "old", amount: 768 }]
  expect aged(wall, 2, drought).budget("iron") == Budget {
    supplied: 1088,
    made: 0,
    at_source: 64,
    deposited: 0,
    converted: 768,
    carried_off: 256,
  }

  expect aged(wall, 3, drought).origins(corner, "rust")
    == [Origin { source: "old", amount: 384 }, Origin { source: "new", amount: 16 }]
  expect aged(wall, 3, drought).budget("rust") == Budget {
    supplied: 0,
    made: 800,
    at_source: 0,
    deposited: 400,
    converted: 0,
    carried_off: 400,
  }
}

test "what's dated 200 changes nothing before that, and only its gutter moves the water" {
  set_time_limit(120s)
  whole = readme_whole
  var wall = readme_wall()
  wall.add_source("the new bolt", Area { ..readme_bolt, x: 10 }, "iron", 50_000, at: 200)
  wall.add_fallout("dust", whole, "rust", 3, from: 200)
  wall.add_cleaning(whole, "rust", 1.0, at: 200)
  var leaky = copy wall
  leaky.add_leak("leak", Area { x: 30, y: 2 }, 5, from: 200)

  weather = readme_weather
  var plain = aged(readme_wall(), 199, weather)
  early = aged(leaky, 199, weather)
  expect early.layers() == plain.layers() and early.wetting() == plain.wetting()
  expect early.gutters_over(whole) == []
  for substance in ["iron", "rust"] {
    expect early.budget(substance) == plain.budget(substance)
    expect early.origins(whole, substance) == plain.origins(whole, substance)
  }

  plain.age_to(365)
  expect aged(wall, 365, weather).wetting() == plain.wetting()
}
