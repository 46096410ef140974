// Cleans walls on a date and then by hand, and checks the answers at that age and at others.
import stains { Area, Budget, Origin, Rule, Wall, Weather, Weathering }
import ./helpers {
  aged, corner, drought, readme_wall, readme_weather, readme_whole, sooty_square, stone, wall_of,
}

test "a cleaning takes its share from its area, and that counts as carried off" {
  var wall = sooty_square()
  wall.add_cleaning(Area { ..corner, height: 2 }, "soot", 0.5, at: 20)
  for (age, left, right) in [(19, 45, 45), (20, 25, 50), (30, 75, 100)] {
    expect aged(wall, age, drought).layer("soot").at_source == [left, right, left, right]
  }

  weathering = aged(wall, 30, drought)
  expect weathering.wetting().all(cell => cell.has_stayed_dry())
  expect weathering.budget("soot") == Budget {
    supplied: 400,
    made: 0,
    at_source: 350,
    deposited: 0,
    converted: 0,
    carried_off: 50,
  }
}

test "a cleaning at age 0 does nothing" {
  var wall = wall_of(stone, 1, 1)
  wall.add_source("coat", corner, "soot", 9)
  wall.add_cleaning(corner, "soot", 1.0, at: 0)
  expect aged(wall, each(0, 1, 2), drought).layer("soot").at_source == [9]
}

test "a cleaning's share of less than a unit is right on average" {
  var wall = wall_of(stone, 50, 40)
  whole = Area { ..corner, width: 50, height: 40 }
  wall.add_source("coat", whole, "soot", 1)
  wall.add_cleaning(whole, "soot", 0.25, at: 1)
  expect 420 < aged(wall, 1, drought).budget("soot").carried_off < 580
}

test "one age's cleanings happen in the order that they were given" (seed: Int) {
  // Only rounding shows the order. If a cell is wiped first, half of nothing takes no chance to
  // round, so the other cells come out as if that half hadn't been asked for.
  var plain = wall_of(stone, 20, 1)
  row = Area { ..corner, width: 20 }
  plain.add_source("coat", row, "soot", 1)
  plain.add_cleaning(corner, "soot", 1.0, at: 1)
  var wall = copy plain
  wall.add_cleaning(corner, "soot", 0.5, at: 1)
  wall.add_cleaning(row, "soot", 0.5, at: 1)
  plain.add_cleaning(row, "soot", 0.5, at: 1)
  weather = Weather { ..drought, seed }
  expect aged(wall, 1, weather).layers() == aged(plain, 1, weather).layers()
}

test "a cleaning makes no room under the limit on units" {
  var wall = wall_of(stone, 1, 1, [Rule.changes("iron", "rust", 1.0, dampness: 0)])
  wall.add_source("bolt", corner, "iron", 1 << 56)
  wall.add_cleaning(corner, "rust", 1.0, at: 1)
  expect wall.add_source("nail", corner, "iron", 1, at: 2) fails stains.WallError.too_many_units
  expect "{stains.WallError.too_many_units}"
    == "the wall's sources would hold more than 2^56 units in all"
}

const pair = Area { ..corner, width: 2 }

// Gets 5 soot a day on each of its two cells.
fn sooty_pair() -> Wall {
  var wall = wall_of(stone, 2, 1)
  wall.add_fallout("air", pair, "soot", 5)
  wall
}

fn soot_budget(supplied: Int, at_source: Int, carried_off: Int) -> Budget {
  Budget { supplied, made: 0, at_source, deposited: 0, converted: 0, carried_off }
}

test "a cleaning shows at once, and the wall ages on from there" {
  var weathering = aged(sooty_pair(), 20, drought)
  weathering.clean(corner, "soot", 0.5)
  expect weathering.age == 20 and weathering.layer("soot").at_source == [50, 100]
  expect weathering.budget("soot") == soot_budget(200, 150, 50)

  weathering.age_to(30)
  expect weathering.layer("soot").at_source == [100, 150]
}

test "a cleaning that's dated later still happens on its date" {
  var wall = sooty_pair()
  wall.add_cleaning(pair, "soot", 0.5, at: 30)
  var weathering = aged(wall, 20, drought)
  weathering.clean(corner, "soot", 0.5)
  weathering.age_to(30)
  expect weathering.layer("soot").at_source == [50, 75]
  expect weathering.budget("soot") == soot_budget(300, 125, 175)
}

test "a cleaning takes from every source, even one that was put in at this age" {
  var wall = wall_of(stone, 1, 1, [Rule.changes("iron", "rust", 0.5, dampness: 0)])
  wall.add_source("old", corner, "iron", 1024)
  wall.add_source("new", corner, "iron", 64, at: 2)
  var weathering = aged(wall, 2, drought)
  expect weathering.layer("iron").at_source == [320] and weathering.layer("rust").deposited == [768]

  weathering.clean(corner, "iron", 0.5)
  expect weathering.layer("iron").at_source == [160]
  expect weathering.budget("iron").carried_off == 160

  weathering.age_to(3)
  expect weathering.layer("iron").at_source == [80] and weathering.layer("rust").deposited == [848]
  expect weathering.origins(corner, "rust")
    == [Origin { source: "old", amount: 832 }, Origin { source: "new", amount: 16 }]

  weathering.clean(corner, "rust", 0.25)
  expect weathering.origins(corner, "rust")
    == [Origin { source: "old", amount: 624 }, Origin { source: "new", amount: 12 }]
  expect weathering.budget("rust").carried_off == 212
}

test "each cleaning works on what the last one left, even at age 0 and under shelter" {
  var wall = wall_of(stone, 1, 1)
  wall.shelter(corner)
  wall.add_source("coat", corner, "soot", 80)
  var weathering = Weathering(wall)
  for (share, left) in [(0.5, 40), (0.25, 30), (0.0, 30), (1.0, 0)] {
    weathering.clean(corner, "soot", share)
    expect weathering.layer("soot") == stains.Layer { at_source: [left], deposited: [0] }
  }

  expect weathering.budget("soot") == soot_budget(80, 0, 80)
  expect weathering.wetting()[0].has_stayed_dry()
}

test "rust that's cleaned off comes back, and the water runs as it would have" {
  set_time_limit(120s)
  var untouched = aged(readme_wall(), 365, readme_weather)
  expect untouched.source_of(readme_whole, "rust") == "the old bolt"

  var cleaned = copy untouched
  cleaned.clean(readme_whole, "rust", 1.0)
  rust = cleaned.layer("rust")
  expect (rust.at_source + rust.deposited).all(units => units == 0)
  expect cleaned.source_of(readme_whole, "rust") is none
  expect cleaned.layer("iron") == untouched.layer("iron")

  cleaned.age_to(730)
  untouched.age_to(730)
  expect cleaned.source_of(readme_whole, "rust") == "the old bolt"
  expect cleaned.wetting() == untouched.wetting()
}

test "a cleaning that's refused, or has no cells, changes nothing" {
  set_time_limit(120s)
  var untouched = aged(readme_wall(), 365, readme_weather)
  var cleaned = copy untouched
  too_wide = Area { ..readme_whole, width: 61 }
  expect cleaned.clean(readme_whole, "paint", 0.5) fails stains.TableError.unknown_substance(
    "paint"
  )
  expect cleaned.clean(too_wide, "rust", 0.5) fails stains.WallError.outside_wall(too_wide)
  expect cleaned.clean(too_wide, "paint", 0.5) fails stains.WallError.outside_wall(too_wide)
  expect cleaned.clean(Area { ..readme_whole, width: 0 }, "rust", 0.5) succeeds
  for age in [365, 730] {
    cleaned.age_to(age)
    untouched.age_to(age)
    expect cleaned.layers() == untouched.layers() and cleaned.wetting() == untouched.wetting()
    for substance in ["iron", "rust"] {
      expect cleaned.budget(substance) == untouched.budget(substance)
    }
  }
}

test "going back keeps each cleaning at the age when it was made" {
  var weathering = aged(sooty_pair(), 20, drought)
  weathering.clean(corner, "soot", 0.5)
  weathering.clean(pair, "soot", 0.5)
  for (age, left, right) in [
    (20, 25, 50),
    (30, 75, 100),
    (25, 50, 75),
    (20, 25, 50),
    (19, 95, 95),
    (0, 0, 0),
    (30, 75, 100),
  ] {
    weathering.age_to(age)
    expect weathering.layer("soot").at_source == [left, right]
    expect weathering.budget("soot") == soot_budget(10 * age, left + right, 10 * age - left - right)
  }
}

test "going back keeps a cleaning of a source that was put in at its age, even age 0" {
  age = each(Size(0), 3)
  var wall = wall_of(stone, 1, 1)
  wall.add_source("coat", corner, "soot", 80, at: age)
  var weathering = aged(wall, age, drought)
  weathering.clean(corner, "soot", 0.5)
  for stop in [age + 2, age + 1, age] {
    weathering.age_to(stop)
    expect weathering.layer("soot").at_source == [40]
  }
}

test "after going back and cleaning, a later cleaning works on what's there by then" {
  var weathering = aged(sooty_pair(), 20, drought)
  weathering.clean(corner, "soot", 0.5)
  weathering.age_to(8)
  weathering.clean(pair, "soot", 1.0)
  weathering.age_to(20)
  expect weathering.layer("soot").at_source == [30, 60]
}

test "cleaning a copy leaves the original and its past alone" {
  var original = aged(sooty_pair(), 20, drought)
  var trial = copy original
  trial.clean(pair, "soot", 1.0)
  expect trial.layer("soot").at_source == [0, 0]
  for age in [20, 10, 20] {
    original.age_to(age)
    expect original.layer("soot").at_source == [5 * age, 5 * age]
  }
}
