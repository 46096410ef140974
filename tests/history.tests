// Small walls with dated entries, whose answers are known at each age.
import stains { Area, Budget, Chemistry, Material, Origin, Rule, Wall, Weather, Weathering }

const drought = Weather { rainy_days: 0.0 }
const corner = Area { x: 0, y: 0 }

fn stone_wall(width: stains.Length, height: stains.Length, rules: [Rule] = []) -> Wall {
  chemistry = Chemistry(["iron", "rust", "soot"], [Material { name: "stone" }], rules)
  Wall(chemistry, width, height, "stone")
}

fn aged(wall: Wall, days: Size, weather: Weather = drought) -> Weathering {
  var weathering = Weathering(wall, weather)
  weathering.age_to(days)
  weathering
}

test "a later source shows at its age, after that day's changes" {
  var wall = stone_wall(1, 1, [Rule.changes("iron", "rust", 0.5, dampness: 0)])
  wall.add_source("bolt", corner, "iron", 64, at: 2)
  var weathering = Weathering(wall, drought)
  for (age, supplied, iron) in [(0, 0, 0), (1, 0, 0), (2, 64, 64), (3, 64, 32), (1, 0, 0)] {
    weathering.age_to(age)
    expect weathering.budget("iron").supplied == supplied
    expect weathering.layer("iron").at_source == [iron]
  }
}

test "a tie goes to the name that was given first, whatever its date" {
  var wall = stone_wall(1, 1, [Rule.changes("iron", "rust", 1.0, dampness: 0)])
  wall.add_source("late", corner, "iron", 3, at: 5)
  wall.add_source("early", corner, "iron", 4)
  wall.add_source("late", corner, "iron", 1, at: 2)
  expect aged(wall, 5).source_of(corner, "rust") == "early"
  expect aged(wall, 6).origins(corner, "rust")
    == [Origin { source: "late", amount: 4 }, Origin { source: "early", amount: 4 }]
}

test "a later source counts toward the limit when it's added" {
  var wall = stone_wall(1, 1)
  wall.add_source("bolt", corner, "iron", 1 << 56, at: 1 << 56)
  expect wall.add_source("nail", corner, "iron", 1) fails stains.WallError.too_many_units
}
