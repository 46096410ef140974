// The walls and the weather that tests of several subjects share. Like the tests in this folder,
// these see only what a user of the package does.
import stains { Area, Chemistry, Length, Material, Rule, Wall, Weather, Weathering }

pub const downpour = Weather { rainy_days: 1.0, rainfall: 0.1 }
pub const drought = Weather { rainy_days: 0.0 }

// The gutters spill every day, and nothing else wets the wall.
pub const gutters_only = Weather { rainy_days: 1.0, rainfall: 0.0 }

pub fn aged(wall: Wall, days: Size, weather: Weather) -> Weathering {
  var weathering = Weathering(wall, weather)
  weathering.age_to(days)
  weathering
}

pub const corner = Area { x: 0, y: 0 }

pub const stone = Material { name: "stone" }

// Drops run straight down this.
pub const smooth = Material { ..stone, roughness: 0.0 }

// A flat wall of one material, with nothing on it.
pub fn wall_of(material: Material, width: Length, height: Length, rules: [Rule] = []) -> Wall {
  Wall(Chemistry(["iron", "rust", "soot", "moss"], [material], rules), width, height, material.name)
}

pub const steel = Material { name: "steel", soaks: 0, holds: 0 }

// Three sheltered cells of bare iron, with a gutter on the middle one.
pub fn iron_bar(units: Size, dampness: u16 = 1) -> Wall {
  rules = [Rule.changes("iron", "rust", 0.5, dampness)]
  var wall = Wall(Chemistry(["iron", "rust"], [steel], rules), 1, 3, "steel")
  whole = Area { x: 0, y: 0, height: 3 }
  wall.shelter(whole)
  wall.add_source("bar", whole, "iron", units)
  wall.add_gutter("leak", Area { x: 0, y: 1 }, 1)
  wall
}

// Gets 5 soot a day on each of its four cells, from age 10 until 30.
pub fn sooty_square() -> Wall {
  var wall = wall_of(stone, 2, 2)
  wall.shelter(Area { ..corner, width: 2 })
  wall.add_fallout("air", Area { ..corner, width: 2, height: 2 }, "soot", 5, from: 10, until: 30)
  wall
}

pub const readme_whole = Area { x: 0, y: 0, width: 60, height: 80 }
pub const readme_bolt = Area { x: 29, y: 20, width: 3, height: 3 }
pub const readme_weather = Weather { seed: 1 }

// The wall of README.md's first example, with any more substances and rules.
pub fn readme_wall(substances: [Text] = [], rules: [Rule] = []) -> Wall {
  rusting = [
    Rule.changes("iron", "rust", 0.01),
    Rule.dissolves("rust", 0.05),
    Rule.settles("rust", 0.1),
  ]
  concrete = Material { name: "concrete" }
  chemistry = Chemistry(["iron", "rust"] + substances, [concrete], rusting + rules)
  var wall = Wall(chemistry, readme_whole.width, readme_whole.height, "concrete")
  wall.shelter(Area { ..readme_whole, height: 5 })
  wall.set_relief(readme_bolt, 10)
  wall.add_source("the old bolt", readme_bolt, "iron", 50_000)
  wall
}
