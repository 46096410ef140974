// Checks that a wall with a source for each brick is quicker to trace, a cell at a time, than it
// was to age. It's a script because tests simulate time.
import stains { Area, Chemistry, Material, Rule, Wall, Weather, Weathering }

const side = 1024
const brick_width = 8
const brick_height = 4

type Question = main_source | all_sources | gutters

fn brick_name(x: Int, y: Int) -> Text { "brick {x / brick_width} in course {y / brick_height}" }

fn salty_bricks() -> Wall {
  rules = [Rule.changes("salt", "bloom", 0.01)]
  chemistry = Chemistry(["salt", "bloom"], [Material { name: "brick" }], rules)
  var wall = Wall(chemistry, side, side, "brick")
  for y in 0..side by brick_height {
    for x in 0..side by brick_width {
      brick = Area { x, y, width: brick_width, height: brick_height }
      wall.add_source(brick_name(x, y), brick, "salt", 1000)
    }
  }

  wall
}

// Asks it of every cell, and returns how many names were given.
fn Question.ask(self, weathering: Weathering) -> Int {
  var names = 0
  for at in 0..side * side {
    cell = Area { x: at % side, y: at / side }
    names += match self {
      :main_source => Int(weathering.source_of(cell, "bloom") is not none)
      :all_sources => weathering.origins(cell, "bloom").size
      :gutters => weathering.gutters_over(cell).size
    }
  }

  names
}

fn main() -> u8 {
  var weathering = Weathering(salty_bricks(), Weather { seed: 1 })
  start = Clock.monotonic()
  weathering.age_to(30)
  ageing = Clock.monotonic() - start
  bloom = weathering.layer("bloom").deposited

  var status: u8 = 0
  for question in Question.all {
    asked = Clock.monotonic()
    names = question.ask(weathering)
    tracing = Clock.monotonic() - asked
    Console.print("{question.name}: took {tracing}, after ageing took {ageing}")
    if tracing >= ageing { status = 1 }
    if names != if question == :gutters { 0 } else { bloom.count(units => units > 0) } {
      panic("each cell with bloom should have one source, and none should have a gutter")
    }
  }

  for at, units in bloom {
    (x, y) = (at % side, at / side)
    if units > 0 and weathering.source_of(Area { x, y }, "bloom") != brick_name(x, y) {
      panic("each cell with bloom should name its own brick")
    }
  }

  status
}
