// Asks which sources and gutters a streak came from.
import stains { Area, Origin, Rule, Weather }
import ./helpers { aged, corner, downpour, drought, gutters_only, smooth, stone, wall_of }

test "each rust streak is traced to the bolt whose iron it was" {
  rules = [
    Rule.changes("iron", "rust", 0.01),
    Rule.dissolves("rust", 0.1),
    Rule.settles("rust", 0.1),
  ]
  var wall = wall_of(smooth, 3, 20, rules)
  wall.add_source("left", Area { x: 0, y: 2 }, "iron", 10_000)
  wall.add_source("right", Area { x: 2, y: 2 }, "iron", 10_000)
  wall.add_source("big", Area { x: 2, y: 10 }, "iron", 1_000_000)
  weathering = aged(wall, 50, downpour)
  expect weathering.source_of(Area { x: 0, y: 12 }, "rust") == "left"
  expect weathering.source_of(Area { x: 2, y: 5 }, "rust") == "right"
  expect weathering.origins(Area { x: 2, y: 12 }, "rust").map(each => each.source)
    == ["big", "right"]
  expect weathering.source_of(Area { x: 2, y: 12 }, "rust") == "big"
  expect weathering.source_of(Area { x: 1, y: 12 }, "rust") is none
  expect weathering.source_of(Area { x: 0, y: 2 }, "iron") is none
  expect weathering.origins(Area { x: 3, y: 0 }, "rust") fails stains.WallError.outside_wall(_)
  expect weathering.origins(Area { x: 0, y: 0 }, "tin") fails stains.TableError.unknown_substance(_)
}

test "a streak from full drops is traced to the larger source, whichever was added first" {
  var wall =
    wall_of(smooth, 1, 20, [Rule.dissolves("rust", 0.05, up_to: 20), Rule.settles("rust", 0.1)])
  for name in each(["film", "bolt"], ["bolt", "film"]) {
    wall.add_source(
      name,
      Area { x: 0, y: 5 },
      "rust",
      if name == "bolt" { 1_000_000 } else { 10_000 },
    )
  }

  expect aged(wall, 100, downpour).source_of(Area { x: 0, y: 6, height: 14 }, "rust") == "bolt"
}

test "a tie goes to the source that was added first" {
  var wall = wall_of(smooth, 2, 1, [Rule.changes("iron", "rust", 1.0, dampness: 0)])
  wall.add_source("b", Area { x: 1, y: 0 }, "iron", 4)
  wall.add_source("a", Area { x: 0, y: 0 }, "iron", 4)
  origins = aged(wall, 1, downpour).origins(Area { x: 0, y: 0, width: 2 }, "rust")
  expect origins == [Origin { source: "b", amount: 4 }, Origin { source: "a", amount: 4 }]
}

test "a tie goes to the name that was given first, whatever its date" {
  var wall = wall_of(stone, 1, 1, [Rule.changes("iron", "rust", 1.0, dampness: 0)])
  wall.add_source("late", corner, "iron", 3, at: 5)
  wall.add_source("early", corner, "iron", 4)
  wall.add_source("late", corner, "iron", 1, at: 2)
  expect aged(wall, 5, drought).source_of(corner, "rust") == "early"
  expect aged(wall, 6, drought).origins(corner, "rust")
    == [Origin { source: "late", amount: 4 }, Origin { source: "early", amount: 4 }]
}

test "in a tie, a source counts as added when a gutter of its name was" {
  var wall = wall_of(stone, 1, 1, [Rule.changes("iron", "rust", 1.0, dampness: 0)])
  wall.add_gutter("b", corner, 1)
  for name in ["a", "b"] { wall.add_source(name, corner, "iron", 4) }
  weathering = aged(wall, 1, drought)
  expect weathering.origins(corner, "rust")
    == [Origin { source: "b", amount: 4 }, Origin { source: "a", amount: 4 }]
  expect weathering.source_of(corner, "rust") == "b"
}

test "a tie goes to the gutter that was added first" {
  var wall = wall_of(smooth, 2, 1)
  wall.add_gutter("b", Area { x: 1, y: 0 }, 4)
  wall.add_gutter("a", Area { x: 0, y: 0 }, 4)
  gutters = aged(wall, 1, downpour).gutters_over(Area { x: 0, y: 0, width: 2 })
  expect gutters == [Origin { source: "b", amount: 4 }, Origin { source: "a", amount: 4 }]
}

test "a gutter washes one streak and silts another, and both are traced to it" {
  rules = [Rule.dissolves("soot", 0.5), Rule.dissolves("rust", 0.001), Rule.settles("rust", 0.2)]
  var wall = wall_of(smooth, 3, 10, rules)
  whole = Area { x: 0, y: 0, width: 3, height: 10 }
  wall.shelter(whole)
  wall.add_source("coat", whole, "soot", 100)
  wall.add_gutter("left", Area { x: 0, y: 0 }, 3)
  wall.add_gutter("right", Area { x: 2, y: 0 }, 5)
  wall.add_source("right", Area { x: 2, y: 0 }, "rust", 100_000)
  weathering = aged(wall, 20, downpour)
  expect weathering.layer("soot").at_source[15..18] == [0, 100, 0]
  expect weathering.source_of(Area { x: 2, y: 5 }, "rust") == "right"
  expect weathering.gutters_over(Area { x: 1, y: 5 }) == []
  expect weathering.gutters_over(Area { x: 3, y: 5 }) fails stains.WallError.outside_wall(_)
  expect weathering.gutters_over(Area { x: 0, y: 5, width: 3 })
    == [Origin { source: "right", amount: 100 }, Origin { source: "left", amount: 60 }]
}

test "a gutter is named for each cell that its drop touches, down to the one where it dries" {
  // A drop of 21 loses 7 units on each cell.
  var wall = wall_of(smooth, 1, 5)
  wall.add_gutter("leak", Area { x: 0, y: 1 }, 2)
  weathering = aged(wall, 1, Weather { ..gutters_only, drop_size: 21, size_spread: 0.0 })
  for y in 0..5 {
    expect weathering.gutters_over(Area { x: 0, y })
      == if 1 <= y <= 3 { [Origin { source: "leak", amount: 2 }] } else { [] }
  }
}
