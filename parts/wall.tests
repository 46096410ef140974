import ./chemistry { Material }

fn small_wall() -> Wall {
  materials = [Material { name: "brick" }, Material { name: "steel" }]
  Wall(Chemistry(["iron", "soot"], materials, []), 3, 2, "brick")
}

test "an edit changes just its area" {
  var wall = small_wall()
  wall.set_relief(Area { x: 1, y: 0, width: 2 }, -5)
  wall.set_material(Area { x: 0, y: 0, height: 2 }, "steel")
  wall.shelter(Area { x: 2, y: 1 })
  expect wall.cells.map(cell => Int(cell.relief)) == [0, -5, -5, 0, 0, 0]
  expect wall.cells.map(cell => cell.material) == [1, 0, 0, 1, 0, 0]
  expect wall.cells.map(cell => cell.is_sheltered) == [false, false, false, false, false, true]
  expect wall.relief_at(2, 0) == -5 and wall.material_at(0, 1) == "steel"
}

test "an area is accepted exactly when it's inside the wall" (area: Area) {
  var wall = small_wall()
  is_inside = min(min(area.x, area.y), min(area.width, area.height)) >= 0
    and i128(area.x) + area.width <= 3
    and i128(area.y) + area.height <= 2

  if is_inside {
    wall.shelter(area)
    expect wall.cells.count(cell => cell.is_sheltered) == area.width * area.height
  } else {
    expect wall.shelter(area) fails WallError.outside_wall(area)
    expect wall.set_relief(area, 1) fails WallError.outside_wall(area)
    expect wall.set_material(area, "steel") fails WallError.outside_wall(area)
    expect wall.add_source("bolt", area, "iron", 1) fails WallError.outside_wall(area)
    expect wall.add_fallout("air", area, "soot", 1) fails WallError.outside_wall(area)
    expect wall.add_cleaning(area, "soot", 1.0, 1) fails WallError.outside_wall(area)
  }
}

test "calls with the same name add to one source" {
  var wall = small_wall()
  for name in ["bolt", "nail", "bolt"] { wall.add_source(name, Area { x: 0, y: 0 }, "iron", 5) }
  expect wall.source_names == ["bolt", "nail"]
  expect wall.supplies.map(supply => supply.source) == [0, 1, 0]
}

test "a source that's refused leaves nothing behind" {
  var wall = small_wall()
  pair = Area { x: 0, y: 0, width: 2 }
  wall.add_source("bolt", pair, "iron", 1 << 55)
  expect wall.add_source("nail", pair, "iron", 1) fails WallError.too_many_units
  expect wall.add_source("nail", pair, "tin", 0) fails TableError.unknown_substance("tin")
  expect wall.source_names == ["bolt"] and wall.supplies.size == 1
}

test "a gutter needs a place on the wall, and a day to spill on" {
  var wall = small_wall()
  expect wall.add_gutter("leak", Area { x: 0, y: 0, width: 0 }, 1) fails WallError.empty_gutter
  expect wall.add_gutter("leak", Area { x: 0, y: 0, height: 0 }, 1) fails WallError.empty_gutter
  expect wall.add_gutter("leak", Area { x: 0, y: 2 }, 1) fails WallError.outside_wall(_)
  expect wall.add_leak("leak", Area { x: 0, y: 0, width: 0 }, 1) fails WallError.empty_gutter
  expect wall.add_leak("leak", Area { x: 0, y: 2 }, 1) fails WallError.outside_wall(_)
  expect wall.add_leak("leak", Area { x: 0, y: 0 }, 1, until: 0) fails DateError.empty_period(0, 0)
  expect wall.gutters.is_empty() and wall.source_names.is_empty()
}

test "the limit on units counts every cell of a source" {
  var wall = small_wall()
  square = Area { x: 0, y: 0, width: 2, height: 2 }
  expect wall.add_source("coat", square, "soot", (1 << 54) + 1) fails WallError.too_many_units
  expect wall.add_source("coat", square, "soot", 1 << 54) succeeds
}

test "a cell that's past any edge has no place in a map" {
  (x, y) = each((-1, 1), (3, 0), (0, -1), (0, 2))
  expect small_wall().index_of(x, y) fails WallError.outside_wall(_)
}

test "fallout that's refused leaves nothing behind" {
  var wall = small_wall()
  cell = Area { x: 0, y: 0 }
  expect wall.add_fallout("air", cell, "tin", 1) fails TableError.unknown_substance("tin")
  expect wall.add_fallout("air", cell, "soot", 1, from: 1_000_000) fails DateError.empty_period(
    _, _,
  )
  expect wall.add_fallout("air", cell, "soot", 1 << 37) fails WallError.too_many_units
  expect wall.source_names.is_empty() and wall.supplies.is_empty() and wall.total_units == 0
}

test "a cleaning needs a substance that's in the table" {
  var wall = small_wall()
  expect wall.add_cleaning(Area { x: 0, y: 0 }, "tin", 1.0, 1) fails TableError.unknown_substance(
    "tin"
  )
  expect wall.cleanings.is_empty()
}

test "fallout and sources share the limit, to the unit" {
  var wall = small_wall()
  pair = Area { x: 0, y: 0, width: 2 }
  wall.add_source("bolt", pair, "iron", 1 << 54)
  expect wall.add_fallout("air", pair, "soot", 1 << 52, 5, 10) fails WallError.too_many_units
  wall.add_fallout("air", pair, "soot", 1 << 52, 5, 9)
  expect wall.add_source("nail", Area { x: 0, y: 0 }, "iron", 1) fails WallError.too_many_units
}

test "fallout of more units than an i128 holds is refused" {
  var wall = Wall(Chemistry(["soot"], [Material { name: "brick" }], []), 256, 256, "brick")
  whole = Area { x: 0, y: 0, width: 256, height: 256 }
  expect wall.add_fallout(
    "air",
    whole,
    "soot",
    1 << 56,
    until: 1 << 56,
  ) fails WallError.too_many_units
}

expect "{DateError.empty_period(5, 3)}" == "the end, at age 3, isn't after the start, at age 5"
