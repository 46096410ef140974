// Works out how much the ledges near each cell slow its drying. Distance is columns plus rows. By
// that measure, the nearest part of a long straight ledge is always in the cell's row or column.
import ./wall { Length, Wall }
import ./weather { Weather }

// The share of the air that a ledge keeps off the cell right beside it.
const lee_strength = 0.75

// Each is a step to the right and a step down. A quarter includes the two sides that bound it.
const sides: List<(Int, Int)> = [(-1, 0), (1, 0), (0, -1), (0, 1)]
const opposite_quarters: List<List<(Int, Int)>> = [[(-1, -1), (1, 1)], [(1, -1), (-1, 1)]]

// Returns the share of the open wall's air that each cell gets. Each side that's closed in keeps
// more off, so corners stay damp the longest. What's off to one side is found by the quarters. Only
// opposite ones add up, since one long ledge would be counted in two that are next to each other.
pub fn airing(wall: Wall, weather: Weather) -> List<F64> {
  reliefs = wall.cells.map(cell => cell.relief)
  var least = air_past(reliefs, wall.width, sides, weather)
  for quarters in opposite_quarters {
    for at, air in air_past(reliefs, wall.width, quarters, weather) {
      least[at] = min(least[at], air)
    }
  }

  least
}

// Returns the share of the air that gets to each cell, past its nearest ledge in each direction.
fn air_past(
  reliefs: [i16],
  width: Length,
  directions: [(Int, Int)],
  weather: Weather,
) -> List<F64> {
  var air = List.filled(reliefs.size, 1.0)
  if weather.lee_reach == 0 { return air }

  kept_off = lee_strength / F64(weather.lee_reach)
  for direction in directions {
    for at, nearness in nearnesses(reliefs, width, direction, weather) {
      air[at] *= 1.0 - kept_off * F64(nearness)
    }
  }

  air
}

// Gives `lee_reach` to a cell with a ledge right beside it in a direction, and one less for each
// cell between them, down to 0. Searching a quarter from each cell would take the square of the
// reach, so the relief is spread toward the cells instead, by one step in each round.
fn nearnesses(reliefs: [i16], width: Length, direction: (Int, Int), weather: Weather) -> List<u16> {
  depth = i32(weather.ledge_depth)
  var found = List.filled(reliefs.size, u16(0)), highest = copy reliefs, before = copy reliefs
  for nearness in reverse 1..=weather.lee_reach {
    before.copy_from(highest)
    spread(edit highest, before, width, direction)
    if highest == before { break }

    for at, relief in reliefs {
      is_ledge = i32(highest[at]) - i32(relief) >= depth
      found[at] = max(found[at], if is_ledge { nearness } else { 0 })
    }
  }

  found
}

// Raises each cell of a map to what its one or two neighbors in a direction were before.
fn spread(edit map: [i16], before: [i16], width: Length, direction: (Int, Int)) {
  (right, down) = direction
  if right != 0 {
    raise(edit map, before, right)

    // That took the last cell of each row from another row.
    last_column = if right == 1 { width - 1 } else { 0 }
    for at in last_column..map.size by width { map[at] = before[at] }
  }

  if down != 0 { raise(edit map, before, down * width) }
}

// Raises each cell of a map to what the one `offset` further on was before, if there is one.
fn raise(edit map: [i16], before: [i16], offset: Int) {
  count = map.size - offset.abs()
  edit cells = map[max(-offset, 0)..][..count]
  neighbors = before[max(offset, 0)..][..count]
  for at in 0..count { cells[at] = max(cells[at], neighbors[at]) }
}
