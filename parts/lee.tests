import ./chemistry { Chemistry, Material }
import ./wall { Area }
import ./water { Water }

test "a corner dries more slowly than an edge, and an edge than the open wall" {
  stone = Material { name: "stone", soaks: 60, holds: 100, dries: 0.5 }
  var wall = Wall(Chemistry([], [stone], []), 20, 20, "stone")
  wall.set_relief(Area { x: 0, y: 0, height: 20 }, 8)
  wall.set_relief(Area { x: 0, y: 19, width: 20 }, 8)
  var water = Water(wall, Weather { lee_reach: 6 })
  cells = [wall.index_of(1, 18), wall.index_of(1, 5), wall.index_of(12, 5)]
  for at in cells { _ = water.wet(at, :rain, 300) }
  water.dry_for_a_day()
  expect cells.map(at => Int(water.cells[at].dampness)) == [58, 52, 30]
}

test "a ledge on any side slows drying, by less the further off it is" {
  // The wall is recessed, since it's the step that makes a ledge and not the height.
  (right, down) = each((-1, 0), (1, 0), (0, -1), (0, 1))
  (step, distance, left) =
    each((3, 1, 56), (3, 2, 50), (3, 3, 44), (3, 4, 38), (3, 5, 32), (2, 1, 32))
  stone = Material { name: "stone", soaks: 64, dries: 0.5 }
  var wall = Wall(Chemistry([], [stone], []), 11, 13, "stone")
  wall.set_relief(Area { x: 0, y: 0, width: 11, height: 13 }, -20)
  wall.set_relief(Area { x: 5 + right * distance, y: 6 + down * distance }, i16(step - 20))
  var water = Water(wall, Weather { ledge_depth: 3, lee_reach: 4 })
  at = wall.index_of(5, 6)
  _ = water.wet(at, :rain, 300)
  water.dry_for_a_day()
  expect Int(water.cells[at].dampness) == left
}

test "a ledge on the wall's very edge still gives a lee" {
  (x, y) = each((0, 1), (2, 1), (1, 0), (1, 2))
  stone = Material { name: "stone", soaks: 64, dries: 0.5 }
  var wall = Wall(Chemistry([], [stone], []), 3, 3, "stone")
  wall.set_relief(Area { x, y }, 8)
  var water = Water(wall, Weather {})
  middle = wall.index_of(1, 1)
  _ = water.wet(middle, :rain, 300)
  water.dry_for_a_day()
  expect water.cells[middle].dampness == 56
}

const columns = 9
const rows = 7

type Column = Int where 0 <= it < columns
type Row = Int where 0 <= it < rows
type Reach = u16 where it <= 16
type Shallow = i16 where -16 <= it <= 16
type Tilt = Int where -8 <= it <= 8

data Stud { x: Column, y: Row, relief: Shallow }

fn studded(studs: [Stud]) -> Wall {
  var wall =
    Wall(Chemistry([], [Material { name: "stone", dries: 1.0 }], []), columns, rows, "stone")
  for stud in studs { wall.set_relief(Area { x: stud.x, y: stud.y }, stud.relief) }
  wall
}

// The share of its water that each cell loses in a day.
fn drying(wall: Wall, lee_reach: u16) -> List<F64> {
  Water(wall, Weather { lee_reach }).pores.map(pores => pores.dries)
}

// The share that's lost with one ledge this many cells away.
fn drying_at(distance: Int?, reach: u16) -> F64 {
  if distance is some(cells) and cells <= reach {
    0.25 + 0.75 * F64(cells - 1) / F64(reach)
  } else {
    1.0
  }
}

// How far it is to the nearest ledge, among the cells that are in some direction.
fn nearest_ledge(wall: Wall, at: Int, is_that_way: fn(Int, Int) -> Bool) -> Int? {
  var distances = List<Int>()
  for other, cell in wall.cells {
    (right, down) = (other % columns - at % columns, other / columns - at / columns)
    if is_that_way(right, down) and Int(cell.relief) - wall.cells[at].relief >= 8 {
      distances.push(right.abs() + down.abs())
    }
  }

  distances.min()
}

// The share that's lost if only the ledges in a cell's own row and column count.
fn drying_in_line(wall: Wall, at: Int, reach: u16) -> F64 {
  var share = 1.0
  for side in [(-1, 0), (1, 0), (0, -1), (0, 1)] {
    share *= drying_at(nearest_ledge(wall, at, (x, y) => (x.sign(), y.sign()) == side), reach)
  }

  share
}

const hair = 1e-9

test "whatever stands out slows the drying of every cell in reach, and of no other" (
  studs: List<Stud>,
  reach: Reach,
) {
  wall = studded(studs)
  for at, share in drying(wall, reach) {
    most = drying_at(nearest_ledge(wall, at, (_, _) => true), reach)
    expect if most == 1.0 { share == 1.0 } else { share <= most + hair }
    expect share <= drying_in_line(wall, at, reach) + hair
  }
}

test "a lone bolt counts once, and by its distance alone" (a: Stud, b: Stud, reach: Reach) {
  var wall = studded([])
  (width, height) = ((a.x - b.x).abs() + 1, (a.y - b.y).abs() + 1)
  wall.set_relief(Area { x: min(a.x, b.x), y: min(a.y, b.y), width, height }, each(i16(8), 32767))
  for at, share in drying(wall, reach) {
    expect (share - drying_at(nearest_ledge(wall, at, (_, _) => true), reach)).abs() < hair
  }
}

test "beside straight ledges at any tilt, and in their corners, only what's in line counts" (
  ledges: List<(Tilt, Tilt, Tilt)>,
  reach: Reach,
) {
  // From the middle cell, this reach doesn't get to the ledges' ends at the edges of the wall.
  short = min(reach, 3)
  var wall = studded([])
  for (right, down, offset) in ledges.first_items(2) {
    for at in 0..columns * rows {
      (x, y) = (at % columns, at / columns)
      if right * (x - 4) + down * (y - 3) > 2 * offset.abs() { wall.set_relief(Area { x, y }, 8) }
    }
  }

  middle = wall.index_of(4, 3)
  expect (drying(wall, short)[middle] - drying_in_line(wall, middle, short)).abs() < hair
}

test "raising one cell never makes another dry faster" (
  studs: List<Stud>,
  raised: Stud,
  reach: Reach,
) {
  (before, after) = (studded(studs), studded(studs + [Stud { ..raised, relief: 16 }]))
  (was, now) = (drying(before, reach), drying(after, reach))
  for at in 0..columns * rows {
    expect at == before.index_of(raised.x, raised.y) or now[at] <= was[at] + hair
  }
}

test "bolts off opposite corners of a cell both count" {
  down = each(1, -1)
  wall = studded([Stud { x: 3, y: 3 - down, relief: 8 }, Stud { x: 6, y: 3 + down, relief: 8 }])
  expect (drying(wall, 4)[wall.index_of(4, 3)] - drying_at(2, 4) * drying_at(3, 4)).abs() < hair
}
