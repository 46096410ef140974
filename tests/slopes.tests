// Spills a gutter on a sloping band, and reads from `wetting()` where its drops went.
import stains { Area, Chemistry, Material, Wall, Weather, Weathering }

const width = 120
const height = 270
const middle = 60
const thickness = 6
const drops = 500
const seeds = 200

// A sheltered wall with a band across it. `tops` has the band's top row in each column.
fn banded_wall(tops: [Int], gutter_row: Int) -> Wall {
  glass = Material { name: "glass", soaks: 0, roughness: 0.0 }
  var wall = Wall(Chemistry([], [glass], []), width, height, "glass")
  wall.shelter(Area { x: 0, y: 0, width, height })
  for x, y in tops { wall.set_relief(Area { x, y, height: thickness }, 50) }
  wall.add_gutter("leak", Area { x: middle, y: gutter_row }, drops)
  wall
}

// Returns each column's drops over all the seeds, on the cell that's `depth` below the band's top.
fn crossings(tops: [Int], gutter_row: Int, depth: Int) -> List<Int> {
  wall = banded_wall(tops, gutter_row)
  var counts = List.filled(width, 0)
  for seed in 0..seeds {
    var weathering = Weathering(wall, Weather { seed, rainy_days: 1.0, cling: 1.0 })
    weathering.age_to(1)
    for x, top in tops {
      counts[x] += weathering.wetting()[wall.index_of(x, top + depth)].runoff
    }
  }

  expect counts.sum() == seeds * drops
  counts
}

fn percent(counts: [Int]) -> Int { 100 * counts.sum() / (seeds * drops) }

test "drops slide down the top of a sloping ledge" {
  set_time_limit(120s)
  (rows, columns) = each((1, 1), (1, 4), (2, 1))
  over = crossings(List.filled_by(width, x => 5 + x * rows / columns), 0, 0)
  expect percent(over[64..]) >= 50 and over[..60].sum() == 0
}

test "drops slide down a ledge that slopes to the left" {
  set_time_limit(120s)
  (rows, columns) = each((1, 1), (1, 4), (2, 1))
  over = crossings(List.filled_by(width, x => 5 + (width - x) * rows / columns), 0, 0)
  expect percent(over[..57]) >= 50 and over[61..].sum() == 0
}

test "drops slide down the lip of a sloping ledge" {
  set_time_limit(120s)
  under = crossings(List.filled_by(width, x => 5 + x), 67, thickness)
  expect percent(under[64..]) >= 30 and under[..60].sum() == 0
}

test "drops slide down both sides of a gable" {
  set_time_limit(120s)
  over = crossings(List.filled_by(width, x => 5 + (x - middle).abs()), 0, 0)
  expect percent(over[64..]) >= 25 and percent(over[..57]) >= 25
}
