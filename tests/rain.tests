// Checks that rain treats the two halves of an even wall alike.
import stains { Area, Length, Rule, Wall, Weather }
import ./helpers { aged, stone, wall_of }

fn rusting_wall(width: Length, height: Length, iron: Area) -> Wall {
  rules = [
    Rule.changes("iron", "rust", 0.01),
    Rule.dissolves("rust", 0.5),
    Rule.settles("rust", 0.5),
  ]
  var wall = wall_of(stone, width, height, rules)
  wall.add_source("bolt", iron, "iron", 50_000)
  wall
}

// Adds up the left half of a map and the right half. A middle column is in neither.
fn halves(map: [Int], width: Length) -> (Int, Int) {
  var left = 0, right = 0
  for at, units in map {
    if at % width < width / 2 { left += units }
    if at % width >= width - width / 2 { right += units }
  }

  (left, right)
}

test "in heavy rain, a stain leans left for as many seeds as it leans right" {
  set_time_limit(120s)
  wall = rusting_wall(21, 30, Area { x: 9, y: 10, width: 3, height: 3 })
  rusts = List.filled_by(200, seed => {
    weathering = aged(wall, 60, Weather { seed, rainfall: 1.0 })
    halves(weathering.layer("rust").deposited, wall.width)
  })

  expect 70 <= rusts.count(((left, right)) => left > right) <= 130
  total = rusts.sum(((left, right)) => left + right)
  expect 47 * total <= 100 * rusts.sum(((left, _)) => left) <= 53 * total
}

type Width = Int where 4 <= it <= 70
type Tenths = Int where 1 <= it <= 10
type Days = Int where 2 <= it <= 3

// Says whether the halves differ by no more than chance, which is five standard deviations here.
fn is_even(pairs: [(Int, Int)]) -> Bool {
  leans = pairs.map(((left, right)) => i128(left - right))
  leans.sum() * leans.sum() <= 25 * leans.sum(lean => lean * lean)
}

test "however wide the wall and heavy the rain, neither side gets more rust or water" (
  width: Width,
  rainfall: Tenths,
  days: Days,
) {
  set_time_limit(120s)
  wall = rusting_wall(width, 8, Area { x: (width - 1) / 2, y: 0, width: 2 - width % 2, height: 3 })
  var rusts = List<(Int, Int)>(), runoffs = List<(Int, Int)>()
  for seed in 0..200 {
    weathering = aged(wall, days, Weather { seed, rainy_days: 1.0, rainfall: F64(rainfall) / 10.0 })
    rusts.push(halves(weathering.layer("rust").deposited, width))
    runoffs.push(halves(weathering.wetting().map(cell => cell.runoff), width))
  }

  expect is_even(rusts) and is_even(runoffs)
}
