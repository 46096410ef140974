// Checks when the rain falls, where its water goes, and that it favors neither side.
import stains { Area, Chemistry, Length, Material, Rule, Wall, Weather, Weathering }
import ./helpers {
  aged, downpour, gutters_only, iron_bar, readme_wall, readme_weather, readme_whole, smooth, stone,
  wall_of,
}

fn rusting_wall(width: Length, height: Length, iron: Area) -> Wall {
  rules = [
    Rule.changes("iron", "rust", 0.01),
    Rule.dissolves("rust", 0.5),
    Rule.settles("rust", 0.5),
  ]
  var wall = wall_of(stone, width, height, rules)
  wall.add_source("bolt", iron, "iron", 50_000)
  wall
}

// Adds up the left half of a map and the right half. A middle column is in neither.
fn halves(map: [Int], width: Length) -> (Int, Int) {
  var left = 0, right = 0
  for at, units in map {
    if at % width < width / 2 { left += units }
    if at % width >= width - width / 2 { right += units }
  }

  (left, right)
}

test "in heavy rain, a stain leans left for as many seeds as it leans right" {
  set_time_limit(120s)
  wall = rusting_wall(21, 30, Area { x: 9, y: 10, width: 3, height: 3 })
  rusts = List.filled_by(200, seed => {
    weathering = aged(wall, 60, Weather { seed, rainfall: 1.0 })
    halves(weathering.layer("rust").deposited, wall.width)
  })

  expect 70 <= rusts.count(((left, right)) => left > right) <= 130
  total = rusts.sum(((left, right)) => left + right)
  expect 47 * total <= 100 * rusts.sum(((left, _)) => left) <= 53 * total
}

type Width = Int where 4 <= it <= 70
type Tenths = Int where 1 <= it <= 10
type Days = Int where 2 <= it <= 3

// Says whether the halves differ by no more than chance, which is five standard deviations here.
fn is_even(pairs: [(Int, Int)]) -> Bool {
  leans = pairs.map(((left, right)) => i128(left - right))
  leans.sum() * leans.sum() <= 25 * leans.sum(lean => lean * lean)
}

test "however wide the wall and heavy the rain, neither side gets more rust or water" (
  width: Width,
  rainfall: Tenths,
  days: Days,
) {
  set_time_limit(120s)
  wall = rusting_wall(width, 8, Area { x: (width - 1) / 2, y: 0, width: 2 - width % 2, height: 3 })
  var rusts = List<(Int, Int)>(), runoffs = List<(Int, Int)>()
  for seed in 0..200 {
    weathering = aged(wall, days, Weather { seed, rainy_days: 1.0, rainfall: F64(rainfall) / 10.0 })
    rusts.push(halves(weathering.layer("rust").deposited, width))
    runoffs.push(halves(weathering.wetting().map(cell => cell.runoff), width))
  }

  expect is_even(rusts) and is_even(runoffs)
}

test "it rains as often and as hard as the weather says, all over the wall" {
  // The gutter counts the rainy days.
  var wall = wall_of(smooth, 2, 5)
  wall.add_gutter("leak", Area { x: 0, y: 0 }, 1)
  wetting = aged(wall, 4000, Weather { rainy_days: 0.25, rainfall: 0.5, drop_size: 1 })
    .wetting()
    .map(cell => cell)
  expect 900 < wetting[0].runoff < 1100
  for cell in wetting { expect 400 < cell.raindrops < 600 }
}

test "runoff wets the shelter below open wall, and not the shelter above it" {
  var wall = wall_of(smooth, 1, 3)
  for y in [0, 2] { wall.shelter(Area { x: 0, y }) }
  var weathering = Weathering(wall, downpour), drops = 0
  for day in 1..=100 {
    weathering.age_to(day)
    [above, open, below] = weathering.wetting() else panic("the wall has three cells")
    expect above == stains.Wetting {} and open.runoff == 0
    expect below.raindrops == 0 and below.runoff == open.raindrops
    if open.raindrops > drops { expect below.dampness > 0 }
    drops = open.raindrops
  }

  expect drops > 0
}

test "drops of different sizes dry at different heights" {
  // These hold 11 to 20 units, and lose one on each cell.
  var wall = Wall(Chemistry([], [Material { ..smooth, soaks: 0 }], []), 1, 21, "stone")
  wall.add_gutter("leak", Area { x: 0, y: 0 }, 200)
  runoff =
    aged(wall, 1, Weather { ..gutters_only, drop_size: 20 }).wetting().map(cell => cell.runoff)
  expect runoff[10] == 200 and runoff[20] == 0
  for y in 10..20 { expect runoff[y] > runoff[y + 1] }
}

test "each seed gives its own weather, and gives it every time" {
  wall = wall_of(smooth, 8, 8)
  seeds = [0, 1, 2, -1, 1 << 32, Int.min_value(), Int.max_value()]
  for first in seeds {
    for second in seeds {
      one = aged(wall, 10, Weather { ..downpour, seed: first })
      other = aged(wall, 10, Weather { ..downpour, seed: second })
      expect (one.wetting() == other.wetting()) == (first == second)
    }
  }
}

test "a coat of soot doesn't move the water" {
  set_time_limit(120s)
  var sooty = readme_wall(["soot"], [Rule.dissolves("soot", 0.01)])
  sooty.add_source("coat", readme_whole, "soot", 1000)
  weather = readme_weather
  expect aged(sooty, 365, weather).wetting() == aged(readme_wall(), 365, weather).wetting()
}

// The days of a year on which a gutter spills on a cell.
fn spilling_days(wall: Wall, gutter: Area, weather: Weather) -> List<Int> {
  var weathering = Weathering(wall, weather), days = List<Int>()
  for day in 1..=365 {
    before = weathering.gutters_over(gutter)
    weathering.age_to(day)
    if weathering.gutters_over(gutter) != before { days.push(day) }
  }

  days
}

test "the gutters of two walls spill on the same days" {
  set_time_limit(120s)
  var wall = readme_wall()
  leak = Area { x: 10, y: 2 }
  wall.add_gutter("leak", leak, 5)
  weather = Weather { seed: 1, rainy_days: 0.3 }
  days = spilling_days(iron_bar(1000), Area { x: 0, y: 1 }, weather)
  expect 80 < days.size < 140 and spilling_days(wall, leak, weather) == days
}

test "two seeds have different rainy days" {
  (first, second) = each((1, 2), (0, 1), (1, -1), (0, 1 << 32))
  [one, other] = [first, second].map(seed => {
    spilling_days(iron_bar(1000), Area { x: 0, y: 1 }, Weather { seed, rainy_days: 0.5 })
      .filter(day => day <= 100)
  }) else panic("there are two seeds")

  // Unrelated weather differs on about half of the days.
  expect 30 < List.filled_by(100, at => at + 1).count(day => one.has(day) != other.has(day)) < 70
}
