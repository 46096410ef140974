// Checks that ten thousand dated entries don't slow the days when none of them acts, either before
// their dates or after. It's a script because tests simulate time.
import stains { Area, Chemistry, Material, Rule, Wall, Weather, Weathering }
import ./timing { best_of, seconds_for }

const entries = 10_000
const quiet_days = 20_000
const whole = Area { x: 0, y: 0, width: 4, height: 4 }
const corner = Area { x: 0, y: 0 }

// Just glancing at each entry every day would make the days many times slower than this.
const most_slowdown = 2.0

// Each leaves nothing on the wall once its entries are over.
type Kind = leaks | cleanings | replaced_bolts | washed_fallout

fn Kind.wall(self, count: Size, start: Size) -> Wall {
  rules = [Rule.changes("iron", "rust", 0.1), Rule.dissolves("soot", 1.0)]
  chemistry = Chemistry(["iron", "rust", "soot"], [Material { name: "stone" }], rules)
  var wall = Wall(chemistry, whole.width, whole.height, "stone")
  for entry in 0..count {
    date = start + entry
    match self {
      :leaks => wall.add_leak("{entry}", corner, 1, date, date + 1)
      :cleanings => wall.add_cleaning(whole, "soot", 0.5, date)
      :replaced_bolts => {
        wall.add_source("{entry}", corner, "iron", 100, date)
        for substance in ["iron", "rust"] { wall.add_cleaning(corner, substance, 1.0, date + 1) }
      }
      :washed_fallout => wall.add_fallout("{entry}", whole, "soot", 1, date, date + 1)
    }
  }

  wall
}

// Times the days that come after an age.
fn seconds_after(wall: Wall, age: Size) -> F64 {
  var weathering = Weathering(wall, Weather { rainy_days: 0.5, rainfall: 0.5 })
  weathering.age_to(age)
  best_of(5, () => seconds_for(() => weathering.age_to(weathering.age + quiet_days)))
}

fn main() -> u8 {
  var status: u8 = 0
  for kind in Kind.all {
    for (when, start, age) in [("before", 10 * quiet_days, 0), ("after", 0, entries + 1000)] {
      slowdown =
        seconds_after(kind.wall(entries, start), age) / seconds_after(kind.wall(0, start), age)
      Console.print("{kind.name}: the days {when} them took {slowdown.to_fixed(1)} times as long")
      if slowdown > most_slowdown { status = 1 }
    }
  }

  status
}
