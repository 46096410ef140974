// Checks that cleaning an aged wall is quick, however old or large the wall is and however often
// it's been cleaned. It's a script because tests simulate time.
import stains { Area, Chemistry, Length, Material, Wall, Weathering }
import ./timing { best_of, seconds_for }

const strokes = 1000
const brush = 8

// A cleaning that looked at every day, cell or earlier cleaning would be many times slower.
const most_slowdown = 5.0

// Returns a square wall that has had 1 soot a day on every cell.
fn sooty(side: Length, age: Size) -> Weathering {
  var wall = Wall(Chemistry(["soot"], [Material { name: "stone" }], []), side, side, "stone")
  wall.add_fallout("air", Area { x: 0, y: 0, width: side, height: side }, "soot", 1)
  var weathering = Weathering(wall)
  weathering.age_to(age)
  weathering
}

// Brushes a row of patches at a time, and starts again at the top if it runs out.
fn seconds_to_clean(edit weathering: Weathering) -> F64 {
  across = weathering.wall.width / brush
  seconds_for(() => {
    for stroke in 0..strokes {
      (x, y) = (stroke % across * brush, stroke / across % across * brush)
      weathering.clean(Area { x, y, width: brush, height: brush }, "soot", 0.001)
    }
  })
}

fn best_seconds(take weathering: Weathering) -> F64 {
  best_of(5, () => seconds_to_clean(edit weathering))
}

fn main() -> u8 {
  var large = sooty(256, 365)
  seconds = seconds_to_clean(edit large)
  Console.print("a thousand cleanings took {seconds.to_fixed(4)} s")
  if large.budget("soot").carried_off == 0 { panic("some soot should have been removed") }

  var brushed = sooty(16, 100_000)
  for _ in 0..20 { _ = seconds_to_clean(edit brushed) }

  var status: u8 = if seconds < 1.0 { 0 } else { 1 }
  young = best_seconds(sooty(16, 365))
  for (kind, weathering) in [
    ("large", large),
    ("old", sooty(16, 100_000)),
    ("much cleaned", brushed),
  ] {
    slowdown = best_seconds(weathering) / young
    Console.print(
      "{kind}: they took {slowdown.to_fixed(1)} times as long as on a small, young wall"
    )
    if slowdown > most_slowdown { status = 1 }
  }

  status
}
