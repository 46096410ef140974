// Draws what the weather leaves to chance: the rainy days, the drops' sizes and the rain's order.
import random { Rng }
import ./wall { Length }
import ./weather { Weather }

// A seed has many streams of chance, and what's drawn from one never affects another. Each day has
// its own, so these take the numbers that no day has.
const flow_stream = -1
const rounding_stream = -2

// The first day is day 0.
pub fn is_rainy(weather: Weather, day: Size) -> Bool {
  var rng = random.stream(weather.seed, day)
  rng.chance(weather.rainy_days)
}

pub fn flow_rng(weather: Weather) -> Rng { random.stream(weather.seed, flow_stream) }

pub fn rounding_rng(weather: Weather) -> Rng { random.stream(weather.seed, rounding_stream) }

pub fn pick_drop_size(weather: Weather, edit rng: Rng) -> u16 {
  shortfall = F64(weather.drop_size) * weather.size_spread * rng.float()
  weather.drop_size - u16(shortfall.to_int() else panic("a share of a drop's size is finite"))
}

const strip_width = 16

// Returns the order in which a day's rain takes the columns. A drop moves what earlier ones left,
// so any fixed order would drag stains to one side. Finishing one strip of columns before the next
// keeps the cells that the drops cross in the processor's cache.
pub fn shuffled_columns(width: Length, edit rng: Rng) -> List<Int> {
  // The strips' edges move each day, so that no column is special.
  shift = rng.below(strip_width)
  var starts = List.filled_by((width + shift).ceil_div(strip_width), at => at * strip_width - shift)
  rng.shuffle(edit starts)

  var columns = List<Int>()
  for start in starts {
    done = columns.size
    for x in max(start, 0)..min(start + strip_width, width) { columns.push(x) }
    rng.shuffle(edit columns[done..])
  }

  columns
}
