// The rain, and how its drops behave.
import random { Rng }
import ./chemistry { Fraction }
import ./wall { Length }

pub data Weather {
  seed: Int = 0,  // It picks the rainy days, the drops' paths and the wall's fine grain.
  rainy_days: Fraction = 0.3,  // The chance of rain on each day.
  rainfall: Fraction = 0.02,  // The drops that land on an open cell on a rainy day, on average.
  // The water in the largest drops. A drop loses at least one unit on each cell that it crosses.
  drop_size: u16 = 600,
  size_spread: Fraction = 0.5,  // Drops are up to this much smaller, so they don't dry in a line.
  ledge_depth: Depth = 8,  // A step in the relief of this many millimeters is a ledge.
  lee_reach: u16 = 16,  // A ledge slows the drying of cells that are up to this many cells away.
  cling: Fraction = 0.8,  // The chance that a drop curls back under a ledge, and doesn't drip.
}

pub type Depth = Int where 1 <= it < 1 << 16

// A seed has many streams of chance, and what's drawn from one never affects another. Each day has
// its own, so these take the numbers that no day has.
const flow_stream = -1
const rounding_stream = -2

// The first day is day 0.
internal fn Weather.is_rainy(self, day: Size) -> Bool {
  var rng = random.stream(@seed, day)
  rng.chance(@rainy_days)
}

internal fn Weather.flow_rng(self) -> Rng { random.stream(@seed, flow_stream) }

internal fn Weather.rounding_rng(self) -> Rng { random.stream(@seed, rounding_stream) }

internal fn Weather.pick_drop_size(self, edit rng: Rng) -> u16 {
  shortfall = F64(@drop_size) * @size_spread * rng.float()
  @drop_size - u16(shortfall.to_int() else panic("a share of a drop's size is finite"))
}

const strip_width = 16

// Returns the order in which a day's rain takes the columns. A drop moves what earlier ones left,
// so any fixed order would drag stains to one side. Finishing one strip of columns before the next
// keeps the cells that the drops cross in the processor's cache.
internal fn shuffled_columns(width: Length, edit rng: Rng) -> List<Int> {
  // The strips' edges move each day, so that no column is special.
  shift = rng.below(strip_width)
  var starts = List.filled_by((width + shift).ceil_div(strip_width), at => at * strip_width - shift)
  rng.shuffle(edit starts)

  var columns = List<Int>()
  for start in starts {
    done = columns.size
    for x in max(start, 0)..min(start + strip_width, width) { columns.push(x) }
    rng.shuffle(edit columns[done..])
  }

  columns
}
