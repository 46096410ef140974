// The settings for the rain, and for how its drops behave.
import ./chemistry { Fraction }

pub data Weather {
  seed: Int = 0,  // It picks the rainy days, the drops' paths and the wall's fine grain.
  rainy_days: Fraction = 0.3,  // The chance of rain on each day.
  rainfall: Fraction = 0.02,  // The drops that land on an open cell on a rainy day, on average.
  // The water in the largest drops. A drop loses at least one unit on each cell that it crosses.
  drop_size: u16 = 600,
  size_spread: Fraction = 0.5,  // Drops are up to this much smaller, so they don't dry in a line.
  ledge_depth: Depth = 8,  // A step in the relief of this many millimeters is a ledge.
  lee_reach: u16 = 16,  // A ledge slows the drying of cells that are up to this many cells away.
  cling: Fraction = 0.8,  // The chance that a drop curls back under a ledge, and doesn't drip.
}

pub type Depth = Int where 1 <= it < 1 << 16
