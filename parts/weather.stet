// The rain, and how its drops behave.
import ./chemistry { Fraction }

pub data Weather {
  seed: Int = 0,  // It picks the rainy days, the drops' paths and the wall's fine grain.
  rainy_days: Fraction = 0.3,  // The chance of rain on each day.
  rainfall: Fraction = 0.02,  // The chance that a drop lands on an open cell, on a rainy day.
  drop_size: u16 = 300,  // A drop loses at least one unit of water on each cell that it crosses.
  ledge_depth: Depth = 8,  // A step in the relief of this many millimeters is a ledge.
  cling: Fraction = 0.8,  // The chance that a drop curls back under a ledge, and doesn't drip.
}

pub type Depth = Int where 1 <= it < 1 << 16
