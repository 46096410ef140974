// What the scripts in this folder use to time their jobs.

pub fn seconds_for<E>(job: fn() fails E) -> F64 {
  start = Clock.monotonic()
  job()
  (Clock.monotonic() - start).float_seconds()
}

// Returns the lowest of several measurements, since other programs may be running.
pub fn best_of<E>(tries: Int, measure: fn() -> F64 fails E) -> F64 {
  var best = F64.infinity()
  for _ in 0..tries { best = min(best, measure()) }
  best
}
