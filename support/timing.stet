// Helpers for the tests, scripts and benchmarks that measure or spend time.

pub fn time_of<E>(work: fn() fails E) -> Duration fails E {
  start = Clock.monotonic()
  work()
  Clock.monotonic() - start
}

// Keeps the core busy, and lets none of its other tasks run. This needs the real clock.
pub fn compute_until(end: MonotonicTime) {
  while Clock.monotonic() < end {}
}

pub fn compute_for(length: Duration) { compute_until(Clock.monotonic() + length) }
