// What several scripts use.

// Returns the least time that `job` takes in three tries, since other scripts run beside this one.
pub fn best_time<E>(job: fn() fails E) -> Duration fails E {
  var best = 24h
  for _ in 0..3 {
    start = Clock.monotonic()
    job()
    best = min(best, Clock.monotonic() - start)
  }

  best
}
