// What several scripts use.

// Returns some scrambled letters, which differ for each `n`.
pub fn word(n: Size, size: Size) -> Text {
  var digits = n * 2_654_435_761 % 26.pow(size), text = ""
  for _ in 0..size {
    text.push(u8('a') + u8(digits % 26))
    digits /= 26
  }

  text
}

// Returns the least time that `job` takes in three tries, since other scripts run beside this one.
pub fn best_time<E>(job: fn() fails E) -> Duration fails E {
  var best = 24h
  for _ in 0..3 {
    start = Clock.monotonic()
    job()
    best = min(best, Clock.monotonic() - start)
  }

  best
}
