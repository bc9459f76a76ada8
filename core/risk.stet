// The birthday problem: the chance that independent draws hold a duplicate.
//
// With `count` draws from `total` values, that's 1 - e^-h, where the hazard h is the sum of
// -ln(1 - i / total) for each i below `count`. Working with h keeps the digits of a tiny risk,
// which 1 minus a product would lose.

import big { Nat }

// Up to this many draws, the hazard is added up term by term. Past it, the terms that the series
// leaves out change the risk by less than 1 part in 10^11.
const max_summed = 10_000

pub fn of_collision(total: Nat, count: Size) -> F64 {
  if count < 2 { return 0.0 }
  if total.compare(Nat.from_u64(u64(count))) < 0 { return 1.0 }

  // A risk this small is the expected number of equal pairs, to a float's last digit. `share` would
  // lose it, by getting too small for a float before the risk does.
  pairs = Nat.from_u64(u64(count)).mul(Nat.from_u64(u64(count - 1))).shr(1)
  equal_pairs = ratio(pairs, total)
  if equal_pairs < F64.epsilon() { return equal_pairs }

  // Every i / total is taken as a part of this, since `total` may be too large for a float.
  share = ratio(Nat.from_u64(u64(count)), total)
  hazard = if count <= max_summed {
    summed_hazard(share, count)
  } else {
    series_hazard(share, count)
  }

  -(-hazard).expm1()
}

fn ratio(part: Nat, total: Nat) -> F64 {
  part.to_integer().divide_to_float(total.to_integer()) else panic("it's at most the count")
}

fn summed_hazard(share: F64, count: Size) -> F64 {
  var hazard = 0.0
  for i in 1..count { hazard -= (-share * F64(i) / F64(count)).log1p() }
  hazard
}

// Takes -ln(1 - x) as x + x^2 / 2 + x^3 / 3, each of which has a closed sum. When `share` is large
// enough for that to fall short, the hazard is so high that the risk rounds to 1 anyway.
fn series_hazard(share: F64, count: Size) -> F64 {
  n = F64(count)
  first = share * (n - 1.0) / 2.0
  second = first * share * (2.0 * n - 1.0) / (6.0 * n)
  third = first * first * share / (3.0 * n)
  first + second + third
}
