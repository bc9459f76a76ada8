import big { Nat }
import random
import randomstrings { Class, Generator, Rules }

// There are `symbols` to the power `length` strings.
fn risk(symbols: Size, length: Size, count: Size) -> F64 {
  class = Class { symbols: List.filled_by(symbols, n => "<{n}>") }
  Generator(Rules { length, classes: [class] }).collision_risk(count)
}

fn is_close(found: F64, expected: F64) -> Bool { (found - expected).abs() <= expected * 1e-11 }

test "the risk agrees with the product worked out to 400 digits" {
  (symbols, length, count, expected) = each(
    (365, 1, 2, 0.0027397260273972603),
    (365, 1, 23, 0.5072972343239854),
    (365, 1, 100, 0.9999996927510721),
    (3, 1, 3, 0.7777777777777778),
    (10, 8, 10_000, 0.39344912125080594),
    (10, 8, 10_001, 0.39350977633868084),
    (10, 7, 10_001, 0.993276643370218),
    (10, 5, 10_001, 1.0),
    (32, 8, 1_000_000, 0.3653915179871931),
    (2, 128, 1_000, 1.4678985705893315e-33),
    (2, 128, 1_000_000, 1.4693664691599209e-27),
    (10, 310, 100_000, 4.99995e-301),
  )

  expect is_close(risk(symbols, length, count), expected)
}

test "fewer than two strings can't collide, and more than there are must" {
  expect risk(1, 1, 0) == 0.0 and risk(1, 1, 1) == 0.0
  expect risk(1, 1, 2) == 1.0 and risk(10, 2, 101) == 1.0
  expect risk(10, 5, 100_000) == 1.0
}

test "the risk for a huge number of strings takes no time" {
  // 2^56 strings make about 2^111 pairs.
  expect is_close(risk(2, 111, 1 << 56), 1.0 - (-1.0).exp())
}

test "the risk is a probability, and one more string never lowers it" (length: u8, count: u16) {
  expect 0.0 <= risk(2, length, count) <= risk(2, length, Int(count) + 1) <= 1.0
}

// Multiplies out the chance that each draw is new, in whole numbers with 128 bits to spare.
fn multiplied_risk(total: Nat, count: Size) -> F64 {
  certain = Nat.from_u64(1).shl(total.bit_length() + 128)
  var all_new = certain
  for taken in 0..count {
    left = total.checked_sub(Nat.from_u64(u64(taken))) else return 1.0
    all_new = all_new.mul(left).div_rem(total)?.quotient else panic("the total isn't 0")
  }

  collided = certain.checked_sub(all_new) else panic("a chance is at most 1")
  collided.to_integer().divide_to_float(certain.to_integer()) else panic("so is this one")
}

fn expect_product_agrees(symbols: Size, length: Size, count: Size) {
  total = Nat.from_u64(u64(symbols)).pow(length)
  expect is_close(risk(symbols, length, count), multiplied_risk(total, count))
}

test "the risk for a small batch agrees with the product" (seed: Int) {
  var rng = random.new(seed)
  expect_product_agrees(rng.between(1, 400), 1, rng.below(300))
  expect_product_agrees(rng.between(2, 40), rng.between(1, 60), rng.below(300))
}

test "the risk agrees with the product on both sides of the switch to a series" {
  set_time_limit(120s)

  // With the smaller totals, the series' later terms matter most.
  (symbols, length) = each((100, 3), (150, 3), (250, 3), (400, 3), (1000, 3), (36, 20))
  expect_product_agrees(symbols, length, each(1_000, 3_000, 10_000, 10_001, 25_000))
}

test "a risk that's too small for a float is 0" { expect risk(10, 400, 1000) == 0.0 }

test "a risk that a float can hold isn't 0" {
  // 2^56 strings make about 2^111 pairs, so this is 2^-1020.
  expect is_close(risk(2, 1131, 1 << 56), 8.900295434028806e-308)
}

// Below 10^-308 a float has fewer digits, so the nearest one may be a whole step away.
fn is_close_for_a_float(found: F64, expected: F64) -> Bool {
  is_close(found, expected) or (found - expected).abs() <= F64.from_bits(1)
}

test "a tiny risk agrees with the product, down to the smallest float" (seed: Int) {
  var rng = random.new(seed)
  length = rng.between(1000, 1100)
  count = rng.between(2, 500)
  expected = multiplied_risk(Nat.from_u64(1).shl(length), count)
  expect is_close_for_a_float(risk(2, length, count), expected)
}

test "for any size of batch, twice the total halves a tiny risk" (seed: Int) {
  var rng = random.new(seed)
  count = rng.between(2, 1 << rng.between(1, 56))
  doublings = rng.between(700, 1000)
  expected = risk(2, 200, count) * (0.5).powi(doublings)
  expect is_close_for_a_float(risk(2, 200 + doublings, count), expected)
}
