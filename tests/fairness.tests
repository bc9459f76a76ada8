// Fairness at the totals of real use, which are too large to try on every possible byte.

import big { Nat }
import random
import randomstrings { Class, Generator, Rules }

// There are `symbols` to the power `length` strings, and each spells its own number in that base.
fn numerals(symbols: Size, length: Size) -> Generator {
  digits = Class { symbols: List.filled_by(symbols, n => "{n}") }
  Generator(Rules { length, classes: [digits], separator: " " })
}

// The totals take from 17 to 1,000 bits. Some are powers of two, and some are just past one.
const shapes = [(10, 5), (257, 3), (32, 8), (2, 64), (65, 11), (7776, 8), (94, 64), (32, 200)]

fn bytes_of(number: Nat, size: Size) -> List<u8> {
  number.padded_bytes(size) else panic("too few bytes were asked for")
}

test "bytes that stand for a number below the total give just that string" (seed: Int) {
  var rng = random.new(seed)
  for (symbols, length) in shapes {
    generator = numerals(symbols, length)
    last = generator.total().checked_sub(Nat.from_u64(1)) else panic("the total isn't 0")
    split = Nat.from_bytes(rng.bytes(200)).div_rem(generator.total()) else panic("nor here")
    for number in [Nat.zero(), last.shr(1), split.remainder, last] {
      expect generator.string_at(number) == generator.draw(size => bytes_of(number, size))
    }
  }
}

test "bytes that stand for the total itself are thrown away" {
  generator = numerals(each(10, 257, 7776), each(5, 64))
  var answers: List<Nat> = [Nat.from_u64(7), generator.total()]
  drawn = generator.draw(size => bytes_of(answers.pop() else panic("a third attempt"), size))
  expect answers.is_empty() and generator.string_at(Nat.from_u64(7)) == drawn
}

// Expects about half of 1,000 numerals to have a low digit, at the start, the middle and the end. A
// fair draw is 100 off less than once in 10^9.
fn expect_even_digits(drawn: [Text], symbols: Size, length: Size) {
  for at in [0, length / 2, length - 1] {
    low = drawn.count(text => (text.split(' ').get(at)?.to_int() else symbols) < symbols / 2)
    expect (low - 1000 * (symbols / 2) / symbols).abs() < 100
  }
}

test "draws and batches are spread evenly over a large total" {
  set_time_limit(120s)

  (symbols, length) = shapes[each(0..shapes.size)]
  generator = numerals(symbols, length)
  var rng = random.new(1)
  drawn = List.filled_by(1000, _ => generator.draw(size => rng.bytes(size)))
  expect_even_digits(drawn, symbols, length)
  expect_even_digits(generator.draw_batch(1000, size => rng.bytes(size)), symbols, length)
}

// Deals numbers below `total` by a plain shuffle, with a pick for each answer that's in range.
fn dealt_from(answers: [List<u8>], total: Nat) -> List<Nat> {
  var left = total, moved = Map<Nat, Nat>(), dealt = List<Nat>()
  for answer in answers {
    last = left.checked_sub(Nat.from_u64(1)) else panic("there are too many answers")
    expect answer.size == last.bytes().size
    pick = Nat.from_bytes(answer).low_bits(last.bit_length())
    if pick.compare(last) > 0 { continue }

    dealt.push(moved.get(pick) else pick)
    moved[pick] = moved.get(last) else last
    left = last
  }

  dealt
}

test "a batch uses every answer of the source that's in range, just as it was given" (seed: Int) {
  var rng = random.new(seed)

  // With 270 strings, the picks go from two bytes to one.
  for (symbols, length) in [(270, 1), (257, 3), (94, 64)] {
    generator = numerals(symbols, length)
    var answers = List<List<u8>>()
    batch = generator.draw_batch(30, size => {
      answers.push(rng.bytes(size))
      answers[answers.size - 1]
    })

    numbers = dealt_from(answers, generator.total())
    expect numbers.filter_map(number => generator.string_at(number)) == batch
  }
}

data Outage { call: Int }

// Counts its calls, and fails on just one of them.
fn flaky_bytes(edit calls: Int, failing_call: Int, size: Size) -> List<u8> {
  calls += 1
  if calls == failing_call { fail Outage { call: calls } }
  List.filled(size, 0)
}

test "no string is made up when the source fails, even if it would recover" {
  (symbols, length) = shapes[each(0..shapes.size)]
  generator = numerals(symbols, length)
  var calls = 0
  expect generator.draw(size => flaky_bytes(edit calls, 1, size)) fails Outage { call: 1 }
  expect generator.draw_batch(5, size => flaky_bytes(edit calls, 4, size)) fails Outage { call: 4 }
  expect calls == 4
}
