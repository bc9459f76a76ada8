// Turns random bytes into numbers, with none likelier than another.

part proofs/sampling

import big { Nat }

// Fair bytes fail each attempt less than half of the time, so they fail all of these less than once
// in 2^128. Without a limit, a source that's stuck would keep a draw going forever.
const max_attempts = 128

// What was wrong with a source of random bytes.
pub type SourceError =
  // It didn't return as many bytes as it was asked for.
  | wrong_size
  // Its bytes were out of range so often that they can't be fair.
  | stuck

SourceError is Shown {
  fn text(self) -> Text {
    match self {
      :wrong_size => "the random source returned the wrong number of bytes"
      :stuck => "the random source gave {max_attempts} unusable numbers in a row"
    }
  }
}

// Returns a number below `bound`, which isn't 0.
pub fn below<E>(bound: Nat, random_bytes: fn(Size) -> List<u8> fails E) -> Nat
    fails SourceError | E {
  claim if succeeds { result.value() < bound.value() }

  largest = bound.checked_sub(Nat.from_u64(1)) else panic("the bound isn't 0")
  if largest.is_zero() { return largest }

  bits = largest.bit_length()
  size = bits.ceil_div(8)
  for _ in 0..max_attempts {
    bytes = random_bytes(size)
    if bytes.size != size { fail SourceError.wrong_size }

    // A number that's too large is thrown away. Its remainder would favor the small numbers.
    number = Nat.from_bytes(bytes).low_bits(bits)
    if number.compare(bound) < 0 { return number }
  }

  fail SourceError.stuck
}

// Returns `count` different numbers below `bound`, which is at least `count`. Every such list, in
// every order, is equally likely. No number is drawn twice, so even taking all of them is quick.
pub fn distinct_below<E>(
  bound: Nat,
  count: Size,
  random_bytes: fn(Size) -> List<u8> fails E,
) -> List<Nat> fails SourceError | E {
  claim if succeeds {
    result.size == count and result.all_distinct(number => number)
  }

  claim if succeeds {
    every number in result { number.value() < bound.value() }
  }

  // It picks once for each number, from all that are left, and deals what it picked.
  claim before below(size, _) { size.value() == bound.value() - below.calls.size }
  claim if succeeds { numbers_of(result) == dealt(bound.value(), picks()) }

  var deck = Deck { size: bound, moved: Map(), drawn: [] }
  spec var picked = List<Int>()
  for drawn in 0..count {
    invariant below.calls.size == drawn and deck.size.value() == bound.value() - drawn
    invariant Deck.swap_remove.calls.size == drawn
    invariant picked == picks() and numbers_of(deck.drawn) == dealt(bound.value(), picked)
    invariant every position: Nat {
      deck.at(position).value() == card_at(bound.value(), picked, position.value())
    }

    pick = below(deck.size, random_bytes)
    deck.swap_remove(pick)
    spec picked = picked + [pick.value()]
    prove every position: Nat {
      deck.at(position).value() == card_at(bound.value(), picked, position.value())
    } by {
      position.equals_by_value(pick)
    }
  }

  deck.drawn
}

// The numbers that haven't been drawn, as in a Fisher-Yates shuffle. There may be too many to list,
// so each position below `size` holds its own number, unless `moved` says otherwise.
//
// The facts about the `drawn` numbers are claimed here, and not in the loop of `distinct_below`,
// since that loop counts calls (MAINTAINING.md, "Constants").
type Deck { size: Nat, moved: Map<Nat, Nat>, drawn: List<Nat> }
  // No number is in the deck twice.
  claim every a: Nat {
    every b: Nat {
      if @has(a) and @has(b) and a != b { @at(a) != @at(b) }
    }
  }
  // None is drawn twice, and all are below the size that the deck began with.
  claim @drawn.all_distinct(number => number)
  claim every number in @drawn { number.value() < @size.value() + @drawn.size }
  claim @holds_only_undrawn()

spec fn Deck.holds_only_undrawn(self) -> Bool {
  every position: Nat {
    if @has(position) { @is_undrawn(@moved.get(position) else position) }
  }
}

spec fn Deck.is_undrawn(self, number: Nat) -> Bool {
  number.value() < @size.value() + @drawn.size and not @drawn.has(number)
}

spec fn Deck.has(self, position: Nat) -> Bool { position.value() < @size.value() }

fn Deck.at(self, position: Nat) -> Nat { @moved.get(position) else position }

// Draws the number at a position, and moves the last one into its place.
fn Deck.swap_remove(edit self, position: Nat) {
  proved require @has(position)

  claim @drawn == old @drawn + [(old self).at(position)]
  claim @size.value() == (old @size).value() - 1
  claim every other: Nat {
    @at(other) == (old self).at(if other == position { @size } else { other })
  }

  number = @at(position)
  last = @size.checked_sub(Nat.from_u64(1)) else panic("the deck isn't empty")
  @moved[position] = @at(last)
  @size = last
  @drawn.push(number)
}

// What an attempt is. proofs/sampling.stet shows that fair bytes make it fair.

// How many bytes an attempt takes.
pub spec fn attempt_size(bound: Int) -> Int { (big.bit_size(bound - 1) + 7) / 8 }

// The number that an attempt's bytes stand for. It's only used if it's below `bound`.
pub spec fn candidate(bound: Int, bytes: [u8]) -> Int {
  big_endian(bytes) % big.power(2, big.bit_size(bound - 1))
}

// What a shuffle is. proofs/sampling.stet shows that fair picks make it fair.

// The results of the calls of `below` so far.
pub spec fn picks() -> [Int] { below.calls.map(call => call.result?.value() else 0) }

pub spec fn numbers_of(numbers: [Nat]) -> [Int] { numbers.map(number => number.value()) }

// The numbers that `picked` take out of a deck of `size`, which starts in order.
pub spec fn dealt(size: Int, picked: [Int]) -> [Int] {
  claim result.size == picked.size

  last = picked.last() else return []
  earlier = picked[..picked.size - 1]
  dealt(size, earlier) + [card_at(size, earlier, last)]
}

// What's at a position afterward.
spec fn card_at(size: Int, picked: [Int], position: Int) -> Int {
  last = picked.last() else return position
  card_at(
    size,
    picked[..picked.size - 1],
    if position == last { size - picked.size } else { position },
  )
}
