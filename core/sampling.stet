// Turns random bytes into numbers, with none likelier than another.

import big { Nat }

// Fair bytes fail each attempt less than half of the time, so they fail all of these less than once
// in 2^128. Without a limit, a source that's stuck would keep a draw going forever.
const max_attempts = 128

// What was wrong with a source of random bytes.
pub type SourceError =
  // It didn't return as many bytes as it was asked for.
  | wrong_size
  // Its bytes were out of range so often that they can't be fair.
  | stuck

SourceError is Shown {
  fn text(self) -> Text {
    match self {
      :wrong_size => "the random source returned the wrong number of bytes"
      :stuck => "the random source gave {max_attempts} unusable numbers in a row"
    }
  }
}

// Returns a number below `bound`, which isn't 0.
pub fn below<E>(bound: Nat, random_bytes: fn(Size) -> List<u8> fails E) -> Nat
    fails SourceError | E {
  largest = bound.checked_sub(Nat.from_u64(1)) else panic("the bound isn't 0")
  if largest.is_zero() { return largest }

  bits = largest.bit_length()
  size = bits.ceil_div(8)
  for _ in 0..max_attempts {
    bytes = random_bytes(size)
    if bytes.size != size { fail SourceError.wrong_size }

    // A number that's too large is thrown away. Its remainder would favor the small numbers.
    number = Nat.from_bytes(bytes).low_bits(bits)
    if number.compare(bound) < 0 { return number }
  }

  fail SourceError.stuck
}
