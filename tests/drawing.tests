import random
import randomstrings { Class, Generator, Rules, SourceError, TooFewStrings, characters }
import ./helpers { OutOfBytes, next_bytes }
import ./model
import ./samples { vouchers }

// Letters and at least one digit.
fn codes(length: Size) -> Rules {
  Rules {
    length,
    classes: [Class { symbols: characters("abc") }, Class { symbols: ["1", "2"], min_count: 1 }],
  }
}

// Runs `draw` on every supply of `size` bytes, and counts its results. Only the runs for which the
// supply is enough are counted.
fn tally(size: Size, draw: fn(edit List<u8>) -> Text?) -> Map<Text, Int> {
  var times = Map<Text, Int>()
  for bits in 0..1 << (8 * size) {
    var supply = copy u16(bits).le_bytes()[..size]
    if draw(edit supply) is some(text) { times.increment(text) }
  }

  times
}

test "over all possible bytes, every valid string is drawn equally often" {
  set_time_limit(120s)

  // There are 2, 16, 98 and 544 strings. With two bytes, 98 gets a second attempt.
  (length, size) = each((1, 1), (2, 1), (3, 1), (3, 2), (4, 2))
  generator = Generator(codes(length))
  times = tally(size, (edit supply) => {
    generator.draw(wanted => next_bytes(edit supply, wanted)) catch OutOfBytes(_) { none }
  })

  expect times.keys().sorted() == model.valid_strings(codes(length))
  expect Set.of(times.values()).size == 1
}

test "the random bits reach every position of a long code" {
  generator = Generator(codes(60))
  var rng = random.new(1)
  drawn = List.filled_by(100, _ => generator.draw(size => rng.bytes(size)))
  for at in 0..60 { expect Set.of(drawn.map(code => code[at])).size == 5 }
}

test "the only valid string takes no random bytes" {
  generator = Generator(Rules { length: 3, classes: [Class { symbols: ["z"] }] })
  expect generator.draw(_ => panic("asked for bytes")) == "zzz"
}

test "a source's own failure reaches the caller" {
  var supply = List<u8>()
  expect Generator(codes(3)).draw(size => next_bytes(edit supply, size)) fails OutOfBytes {}
}

test "a source that returns too few bytes, or too many, is refused" {
  extra = each(-1, 1)
  expect Generator(codes(9)).draw(size => List.filled(size + extra, 0)) fails SourceError.wrong_size
  expect "{SourceError.wrong_size}" == "the random source returned the wrong number of bytes"
}

test "a source that's stuck out of range doesn't hang the draw" {
  expect Generator(codes(3)).draw(size => List.filled(size, 255)) fails SourceError.stuck
}

test "over all possible bytes, every batch is drawn equally often, in every order" {
  set_time_limit(120s)

  generator = Generator(Rules { length: 1, classes: [Class { symbols: characters("abcde") }] })
  times = tally(2, (edit supply) => {
    batch = generator.draw_batch(2, size => next_bytes(edit supply, size)) catch OutOfBytes(_) {
      return none
    }

    batch.join("")
  })

  expect times.size == 5 * 4 and times.all((pair, _) => pair[0] != pair[1])
  expect Set.of(times.values()).size == 1
}

test "each way to choose positions gives its own order of a full batch" {
  generator = Generator(Rules { length: 1, classes: [Class { symbols: characters("abcde") }] })
  var orders = Set<Text>()
  for n in 0..120 {
    var supply: List<u8> = [u8(n % 2), u8(n / 2 % 3), u8(n / 6 % 4), u8(n / 24)]
    batch = generator.draw_batch(5, size => next_bytes(edit supply, size))
    expect batch.sorted() == characters("abcde")
    orders.add(batch.join(""))
  }

  expect orders.size == 120
}

test "a batch has as many valid strings as were requested, all different" (seed: Int, count: u8) {
  var rng = random.new(seed)
  valid = Set.of(model.valid_strings(codes(4)))
  batch = Generator(codes(4)).draw_batch(count, size => rng.bytes(size))
  expect batch.size == count and Set.of(batch).size == count
  expect batch.all(code => valid.has(code))
}

test "a batch can take every valid string, even from a source that repeats itself" {
  batch = Generator(codes(4)).draw_batch(544, size => List.filled(size, 0))
  expect batch.sorted() == model.valid_strings(codes(4))
}

test "a batch that's too large is refused before any bytes are used" {
  generator = Generator(codes(2))
  expect generator.draw_batch(17, _ => panic("asked for bytes")) fails TooFewStrings {
    requested: 17,
    ..,
  }

  expect generator.draw_batch(1 << 56, _ => panic("asked for bytes")) fails TooFewStrings { .. }
  expect generator.draw_batch(0, _ => panic("asked for bytes")) == []
}

test "a batch whose source fails partway returns nothing" {
  var supply: List<u8> = [0, 1, 2]
  expect Generator(codes(2))
    .draw_batch(4, size => next_bytes(edit supply, size)) fails OutOfBytes {}
  expect supply.is_empty()
}

test "the same rules and the same bytes give the same strings" (seed: Int) {
  rules = Rules { ..codes(20), max_repeat: 2, forbidden: ["ab1", "2c"] }
  var first = random.new(seed), second = random.new(seed)
  expect Generator(rules).draw_batch(5, size => first.bytes(size))
    == Generator(rules).draw_batch(5, size => second.bytes(size))
}

// These were drawn before the rules had a prefix.
test "rules without a prefix give the strings that they always have" {
  expect first_batch(Rules { ..vouchers(), prefix: "" })
    == ["3GY325WK", "LZP93SRL", "USB84LDK", "R5HL2VMM"]

  words = Class { symbols: ["ox", "yak", "emu", "gnu", "elk"] }
  expect first_batch(Rules { length: 4, classes: [words], separator: "-", forbidden: ["u-e"] })
    == ["emu-ox-yak-yak", "ox-gnu-ox-ox", "ox-emu-yak-ox", "emu-gnu-ox-yak"]
}

fn first_batch(rules: Rules) -> List<Text> {
  var rng = random.new(1)
  Generator(rules).draw_batch(4, size => rng.bytes(size))
}
