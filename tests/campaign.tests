import big { Nat }
import random
import randomstrings { Campaign, Class, Generator, Rules, SourceError, TooFewRemaining }
import ./helpers { OutOfBytes, nat, next_bytes }
import ./model
import ./samples { nine, nine_codes, pins }

fn issued_of_nine(campaign: Campaign) -> List<Text> {
  nine.filter(text => campaign.is_issued(text))
}

fn seeded_batch(edit campaign: Campaign, count: Size, seed: Int) -> List<Text> {
  var rng = random.new(seed)
  campaign.draw_batch(count, size => rng.bytes(size))
}

fn expect_refusal(edit campaign: Campaign, requested: Size, remaining: Size) {
  _ = campaign.draw_batch(requested, _ => panic("asked for bytes")) catch TooFewRemaining(refusal) {
    expect refusal == TooFewRemaining { remaining: nat(remaining), requested }
    return
  }

  panic("the batch wasn't refused")
}

test "a repeated entry counts once, and an invalid one is only reported" {
  campaign = Campaign(nine_codes(), ["21", "a1", "A1", "B2", "21", "1B", "a1"])
  expect campaign.remaining() == nat(6)
  expect campaign.invalid_entries() == ["a1", "B2"]
  expect issued_of_nine(campaign) == ["A1", "1B", "21"]
  expect not campaign.is_issued(each("B2", "a1", "A1 ", ""))
}

test "a campaign starts from nothing, or from everything" {
  fresh = Campaign(nine_codes(), [])
  expect fresh.remaining() == nat(9) and issued_of_nine(fresh) == []

  spent = Campaign(nine_codes(), nine)
  expect spent.remaining() == nat(0) and issued_of_nine(spent) == nine
  expect spent.invalid_entries() == []
}

test "the number remaining is exact beyond a machine word" {
  listed = ["0".repeat(40), "9".repeat(40)]
  var campaign = Campaign(pins(40), listed)
  expect campaign.remaining().add(nat(2)) == Nat.from_u64(10).pow(40)

  drawn = campaign.draw(size => List.filled(size, 0))
  expect drawn.size == 40 and drawn.bytes.all(byte => byte.is_digit()) and not listed.has(drawn)
  expect campaign.remaining().add(nat(3)) == Nat.from_u64(10).pow(40)
}

test "a campaign gives just what remains, and then refuses" (seed: Int) {
  generator = nine_codes()
  var campaign = Campaign(generator, ["21", "a1", "A1", "B2", "21", "1B", "a1"])
  expect_refusal(edit campaign, 7, 6)
  expect_refusal(edit campaign, 1 << 56, 6)
  expect seeded_batch(edit campaign, 6, seed).sorted() == ["12", "1A", "2A", "2B", "A2", "B1"]
  expect campaign.remaining() == nat(0) and campaign.is_issued("A2")

  refusal = campaign.draw(_ => panic("asked for bytes")) catch TooFewRemaining(e) { "{e}" }
  expect refusal == "too few strings remain in the campaign: 0 remaining, 1 requested"
  expect campaign.draw_batch(0, _ => panic("asked for bytes")) == []
  expect campaign.invalid_entries() == ["a1", "B2"]
  expect generator.total() == nat(9)
}

test "the last remaining string takes no bytes" {
  last = nine[each(0..9)]
  var campaign = Campaign(nine_codes(), nine.filter(text => text != last))
  expect campaign.draw(_ => panic("asked for bytes")) == last
}

test "a request that fails, even partway, leaves the campaign as it was" (seed: Int) {
  var campaign = Campaign(nine_codes(), ["A1"]), supply: List<u8> = [0]
  expect campaign.draw_batch(5, size => next_bytes(edit supply, size)) fails OutOfBytes {}
  expect campaign.draw(size => next_bytes(edit supply, size)) fails OutOfBytes {}
  expect campaign.draw(size => List.filled(size + 1, 0)) fails SourceError.wrong_size

  // This answer is in range for 8 strings, but not for 7.
  expect campaign.draw_batch(5, size => List.filled(size, 255)) fails SourceError.stuck
  expect campaign.remaining() == nat(8) and issued_of_nine(campaign) == ["A1"]

  var fresh = Campaign(nine_codes(), ["A1"])
  expect seeded_batch(edit campaign, 5, seed) == seeded_batch(edit fresh, 5, seed)
}

test "these bytes give this batch, and one that's out of range is passed over" {
  var campaign = Campaign(nine_codes(), ["21", "A1", "1B"])
  var supply: List<u8> = [4, 9, 1, 7]
  expect campaign.draw_batch(3, size => next_bytes(edit supply, size)) == ["B1", "2B", "A2"]
  expect supply.is_empty() and campaign.remaining() == nat(3)
}

// Answers 255 so many times, and then 0.
fn stuck_bytes(edit calls: Int, stuck_calls: Int, size: Size) -> List<u8> {
  calls += 1
  List.filled(size, if calls <= stuck_calls { 255 } else { 0 })
}

test "a draw outlasts 127 unusable numbers" {
  var campaign = Campaign(nine_codes(), ["21", "A1", "1B"]), calls = 0
  expect campaign.draw(size => stuck_bytes(edit calls, 127, size)) == "A2"
  expect calls == 128 and campaign.remaining() == nat(5)
}

test "a draw gives up after 128 unusable numbers" {
  var campaign = Campaign(nine_codes(), ["21", "A1", "1B"]), calls = 0
  expect campaign.draw(size => stuck_bytes(edit calls, 128, size)) fails SourceError.stuck
  expect "{SourceError.stuck}" == "the random source gave 128 unusable numbers in a row"
  expect calls == 128 and campaign.remaining() == nat(6)
}

test "a restarted campaign goes on as the old one would have" (seed: Int) {
  var rng = random.new(seed), issued: List<Text> = ["1B", "A1"]
  var campaign = Campaign(nine_codes(), issued)
  issued += campaign.draw_batch(2, size => rng.bytes(size))
  issued.push(campaign.draw(size => rng.bytes(size)))
  expect campaign.remaining() == nat(4)

  var restarted = Campaign(nine_codes(), issued.reversed().flat_map(text => [text, text]) + ["ZZ"])
  expect seeded_batch(edit campaign, 3, seed) == seeded_batch(edit restarted, 3, seed)
}

test "two campaigns know nothing of each other" {
  generator = nine_codes()
  var first = Campaign(generator, []), second = Campaign(generator, [])
  expect seeded_batch(edit first, 9, 1) == seeded_batch(edit second, 9, 1)
}

test "over all possible bits, every remaining string is drawn equally often, and every batch" {
  (count, orders) = each((1, 5), (2, 5 * 4), (3, 5 * 4 * 3))
  start = Campaign(nine_codes(), ["21", "A1", "1B", "1A"])
  var times = Map<List<Text>, Int>()

  // Only the low three bits of an answer matter.
  for bits in 0..512 {
    var campaign = copy start, supply: List<u8> = [u8(bits % 8), u8(bits / 8 % 8), u8(bits / 64)]
    batch = campaign.draw_batch(count, size => next_bytes(edit supply, size)) catch OutOfBytes(_) {
      continue
    }

    expect Set.of(batch).size == count and not batch.any(text => start.is_issued(text))
    times.increment(batch)
  }

  expect times.size == orders and Set.of(times.values()).size == 1
}

test "a campaign agrees with a list of what remains, and with a restart at any point" (seed: Int) {
  words = Class { symbols: ["a", "b-b", "ab"] }
  digits = Class { symbols: ["1"], max_run: 1 }
  rules = Rules {
    length: 3,
    classes: [words, digits],
    separator: "-",
    max_repeat: 2,
    forbidden: ["b-1"],
  }

  generator = Generator(rules)
  texts = model.all_texts(rules)
  valid = model.valid_strings(rules)

  var rng = random.new(seed)
  var issued = List.filled_by(rng.below(60), _ => texts[rng.below(texts.size)])
  var campaign = Campaign(generator, issued)
  loop {
    left = valid.filter(text => not issued.has(text))
    expect campaign.remaining() == nat(left.size)
    expect texts.all(text => campaign.is_issued(text) == (valid.has(text) and issued.has(text)))
    expect_refusal(edit campaign, left.size + 1, left.size)
    if left.is_empty() { return }

    rng.shuffle(edit issued)
    var restarted = Campaign(generator, issued)
    (count, bytes_seed) = (rng.between(1, min(left.size, 8)), rng.below(1 << 30))
    batch = seeded_batch(edit campaign, count, bytes_seed)
    expect batch == seeded_batch(edit restarted, count, bytes_seed)
    expect batch.size == count and Set.of(batch).size == count and batch.all(text => left.has(text))
    issued += batch
  }
}
