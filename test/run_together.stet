// Draws and looks up passphrases whose fragments can span words, so that few words are alike.

import big { Nat }
import random
import randomstrings { Campaign, Class, Generator, Rules }
import /tests/samples { run_together }
import ./helpers { best_time }

// These answers are from before drawing was made faster.
fn check_numbers(generator: Generator) {
  if generator.total().decimal() != "97858769962069724620237" {
    panic("counted {generator.total()}")
  }

  for (text, decimal) in [
    ("SxfftSxfftSxfftSxfftSxfftSxfft", "0"),
    ("DdkyszJxrekichKrpezGqcrrfaAmnsfHlzyjq", "23921324123468235795020"),
    ("YtrhzcwFigxryVmiapkLindalijLrcwkbTwcynurc", "95723183764438980405155"),
  ] {
    number = Nat.parse_decimal(decimal) else panic("not a number")
    if generator.number_of(text) != number { panic("{text} has lost its number") }
    if generator.string_at(number) != text { panic("{number} has lost its text") }
  }

  if generator.number_of("AaaaaSxfftSxfftSxfftSxfftSxfft") is not none {
    panic("a text with a fragment has a number")
  }
}

// Returns the time to draw a batch, and to start a campaign from it.
fn time_to_restart(generator: Generator, count: Size) -> Duration {
  best_time(() => {
    var rng = random.new(1)
    campaign = Campaign(generator, generator.draw_batch(count, size => rng.bytes(size)))
    if not campaign.invalid_entries().is_empty() { panic("a string that was drawn is invalid") }
    if campaign.remaining().add(Nat.from_u64(u64(count))) != generator.total() {
      panic("{campaign.remaining()} strings remain")
    }
  })
}

// However rules tell their words apart, a string should cost only some times what it does with a
// separator that makes most of them alike. Going through every word costs far more than the limit.
fn compare_with_separator(name: Str, rules: Rules) {
  elapsed = time_to_restart(Generator(rules), 3000)
  separated = time_to_restart(Generator(Rules { ..rules, separator: "#" }), 3000)
  Console.print("3,000 passphrases {name} in {elapsed}, or {separated} with a separator")
  if elapsed > separated * 20 { panic("passphrases {name} are too slow") }
}

fn compare_kinds() {
  rules = run_together(3000, 300)
  words = rules.classes[0]
  halves = [Class { symbols: words.symbols[..1500], min_count: 2 }, words]
  hyphenated = rules.forbidden.map(fragment => "{fragment[..2]}-{fragment[2..]}")
  compare_with_separator("run together", rules)
  compare_with_separator("with a prefix", Rules { ..rules, prefix: "my" })
  compare_with_separator("with a minimum", Rules { ..rules, classes: halves })
  compare_with_separator("without repeats", Rules { ..rules, max_repeat: 1 })
  compare_with_separator("of three words", Rules { ..rules, length: 3 })
  compare_with_separator("whose fragments hold their separator", Rules {
    ..rules,
    separator: "-",
    forbidden: hyphenated,
  })
}

fn main() {
  compare_kinds()

  generator = Generator(run_together(7776, 500))
  check_numbers(generator)
  elapsed = time_to_restart(generator, 20_000)
  Console.print("20,000 run-together passphrases and a campaign from them in {elapsed}")
  if elapsed >= 2s { panic("that should take under 2 seconds") }
}
