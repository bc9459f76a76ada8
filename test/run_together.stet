// Draws and looks up passphrases whose fragments can span words, so that few words are alike.

import big { Nat }
import random
import randomstrings { Campaign, Class, Generator, Rules }
import ./helpers { best_time, word }

fn capitalized(text: Str) -> Text { text[..1].upper_ascii() + text[1..] }

fn run_together(word_count: Size, fragment_count: Size) -> Rules {
  words = List.filled_by(word_count, n => capitalized(word(n, 5 + n % 4)))
  Rules {
    length: 6,
    classes: [Class { symbols: words }],
    forbidden: List.filled_by(fragment_count, n => word(n, 3 + n % 4)),
    ignore_case: true,
  }
}

// These answers are from before drawing was made faster.
fn check_numbers(generator: Generator) {
  if generator.total().decimal() != "97858769962069724620237" {
    panic("counted {generator.total()}")
  }

  for (text, decimal) in [
    ("SxfftSxfftSxfftSxfftSxfftSxfft", "0"),
    ("DdkyszJxrekichKrpezGqcrrfaAmnsfHlzyjq", "23921324123468235795020"),
    ("YtrhzcwFigxryVmiapkLindalijLrcwkbTwcynurc", "95723183764438980405155"),
  ] {
    number = Nat.parse_decimal(decimal) else panic("not a number")
    if generator.number_of(text) != number { panic("{text} has lost its number") }
    if generator.string_at(number) != text { panic("{number} has lost its text") }
  }

  if generator.number_of("AaaaaSxfftSxfftSxfftSxfftSxfft") is not none {
    panic("a text with a fragment has a number")
  }
}

// Returns the time to draw a batch, and to start a campaign from it.
fn time_to_restart(generator: Generator, count: Size) -> Duration {
  best_time(() => {
    var rng = random.new(1)
    campaign = Campaign(generator, generator.draw_batch(count, size => rng.bytes(size)))
    if not campaign.invalid_entries().is_empty() { panic("a string that was drawn is invalid") }
    if campaign.remaining().add(Nat.from_u64(u64(count))) != generator.total() {
      panic("{campaign.remaining()} strings remain")
    }
  })
}

fn main() {
  generator = Generator(run_together(7776, 500))
  check_numbers(generator)
  elapsed = time_to_restart(generator, 20_000)
  Console.print("20,000 run-together passphrases and a campaign from them in {elapsed}")
  if elapsed >= 2s { panic("that should take under 2 seconds") }
}
