// Rules that several tests use. This isn't a .tests file, so that the scripts in test/ can use it
// too.

import randomstrings { Class, Generator, Rules, characters }

// The strings of `nine_codes`, in order and without a prefix.
pub const nine: List<Text> = ["A1", "A2", "B1", "1A", "1B", "12", "2A", "2B", "21"]

pub fn nine_codes(prefix: Str = "") -> Generator {
  Generator(Rules {
    length: 2,
    classes: [Class { symbols: ["A", "B"] }, Class { symbols: ["1", "2"], min_count: 1 }],
    prefix,
    max_repeat: 1,
    forbidden: ["b2"],
    ignore_case: true,
  })
}

// The rules in README.md.
pub fn vouchers() -> Rules {
  Rules {
    length: 8,
    classes: [
      Class { symbols: characters("ABCDEFGHJKLMNPQRSTUVWXYZ"), max_run: 3 },
      Class { symbols: characters("23456789"), min_count: 2 },
    ],
    prefix: "SPRING-",
    max_repeat: 2,
    forbidden: ["bad", "sex", "234"],
    ignore_case: true,
  }
}

pub fn pins(length: Size) -> Generator {
  Generator(Rules { length, classes: [Class { symbols: characters("0123456789") }] })
}

// Rules whose one class has a minimum that's one more than the length.
pub fn one_short(symbols: [Text], length: Size) -> Rules {
  Rules { length, classes: [Class { symbols, min_count: length + 1 }] }
}

// So many capitalized words with nothing between them, and fragments that can span two of them.
pub fn run_together(word_count: Size, fragment_count: Size) -> Rules {
  words = List.filled_by(word_count, n => capitalized(word(n, 5 + n % 4)))
  Rules {
    length: 6,
    classes: [Class { symbols: words }],
    forbidden: List.filled_by(fragment_count, n => word(n, 3 + n % 4)),
    ignore_case: true,
  }
}

// Returns some scrambled letters, which differ for each `n`.
pub fn word(n: Size, size: Size) -> Text {
  var digits = n * 2_654_435_761 % 26.pow(size), text = ""
  for _ in 0..size {
    text.push(u8('a') + u8(digits % 26))
    digits /= 26
  }

  text
}

fn capitalized(text: Str) -> Text { text[..1].upper_ascii() + text[1..] }
