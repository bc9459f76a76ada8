// Rules and helpers that several files of tests use.

import big { Nat }
import randomstrings { Class, Generator, Rules, characters }

// Its strings, in order, are A1, A2, B1, 1A, 1B, 12, 2A, 2B and 21, each after the prefix.
pub fn nine_codes(prefix: Str = "") -> Generator {
  Generator(Rules {
    length: 2,
    classes: [Class { symbols: ["A", "B"] }, Class { symbols: ["1", "2"], min_count: 1 }],
    prefix,
    max_repeat: 1,
    forbidden: ["b2"],
    ignore_case: true,
  })
}

// The rules in README.md.
pub fn vouchers() -> Rules {
  Rules {
    length: 8,
    classes: [
      Class { symbols: characters("ABCDEFGHJKLMNPQRSTUVWXYZ"), max_run: 3 },
      Class { symbols: characters("23456789"), min_count: 2 },
    ],
    prefix: "SPRING-",
    max_repeat: 2,
    forbidden: ["bad", "sex", "234"],
    ignore_case: true,
  }
}

pub fn pins(length: Size) -> Generator {
  Generator(Rules { length, classes: [Class { symbols: characters("0123456789") }] })
}

pub fn nat(number: Size) -> Nat { Nat.from_u64(u64(number)) }

pub fn strings_in_order(generator: Generator) -> List<Text> {
  var found = List<Text>()
  while generator.string_at(nat(found.size)) is some(text) { found.push(text) }
  found
}
