// Draws rules at random, for agreement.tests.

import random
import randomstrings { Class, Rules, characters }
import ./helpers { some_text }

// The classes often overlap, and list a symbol twice.
pub fn small_rules(edit rng: random.Rng, symbols: [Text]) -> Rules {
  classes = List.filled_by(rng.between(1, 3), _ => Class {
    symbols: List.filled_by(rng.between(1, 4), _ => symbols[rng.below(symbols.size)]),
    min_count: rng.below(3),
    max_run: small_limit(edit rng),
  })

  Rules { length: rng.between(1, 5), classes, max_repeat: small_limit(edit rng) }
}

// The limits and the fragments are longer too.
pub fn long_rules(edit rng: random.Rng, symbols: [Text], length: Size) -> Rules {
  classes = List.filled_by(rng.between(2, 3), _ => Class {
    symbols: rng.sample(symbols, rng.between(1, symbols.size)),
    min_count: rng.below(length / 2),
    max_run: if rng.chance(0.5) { rng.between(2, length + 1) } else { none },
  })

  forbidden = List.filled_by(rng.below(5), _ => some_text(edit rng, symbols, 3, 8))
  max_repeat: Size? = if rng.chance(0.5) { rng.between(1, length + 1) } else { none }
  Rules { length, classes, max_repeat, forbidden }
}

pub fn small_limit(edit rng: random.Rng) -> Size? {
  limits: [Size?; 12] = [none, none, none, none, none, 0, 1, 1, 2, 2, 3, 4]
  limits[rng.below(limits.size)]
}

// Adds a few short fragments, which are made of `letters`.
pub fn with_fragments(edit rng: random.Rng, rules: Rules, letters: [Text]) -> Rules {
  forbidden = List.filled_by(rng.between(1, 4), _ => some_text(edit rng, letters, 2, 4))
  Rules { ..rules, forbidden, ignore_case: rng.chance(0.5) }
}

// Adds fragments that begin in the prefix, and go on as some string might.
pub fn with_fragments_across(edit rng: random.Rng, rules: Rules, prefix: [Text]) -> Rules {
  symbols = rules.classes.flat_map(class => class.symbols)
  across = List.filled_by(rng.between(1, 3), _ => {
    start = List.filled_by(rng.between(1, 4), _ => symbols[rng.below(symbols.size)])
    rest = characters(start.join(rules.separator))
    prefix[rng.below(prefix.size)..].join("") + rest[..rng.between(1, rest.size)].join("")
  })

  Rules { ..rules, forbidden: rules.forbidden + across }
}
