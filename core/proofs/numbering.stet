// The numbers below a generator's total and the valid strings match one to one. So the total is
// exact, and a fair number gives a fair string.

part of randomstrings

// Nothing is counted that breaks a rule.
pub proof fn every_number_has_a_valid_string(generator: Generator, number: Int) {
  require 0 <= number < generator.count()

  claim meets_rules(generator.rules(), generator.symbols_at(number))

  walk = generator.walks.numbered(number)
  core_walks.every_number_has_a_walk(generator.walks, number)
  states.walk_spells_a_valid_string(generator.walks, generator.rules(), generator.alphabet, walk)
  validity.readings_agree(generator.rules(), generator.symbols_at(number))
}

// No valid string is left out.
pub proof fn every_valid_string_has_a_number(generator: Generator, symbols: [Text]) {
  require meets_rules(generator.rules(), symbols)

  claim any number in 0..generator.count() { generator.symbols_at(number) == symbols }

  valid_symbols_are_counted(generator.walks, generator.rules(), generator.alphabet, symbols)
  walk = states.path_for(generator.walks, generator.alphabet, symbols)
  number = generator.walks.count_before(walk)
  number_picks_one_walk(generator.walks, number, walk)
}

// None is counted twice, even as two sequences of symbols that have the same text.
pub proof fn no_string_has_two_numbers(generator: Generator, a: Int, b: Int) {
  require 0 <= a < generator.count(), 0 <= b < generator.count(), a != b

  claim generator.text_at(a) != generator.text_at(b)

  walks = generator.walks
  core_walks.every_number_has_a_walk(walks, a)
  states.walk_spells_a_valid_string(walks, generator.rules(), generator.alphabet, walks.numbered(a))

  // `b` has a walk of its own.
  core_walks.every_number_has_a_walk(walks, b)

  // Symbols lead back to their walk, so its symbols differ from those of `a`.
  states.walk_spells_a_valid_string(walks, generator.rules(), generator.alphabet, walks.numbered(b))

  every_number_has_a_valid_string(generator, a)
  every_number_has_a_valid_string(generator, b)
  pair = ambiguity.Pair { first: generator.symbols_at(a), second: generator.symbols_at(b) }
  prove pair.first != pair.second and pair.is_made_of(generator.alphabet.symbols)
  prove not pair.clashes(
    generator.alphabet.symbols,
    generator.rules().separator,
    generator.rules().length,
  )
}

// Every call that returns a string claims that it's allowed, so this covers them all.
pub proof fn every_string_has_the_prefix_and_a_number(generator: Generator, text: Str) {
  require generator.allows(text)

  claim text.starts_with(generator.rules().prefix)
  claim if generator.number_of(text) returns number { number is not none }
}

// No string shows a forbidden fragment, whether in its prefix, in its symbols or where they meet.
pub proof fn no_string_shows_a_fragment(generator: Generator, text: Str) {
  require generator.allows(text)

  claim is_clean(generator.rules(), text.bytes)
}

proof fn valid_spellings_are_readings(generator: Generator, text: Str, after_prefix: Str) {
  require text.bytes == generator.rules().prefix.bytes + after_prefix.bytes

  claim every symbols: List<Text> {
    if is_valid_spelling(generator.rules(), symbols, text) {
      generator.reader.is_reading(symbols, after_prefix, generator.walks.length)
    }
  }
}

// A text has only one reading, so it's valid exactly when that reading's labels make a walk.
proof fn reading_decides_text(generator: Generator, reading: [Text], text: Str, after_prefix: Str) {
  require text.bytes == generator.rules().prefix.bytes + after_prefix.bytes
  require generator.reader.is_reading(reading, after_prefix, generator.walks.length)
  require reading.size <= Size.max_items()

  spec walk = core_walks.steps_for(generator.walks.nodes, generator.alphabet.labels_for(reading))
  spec number = generator.walks.count_before(walk)

  claim generator.walks.is_walk(walk) == generator.allows(text)
  claim if generator.walks.is_walk(walk) {
    0 <= number < generator.count() and generator.text_at(number) == text.bytes
  }

  (walks, rules, alphabet) = (generator.walks, generator.rules(), generator.alphabet)
  states.path_follows_labels(walks, alphabet, reading)
  if walks.is_walk(walk) {
    states.path_spells_its_symbols(walks, rules, alphabet, reading)
    core_walks.every_walk_has_a_number(walks, walk)
    number_picks_one_walk(walks, number, walk)
    every_number_has_a_valid_string(generator, number)

    // This shortens the proof (MAINTAINING.md, "Importers").
    valid_spelling_is_allowed(generator, reading, text)
  }

  valid_spellings_are_readings(generator, text, after_prefix)
  prove every symbols: List<Text> {
    if is_valid_spelling(rules, symbols, text) { walks.is_walk(walk) }
  } by {
    pair = ambiguity.Pair { first: symbols, second: reading }
    prove not pair.clashes(alphabet.symbols, rules.separator, rules.length)
    prove symbols == reading
    valid_symbols_are_counted(walks, rules, alphabet, symbols)
  }
}

proof fn valid_spelling_is_allowed(generator: Generator, symbols: [Text], text: Str) {
  require symbols.size <= Size.max_items(), is_valid_spelling(generator.rules(), symbols, text)

  claim generator.allows(text)
}

proof fn valid_symbols_are_counted(
  walks: Walks,
  rules: Rules,
  alphabet: Alphabet,
  symbols: [Text],
) {
  require states.are_walks_of(walks, rules, alphabet), meets_rules(rules, symbols)

  spec walk = states.path_for(walks, alphabet, symbols)

  claim walks.is_walk(walk) and 0 <= walks.count_before(walk) < walks.count()
  claim states.symbols_of(walks, alphabet, walk) == symbols

  validity.readings_agree(rules, symbols)
  states.valid_string_has_a_walk(walks, rules, alphabet, symbols)
  core_walks.every_walk_has_a_number(walks, walk)
}

proof fn number_picks_one_walk(walks: Walks, number: Int, walk: [Step]) {
  require walks.is_walk(walk), walks.count_before(walk) == number

  claim walks.numbered(number) == walk

  core_walks.every_walk_has_a_number(walks, walk)
  core_walks.every_number_has_a_walk(walks, number)
  if walks.numbered(number) != walk {
    core_walks.no_two_walks_share_a_number(walks, walks.numbered(number), walk)
  }
}
