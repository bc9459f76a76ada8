// Why the search finds an ambiguous text exactly when there is one.

part of ambiguity

// Sorted pieces.

spec fn are_in_order(pieces: [Text]) -> Bool {
  every i in 0..pieces.size {
    every j in 0..i { pieces[j].bytes.less(pieces[i].bytes) }
  }
}

proof fn between_shares_start(start: [u8], middle: [u8], last: [u8]) {
  require not middle.less(start), middle.less(last), last.starts_with(start)

  claim middle.starts_with(start)

  if start.size > 0 { between_shares_start(start[1..], middle[1..], last[1..]) }
}

// What's found is real.

spec fn Readings.gap_bytes(self) -> [u8] { @text.bytes[max(@text.size - @gap, 0)..] }

spec fn Readings.size(self) -> Int { @ahead + @behind }

spec fn Readings.is_real(self, pieces: [Text]) -> Bool {
  @gap <= @text.size and any pair: Pair { @are_those_of(pair, pieces) }
}

spec fn Readings.are_those_of(self, pair: Pair, pieces: [Text]) -> Bool {
  pair.is_made_of(pieces)
    and pair.first.size == @ahead
    and pair.second.size == @behind
    and @ahead > 0
    and @behind > 0
    and pair.first[0] != pair.second[0]
    and pair.first.join("") == @text.bytes
    and pair.second.join("") + @gap_bytes() == @text.bytes
}

proof fn start_is_real(readings: Readings, shorter: Text, pieces: [Text]) {
  require pieces.has(shorter),
    pieces.has(readings.text),
    readings.text.bytes.starts_with(shorter.bytes)
  require readings.gap == readings.text.size - shorter.size, readings.gap > 0
  require readings.ahead == 1, readings.behind == 1

  claim readings.is_real(pieces)

  prove readings.are_those_of(Pair { first: [readings.text], second: [shorter] }, pieces)
}

proof fn short_piece_is_real(readings: Readings, next: Readings, piece: Text, pieces: [Text]) {
  require readings.is_real(pieces), pieces.has(piece), readings.gap_bytes().starts_with(piece.bytes)
  require next.text == readings.text, next.gap == readings.gap - piece.size
  require next.ahead == readings.ahead, next.behind == readings.behind + 1

  claim next.is_real(pieces)

  prove every pair: Pair {
    if readings.are_those_of(pair, pieces) { next.is_real(pieces) }
  } by {
    prove next.are_those_of(Pair { first: pair.first, second: pair.second + [piece] }, pieces)
  }
}

proof fn long_piece_is_real(readings: Readings, next: Readings, piece: Text, pieces: [Text]) {
  require readings.is_real(pieces), pieces.has(piece), piece.bytes.starts_with(readings.gap_bytes())
  require next.text.bytes == readings.text.bytes + piece.bytes[readings.gap..],
    next.gap == piece.size - readings.gap
  require next.ahead == readings.behind + 1, next.behind == readings.ahead

  claim next.is_real(pieces)

  prove every pair: Pair {
    if readings.are_those_of(pair, pieces) { next.is_real(pieces) }
  } by {
    prove next.are_those_of(Pair { first: pair.second + [piece], second: pair.first }, pieces)
  }
}

// Nothing is missed. `all` is everything that has been queued.

spec fn has_start(all: [Readings], shorter: Text, longer: Text) -> Bool {
  longer.size <= shorter.size
    or not longer.bytes.starts_with(shorter.bytes)
    or any readings in all {
      readings.ahead == 1
        and readings.behind == 1
        and readings.gap_bytes() == longer.bytes[shorter.size..]
    }
}

spec fn has_every_start(all: [Readings], pieces: [Text]) -> Bool {
  every shorter in pieces {
    every longer in pieces { has_start(all, shorter, longer) }
  }
}

// Whether `next` is what adding the piece gives, or the same with more room left.
spec fn Readings.leads_to(self, next: Readings, piece: Text) -> Bool {
  gap = @gap_bytes()
  next.size() <= @size() + 1
    and if piece.size < gap.size {
      next.gap_bytes() == gap[piece.size..] and next.ahead - next.behind == @ahead - @behind - 1
    } else {
      next.gap_bytes() == piece.bytes[gap.size..]
        and next.ahead - next.behind == @behind + 1 - @ahead
    }
}

spec fn Readings.is_continued_by(self, all: [Readings], piece: Text) -> Bool {
  any next in all { @leads_to(next, piece) }
}

spec fn Readings.is_continued(self, all: [Readings], pieces: [Text]) -> Bool {
  every piece in pieces {
    if @gap_bytes().starts_with(piece.bytes) or piece.bytes.starts_with(@gap_bytes()) {
      @is_continued_by(all, piece)
    }
  }
}

// Whether all that can follow `other` can follow these too.
spec fn Readings.stand_for(self, other: Readings, goal: Goal) -> Bool {
  @gap_bytes() == other.gap_bytes() and @lead(goal) == other.lead(goal) and @size() <= other.size()
}

// Whether the search has dealt with these readings, and they don't meet its goal.
spec fn Readings.is_settled(self, all: [Readings], pieces: [Text], goal: Goal) -> Bool {
  @are_too_long_for(goal)
    or ((@gap_bytes().size > 0 or @lead(goal) != 0) and any twin in all {
      twin.stand_for(self, goal) and twin.is_continued(all, pieces)
    })
}

spec fn Readings.has_key(self, key: (List<u8>, Int), goal: Goal) -> Bool {
  key.0 == @gap_bytes() and key.1 == @lead(goal)
}

// They're in order of size, and those after the first `done` differ by 1 at most.
spec fn is_by_size(all: [Readings], done: Int) -> Bool {
  every i in 0..all.size {
    every j in 0..i {
      all[j].size() <= all[i].size() and (j < done or all[i].size() <= all[j].size() + 1)
    }
  }
}

proof fn more_keeps_continued(all: [Readings], more: [Readings], pieces: [Text]) {
  claim every readings in all {
    if readings.is_continued(all, pieces) or readings.is_continued(more, pieces) {
      readings.is_continued(all + more, pieces)
    }
  }

  claim if has_every_start(all, pieces) { has_every_start(all + more, pieces) }
}

// Whether a search for this goal would find any clash of up to `length` pieces.
spec fn Goal.covers(self, length: Int) -> Bool {
  if self is :same_number(most) { length <= most } else { true }
}

proof fn search_missed_nothing(all: [Readings], pieces: [Text], goal: Goal) {
  require not pieces.has(""), has_every_start(all, pieces), is_exhausted(all, pieces, goal)

  claim every length: Size {
    if goal.covers(length) { is_unambiguous(pieces, "", length) }
  } by {
    prove every pair: Pair { not pair.clashes(pieces, "", length) } by {
      pair_does_not_clash(all, pieces, goal, length, pair.first, pair.second)
    }
  }
}

// Whether the search has finished without finding anything.
spec fn is_exhausted(all: [Readings], pieces: [Text], goal: Goal) -> Bool {
  every readings in all { readings.is_settled(all, pieces, goal) }
}

proof fn pair_does_not_clash(
  all: [Readings],
  pieces: [Text],
  goal: Goal,
  length: Int,
  first: [Text],
  second: [Text],
) {
  require not pieces.has(""), has_every_start(all, pieces), is_exhausted(all, pieces, goal)
  require goal.covers(length)
  decreases first.size

  claim not Pair { first, second }.clashes(pieces, "", length)

  if Pair { first, second }.clashes(pieces, "", length) {
    if first[0].size == second[0].size {
      pair_does_not_clash(all, pieces, goal, length, first[1..], second[1..])
    } else {
      (ahead, behind) = if first[0].size > second[0].size {
        (first, second)
      } else {
        (second, first)
      }

      // The shorter first piece starts the longer one, so the search began with these two.
      same_start(behind[0].bytes, behind[1..].join(""), ahead[0].bytes, ahead[1..].join(""))
      prove every readings in all {
        not readings.can_end_with(ahead[1..], behind[1..], pieces, goal)
      } by {
        readings_never_end(all, pieces, goal, readings, ahead[1..], behind[1..])
      }
    }
  }
}

// Whether the readings meet the goal, once `first` is added to the one that's ahead and `second` to
// the other.
spec fn Readings.can_end_with(
  self,
  first: [Text],
  second: [Text],
  pieces: [Text],
  goal: Goal,
) -> Bool {
  Pair { first, second }.is_made_of(pieces)
    and @gap_bytes() + first.join("") == second.join("")
    and match goal {
      :same_number(length) =>
        @ahead + first.size == @behind + second.size and @ahead + first.size <= length
      :any_numbers => true
    }
}

proof fn readings_never_end(
  all: [Readings],
  pieces: [Text],
  goal: Goal,
  readings: Readings,
  first: [Text],
  second: [Text],
) {
  require not pieces.has(""), all.has(readings), is_exhausted(all, pieces, goal)
  decreases first.size + second.size

  claim not readings.can_end_with(first, second, pieces, goal)

  if readings.can_end_with(first, second, pieces, goal) and second.first() is some(piece) {
    // The next piece agrees with the gap, so the search went on with it, from these readings or
    // from others that stand for them.
    first_piece_comes_first(second)
    if all.first_where(twin => twin.stand_for(readings, goal) and twin.is_continued(all, pieces))
          is some(twin)
        and all.first_where(next => twin.leads_to(next, piece)) is some(next) {
      if piece.size < readings.gap_bytes().size {
        readings_never_end(all, pieces, goal, next, first, second[1..])
      } else {
        readings_never_end(all, pieces, goal, next, second[1..], first)
      }
    }
  }
}

proof fn first_piece_comes_first(pieces: [Text]) {
  require pieces.size > 0

  claim pieces.join("") == pieces[0].bytes + pieces[1..].join("")

  if pieces.size > 1 { first_piece_comes_first(pieces[..pieces.size - 1]) }
}

proof fn same_start(short: [u8], after_short: [u8], long: [u8], after_long: [u8]) {
  require short + after_short == long + after_long, short.size <= long.size

  claim long.starts_with(short) and after_short == long[short.size..] + after_long
}

// From pieces back to symbols.

spec fn is_piece_of(piece: Text, symbol: Text, separator: Str) -> Bool {
  piece.bytes == symbol.bytes + separator.bytes
}

spec fn are_pieces_of(pieces: [Text], symbols: [Text], separator: Str) -> Bool {
  (every piece in pieces {
    any symbol in symbols { is_piece_of(piece, symbol, separator) }
  })
    and every symbol in symbols {
      any piece in pieces { is_piece_of(piece, symbol, separator) }
    }
}

spec fn match_up(pieces: [Text], symbols: [Text], separator: Str) -> Bool {
  pieces.size == symbols.size
    and every at, piece in pieces { is_piece_of(piece, symbols[at], separator) }
}

proof fn pieces_spell_symbols(pieces: [Text], symbols: [Text], separator: Str) {
  require match_up(pieces, symbols, separator), pieces.size > 0

  claim pieces.join("") == symbols.join(separator) + separator.bytes

  if pieces.size > 1 {
    pieces_spell_symbols(pieces[..pieces.size - 1], symbols[..symbols.size - 1], separator)
  }
}

proof fn pairs_agree(pieces: Pair, symbols: Pair, separator: Str) {
  require match_up(pieces.first, symbols.first, separator),
    match_up(pieces.second, symbols.second, separator)
  require pieces.first.size == pieces.second.size, pieces.first.size > 0

  claim (pieces.first == pieces.second) == (symbols.first == symbols.second)
  claim pieces.first.join("") == symbols.first.join(separator) + separator.bytes
  claim (pieces.first.join("") == pieces.second.join(""))
    == (symbols.first.join(separator) == symbols.second.join(separator))

  pieces_spell_symbols(pieces.first, symbols.first, separator)

  // The second sequence is spelled in the same way.
  pieces_spell_symbols(pieces.second, symbols.second, separator)
}

spec fn symbols_for(spelled: [Text], symbols: [Text], separator: Str) -> List<Text> {
  spelled.map(piece => symbols.first_where(symbol => is_piece_of(piece, symbol, separator)) else "")
}

spec fn pieces_for(spelled: [Text], pieces: [Text], separator: Str) -> List<Text> {
  spelled.map(symbol => pieces.first_where(piece => is_piece_of(piece, symbol, separator)) else "")
}

proof fn pieces_are_ambiguous(
  pieces: [Text],
  symbols: [Text],
  separator: Str,
  length: Int,
  text: [u8],
) {
  require are_pieces_of(pieces, symbols, separator), is_ambiguous(pieces, "", length, text)

  spec trimmed = text[..max(text.size - separator.size, 0)]

  claim text.ends_with(separator.bytes) and is_ambiguous(symbols, separator, length, trimmed)

  prove every pair: Pair {
    if pair.clashes(pieces, "", length) and pair.first.join("") == text {
      text.ends_with(separator.bytes) and is_ambiguous(symbols, separator, length, trimmed)
    }
  } by {
    spelled = Pair {
      first: symbols_for(pair.first, symbols, separator),
      second: symbols_for(pair.second, symbols, separator),
    }

    pairs_agree(pair, spelled, separator)
    prove spelled.clashes(symbols, separator, length) and spelled.first.join(separator) == trimmed
  }
}

proof fn pieces_are_unambiguous(pieces: [Text], symbols: [Text], separator: Str, length: Int) {
  require are_pieces_of(pieces, symbols, separator), is_unambiguous(pieces, "", length)

  claim is_unambiguous(symbols, separator, length)

  prove every pair: Pair { not pair.clashes(symbols, separator, length) } by {
    if pair.clashes(symbols, separator, length) {
      spelled = Pair {
        first: pieces_for(pair.first, pieces, separator),
        second: pieces_for(pair.second, pieces, separator),
      }

      pairs_agree(spelled, pair, separator)
      prove spelled.clashes(pieces, "", length)
    }
  }
}
