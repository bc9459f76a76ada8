// Looks for a text that two different sequences of symbols spell, as "a" + "bc" and "ab" + "c" do.
// Such a text would be counted twice, be twice as likely, and could appear twice in a batch.
//
// This is the Sardinas-Patterson test. It grows two readings that start differently, always adding
// to the one that's behind, to see if they can end together. The one search has two goals.
// `same_number` gives the answer, but its time can grow with the length. So past `long_length`,
// `any_numbers` is tried first, and if even that finds nothing, there's nothing to find.

part proofs/ambiguity

// Which readings a search looks for, of those that end together.
type Goal =
  // They have the same number of pieces, up to this length. A gap is followed once for each
  // difference in their numbers, which can grow until the length is used up.
  | same_number(Size)
  // They may have any numbers of pieces, so each gap is followed only once.
  | any_numbers

// No answer depends on this. It's a round number above the length of any real code or passphrase,
// so those pay for just one search, and it's small enough for that search to end soon.
const long_length = 100

// Two readings, of `ahead` and `behind` symbols. The first spells `text`, and the second spells all
// but its last `gap` bytes.
data Readings { text: Text, gap: Size, ahead: Size, behind: Size }

// Returns a text that can be read in two ways as the same number of symbols, up to `length`. The
// symbols can't be empty, and one that's listed twice counts once.
pub fn find(symbols: [Text], separator: Str, length: Size) -> Text? {
  proved require not symbols.has("")

  claim if result is some(text) {
    is_ambiguous(symbols, separator, length, text.bytes)
  } else {
    is_unambiguous(symbols, separator, length)
  }

  // With a separator after the last symbol too, a text is just these pieces end to end.
  unsorted = symbols.map(symbol => "{symbol}{separator}")
  prove every at, symbol in symbols { unsorted[at].bytes == symbol.bytes + separator.bytes }
  var pieces = unsorted.sorted()
  pieces.dedup()
  prove are_pieces_of(pieces, symbols, separator) and are_in_order(pieces)

  found = find_among(pieces, length)
  proof if found is some(text) {
    pieces_are_ambiguous(pieces, symbols, separator, length, text.bytes)
  } else {
    pieces_are_unambiguous(pieces, symbols, separator, length)
  }

  (try found).trim_suffix(separator)
}

// Does what `find` does, for pieces that are sorted and have nothing between them.
fn find_among(pieces: [Text], length: Size) -> Text? {
  proved require are_in_order(pieces), not pieces.has("")

  claim if result is some(text) {
    is_ambiguous(pieces, "", length, text.bytes)
  } else {
    is_unambiguous(pieces, "", length)
  }

  if length > long_length and search(pieces, :any_numbers) is none { return none }

  // If the first search found two readings, then each followed by the other has as many pieces, so
  // this one stops there at the latest.
  search(pieces, :same_number(length))
}

// Returns the text of the first two readings that it finds to meet the goal, if any do.
fn search(pieces: [Text], goal: Goal) -> Text? {
  proved require are_in_order(pieces), not pieces.has("")

  claim if result is some(text) and goal is :same_number(length) {
    is_ambiguous(pieces, "", length, text.bytes)
  }

  claim if result is none {
    every length: Size {
      if goal.covers(length) { is_unambiguous(pieces, "", length) }
    }
  }

  var queue = first_readings(pieces)
  spec var all = queue.items()
  spec var done = 0

  // What can follow depends only on the gap and the lead. The queue is in order of size, so the
  // first readings to have those have the most room left.
  var seen = Set<(List<u8>, Int)>()
  while queue.pop_front() is some(readings) {
    invariant 0 <= done <= all.size and queue.items() == all[done..] and is_by_size(all, done)
    invariant has_every_start(all, pieces) and every queued in all { queued.is_real(pieces) }
    invariant every earlier in all[..done] { earlier.is_settled(all, pieces, goal) }
    invariant every key in seen {
      any earlier in all[..done] {
        earlier.has_key(key, goal) and earlier.is_continued(all, pieces)
      }
    }

    prove readings == all[done]
    spec done += 1
    if readings.are_too_long_for(goal) { continue }
    lead = readings.lead(goal)
    if readings.gap == 0 and lead == 0 { return readings.text }

    if seen.add((copy readings.unread(), lead)) {
      continuations = readings.continuations(pieces)
      spec added = continuations
      spec before = all
      for at, next in take continuations {
        invariant queue.items() == before[done..] + added[..at]

        queue.push_back(next)
      }

      spec all = all + added
      proof more_keeps_continued(before, added, pieces)
      prove readings.is_continued(all, pieces)
    }

    prove readings.is_settled(all, pieces, goal)
  }

  proof search_missed_nothing(all, pieces, goal)
  none
}

fn Readings.are_too_long_for(self, goal: Goal) -> Bool {
  goal is :same_number(length) and max(@ahead, @behind) > length
}

// Returns how many more pieces the reading that's ahead has, or 0 if the goal ignores that.
fn Readings.lead(self, goal: Goal) -> Int {
  match goal {
    :same_number(_) => @ahead - @behind
    :any_numbers => 0
  }
}

// Returns each way for two readings to start with different pieces.
fn first_readings(pieces: [Text]) -> Deque<Readings> {
  proved require are_in_order(pieces)

  claim has_every_start(result.items(), pieces)
  claim every readings in result.items() { readings.is_real(pieces) and readings.size() == 2 }

  var queue = Deque<Readings>()
  for at, piece in pieces {
    others = starting_with(pieces, piece.bytes)[1..]
    for position, longer in others {
      invariant every readings in queue.items() {
        readings.is_real(pieces) and readings.size() == 2
      }

      invariant every shorter in pieces[..at] {
        every other in pieces { has_start(queue.items(), shorter, other) }
      }

      invariant every other in others[..position] { has_start(queue.items(), piece, other) }

      readings = Readings { text: longer, gap: longer.size - piece.size, ahead: 1, behind: 1 }
      proof start_is_real(readings, piece, pieces)
      queue.push_back(readings)
    }
  }

  queue
}

// Returns what the reading that's behind has yet to spell.
fn Readings.unread(self) -> [u8] { @text.bytes.last_items(@gap) }

// Returns each way to add a piece to the reading that's behind.
fn Readings.continuations(self, pieces: [Text]) -> List<Readings> {
  proved require are_in_order(pieces), not pieces.has(""), @is_real(pieces)

  claim @is_continued(result, pieces)
  claim every next in result { next.is_real(pieces) and next.size() == @size() + 1 }

  unread = @unread()
  var found = List<Readings>()
  for size in 1..@gap {
    invariant every piece in pieces {
      if piece.size < size and unread.starts_with(piece.bytes) { @is_continued_by(found, piece) }
    }

    if starting_with(pieces, unread[..size]).first() is some(piece) and piece.size == size {
      next = Readings { ..self, gap: @gap - size, behind: @behind + 1 }
      proof short_piece_is_real(self, next, piece, pieces)
      found.push(next)
    }
  }

  // A piece that fills the gap puts the other reading behind.
  filling = starting_with(pieces, unread)
  for at, piece in filling {
    invariant every short in pieces {
      if short.size < @gap and unread.starts_with(short.bytes) { @is_continued_by(found, short) }
    }

    invariant every long in filling[..at] { @is_continued_by(found, long) }

    text = "{@text}{piece[@gap..]}"
    next = Readings { text, gap: piece.size - @gap, ahead: @behind + 1, behind: @ahead }
    proof long_piece_is_real(self, next, piece, pieces)
    prove @leads_to(next, piece)
    found.push(next)
  }

  found
}

// Returns the pieces that start with `start`, from a sorted list.
fn starting_with(pieces: [Text], start: [u8]) -> [Text] {
  from pieces

  proved require are_in_order(pieces)

  claim every piece in result { pieces.has(piece) and piece.bytes.starts_with(start) }
  claim every piece in pieces {
    if piece.bytes.starts_with(start) { result.has(piece) }
  }

  claim every at in 1..result.size { result[at].size > start.size }
  claim every piece in pieces {
    if piece.bytes == start { result.first() == piece }
  }

  rest = pieces[pieces.partition_point(piece => piece.bytes < start)..]
  prove every i in 0..rest.size {
    every j in 0..i {
      if rest[i].bytes.starts_with(start) { rest[j].bytes.starts_with(start) }
    }
  } by {
    between_shares_start(start, rest[j].bytes, rest[i].bytes)
  }

  rest[..rest.partition_point(piece => piece.bytes.starts_with(start))]
}

// What ambiguity is.

pub spec data Pair { first: List<Text>, second: List<Text> }

// Whether these are two different sequences of as many symbols, up to `length`, that spell one
// text.
pub spec fn Pair.clashes(self, symbols: [Text], separator: Str, length: Int) -> Bool {
  @is_made_of(symbols)
    and @first != @second
    and @first.size == @second.size
    and @first.size <= length
    and @first.join(separator) == @second.join(separator)
}

pub spec fn Pair.is_made_of(self, symbols: [Text]) -> Bool {
  (every symbol in @first { symbols.has(symbol) })
    and every symbol in @second { symbols.has(symbol) }
}

pub spec fn is_ambiguous(symbols: [Text], separator: Str, length: Int, text: [u8]) -> Bool {
  any pair: Pair {
    pair.clashes(symbols, separator, length) and pair.first.join(separator) == text
  }
}

pub spec fn is_unambiguous(symbols: [Text], separator: Str, length: Int) -> Bool {
  every pair: Pair { not pair.clashes(symbols, separator, length) }
}
