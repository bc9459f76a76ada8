// Looks for a text that two different sequences of symbols spell, as "a" + "bc" and "ab" + "c" do.
// Such a text would be counted twice, be twice as likely, and could appear twice in a batch.
//
// This is the Sardinas-Patterson test, limited to sequences of one length. It grows two readings
// that start differently, always adding to the one that's behind, to see if they can end together.

// Two readings, of `ahead` and `behind` symbols. The first spells `text`, and the second spells all
// but its last `gap` bytes.
data Readings { text: Text, gap: Size, ahead: Size, behind: Size }

// Returns a text that can be read in two ways as the same number of symbols, up to `length`. The
// symbols have to be distinct, and not empty.
pub fn find(symbols: [Text], separator: Str, length: Size) -> Text? {
  // With a separator after the last symbol too, a text is just these pieces end to end.
  pieces = symbols.map(symbol => "{symbol}{separator}").sorted()

  var queue = Deque<Readings>()
  for piece in pieces {
    for longer in starting_with(pieces, piece.bytes)[1..] {
      queue.push_back(Readings { text: longer, gap: longer.size - piece.size, ahead: 1, behind: 1 })
    }
  }

  // What can follow depends only on the gap and the difference in symbols. The queue is in order of
  // size, so the first readings to have those have the most room left.
  var seen = Set<(List<u8>, Int)>()
  while queue.pop_front() is some(readings) {
    if max(readings.ahead, readings.behind) > length { continue }
    if readings.gap == 0 and readings.ahead == readings.behind {
      return readings.text.trim_suffix(separator)
    }

    if seen.add((copy readings.unread(), readings.ahead - readings.behind)) {
      for next in take readings.continuations(pieces) { queue.push_back(next) }
    }
  }

  none
}

// Returns what the reading that's behind has yet to spell.
fn Readings.unread(self) -> [u8] { @text.bytes.last_items(@gap) }

// Returns each way to add a piece to the reading that's behind.
fn Readings.continuations(self, pieces: [Text]) -> List<Readings> {
  unread = @unread()
  var found = List<Readings>()
  for size in 1..@gap {
    if starting_with(pieces, unread[..size]).first() is some(piece) and piece.size == size {
      found.push(Readings { ..self, gap: @gap - size, behind: @behind + 1 })
    }
  }

  // A piece that fills the gap puts the other reading behind.
  for piece in starting_with(pieces, unread) {
    text = "{@text}{piece[@gap..]}"
    found.push(Readings { text, gap: piece.size - @gap, ahead: @behind + 1, behind: @ahead })
  }

  found
}

// Returns the pieces that start with `prefix`, from a sorted list.
fn starting_with(pieces: [Text], prefix: [u8]) -> [Text] {
  from pieces

  rest = pieces[pieces.partition_point(piece => piece.bytes < prefix)..]
  rest[..rest.partition_point(piece => piece.bytes.starts_with(prefix))]
}
