// Why the reader finds a reading exactly when there is one.

part of reader

spec fn is_index_of(
  position_of: Map<List<u8>, Size>,
  sizes: Set<Size>,
  symbols: [Text],
  separator: Str,
) -> Bool {
  (every piece, at in position_of {
    sizes.has(piece.size) and at < symbols.size and piece == symbols[at].bytes + separator.bytes
  })
    and every symbol in symbols {
      any piece, _ in position_of { piece == symbol.bytes + separator.bytes }
    }
}

spec fn pieces_of(reading: [Text], separator: Str) -> [u8] {
  last = reading.last() else return []
  pieces_of(reading[..reading.size - 1], separator) + last.bytes + separator.bytes
}

proof fn pieces_end_with_separator(reading: [Text], separator: Str) {
  require reading.size > 0

  claim pieces_of(reading, separator) == reading.join(separator) + separator.bytes

  if reading.size > 1 {
    pieces_end_with_separator(reading[..reading.size - 1], separator)
  }
}

// What's found is real.

// Whether the pieces of `found` are the bytes up to `end`.
spec fn Reader.reaches(self, pieces: [u8], found: [Int], end: Int) -> Bool {
  0 <= end <= pieces.size and @bytes_of(found) == pieces[..end]
}

spec fn Reader.bytes_of(self, found: [Int]) -> [u8] {
  pieces_of(symbols_at(@symbols, found), @separator)
}

spec fn Reader.fits(self, pieces: [u8], start: Int, branch: Branch) -> Bool {
  0 <= start <= branch.end <= pieces.size
    and branch.symbol < @symbols.size
    and pieces[start..branch.end] == @symbols[branch.symbol].bytes + @separator.bytes
}

// Whether the branch goes on from the first symbols of `found`.
spec fn Reader.is_branch_of(self, pieces: [u8], found: [Int], branch: Branch) -> Bool {
  branch.count <= found.size
    and branch.symbol < @symbols.size
    and @reaches(pieces, found[..branch.count] + [branch.symbol], branch.end)
}

// Whether backing up to a branch keeps the symbols that the ones below it go on from.
spec fn is_stacked(waiting: [Branch]) -> Bool {
  every i in 0..waiting.size {
    every j in 0..i { waiting[j].count <= waiting[i].count }
  }
}

// Nothing is missed.

// Whether the bytes from `start` on are exactly `left` pieces.
spec fn Reader.can_finish(self, pieces: [u8], start: Int, left: Int) -> Bool {
  decreases max(left, 0)

  if left <= 0 { return start == pieces.size }
  any piece, _ in @position_of {
    appears_at(pieces, piece, start) and @can_finish(pieces, start + piece.size, left - 1)
  }
}

proof fn reading_can_finish(reader: Reader, reading: [Text], done: Int) {
  require 0 <= done <= reading.size, every symbol in reading { reader.symbols.has(symbol) }
  decreases reading.size - done

  spec pieces = pieces_of(reading, reader.separator)
  spec start = pieces_of(reading[..done], reader.separator)

  claim start.is_prefix_of(pieces) and reader.can_finish(pieces, start.size, reading.size - done)

  if done < reading.size {
    reading_can_finish(reader, reading, done + 1)
    piece = reading[done].bytes + reader.separator.bytes
    prove appears_at(pieces, piece, start.size)
  }
}
