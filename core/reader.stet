// Splits a text into a given number of symbols.
//
// A symbol may start another, or contain the separator, so the reader tries each one that fits and
// backs up from dead ends. A generator's symbols are unambiguous, so no two tries reach the same
// place with as many symbols, and the work can't grow exponentially.

part proofs/reader

import ./alphabet { symbols_at }

// A piece is a symbol and the separator after it. `position_of` finds each one's place in
// `symbols`.
pub type Reader {
  pub readonly symbols: ProofOnly<List<Text>>,
  pub readonly separator: Text,
  position_of: Map<List<u8>, Size>,
  piece_sizes: Set<Size>,
}
  claim is_index_of(@position_of, @piece_sizes, @symbols, @separator)

// A way to go on: after the first `count` symbols, the piece of `symbol` fits, up to byte `end`.
data Branch { count: Size, symbol: Size, end: Size }

pub fn Reader.new(symbols: [Text], separator: Str) -> Reader {
  claim result.symbols == symbols and result.separator == separator

  var position_of = Map<List<u8>, Size>(), piece_sizes = Set<Size>()
  for at, symbol in symbols {
    invariant is_index_of(position_of, piece_sizes, symbols[..at], separator)

    piece = concat([symbol, separator])
    piece_sizes.add(piece.size)
    position_of[piece] = at
  }

  Reader { symbols: proof_only(symbols), separator, position_of, piece_sizes }
}

// Returns the positions of `length` symbols that spell `text`, or none if no such symbols do.
pub fn Reader.split(self, text: Str, length: Size) -> List<Size>? {
  claim if result is some(positions) {
    (every position in positions { position < @symbols.size })
      and @is_reading(symbols_at(@symbols, positions), text, length)
  } else {
    every reading: List<Text> { not @is_reading(reading, text, length) }
  }

  if length == 0 {
    return if text.is_empty() { [] } else { none }
  }

  // With a separator after the last symbol too, the text is just pieces end to end.
  pieces = concat([text, @separator])
  prove every reading: List<Text> {
    if @is_reading(reading, text, length) { @can_finish(pieces, 0, length) }
  } by {
    pieces_end_with_separator(reading, @separator)
    reading_can_finish(self, reading, 0)
  }

  var found = List<Size>(), end = 0, waiting = List<Branch>()
  while found.size < length or end < pieces.size {
    invariant found.size <= length and @reaches(pieces, found, end)
    invariant every position in found { position < @symbols.size }
    invariant every branch in waiting {
      branch.count < length and @is_branch_of(pieces, found, branch)
    }

    invariant is_stacked(waiting)

    // No reading has been given up.
    invariant if @can_finish(pieces, 0, length) {
      @can_finish(pieces, end, length - found.size)
        or any branch in waiting { @can_finish(pieces, branch.end, length - branch.count - 1) }
    }

    if found.size < length { @add_branches(edit waiting, pieces, found.size, end) }

    branch = try waiting.pop()
    found.truncate(branch.count)
    found.push(branch.symbol)
    end = branch.end
  }

  proof pieces_end_with_separator(symbols_at(@symbols, found), @separator)
  found
}

// Adds a branch for each piece that fits at byte `start`, where `count` symbols have ended.
fn Reader.add_branches(self, edit waiting: List<Branch>, pieces: [u8], count: Size, start: Size) {
  claim (old waiting).is_prefix_of(waiting)
  claim every at in (old waiting).size..waiting.size {
    waiting[at].count == count and @fits(pieces, start, waiting[at])
  }

  claim every piece, _ in @position_of {
    if appears_at(pieces, piece, start) {
      any branch in waiting { branch.count == count and branch.end == start + piece.size }
    }
  }

  for size in @piece_sizes {
    invariant every piece, _ in @position_of {
      if appears_at(pieces, piece, start) and not _rest.has(piece.size) {
        any branch in waiting { branch.count == count and branch.end == start + piece.size }
      }
    }

    piece = pieces.slice(start, start + size) else continue
    symbol = @position_of.get(piece) else continue
    waiting.push(Branch { count, symbol, end: start + size })
  }
}

// Whether `reading` is `length` of the reader's symbols, and spells `text`.
pub spec fn Reader.is_reading(self, reading: [Text], text: Str, length: Int) -> Bool {
  reading.size == length
    and (every symbol in reading { @symbols.has(symbol) })
    and reading.join(@separator) == text.bytes
}
