// Splits a text into a given number of symbols.
//
// A symbol may start another, or contain the separator, so the reader tries each one that fits and
// backs up from dead ends. A generator's symbols are unambiguous, so no two tries reach the same
// place with as many symbols, and the work can't grow exponentially.

// A piece is a symbol and the separator after it. `position_of` finds each one's place in
// `symbols`.
pub type Reader { separator: Text, position_of: Map<List<u8>, Size>, piece_sizes: Set<Size> }

// A way to go on: after the first `count` symbols, the piece of `symbol` fits, up to byte `end`.
data Branch { count: Size, symbol: Size, end: Size }

pub fn Reader.new(symbols: [Text], separator: Str) -> Reader {
  var position_of = Map<List<u8>, Size>(), piece_sizes = Set<Size>()
  for at, symbol in symbols {
    piece = concat([symbol, separator])
    piece_sizes.add(piece.size)
    position_of[piece] = at
  }

  Reader { separator, position_of, piece_sizes }
}

// Returns the positions of `length` symbols that spell `text`, or none if no such symbols do.
pub fn Reader.split(self, text: Str, length: Size) -> List<Size>? {
  if length == 0 {
    return if text.is_empty() { [] } else { none }
  }

  // With a separator after the last symbol too, the text is just pieces end to end.
  pieces = concat([text, @separator])
  var found = List<Size>(), end = 0, waiting = List<Branch>()
  while found.size < length or end < pieces.size {
    if found.size < length { @add_branches(edit waiting, pieces, found.size, end) }

    branch = try waiting.pop()
    found.truncate(branch.count)
    found.push(branch.symbol)
    end = branch.end
  }

  found
}

// Adds a branch for each piece that fits at byte `start`, where `count` symbols have ended.
fn Reader.add_branches(self, edit waiting: List<Branch>, pieces: [u8], count: Size, start: Size) {
  for size in @piece_sizes {
    piece = pieces.slice(start, start + size) else continue
    symbol = @position_of.get(piece) else continue
    waiting.push(Branch { count, symbol, end: start + size })
  }
}
