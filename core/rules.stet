// What the user asks of every string.

import unicode

// Some symbols, and the rules about them. A symbol is any text, such as a character or a word.
// One that's in several classes counts toward each, and is no likelier for being listed twice.
pub data Class {
  symbols: List<Text>,
  // The fewest symbols of this class in a string.
  min_count: Size = 0,
  // The most symbols of this class in a row. With 0, they never appear, even by way of another
  // class.
  max_run: Size? = none,
}

pub data Rules {
  // The number of symbols in a string.
  length: Size,
  // Every symbol of a string comes from one of these.
  classes: List<Class>,
  // What every string begins with. It isn't made of symbols, and no separator is put after it.
  prefix: Text = "",
  // What goes between two symbols, such as the "-" in a passphrase.
  separator: Text = "",
  // The most times in a row that any one symbol appears. With 1, neighbors always differ.
  max_repeat: Size? = none,
  // Fragments that appear nowhere in the finished text, even across prefix, symbols and separators.
  forbidden: List<Text> = [],
  // Whether a fragment is forbidden in every mix of upper and lower case. It affects nothing else.
  ignore_case: Bool = false,
}

// Returns `text` in the form in which it's searched for fragments. Each character is changed on its
// own, so a text can be converted in pieces.
internal fn Rules.search_form(self, text: Str) -> Text {
  claim result.bytes == @form_of(text.bytes)

  if @ignore_case { unicode.fold_simple(text) } else { text }
}

// The search form, for use in claims.
internal spec fn Rules.form_of(self, text: [u8]) -> List<u8> {
  if @ignore_case { unicode.folded(text) } else { text }
}

// Whether some class has the symbol.
internal spec fn Rules.lists(self, symbol: Text) -> Bool {
  any class in @classes { class.symbols.has(symbol) }
}
