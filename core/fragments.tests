import random
import /tests/helpers { some_text }

fn is_spoiled(fragments: [Text], text: Str) -> Bool {
  Matcher.new(fragments).after(clear, text) == spoiled
}

test is_spoiled {
  [], "abc"              => false
  ["aab"], "aaab"        => true
  ["abcd", "bc"], "abc"  => true
  ["abc", "ab"], "xaby"  => true
  ["abd", "bce"], "abcd" => false
}

test "a text that comes in pieces is spoiled exactly when it has a fragment" (seed: Int) {
  var rng = random.new(seed)
  letters: List<Text> = ["a", "b", "é"]
  fragments = List.filled_by(rng.below(8), _ => some_text(edit rng, letters, 2, 6))
  matcher = Matcher.new(fragments)

  var text = "", context = clear
  for _ in 0..12 {
    piece = some_text(edit rng, letters, 1, 2)
    text.add(piece)
    context = matcher.after(context, piece)
    expect (context == spoiled) == fragments.any(fragment => text.contains(fragment))
  }
}
