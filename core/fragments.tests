import random

fn is_spoiled(fragments: [Text], text: Str) -> Bool {
  Matcher.new(fragments).after(clear, text) == spoiled
}

test is_spoiled {
  [], "abc"              => false
  ["aab"], "aaab"        => true
  ["abcd", "bc"], "abc"  => true
  ["abc", "ab"], "xaby"  => true
  ["abd", "bce"], "abcd" => false
}

fn some_text(edit rng: random.Rng, most: Size) -> Text {
  letters = ["a", "b", "é"]
  List.filled_by(rng.between(1, most), _ => letters[rng.below(3)]).join("")
}

test "a text that comes in pieces is spoiled exactly when it has a fragment" (seed: Int) {
  var rng = random.new(seed)
  fragments = List.filled_by(rng.below(8), _ => some_text(edit rng, 3) + some_text(edit rng, 3))
  matcher = Matcher.new(fragments)

  var text = "", context = clear
  for _ in 0..12 {
    piece = some_text(edit rng, 2)
    text.add(piece)
    context = matcher.after(context, piece)
    expect (context == spoiled) == fragments.any(fragment => text.contains(fragment))
  }
}
