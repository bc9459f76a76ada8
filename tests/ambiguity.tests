import random
import randomstrings { Class, Generator, Rules, characters }
import ./helpers { nat, refusal, some_text }
import ./model

fn phrases(words: [Text], separator: Str, length: Size) -> Rules {
  Rules { length, classes: [Class { symbols: words }], separator }
}

test "words that run together in two ways are refused, with an example" {
  words: List<Text> = ["car", "carpet", "pets", "s"]
  expect Generator(phrases(words, "", 2)) fails :ambiguous("carpets")
  expect "{Generator(phrases(words, "-", 2)).total()}" == "16"
}

test "a word may contain the separator, unless that makes a second reading" {
  expect "{Generator(phrases(["t-shirt", "yo-yo", "shirt"], "-", 3)).total()}" == "27"
  expect Generator(phrases(["yo-yo", "yo"], "-", 2)) fails :ambiguous("yo-yo-yo")
}

test "a second reading only matters if it has as many symbols" {
  words: List<Text> = ["sun", "flower", "sunflower"]
  expect "{Generator(phrases(words, "", 2)).total()}" == "9"
  expect Generator(phrases(words, "", 3)) fails :ambiguous(_)
}

test "the answer is the same on both sides of the length at which the search changes" {
  length = each(100, 101)
  expect Generator(phrases(["x", "xa", "abcd", "bc", "da"], "", length)).total()
    == nat(5).pow(length)
  expect Generator(phrases(["sun", "flower", "sunflower"], "", length)) fails :ambiguous(
    "sunflowersunflower"
  )
}

test "a second reading is refused even if a fragment rules that text out" {
  rules = Rules { ..phrases(["car", "carpet", "pets", "s"], "", 2), forbidden: ["rpets"] }
  expect Generator(rules) fails :ambiguous("carpets")
}

test "a second reading is refused even if a limit on runs rules that text out" {
  numbers = Class { symbols: List.filled_by(99, n => "{n + 1}"), max_run: 1 }
  rules = Rules { length: 3, classes: [Class { symbols: ["cat", "dog"] }, numbers] }
  expect Generator(rules) fails :ambiguous("111")
}

test "symbols are refused exactly when two sequences spell one text" (seed: Int) {
  var rng = random.new(seed)
  pieces: List<Text> = ["a", "é"]
  for separator in ["", "a", "aé"] {
    words = List.filled_by(rng.between(2, 4), _ => some_text(edit rng, pieces, 1, 4))
    rules = phrases(words, separator, rng.between(0, 5))
    if model.is_ambiguous(rules) {
      expect Generator(rules) fails :ambiguous(_)
    } else {
      expect Generator(rules) succeeds
    }
  }
}

test "the refusal's message shows the example, and says what to do" {
  expect "{refusal(phrases(["yo-yo", "yo"], "-", 2))}"
    == `the symbols spell "yo-yo-yo" in two ways, so give the separator a character that's in no symbol`
}

test "a separator that no word contains can still run into the words" {
  expect "{refusal(phrases(["pre", "pre-", "fix", "-fix"], "--", 2))}"
    == `the symbols spell "pre---fix" in two ways, so give the separator a character that's in no symbol`
}

// Whether the rules already do what a refusal's message advises.
fn follows_advice(message: Str, words: [Text], separator: Str) -> Bool {
  match message.cut_text(", so ").1 else "" {
    "give the separator a character that's in no symbol" =>
      characters(separator).any(character => not words.any(word => word.contains(character)))
    else => panic("this test has to be told what the new advice means")
  }
}

test "rules that follow the refusal's advice are never refused as ambiguous" (seed: Int) {
  var rng = random.new(seed)
  pieces: List<Text> = ["a", "é", "-"]
  for _ in 0..50 {
    words = List.filled_by(rng.between(2, 8), _ => {
      some_text(edit rng, pieces[..rng.between(2, 3)], 1, 3)
    })

    separator = some_text(edit rng, pieces, 1, 3)
    _ = Generator(phrases(words, separator, rng.between(2, 4))) catch reason {
      expect not follows_advice("{reason}", words, separator)
    }
  }
}
