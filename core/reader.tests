test "a reader backs up from a symbol that leads nowhere, whether it's longer or shorter" {
  reader = Reader.new(["car", "carp", "pet"], "")
  expect reader.split("carpet", 2) == [0, 2]
  expect reader.split("carppet", 2) == [1, 2]
  expect reader.split("carpe", 2) is none
}

test "the number of symbols decides how a text is split" {
  reader = Reader.new(["a", "b", "ab"], "")
  expect reader.split("ab", 1) == [2]
  expect reader.split("ab", 2) == [0, 1]
  expect reader.split("ab", each(0, 3)) is none
}

test "a separator goes between symbols, and may be inside them" {
  reader = Reader.new(["yo-yo", "hat", "-"], "-")
  expect reader.split("yo-yo---hat", 3) == [0, 2, 1]
  expect reader.split(each("hat-hat-", "-hat-hat", "hathat", "yo-yo", ""), 2) is none
}

test "only the empty text has no symbols" {
  reader = Reader.new(["a"], each("", "-"))
  expect reader.split("", 0) == []
  expect reader.split(each("a", "-"), 0) is none
}

test "a wrong start may only show at the end of a long text" {
  reader = Reader.new(["a", "ab", "bb"], "")
  rest = List<Size>.filled(100_000, 2)
  expect reader.split("a" + "bb".repeat(100_000), 100_001) == [0] + rest
  expect reader.split("ab" + "bb".repeat(100_000), 100_001) == [1] + rest
}
