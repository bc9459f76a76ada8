import random
import /tests/helpers { nat }

test "it agrees with a plain list, until nothing remains" (seed: Int) {
  var rng = random.new(seed)
  all = List.filled_by(rng.below(50), number => nat(number))
  var remaining = Remaining.new(nat(all.size)), plain = copy all
  while not plain.is_empty() {
    taken = rng.sample(plain, rng.below(min(plain.size, 6) + 1))
    plain.retain(number => not taken.has(number))
    remaining.remove(taken)

    expect remaining.size() == nat(plain.size)
    expect List.filled_by(plain.size, rank => remaining.at(nat(rank))) == plain
    expect all.filter(number => not remaining.is_taken(number)) == plain
  }
}

test "the runs stay few, whether the batches grow, shrink or stay the same" {
  (first, step) = each((1, 1), (100, -1), (1, 0), (0, 0))
  var remaining = Remaining.new(nat(10_000)), taken = 0
  for round in 0..100 {
    size = first + round * step
    remaining.remove(List.filled_by(size, at => nat(taken + at)))
    taken += size
    expect remaining.runs.size <= nat(taken).bit_length()
  }
}

test "ranks carry past a machine word" {
  word = nat(1).shl(64)
  last_small = Nat.from_u64(u64.max_value())
  var remaining = Remaining.new(word.add(nat(2)))
  remaining.remove([word, nat(0)])
  expect remaining.size() == word
  expect remaining.at(last_small) == word.add(nat(1))
}
