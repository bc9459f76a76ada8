// `Remaining.at` claims that each rank below the count gives a remaining number with that rank, so
// different ranks give different numbers. The first lemma shows that no number is left out.

part of remaining

// With the total for `above`, a remaining number's rank is below the count. With another remaining
// number, the two ranks differ.
pub proof fn ranks_rise(remaining: Remaining, number: Int, above: Int) {
  require remaining.has(number), number < above
  decreases above - number

  claim 0 <= remaining.rank_of(number) < remaining.rank_of(above)

  if number + 1 < above { ranks_rise(remaining, number, above - 1) }
}

spec fn joined(runs: [List<Nat>]) -> [Nat] { runs.flat_map(run => run) }

spec fn is_in_order(run: [Nat]) -> Bool {
  every i in 0..run.size {
    every j in 0..i { run[j].value() <= run[i].value() }
  }
}

spec fn count_below(numbers: [Nat], limit: Int) -> Int {
  numbers.count(number => number.value() < limit)
}

proof fn runs_add_up(runs: [List<Nat>], limit: Int) {
  claim count_below(joined(runs), limit) == runs.sum(run => count_below(run, limit))

  if runs.size > 0 { runs_add_up(runs[..runs.size - 1], limit) }
}

proof fn each_counts_once(numbers: [Nat], value: Int) {
  require numbers.all_distinct(number => number)

  claim count_below(numbers, value + 1)
    == count_below(numbers, value) + Int(any number in numbers { number.value() == value })

  if numbers.last() is some(last) {
    earlier = numbers[..numbers.size - 1]
    each_counts_once(earlier, value)
    prove every number in earlier { number.value() != last.value() } by {
      number.equals_by_value(last)
    }
  }
}

proof fn rank_skips_taken(remaining: Remaining, number: Int) {
  require 0 <= number <= remaining.total.value()

  claim remaining.rank_of(number) == number - count_below(remaining.taken(), number)

  if number > 0 {
    rank_skips_taken(remaining, number - 1)
    each_counts_once(remaining.taken(), number - 1)
  }
}

// The search ends at a number that isn't taken, and has just `skipped` taken ones below it.
proof fn gap_has_rank(remaining: Remaining, rank: Int, skipped: Int) {
  require rank >= 0, skipped >= 0
  require count_below(remaining.taken(), rank + skipped + 1)
    <= skipped
    <= count_below(remaining.taken(), rank + skipped)

  claim if rank < remaining.count() {
    remaining.has(rank + skipped) and remaining.rank_of(rank + skipped) == rank
  }

  each_counts_once(remaining.taken(), rank + skipped)
  rank_skips_taken(remaining, remaining.total.value())
}
