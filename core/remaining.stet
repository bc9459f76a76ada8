// The numbers below a total that haven't been taken.
//
// There may be too many to list, so only the taken ones are kept. A remaining number's rank is how
// many smaller ones remain, which doesn't depend on when or in what order the others were taken.

part proofs/remaining

import big { Nat }

// The taken numbers are in sorted `runs`, each over twice as long as the next. So there are few
// runs to search, and taking a number seldom moves many others, as it would in one sorted list.
pub type Remaining { pub readonly total: Nat, runs: List<List<Nat>> }
  claim every run in @runs { is_in_order(run) }
  claim @taken().all_distinct(number => number)
  claim every number in @taken() { number.value() < @total.value() }

pub fn Remaining.new(take total: Nat) -> Remaining {
  claim result.total == old total and result.taken() == []

  Remaining { total, runs: [] }
}

// Returns how many numbers remain.
pub fn Remaining.size(self) -> Nat {
  claim result.value() == @count()

  proof rank_skips_taken(self, @total.value())
  @total.checked_sub(Nat.from_u64(u64(@taken_count()))) else panic("no number is taken twice")
}

pub fn Remaining.is_taken(self, number: Nat) -> Bool {
  claim result == @taken().has(number)

  @runs.any(run => run_has(run, number))
}

// Returns the remaining number that has this rank, which has to be below the size.
pub fn Remaining.at(self, rank: Nat) -> Nat {
  claim if rank.value() < @count() {
    @has(result.value()) and @rank_of(result.value()) == rank.value()
  }

  // The number is its rank plus the count of taken ones below it, so search for that count.
  var low = 0, high = @taken_count()
  while low < high {
    // `low` doesn't skip too many, and `high` skips enough.
    invariant count_below(@taken(), rank.value() + low) >= low
    invariant count_below(@taken(), rank.value() + high + 1) <= high

    middle = low + (high - low) / 2
    number = rank.add(Nat.from_u64(u64(middle)))
    proof runs_add_up(@runs, number.value() + 1)
    if @runs.sum(run => count_up_to(run, number)) > middle {
      low = middle + 1
    } else {
      high = middle
    }
  }

  proof gap_has_rank(self, rank.value(), low)
  rank.add(Nat.from_u64(u64(low)))
}

// Takes out some numbers, which all remain and all differ.
pub fn Remaining.remove(edit self, take numbers: List<Nat>) {
  proved require numbers.all_distinct(number => number),
    every number in numbers { @has(number.value()) }

  claim @total == old @total and is_permutation(@taken(), (old self).taken() + old numbers)

  if numbers.is_empty() { return }

  var run = numbers
  while @runs.last() is some(last) and last.size <= 2 * run.size {
    invariant is_permutation(joined(@runs) + run, (old self).taken() + old numbers)
    invariant every other in @runs { is_in_order(other) }

    run.append(@runs.remove(@runs.size - 1))
  }

  run.sort_with((a, b) => a.compare(b) < 0)
  @runs.push(run)
}

fn Remaining.taken_count(self) -> Int {
  claim result == @taken().size

  @runs.sum(run => run.size)
}

fn run_has(run: [Nat], number: Nat) -> Bool {
  claim if is_in_order(run) { result == run.has(number) }

  prove every other in run { (other == number) == (other.value() == number.value()) } by {
    other.equals_by_value(number)
  }

  run[..count_up_to(run, number)].last() == number
}

// Returns how many numbers of a sorted run are at most `limit`.
fn count_up_to(run: [Nat], limit: Nat) -> Int {
  claim 0 <= result <= run.size
  claim if is_in_order(run) { result == count_below(run, limit.value() + 1) }

  run.partition_point(number => number.compare(limit) <= 0)
}

// What remains. proofs/remaining.stet shows that the remaining numbers and their ranks match one to
// one.

pub spec fn Remaining.taken(self) -> [Nat] { joined(@runs) }

pub spec fn Remaining.has(self, number: Int) -> Bool {
  0 <= number < @total.value() and every other in @taken() { other.value() != number }
}

pub spec fn Remaining.rank_of(self, number: Int) -> Int {
  range_list(0, number).count(other => @has(other))
}

pub spec fn Remaining.count(self) -> Int { @rank_of(@total.value()) }
