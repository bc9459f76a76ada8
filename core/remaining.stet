// The numbers below a total that haven't been taken.
//
// There may be too many to list, so only the taken ones are kept. A remaining number's rank is how
// many smaller ones remain, which doesn't depend on when or in what order the others were taken.

import big { Nat }

// The taken numbers are in sorted `runs`, each over twice as long as the next. So there are few
// runs to search, and taking a number seldom moves many others, as it would in one sorted list.
pub type Remaining { total: Nat, runs: List<List<Nat>> }

pub fn Remaining.new(take total: Nat) -> Remaining { Remaining { total, runs: [] } }

// Returns how many numbers remain.
pub fn Remaining.size(self) -> Nat {
  @total.checked_sub(Nat.from_u64(u64(@taken_count()))) else panic("no number is taken twice")
}

pub fn Remaining.is_taken(self, number: Nat) -> Bool {
  @runs.any(run => run[..count_up_to(run, number)].last() == number)
}

// Returns the remaining number that has this rank, which has to be below the size.
pub fn Remaining.at(self, rank: Nat) -> Nat {
  // The number is its rank plus the count of taken ones below it, so search for that count.
  var low = 0, high = @taken_count()
  while low < high {
    middle = low + (high - low) / 2
    number = rank.add(Nat.from_u64(u64(middle)))
    if @runs.sum(run => count_up_to(run, number)) > middle {
      low = middle + 1
    } else {
      high = middle
    }
  }

  rank.add(Nat.from_u64(u64(low)))
}

// Takes out some numbers, which all remain and all differ.
pub fn Remaining.remove(edit self, take numbers: List<Nat>) {
  if numbers.is_empty() { return }

  var run = numbers
  while @runs.last() is some(last) and last.size <= 2 * run.size {
    run.append(@runs.remove(@runs.size - 1))
  }

  run.sort_with((a, b) => a.compare(b) < 0)
  @runs.push(run)
}

fn Remaining.taken_count(self) -> Int { @runs.sum(run => run.size) }

// Returns how many numbers of a sorted run are at most `limit`.
fn count_up_to(run: [Nat], limit: Nat) -> Int {
  run.partition_point(number => number.compare(limit) <= 0)
}
