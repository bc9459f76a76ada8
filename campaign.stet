// Campaigns, which never issue a string twice.

part of randomstrings

// A campaign refused a request, since only `remaining` strings haven't been issued.
pub data TooFewRemaining { remaining: Nat, requested: Size }

TooFewRemaining is Shown {
  fn text(self) -> Text {
    "too few strings remain in the campaign: {@remaining} remaining, {@requested} requested"
  }
}

// A generator's strings, less those that have been issued. Each campaign knows only its own, and a
// copy of a campaign is another campaign.
pub type Campaign { generator: Generator, numbers: Remaining, invalid: Set<Text> }
  claim @numbers.total.value() == @generator.count()

// Starts a campaign from the texts that were issued before, in any order and with any repeats. One
// that isn't a valid string takes nothing away, and is kept for `invalid_entries`.
pub fn Campaign.new(take generator: Generator, issued: [Text]) -> Campaign {
  claim identical(result.generator, old generator)
  claim every text: Text {
    result.has_issued(text.bytes) == (issued.has(text) and result.allows(text))
  }

  claim every text: Text {
    result.invalid.has(text) == (issued.has(text) and not result.allows(text))
  }

  var taken = Set<Nat>(), invalid = Set<Text>()
  for at, text in issued {
    invariant every number in taken {
      number.value() < generator.count() and any listed in issued[..at] {
        generator.allows(listed) and generator.text_at(number.value()) == listed.bytes
      }
    }

    invariant every listed in issued[..at] {
      if generator.allows(listed) {
        any number in taken { generator.text_at(number.value()) == listed.bytes }
      } else {
        invalid.has(listed)
      }
    }

    invariant every listed in invalid { issued.has(listed) and not generator.allows(listed) }

    if generator.number_of(text) is some(number) { taken.add(number) } else { invalid.add(text) }
  }

  var numbers = Remaining.new(generator.total())
  numbers.remove(taken.keys())
  Campaign { generator, numbers, invalid }
}

// Returns the exact number of valid strings that haven't been issued.
pub fn Campaign.remaining(self) -> Nat {
  claim result.value() == @count()

  proof ranks_agree(self, @generator.count())
  @numbers.size()
}

// Returns whether `text` is a valid string that was listed at the start, or has been drawn since.
pub fn Campaign.is_issued(self, text: Str) -> Bool {
  claim result == (@allows(text) and @has_issued(text.bytes))

  proof issued_text_has_one_number(self, text)
  @generator.number_of(text) is some(number) and @numbers.is_taken(number)
}

// Returns the listed texts that aren't valid strings, each once, in the order first listed.
pub fn Campaign.invalid_entries(self) -> List<Text> { @invalid.keys() }

// Issues one of the remaining strings, as a batch of one does.
pub fn Campaign.draw<E>(edit self, random_bytes: fn(Size) -> List<u8> fails E) -> Text
    fails TooFewRemaining | SourceError | E {
  claim if succeeds { @allows(result) and not (old self).has_issued(result.bytes) }
  claim if succeeds { @is_after(old self, [result]) } else { identical(self, old self) }
  claim (fails TooFewRemaining) == ((old self).count() == 0)

  // It's as fair as a batch, since it is one.
  claim Campaign.draw_batch.calls.size == 1
  claim if succeeds {
    last Campaign.draw_batch(_, _, _) returned batch and batch == [result]
  }

  @draw_batch(1, random_bytes)[0]
}

// Issues `count` of the remaining strings. If the bytes are fair, every such batch is equally
// likely, in every order. `random_bytes` is as for `Generator.draw`. A failure issues nothing.
pub fn Campaign.draw_batch<E>(
  edit self,
  count: Size,
  random_bytes: fn(Size) -> List<u8> fails E,
) -> List<Text> fails TooFewRemaining | SourceError | E {
  claim if succeeds { result.size == count and (old self).are_fresh(result) }
  claim if succeeds { @is_after(old self, result) } else { identical(self, old self) }

  // Its strings are those of one shuffle of all the ranks.
  claim sampling.distinct_below.calls.size <= 1
  claim if succeeds {
    last sampling.distinct_below(bound, _, _) returned ranks
      and bound.value() == (old self).count()
      and (old self).have_ranks(result, ranks)
  }

  // proved.stet shows that a refusal doesn't call `random_bytes`.
  claim (fails TooFewRemaining) == (count > (old self).count())
  claim if fails TooFewRemaining { remaining, requested } {
    remaining.value() == @count() and requested == count
  }

  remaining = @remaining()
  if remaining.compare(Nat.from_u64(u64(count))) < 0 {
    fail TooFewRemaining { remaining, requested: count }
  }

  @issue(sampling.distinct_below(remaining, count, random_bytes))
}

// Issues the strings that have these ranks among the remaining ones.
fn Campaign.issue(edit self, ranks: [Nat]) -> List<Text> {
  proved require ranks.all_distinct(rank => rank), every rank in ranks { rank.value() < @count() }

  claim (old self).have_ranks(result, ranks) and (old self).are_fresh(result)
  claim @is_after(old self, result)

  proof ranks_agree(self, @generator.count())
  numbers = ranks.map(rank => @numbers.at(rank))

  // This isn't a `map`, since `spell` may panic (MAINTAINING.md, "Constants").
  var batch = List<Text>()
  for done, number in numbers {
    invariant batch.size == done and every at, text in batch {
      @allows(text) and text.bytes == @generator.text_at(numbers[at].value())
    }

    batch.push(@generator.spell(number))
  }

  proof ranks_give_fresh_strings(self, ranks, numbers, batch)
  spec drawn = numbers
  @numbers.remove(numbers)
  proof taking_issues(old self, self, drawn, batch)
  batch
}

// What a campaign is, for use in claims.

pub spec fn Campaign.allows(self, text: Str) -> Bool { @generator.allows(text) }

pub spec fn Campaign.has_issued(self, text: [u8]) -> Bool {
  any number in @numbers.taken() { @generator.text_at(number.value()) == text }
}

// How many valid strings haven't been issued.
pub spec fn Campaign.count(self) -> Int { @rank_of(@generator.count()) }

// How many of the strings with a lower number haven't been issued.
spec fn Campaign.rank_of(self, number: Int) -> Int {
  range_list(0, number).count(lower => not @has_issued(@generator.text_at(lower)))
}

// Whether `text` is a remaining string that has this rank. core/proofs/issuing.stet shows that each
// has a rank of its own.
pub spec fn Campaign.has_rank(self, text: [u8], rank: Int) -> Bool {
  not @has_issued(text) and any number in 0..@generator.count() {
    @generator.text_at(number) == text and @rank_of(number) == rank
  }
}

pub spec fn Campaign.have_ranks(self, batch: [Text], ranks: [Nat]) -> Bool {
  batch.size == ranks.size and every at, text in batch { @has_rank(text.bytes, ranks[at].value()) }
}

// Whether these are different valid strings, none of which has been issued.
pub spec fn Campaign.are_fresh(self, batch: [Text]) -> Bool {
  batch.all_distinct(text => text)
    and every text in batch { @allows(text) and not @has_issued(text.bytes) }
}

// Whether the only change since `earlier` is that `batch` has been issued too.
pub spec fn Campaign.is_after(self, earlier: Campaign, batch: [Text]) -> Bool {
  identical(@generator, earlier.generator)
    and identical(@invalid, earlier.invalid)
    and every text: Text {
      @has_issued(text.bytes) == (earlier.has_issued(text.bytes) or batch.has(text))
    }
}
