// A campaign keeps numbers, and its claims are about strings. They agree since no string has two
// numbers.

part of randomstrings

// Each remaining string has a rank of its own, below the count. So a fair rank gives a fair string.
pub proof fn no_remaining_string_is_left_out(campaign: Campaign, number: Int, above: Int) {
  require 0 <= number < above <= campaign.generator.count()
  require not campaign.has_issued(campaign.generator.text_at(number))

  claim 0 <= campaign.rank_of(number) < campaign.count()
  claim campaign.rank_of(number) < campaign.rank_of(above)

  // A string's rank is that of its number.
  ranks_agree(campaign, number)

  // Its number remains, so it counts toward every later rank.
  number_remains_until_issued(campaign, number)
  core_remaining.ranks_rise(campaign.numbers, number, campaign.generator.count())
}

proof fn number_remains_until_issued(campaign: Campaign, number: Int) {
  require 0 <= number < campaign.generator.count()

  claim campaign.numbers.has(number) == not campaign.has_issued(campaign.generator.text_at(number))

  generator = campaign.generator
  prove every other in campaign.numbers.taken() {
    if other.value() != number {
      generator.text_at(other.value()) != generator.text_at(number)
    }
  } by {
    no_string_has_two_numbers(generator, other.value(), number)
  }
}

proof fn ranks_agree(campaign: Campaign, number: Int) {
  require 0 <= number <= campaign.generator.count()

  claim campaign.rank_of(number) == campaign.numbers.rank_of(number)

  if number > 0 {
    ranks_agree(campaign, number - 1)
    number_remains_until_issued(campaign, number - 1)
  }
}

proof fn issued_text_has_one_number(campaign: Campaign, text: Str) {
  spec generator = campaign.generator

  claim every number: Nat {
    if number.value() < generator.count() and generator.text_at(number.value()) == text.bytes {
      campaign.numbers.taken().has(number) == campaign.has_issued(text.bytes)
    }
  } by {
    number_remains_until_issued(campaign, number.value())
    prove every other in campaign.numbers.taken() {
      (other == number) == (other.value() == number.value())
    } by {
      other.equals_by_value(number)
    }
  }
}

proof fn ranks_give_fresh_strings(campaign: Campaign, ranks: [Nat], numbers: [Nat], batch: [Text]) {
  require ranks.all_distinct(rank => rank), numbers.size == ranks.size, batch.size == ranks.size
  require every at, number in numbers {
    campaign.numbers.has(number.value())
      and campaign.numbers.rank_of(number.value()) == ranks[at].value()
      and batch[at].bytes == campaign.generator.text_at(number.value())
      and campaign.allows(batch[at])
  }

  claim numbers.all_distinct(number => number)
  claim campaign.have_ranks(batch, ranks) and campaign.are_fresh(batch)

  prove every at, text in batch { campaign.has_rank(text.bytes, ranks[at].value()) } by {
    number_remains_until_issued(campaign, numbers[at].value())
    ranks_agree(campaign, numbers[at].value())
  }

  prove every i in 0..ranks.size {
    every j in 0..i { numbers[i] != numbers[j] and batch[i] != batch[j] }
  } by {
    ranks[i].equals_by_value(ranks[j])
    no_string_has_two_numbers(campaign.generator, numbers[i].value(), numbers[j].value())
  }
}

proof fn taking_issues(earlier: Campaign, later: Campaign, numbers: [Nat], batch: [Text]) {
  require identical(later.generator, earlier.generator), identical(later.invalid, earlier.invalid)
  require is_permutation(later.numbers.taken(), earlier.numbers.taken() + numbers)
  require batch.size == numbers.size,
    every at, number in numbers { batch[at].bytes == earlier.generator.text_at(number.value()) }

  claim later.is_after(earlier, batch)

  prove every number in numbers { later.numbers.taken().has(number) }
}
