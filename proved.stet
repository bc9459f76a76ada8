// Laws about the caller's source of random bytes. No code imports this file.
//
// A function can't name the calls of a closure that it's given. So these pass one that calls a
// port, and then their claims see every use of the source, wherever in the package it's made.

part core/proofs/constants

import big { Nat }
import ./core/sampling { attempt_size, candidate }
import ./randomstrings { Campaign, Class, Generator, Rules, characters }

pub data Outage { reason: Int }

// Any source at all, since nothing is assumed of its answers, and any call may fail.
pub port Source {
  bytes(size: Size) -> List<u8> fails Outage
}

// Every draw and every pick of a batch gets its number from `below`. This covers it for any bound,
// where the next law has just a generator's total.
pub fn number_from_source(bound: Nat) -> Nat {
  claim before Source.bytes(size) { is_next_attempt(bound.value(), size) }
  claim if succeeds and bound.value() > 1 { last_answer_is(bound.value(), result.value()) }
  claim if fails :wrong_size { last_size_was_wrong() }
  claim if fails :stuck { is_stuck(bound.value()) }

  sampling.below(bound, size => Source.bytes(size))
}

// This adds that a draw uses the source for one number below the whole total, and for nothing else,
// and that it returns that number's string or passes on the failure.
pub fn string_from_source(generator: Generator) -> Text {
  claim before Source.bytes(size) { is_next_attempt(generator.count(), size) }
  claim if succeeds and generator.count() > 1 {
    last Source.bytes(_) returned bytes
      and bytes.size == attempt_size(generator.count())
      and result.bytes == generator.text_at(candidate(generator.count(), bytes))
  }

  claim if fails :wrong_size { last_size_was_wrong() }
  claim if fails :stuck { is_stuck(generator.count()) }

  // If the source fails, it isn't asked again, and its own failure reaches the caller.
  claim before Source.bytes(_) { Source.bytes never failed }
  claim every Source.bytes(_) failed outage { fails Outage { reason } and reason == outage.reason }

  // It only fails if getting its number does.
  claim if fails { sampling.below failed _ }

  generator.draw(size => Source.bytes(size))
}

pub fn batch_from_source(generator: Generator, count: Size) -> List<Text> {
  spec total = generator.count()

  // A batch that's too large is refused before the source is asked for anything.
  claim if count > total { fails and Source.bytes never called }

  claim before Source.bytes(size) { is_next_attempt_at_pick(total, size) }
  claim before sampling.Deck.swap_remove(_, pick) { is_picked_by_source(total, pick.value()) }
  claim before sampling.Deck.swap_remove(_, _) { has_own_answer(total) }

  // If the source fails, it isn't asked again, and its own failure reaches the caller.
  claim before Source.bytes(_) { Source.bytes never failed }
  claim every Source.bytes(_) failed outage { fails Outage { reason } and reason == outage.reason }

  // The source is only blamed for a wrong size, or for 128 answers in a row that are out of range.
  claim if fails :wrong_size { last_size_was_wrong() }
  claim if fails :stuck {
    has_only_missed(left_to_pick(total))
      and Source.bytes.calls.size >= 128
      and after sampling.Deck.swap_remove(_, _) returned _ { Source.bytes.calls.size >= 128 }
  }

  // Otherwise it only fails if a pick does.
  claim if fails and count <= total { sampling.below failed _ }

  generator.draw_batch(count, size => Source.bytes(size))
}

// A campaign's batch uses the source as a generator's does, to pick among the strings that remain.
pub fn top_up_from_source(edit campaign: Campaign, count: Size) -> List<Text> {
  spec total = (old campaign).count()

  claim if count > total { fails and Source.bytes never called }
  claim before Source.bytes(size) { is_next_attempt_at_pick(total, size) }
  claim before sampling.Deck.swap_remove(_, pick) { is_picked_by_source(total, pick.value()) }
  claim before sampling.Deck.swap_remove(_, _) { has_own_answer(total) }

  // The source's failure reaches the caller too. The prover needs each outcome stated on its own.
  claim before Source.bytes(_) { Source.bytes never failed }
  claim if succeeds { Source.bytes never failed }
  claim if fails {
    every Source.bytes(_) failed outage { fails Outage { reason } and reason == outage.reason }
  }

  claim if fails and count <= total { sampling.below failed _ }

  campaign.draw_batch(count, size => Source.bytes(size))
}

// A campaign's single draw is a batch of one, so this only adds how it's refused or fails.
pub fn one_more_from_source(edit campaign: Campaign) -> Text {
  claim if (old campaign).count() == 0 { fails and Source.bytes never called }
  claim before Source.bytes(_) { Source.bytes never failed }
  claim every Source.bytes(_) failed outage { fails Outage { reason } and reason == outage.reason }

  campaign.draw(size => Source.bytes(size))
}

// How one number below `bound` uses the source.

// Whether an attempt asks for enough bytes, and all earlier ones were out of range.
spec fn is_next_attempt(bound: Int, size: Int) -> Bool {
  size == attempt_size(bound) and all_missed(bound)
}

// Whether there have been 128 attempts, which were all out of range.
spec fn is_stuck(bound: Int) -> Bool { Source.bytes.calls.size == 128 and all_missed(bound) }

spec fn all_missed(bound: Int) -> Bool {
  every Source.bytes(_) returned bytes { candidate(bound, bytes) >= bound }
}

// Whether the source's last answer stands for this number.
spec fn last_answer_is(bound: Int, number: Int) -> Bool {
  last Source.bytes(_) returned bytes
    and bytes.size == attempt_size(bound)
    and number == candidate(bound, bytes)
}

spec fn last_size_was_wrong() -> Bool {
  last Source.bytes(size) returned bytes and bytes.size != size
}

// How a batch uses the source, if it began with `total` numbers to pick from. The very last of
// those takes no bytes.

spec fn left_to_pick(total: Int) -> Int { total - sampling.Deck.swap_remove.calls.size }

// Whether an attempt asks for enough bytes, and no answer that's in range has been passed over.
spec fn is_next_attempt_at_pick(total: Int, size: Int) -> Bool {
  size == attempt_size(left_to_pick(total)) and has_only_missed(left_to_pick(total))
}

// Whether every answer since the last pick is out of range.
spec fn has_only_missed(left: Int) -> Bool {
  after Source.bytes(_) returned bytes {
    sampling.Deck.swap_remove called or candidate(left, bytes) >= left
  }
}

// Whether a pick is the number that the source's last answer stands for, among all that are left.
spec fn is_picked_by_source(total: Int, pick: Int) -> Bool {
  left_to_pick(total) == 1 or last_answer_is(left_to_pick(total), pick)
}

// Whether the source has been asked since every earlier pick, so that no answer is used for two.
spec fn has_own_answer(total: Int) -> Bool {
  left_to_pick(total) == 1
    or after sampling.Deck.swap_remove(_, _) returned _ { Source.bytes called }
}
