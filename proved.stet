// Laws about the caller's source of random bytes, and about constants. No code imports this file.
//
// A function can't name the calls of a closure that it's given. So these pass one that calls a
// port, and then their claims see every use of the source, wherever in the package it's made.

import big { Nat }
import ./core/sampling { attempt_size, candidate }
import ./randomstrings { Campaign, Class, Generator, Rules, characters }

pub data Outage { reason: Int }

// Any source at all, since nothing is assumed of its answers, and any call may fail.
pub port Source {
  bytes(size: Size) -> List<u8> fails Outage
}

pub fn batch_from_source(generator: Generator, count: Size) -> List<Text> {
  // A batch that's too large is refused before the source is asked for anything.
  claim if count > generator.count() { fails and Source.bytes never called }

  // Each attempt asks for enough bytes, and no answer that's in range is passed over.
  claim before Source.bytes(size) {
    size == attempt_size(left_in(generator)) and has_only_missed(left_in(generator))
  }

  // Each pick is the number that the source's last answer stands for, among all that are left.
  claim before sampling.Deck.swap_remove(_, pick) {
    left = left_in(generator)
    left == 1
      or last Source.bytes(_) returned bytes
        and bytes.size == attempt_size(left)
        and pick.value() == candidate(left, bytes)
  }

  // No answer is used for two picks.
  claim before sampling.Deck.swap_remove(_, _) {
    left_in(generator) == 1
      or after sampling.Deck.swap_remove(_, _) returned _ { Source.bytes called }
  }

  // If the source fails, it isn't asked again, and its own failure reaches the caller.
  claim before Source.bytes(_) { Source.bytes never failed }
  claim every Source.bytes(_) failed outage { fails Outage { reason } and reason == outage.reason }

  // The source is only blamed for a wrong size, or for 128 answers in a row that are out of range.
  claim if fails :wrong_size {
    last Source.bytes(size) returned bytes and bytes.size != size
  }

  claim if fails :stuck {
    has_only_missed(left_in(generator))
      and Source.bytes.calls.size >= 128
      and after sampling.Deck.swap_remove(_, _) returned _ { Source.bytes.calls.size >= 128 }
  }

  // Otherwise it only fails if a pick does.
  claim if fails and count <= generator.count() { sampling.below failed _ }

  generator.draw_batch(count, size => Source.bytes(size))
}

// How many numbers a batch has yet to pick from.
spec fn left_in(generator: Generator) -> Int {
  generator.count() - sampling.Deck.swap_remove.calls.size
}

// Whether every answer since a batch's last pick is out of range.
spec fn has_only_missed(left: Int) -> Bool {
  after Source.bytes(_) returned bytes {
    sampling.Deck.swap_remove called or candidate(left, bytes) >= left
  }
}

pub fn number_from_source(bound: Nat) -> Nat {
  // Each attempt asks for enough bytes, and is only made if all earlier ones were out of range.
  claim before Source.bytes(size) {
    size == attempt_size(bound.value())
      and every Source.bytes(_) returned bytes { candidate(bound.value(), bytes) >= bound.value() }
  }

  // The number is that of the last attempt.
  claim if succeeds and bound.value() > 1 {
    last Source.bytes(_) returned bytes
      and bytes.size == attempt_size(bound.value())
      and result.value() == candidate(bound.value(), bytes)
  }

  // The source is only blamed for a wrong size, or for 128 attempts that were all out of range.
  claim if fails :wrong_size {
    last Source.bytes(_) returned bytes and bytes.size != attempt_size(bound.value())
  }

  claim if fails :stuck {
    Source.bytes.calls.size == 128
      and every Source.bytes(_) returned bytes { candidate(bound.value(), bytes) >= bound.value() }
  }

  sampling.below(bound, size => Source.bytes(size))
}

pub fn string_from_source(generator: Generator) -> Text {
  // A draw makes attempts as above, at a number below the whole total, and returns its string.
  claim before Source.bytes(size) {
    size == attempt_size(generator.count())
      and every Source.bytes(_) returned bytes {
        candidate(generator.count(), bytes) >= generator.count()
      }
  }

  claim if succeeds and generator.count() > 1 {
    last Source.bytes(_) returned bytes
      and bytes.size == attempt_size(generator.count())
      and result.bytes == generator.text_at(candidate(generator.count(), bytes))
  }

  // If the source fails, it isn't asked again, and its own failure reaches the caller.
  claim before Source.bytes(_) { Source.bytes never failed }
  claim every Source.bytes(_) failed outage { fails Outage { reason } and reason == outage.reason }

  // The source is only blamed for a wrong size, or for 128 attempts that were all out of range.
  claim if fails :wrong_size {
    last Source.bytes(size) returned bytes and bytes.size != size
  }

  claim if fails :stuck {
    Source.bytes.calls.size == 128
      and every Source.bytes(_) returned bytes {
        candidate(generator.count(), bytes) >= generator.count()
      }
  }

  claim if fails { sampling.below failed _ }

  generator.draw(size => Source.bytes(size))
}

// A campaign's batch uses the source as a generator's does, to pick among the strings that remain.
pub fn top_up_from_source(edit campaign: Campaign, count: Size) -> List<Text> {
  spec remaining = (old campaign).count()

  claim if count > remaining { fails and Source.bytes never called }
  claim before Source.bytes(size) {
    size == attempt_size(left_of(remaining)) and has_only_missed(left_of(remaining))
  }

  claim before sampling.Deck.swap_remove(_, pick) {
    left = left_of(remaining)
    left == 1
      or last Source.bytes(_) returned bytes
        and bytes.size == attempt_size(left)
        and pick.value() == candidate(left, bytes)
  }

  claim before sampling.Deck.swap_remove(_, _) {
    left_of(remaining) == 1
      or after sampling.Deck.swap_remove(_, _) returned _ { Source.bytes called }
  }

  campaign.draw_batch(count, size => Source.bytes(size))
}

// If the source fails, it isn't asked again, and its own failure reaches the caller.
pub fn top_up_from_failing_source(edit campaign: Campaign, count: Size) -> List<Text> {
  claim before Source.bytes(_) { Source.bytes never failed }
  claim if succeeds { Source.bytes never failed }
  claim if fails {
    every Source.bytes(_) failed outage { fails Outage { reason } and reason == outage.reason }
  }

  claim if fails and count <= (old campaign).count() { sampling.below failed _ }

  campaign.draw_batch(count, size => Source.bytes(size))
}

// How many of the `remaining` strings a campaign's batch has yet to pick from.
spec fn left_of(remaining: Int) -> Int { remaining - sampling.Deck.swap_remove.calls.size }

pub fn one_more_from_source(edit campaign: Campaign) -> Text {
  claim if (old campaign).count() == 0 { fails and Source.bytes never called }
  claim before Source.bytes(_) { Source.bytes never failed }
  claim every Source.bytes(_) failed outage { fails Outage { reason } and reason == outage.reason }

  campaign.draw(size => Source.bytes(size))
}

// A constant has to meet its type's claims, so a program that has one proves the code that works it
// out, apart from the code that it runs. Between them, these make each call that can build or
// change one of our types. So a proof that only holds at run time fails here, and not in someone's
// release.

pub const constant_generator =
  Generator(Rules { length: 4, classes: [Class { symbols: characters("0123456789") }] })

pub const constant_campaign: Campaign = campaign_after_draws(constant_generator)

fn campaign_after_draws(generator: Generator) -> Campaign {
  var campaign = Campaign(generator, generator.draw_batch(2, size => List.filled(size, 0)))
  _ = campaign.draw(size => List.filled(size, 0))
  campaign
}
