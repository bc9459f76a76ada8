// Why fair bytes give fair numbers. Fair bytes make every answer of the source equally likely, so
// it's enough to count the answers that lead to each result.

part of sampling

// How many of the possible answers to one attempt stand for `number`.
spec fn answers_for(bound: Int, number: Int) -> Int {
  size = max(attempt_size(bound), 0)
  range_list(0, pow256(size))
    .count(n => candidate(bound, big_endian_bytes(max(n, 0), size)) == number)
}

pub proof fn no_number_is_likelier_or_left_out(bound: Int, a: Int, b: Int) {
  require 0 <= a < bound, 0 <= b < bound

  claim answers_for(bound, a) == answers_for(bound, b)
  claim answers_for(bound, a) > 0

  count_answers(bound, a)
  count_answers(bound, b)
}

// More than half of the answers are in range, which is what `max_attempts` relies on.
pub proof fn most_attempts_succeed(bound: Int, number: Int) {
  require 0 <= number < bound

  claim 2 * bound * answers_for(bound, number) > pow256(attempt_size(bound))

  count_answers(bound, number)
  if bound > 1 { big.bit_size_lower_bound(bound - 1) }
}

proof fn count_answers(bound: Int, number: Int) {
  require 0 <= number < bound

  claim answers_for(bound, number) * big.power(2, big.bit_size(bound - 1))
    == pow256(attempt_size(bound))

  bits = big.bit_size(bound - 1)
  size = attempt_size(bound)
  big.bit_size_upper_bound(bound - 1)
  big.pow256_is_power_of_two(size)
  big.exponents_add(2, 8 * size - bits, bits)
  count_remainders(big.power(2, bits), big.power(2, 8 * size - bits), number)
  prove answers_for(bound, number)
    == range_list(0, pow256(size)).count(n => n % big.power(2, bits) == number)
}

proof fn count_remainders(modulus: Int, rounds: Int, remainder: Int) {
  require 0 <= remainder < modulus, rounds >= 0

  claim range_list(0, rounds * modulus).count(n => n % modulus == remainder) == rounds

  if rounds > 0 {
    count_remainders(modulus, rounds - 1, remainder)
    count_in_round(modulus, rounds - 1, remainder, modulus)
  }
}

proof fn count_in_round(modulus: Int, round: Int, remainder: Int, done: Int) {
  require 0 <= remainder < modulus, round >= 0, 0 <= done <= modulus

  claim range_list(0, round * modulus + done).count(n => n % modulus == remainder)
    == range_list(0, round * modulus).count(n => n % modulus == remainder) + Int(done > remainder)

  if done > 0 { count_in_round(modulus, round, remainder, done - 1) }
}

// Fair picks make every list of picks equally likely. The next two lemmas show that each batch, in
// each order, comes from exactly one such list.

pub proof fn every_batch_can_be_dealt(size: Int, batch: [Int]) {
  require batch.all_distinct(number => number), every number in batch { 0 <= number < size }

  claim are_picks(size, picks_for(size, batch)) and dealt(size, picks_for(size, batch)) == batch

  if batch.last() is some(last) {
    earlier = batch[..batch.size - 1]
    every_batch_can_be_dealt(size, earlier)
    undealt_card_is_in_deck(size, picks_for(size, earlier), last)
  }
}

pub proof fn other_picks_deal_another_batch(size: Int, a: [Int], b: [Int]) {
  require are_picks(size, a), are_picks(size, b), a != b

  claim dealt(size, a) != dealt(size, b)

  if a.size == b.size {
    last = a.size - 1
    if a[..last] == b[..last] {
      card_has_one_position(size, a[..last], a[last])

      // The two last picks differ, so their cards do too.
      card_has_one_position(size, a[..last], b[last])
    } else {
      other_picks_deal_another_batch(size, a[..last], b[..last])
    }
  }
}

// Whether each pick is a position in what's left of the deck.
spec fn are_picks(size: Int, picked: [Int]) -> Bool {
  every at, pick in picked { 0 <= pick < size - at }
}

spec fn picks_for(size: Int, batch: [Int]) -> [Int] {
  claim result.size == batch.size

  last = batch.last() else return []
  earlier = picks_for(size, batch[..batch.size - 1])
  earlier + [position_of(size, earlier, last)]
}

spec fn position_of(size: Int, picked: [Int], card: Int) -> Int {
  last = picked.last() else return card
  before = position_of(size, picked[..picked.size - 1], card)
  if before == size - picked.size { last } else { before }
}

proof fn undealt_card_is_in_deck(size: Int, picked: [Int], card: Int) {
  require are_picks(size, picked), 0 <= card < size, not dealt(size, picked).has(card)

  claim 0 <= position_of(size, picked, card) < size - picked.size
  claim card_at(size, picked, position_of(size, picked, card)) == card

  if picked.size > 0 {
    undealt_card_is_in_deck(size, picked[..picked.size - 1], card)
  }
}

proof fn card_has_one_position(size: Int, picked: [Int], position: Int) {
  require are_picks(size, picked), 0 <= position < size - picked.size

  claim position_of(size, picked, card_at(size, picked, position)) == position

  if picked.last() is some(last) {
    from = if position == last { size - picked.size } else { position }
    card_has_one_position(size, picked[..picked.size - 1], from)
  }
}
