// Why fair bytes give fair numbers. Fair bytes make every answer of the source equally likely, so
// it's enough to count the answers that lead to each result.

part of sampling

// How many of the possible answers to one attempt stand for `number`.
spec fn answers_for(bound: Int, number: Int) -> Int {
  size = max(attempt_size(bound), 0)
  range_list(0, pow256(size))
    .count(n => candidate(bound, big_endian_bytes(max(n, 0), size)) == number)
}

pub proof fn no_number_is_likelier_or_left_out(bound: Int, a: Int, b: Int) {
  require 0 <= a < bound, 0 <= b < bound

  claim answers_for(bound, a) == answers_for(bound, b)
  claim answers_for(bound, a) > 0

  count_answers(bound, a)
  count_answers(bound, b)
}

// More than half of the answers are in range, which is what `max_attempts` relies on.
pub proof fn most_attempts_succeed(bound: Int, number: Int) {
  require 0 <= number < bound

  claim 2 * bound * answers_for(bound, number) > pow256(attempt_size(bound))

  count_answers(bound, number)
  if bound > 1 { big.bit_size_lower_bound(bound - 1) }
}

proof fn count_answers(bound: Int, number: Int) {
  require 0 <= number < bound

  claim answers_for(bound, number) * big.power(2, big.bit_size(bound - 1))
    == pow256(attempt_size(bound))

  bits = big.bit_size(bound - 1)
  size = attempt_size(bound)
  big.bit_size_upper_bound(bound - 1)
  big.pow256_is_power_of_two(size)
  big.exponents_add(2, 8 * size - bits, bits)
  count_remainders(big.power(2, bits), big.power(2, 8 * size - bits), number)
  prove answers_for(bound, number)
    == range_list(0, pow256(size)).count(n => n % big.power(2, bits) == number)
}

proof fn count_remainders(modulus: Int, rounds: Int, remainder: Int) {
  require 0 <= remainder < modulus, rounds >= 0

  claim range_list(0, rounds * modulus).count(n => n % modulus == remainder) == rounds

  if rounds > 0 {
    count_remainders(modulus, rounds - 1, remainder)
    count_in_round(modulus, rounds - 1, remainder, modulus)
  }
}

proof fn count_in_round(modulus: Int, round: Int, remainder: Int, done: Int) {
  require 0 <= remainder < modulus, round >= 0, 0 <= done <= modulus

  claim range_list(0, round * modulus + done).count(n => n % modulus == remainder)
    == range_list(0, round * modulus).count(n => n % modulus == remainder) + Int(done > remainder)

  if done > 0 {
    count_in_round(modulus, round, remainder, done - 1)
    prove (round * modulus + done - 1) % modulus == done - 1
  }
}
