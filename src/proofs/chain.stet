// Terms and lemmas that only the proofs in chain.stet use.
part of chain

// How often an entry is read on the way to `goal`, after the first `done` steps.
spec fn reads_ahead(steps: [Step], goal: Int, done: Int, entry: Int) -> Int {
  decreases goal - done
  claim result >= 0

  if not (0 <= done < goal <= steps.size) {
    return if entry == goal { 1 } else { 0 }
  }

  is_read_now = reads_ahead(steps, goal, done + 1, done + 1) > 0 and reads_entry(steps[done], entry)
  reads_ahead(steps, goal, done + 1, entry) + if is_read_now { 1 } else { 0 }
}

spec fn is_needed(steps: [Step], goal: Int, done: Int, entry: Int) -> Bool {
  reads_ahead(steps, goal, done, entry) > 0
}

// The reads that are left never rise, and don't fall until the entry has been computed.
proof fn reads_only_fall(steps: [Step], goal: Int, done: Int, entry: Int) {
  require 0 <= done <= goal <= steps.size
  decreases done
  claim reads_ahead(steps, goal, done, entry) <= reads_ahead(steps, goal, 0, entry)
  claim if is_in_order(steps) and done <= entry {
    reads_ahead(steps, goal, done, entry) == reads_ahead(steps, goal, 0, entry)
  }

  if done > 0 { reads_only_fall(steps, goal, done - 1, entry) }
}

proof fn step_makes_entry(steps: [Step], index: Int) {
  require 0 <= index < steps.size
  decreases steps.size
  claim if is_in_order(steps) {
    exponents_of(steps)[index + 1] == exponent_after(steps[index], exponents_of(steps))
  }

  if index < steps.size - 1 { step_makes_entry(steps[..steps.size - 1], index) }
}

// The steps compute each of these exponents, at its position.
spec fn has_entries_at(steps: [Step], positions: [Entry], exponents: [Int]) -> Bool {
  positions.size == exponents.size and every entry, at in positions {
    at <= steps.size and exponents_of(steps)[at] == exponents[entry]
  }
}

// Adding squarings to the last step doubles the result that often, and leaves the other entries.
proof fn squarings_join(steps: [Step], joined: [Step], added: Int) {
  require added >= 0, steps.size > 0, joined.size == steps.size
  require steps[..steps.size - 1] == joined[..steps.size - 1]
  require steps[steps.size - 1] is :square(source, times)
    and joined[steps.size - 1] is :square(same, more)
    and same == source
    and more == times + added
  claim every entry in 0..steps.size { exponents_of(joined)[entry] == exponents_of(steps)[entry] }
  claim result_of(joined) == result_of(steps) * big.power(2, added)

  if steps[steps.size - 1] is :square(_, done) { big.exponents_add(2, done, added) }
}

// The number that n's bits make, from this one up.
spec fn bits_from(n: Int, bit: Int) -> Int { n / big.power(2, bit) }

proof fn one_more_bit(n: Int, bit: Int) {
  require n >= 0, bit >= 0
  claim bits_from(n, bit) == 2 * bits_from(n, bit + 1) + bits_from(n, bit) % 2
  claim ones_in(bits_from(n, bit)) == ones_in(bits_from(n, bit + 1)) + bits_from(n, bit) % 2
}
