// Addition chains. Squaring a power of x doubles its exponent, and multiplying two powers adds
// their exponents, so a chain that reaches n is a way to compute x^n.
part proofs/chain

import big { Nat }
import ./costs { Costs, Counts }

// A position in a chain. Entry 0 is x itself, and step i makes entry i + 1.
pub type Entry = Size

pub const input: Entry = 0

// Repeated squarings are one step, since most of a long chain is made of them.
pub type Step = square(Entry, times: Repeats) | multiply(Entry, Entry)

pub type Repeats = Size where it >= 1

// Returns the entries that the step reads. For a squaring, they're the same.
pub fn Step.operands(self) -> (Entry, Entry) {
  match self {
    :square(entry, _) => (entry, entry)
    :multiply(left, right) => (left, right)
  }
}

// A chain's result is its last entry.
pub data Chain { steps: List<Step> = [] }

// The exponent of each entry. One that's read before it's computed counts as 0.
pub spec fn exponents_of(steps: [Step]) -> [Int] {
  claim result.size == steps.size + 1 and result[0] == 1

  last = steps.last() else return [1]
  earlier = exponents_of(steps[..steps.size - 1])
  earlier + [exponent_after(last, earlier)]
}

pub spec fn exponent_after(step: Step, earlier: [Int]) -> Int {
  match step {
    :square(entry, times) => (earlier.get(entry) else 0) * big.power(2, times)
    :multiply(left, right) => (earlier.get(left) else 0) + (earlier.get(right) else 0)
  }
}

pub spec fn result_of(steps: [Step]) -> Int { exponents_of(steps)[steps.size] }

// No step reads an entry before it's computed.
pub spec fn is_in_order(steps: [Step]) -> Bool {
  every done, step in steps {
    match step {
      :square(entry, _) => entry <= done
      :multiply(left, right) => left <= done and right <= done
    }
  }
}

pub spec fn reads_entry(step: Step, entry: Int) -> Bool {
  match step {
    :square(source, _) => source == entry
    :multiply(left, right) => left == entry or right == entry
  }
}

// Every entry but the result is read by some step.
pub spec fn has_no_unused_step(steps: [Step]) -> Bool {
  every entry in 1..steps.size { is_read(steps, entry) }
}

pub spec fn is_read(steps: [Step], entry: Int) -> Bool {
  any step in steps { reads_entry(step, entry) }
}

// Each step squares the latest entry, or multiplies it by x.
pub spec fn is_straight(steps: [Step]) -> Bool {
  every done, step in steps {
    match step {
      :square(entry, _) => entry == done
      :multiply(left, right) => left == done and right == input
    }
  }
}

// Each step is a single operation.
pub spec fn is_unrolled(steps: [Step]) -> Bool {
  every step in steps {
    if step is :square(_, times) { times == 1 }
  }
}

pub spec fn ones_in(n: Int) -> Int {
  if n <= 0 { 0 } else { ones_in(n / 2) + n % 2 }
}

pub fn Chain.square(edit self, entry: Entry, times: Size) -> Entry {
  if times == 0 { return entry }
  @steps.push(:square(entry, times))
  @steps.size
}

pub fn Chain.multiply(edit self, left: Entry, right: Entry) -> Entry {
  @steps.push(if left == right { :square(left, 1) } else { :multiply(left, right) })
  @steps.size
}

// Raises an entry to a power by square-and-multiply, from the highest bit down.
pub fn Chain.raise_by_bits(edit self, base: Entry, exponent: Nat) -> Entry {
  require not exponent.is_zero(), base <= @steps.size
  claim result <= @steps.size
  claim exponents_of(@steps)[result] == exponents_of(old @steps)[base] * exponent.value()
  claim squarings_in(@steps) == squarings_in(old @steps) + big.bit_size(exponent.value()) - 1
  claim multiplications_in(@steps) == multiplications_in(old @steps) + ones_in(exponent.value()) - 1
  claim if (old @steps).is_empty() { is_straight(@steps) and result == @steps.size }

  spec unit = exponents_of(@steps)[base]
  var power = base, reached = exponent.bit_length() - 1
  for bit in reverse 0..reached {
    invariant base <= power <= @steps.size and bit <= reached
    invariant exponents_of(@steps)[base] == unit
    invariant exponents_of(@steps)[power] * big.power(2, reached - bit)
      == unit * bits_from(exponent.value(), bit)
    invariant squarings_in(@steps) + reached
      == squarings_in(old @steps) + big.bit_size(exponent.value()) - 1
    invariant multiplications_in(@steps)
      == multiplications_in(old @steps) + ones_in(bits_from(exponent.value(), bit)) - 1
    invariant if (old @steps).is_empty() { is_straight(@steps) and power == @steps.size }

    proof one_more_bit(exponent.value(), bit)
    if exponent.has_bit(bit) {
      power = @multiply(@square(power, reached - bit), base)
      reached = bit
    }
  }

  @square(power, reached)
}

pub fn square_and_multiply(exponent: Nat) -> Chain {
  claim result_of(result.steps) == exponent.value()
  claim squarings_in(result.steps) == big.bit_size(exponent.value()) - 1
  claim multiplications_in(result.steps) == ones_in(exponent.value()) - 1
  claim is_straight(result.steps)

  var chain = Chain {}
  _ = chain.raise_by_bits(input, exponent)
  chain
}

pub spec fn squarings_in(steps: [Step]) -> Int {
  steps.sum(step => if step is :square(_, times) { times } else { 0 })
}

pub spec fn multiplications_in(steps: [Step]) -> Int {
  steps.count(step => step is :multiply(_, _))
}

pub spec fn cost_of(steps: [Step], costs: Costs) -> Int {
  steps.sum(step => match step {
    :square(_, times) => costs.square * times
    :multiply(_, _) => costs.multiply
  })
}

pub proof fn cost_follows_counts(steps: [Step], costs: Costs) {
  claim cost_of(steps, costs)
    == costs.square * squarings_in(steps) + costs.multiply * multiplications_in(steps)
}

pub fn Chain.counts(self) -> Counts {
  claim result.squarings == squarings_in(@steps)
  claim result.multiplications == multiplications_in(@steps)

  var counts = Counts {}
  for step in @steps {
    match step {
      :square(_, times) => counts.squarings += times
      :multiply(_, _) => counts.multiplications += 1
    }
  }

  counts
}

// Counts how often each entry is read on the way to `goal`, which itself counts as read once.
pub fn Chain.reads_toward(self, goal: Entry) -> List<Int> {
  claim result.size == @steps.size + 1 and goal <= @steps.size
  claim every entry, count in result { count == reads_ahead(@steps, goal, 0, entry) }

  var reads = List.filled(@steps.size + 1, 0)
  reads[goal] = 1
  for index in reverse 0..goal {
    invariant every entry, count in reads { count == reads_ahead(@steps, goal, index, entry) }

    if reads[index + 1] == 0 { continue }
    (left, right) = @steps[index].operands()
    reads[left] += 1
    if right != left { reads[right] += 1 }
  }

  reads
}

// Returns a chain that ends at `goal`, without the steps that it doesn't need. Neighboring
// squarings are joined if nothing else reads the value between them.
pub fn Chain.pruned(self, goal: Entry) -> Chain {
  claim if is_in_order(@steps) {
    result_of(result.steps) == exponents_of(@steps)[goal]
      and is_in_order(result.steps)
      and has_no_unused_step(result.steps)
  }

  claim squarings_in(result.steps) <= squarings_in(@steps[..goal])
  claim multiplications_in(result.steps) <= multiplications_in(@steps[..goal])

  reads = @reads_toward(goal)
  var kept = List<Step>(), moved_to = List<Entry>.filled(goal + 1, input)
  kept.reserve(goal)

  // For each entry that's kept, the one that it stands for in the whole chain.
  spec var origins: [Int] = [0]
  for index, step in @steps[..goal] {
    invariant moved_to.size == goal + 1 and origins.size == kept.size + 1
    invariant squarings_in(kept) <= squarings_in(@steps[..index])
    invariant multiplications_in(kept) <= multiplications_in(@steps[..index])
    invariant every at in moved_to { at <= kept.size }
    invariant every at, entry in origins { 0 <= entry <= index and moved_to[entry] == at }
    invariant is_in_order(kept)
    invariant if is_in_order(@steps) and is_needed(@steps, goal, index, index) {
      moved_to[index] == kept.size
    }

    // Joining squarings never swallows an entry that's still to be read.
    invariant every entry in 0..index + 1 {
      if is_in_order(@steps) and is_needed(@steps, goal, index, entry) {
        origins[moved_to[entry]] == entry
      }
    }

    invariant every at, entry in origins {
      if is_in_order(@steps) { exponents_of(kept)[at] == exponents_of(@steps)[entry] }
    }

    // Each entry that's kept has been read, or is going to be.
    invariant every at in 1..origins.size {
      if is_in_order(@steps) {
        is_read(kept, at) or is_needed(@steps, goal, index, origins[at])
      }
    }

    proof step_makes_entry(@steps, index)
    proof reads_only_fall(@steps, goal, index + 1, index + 1)
    proof reads_only_fall(@steps, goal, index, step.operands().0)
    if reads[index + 1] == 0 { continue }
    match step {
      :multiply(left, right) => kept.push(:multiply(moved_to[left], moved_to[right]))
      :square(entry, times) => {
        is_only_read = reads[entry] == 1 and moved_to[entry] == kept.size
        if is_only_read and kept.last() is some(:square(source, earlier)) {
          spec apart = kept
          kept[kept.size - 1] = :square(source, earlier + times)
          proof squarings_join(apart, kept, times)
        } else {
          kept.push(:square(moved_to[entry], times))
        }
      }
    }

    moved_to[index + 1] = kept.size
    spec origins = origins[..kept.size] + [index + 1]
  }

  Chain { steps: kept }
}

// Returns the same chain with each squaring written as a value times itself.
pub fn Chain.without_squarings(self) -> Chain {
  claim result_of(result.steps) == result_of(@steps)
  claim squarings_in(result.steps) == 0
  claim multiplications_in(result.steps) == squarings_in(@steps) + multiplications_in(@steps)

  @unrolled(avoids_squaring: true)
}

// Returns the same chain with each squaring as a step of its own. If it avoids squaring, that step
// multiplies a value by itself.
pub fn Chain.unrolled(self, avoids_squaring: Bool = false) -> Chain {
  claim result_of(result.steps) == result_of(@steps)
  claim is_unrolled(result.steps) and is_in_order(result.steps)
  claim result.steps.size == squarings_in(@steps) + multiplications_in(@steps)
  claim squarings_in(result.steps) == if avoids_squaring { 0 } else { squarings_in(@steps) }
  claim multiplications_in(result.steps) == result.steps.size - squarings_in(result.steps)
  claim if is_straight(@steps) and not avoids_squaring { is_straight(result.steps) }

  var steps = List<Step>(), moved_to: List<Entry> = [input]
  for index, step in @steps {
    invariant moved_to.size == index + 1 and moved_to[index] == steps.size
    invariant has_entries_at(steps, moved_to, exponents_of(@steps[..index]))
    invariant steps.size == squarings_in(@steps[..index]) + multiplications_in(@steps[..index])
    invariant squarings_in(steps) == if avoids_squaring { 0 } else { squarings_in(@steps[..index]) }

    match step {
      :multiply(left, right) => steps.push(:multiply(moved_to[left], moved_to[right]))
      :square(entry, times) => for done in 0..times {
        invariant has_entries_at(steps, moved_to, exponents_of(@steps[..index]))
        invariant if done > 0 {
          entry <= index
            and result_of(steps) == exponents_of(@steps[..index])[entry] * big.power(2, done)
        }

        invariant squarings_in(steps)
          == if avoids_squaring { 0 } else { squarings_in(@steps[..index]) + done }
        invariant steps.size
          == squarings_in(@steps[..index]) + multiplications_in(@steps[..index]) + done

        source = if done == 0 { moved_to[entry] } else { steps.size }
        steps.push(if avoids_squaring { :multiply(source, source) } else { :square(source, 1) })
      }
    }

    moved_to.push(steps.size)
  }

  Chain { steps }
}
