// Chains from continued fractions, after Bergeron, Berstel and Brlek.
//
// To reach n by way of a smaller k, run Euclid's algorithm on the two, and then climb back up its
// remainders. Each is a small multiple of the one before, plus the one before that. So this needs
// only three slots, and it finds any factor or repeating pattern that n shares with k.
import big { Nat }
import parallel
import ./candidate { Candidate, Score }
import ./chain { Chain, Entry, input }
import ./problem { Problem }

// Square-and-multiply is optimal for any exponent with fewer ones than this.
const min_ones_to_split = 4

// The trials are shared among the cores in this many parts.
const parts = 16

// Returns the chain that reaches n by way of k. Quotients are split in turn, down to this depth,
// and each level may take two more slots.
pub fn split_chain(n: Nat, k: Nat, depth: Size) -> Chain {
  var chain = Chain {}
  goal = raise_by_split(edit chain, input, n, k, depth)
  chain.pruned(goal)
}

fn raise_by_split(edit chain: Chain, base: Entry, n: Nat, k: Nat, depth: Size) -> Entry {
  var quotients = List<Nat>(), larger = copy n, smaller = copy k
  while larger.div_rem(smaller) is some(division) {
    quotients.push(division.quotient)
    larger = replace(edit smaller, division.remainder)
  }

  // `larger` is now the greatest common divisor, and the remainder before it was 0. This level
  // holds nothing while that's computed, so splitting it doesn't count as going deeper.
  var current = raise(edit chain, base, larger, depth + 1), previous: Entry? = none
  for quotient in reverse quotients {
    var next = raise(edit chain, current, quotient, depth)
    if previous is some(addend) { next = chain.multiply(next, addend) }
    (previous, current) = (current, next)
  }

  current
}

// Splits the exponent at half its bits, if that's allowed and might help.
fn raise(edit chain: Chain, base: Entry, n: Nat, depth: Size) -> Entry {
  if depth == 0 or n.count_ones() < min_ones_to_split { return chain.raise_by_bits(base, n) }

  raise_by_split(edit chain, base, n, n.shr(n.bit_length().ceil_div(2)), depth - 1)
}

// Returns the k for a trial. Every other trial takes n's own top bits, cut ever further
// from the middle, which is where patterns show. The rest are just above n's top half, in the
// hope of lucky quotients.
fn divisor_for(n: Nat, trial: Size) -> Nat {
  bits = n.bit_length()
  turn = trial / 2
  shift = bits / 2 + if turn % 2 == 0 { -turn / 2 } else { turn / 2 + 1 }
  if trial % 2 == 0 and 0 <= shift < bits { return n.shr(shift) }
  n.shr(bits / 2).add(Nat.from_u64(u64(trial)))
}

// Returns the best recipe that keeps to the slot limit, of those from this many divisors.
pub fn best_split(problem: Problem, trials: Size) -> Candidate? {
  n = problem.exponent

  // Each level halves the bits, so there's nothing to split below this depth.
  depth = min(max(problem.slot_limit - 3, 0) / 2, n.bit_length().bit_width())
  nothing: Attempt? = none
  best = try parallel.fold(
    trials,
    parts,
    nothing,
    (edit best, trial) => keep_better(edit best, attempt(problem, trial, depth)),
    (edit best, take other) => keep_better(edit best, other),
  )

  Candidate(split_chain(n, divisor_for(n, best.trial), depth), problem.costs)
}

data Attempt { score: Score, trial: Size }

Attempt is Ordered

fn attempt(problem: Problem, trial: Size, depth: Size) -> Attempt? {
  k = divisor_for(problem.exponent, trial)
  if k.compare(problem.exponent) >= 0 { return none }
  score = Candidate(split_chain(problem.exponent, k, depth), problem.costs).score
  if score.slots <= problem.slot_limit { Attempt { score, trial } } else { none }
}

fn keep_better(edit best: Attempt?, other: Attempt?) {
  some(challenger) = other else return
  if best is some(holder) and holder < challenger { return }
  best = challenger
}
