// The textbook recipes, which README.md describes. The searches only try some tables, and cut the
// exponent from the right, so they can miss these.
import ./candidate { Candidate }
import ./chain { Chain, Entry, input }
import ./costs { Counts }
import ./problem { Problem }
import ./seeds { min_run_length }
import ./terms { Bits }

// Returns the best recipe of sliding windows. A width of w takes 2^(w - 1) slots: one for each odd
// power but x, and one for the total.
pub fn windows(problem: Problem) -> Candidate? {
  Problem { bits, costs, slot_limit, .. } = problem

  // Any wider, and the table alone has more operations than all of square-and-multiply.
  widest_useful = bits.size.bit_width() + 1
  widest = min(slot_limit.bit_width(), widest_useful)
  widths = List.filled_by(widest - 1, at => at + 2)
  best = try widths.min_by(width => Candidate(window_chain(bits, width), costs).score)
  Candidate(window_chain(bits, best), costs)
}

fn window_chain(bits: Bits, width: Size) -> Chain {
  var chain = Chain {}, odd_powers: List<Entry> = [input]
  squared = chain.square(input, 1)
  for at in 1..1 << (width - 1) { odd_powers.push(chain.multiply(odd_powers[at - 1], squared)) }

  join_pieces(chain, bits, end => {
    start = max(end - width, 0)
    window = bits.word(start) % (u64(1) << (end - start))
    zeros = window.trailing_zeros()
    Piece { power: odd_powers[Int(window >> zeros) / 2], shift: start + zeros }
  })
}

// Returns the cheapest recipe that builds one run of ones, and cuts the exponent into that run and
// single bits. It takes two slots: one for the run, and one for the total.
//
// `lean_run_tables` in seeds.stet makes such recipes too, but only for a few of the exponent's
// whole runs, and says why both are needed. This tries every length, since the best is often
// shorter.
pub fn runs(problem: Problem) -> Candidate? {
  Problem { bits, costs, slot_limit, .. } = problem
  if slot_limit < 2 { return none }

  // For each length, how many times a run of that length would be used.
  lengths = bits.run_lengths()
  var times_used = List<Size>()
  for whole in lengths {
    times_used.grow_to(whole + 1, 0)
    for length in min_run_length..=whole { times_used[length] += whole / length }
  }

  // Building a chain for each length would take quadratic time, so their operations are counted.
  ones = lengths.sum()
  var best: Size? = none, best_cost = Int.max_value()
  for length in min_run_length..times_used.size {
    single_ones = ones - times_used[length] * length
    first_piece_bits = if length <= lengths[0] { length } else { 1 }

    // After the first piece, each bit takes a squaring, and each piece takes a multiplication.
    to_join = Counts {
      squarings: bits.size - first_piece_bits,
      multiplications: times_used[length] + single_ones - 1,
    }

    cost = costs.of_counts(counts_to_build_run(length)) + costs.of_counts(to_join)
    if cost < best_cost { (best, best_cost) = (length, cost) }
  }

  best.map(length => Candidate(run_chain(bits, length), costs))
}

fn run_chain(bits: Bits, length: Size) -> Chain {
  var chain = Chain {}
  run = build_run(edit chain, length)
  join_pieces(chain, bits, end => {
    if end >= length and bits.ones_from(end - length) >= length {
      Piece { power: run, shift: end - length }
    } else {
      Piece { power: input, shift: end - 1 }
    }
  })
}

// Reaches 2^length - 1 by doubling a run, and adding a one where the length has one.
fn build_run(edit chain: Chain, length: Size) -> Entry {
  if length == 1 { return input }

  half = build_run(edit chain, length / 2)
  doubled = chain.multiply(chain.square(half, length / 2), half)
  if length % 2 == 0 { doubled } else { chain.multiply(chain.square(doubled, 1), input) }
}

// The operations of `build_run`. Each squaring lengthens the run by a bit, and each doubling or
// added one ends with a multiplication.
fn counts_to_build_run(length: Size) -> Counts {
  doublings = length.bit_width() - 1
  added_ones = u64(length).count_ones() - 1
  Counts { squarings: length - 1, multiplications: doublings + added_ones }
}

test "a run is built with the operations that are counted for it" {
  length = each(1..=70)
  var chain = Chain {}
  _ = build_run(edit chain, length)
  expect chain.counts() == counts_to_build_run(length)
}

// Some of the exponent's bits: the entry that has their value, and where the lowest of them is.
data Piece { power: Entry, shift: Size }

// Cuts the exponent from the left, and finishes a chain that has the power for each piece.
// `piece_below` is given the position just above a one, and returns the piece that starts there.
fn join_pieces(take chain: Chain, bits: Bits, piece_below: fn(Size) -> Piece) -> Chain {
  // `total` is the entry for the exponent's bits from `position` up.
  first = piece_below(bits.size)
  var total = first.power, position = first.shift
  for at in reverse 0..bits.size {
    if at >= position or bits.ones_from(at) == 0 { continue }
    piece = piece_below(at + 1)
    shifted = chain.square(total, position - piece.shift)
    total = chain.multiply(shifted, piece.power)
    position = piece.shift
  }

  goal = chain.square(total, position)
  chain.pruned(goal)
}
