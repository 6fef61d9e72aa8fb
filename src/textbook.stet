// The chains that someone would write by hand. The searches only try some tables, and cut the
// exponent from the right, so they can miss these.
import ./candidate { Candidate }
import ./chain { Chain, Entry, input }
import ./costs { Counts }
import ./problem { Problem }
import ./seeds { min_run_length }
import ./terms { Bits }

// Returns the best chain of sliding windows. A width of w takes 2^(w - 1) slots: one for each odd
// power but x, and one for the total.
pub fn windows(problem: Problem) -> Candidate? {
  Problem { bits, costs, slot_limit, .. } = problem

  // Any wider, and the table alone has more operations than all of square-and-multiply.
  widest_useful = bits.size.bit_width() + 1
  widest = min(slot_limit.bit_width(), widest_useful)
  widths = List.filled_by(widest - 1, at => at + 2)
  best = try widths.min_by(width => Candidate(window_chain(bits, width), costs).score)
  Candidate(window_chain(bits, best), costs)
}

fn window_chain(bits: Bits, width: Size) -> Chain {
  var chain = Chain {}, odd_powers: List<Entry> = [input]
  squared = chain.square(input, 1)
  for at in 1..1 << (width - 1) { odd_powers.push(chain.multiply(odd_powers[at - 1], squared)) }

  join_pieces(chain, bits, end => {
    start = max(end - width, 0)
    window = bits.word(start) % (u64(1) << (end - start))
    zeros = window.trailing_zeros()
    Piece { power: odd_powers[Int(window >> zeros) / 2], shift: start + zeros }
  })
}

// Returns the cheapest chain that builds one run of ones, and cuts the exponent into that run and
// single bits. It takes two slots: one for the run, and one for the total.
pub fn runs(problem: Problem) -> Candidate? {
  Problem { bits, costs, slot_limit, .. } = problem
  if slot_limit < 2 { return none }

  // For each length, how many pieces of that many ones the exponent is cut into.
  lengths = bits.run_lengths()
  var pieces = List<Size>()
  for whole in lengths {
    pieces.grow_to(whole + 1, 0)
    for length in min_run_length..=whole { pieces[length] += whole / length }
  }

  // Building a chain for each length would take quadratic time, so their operations are counted.
  ones = lengths.sum()
  var best: Size? = none, best_cost = Int.max_value()
  for length in min_run_length..pieces.size {
    first = if length <= lengths[0] { length } else { 1 }
    to_build = length.bit_width() + u64(length).count_ones() - 2
    cost = costs.of_counts(Counts {
      squarings: length - 1 + bits.size - first,
      multiplications: to_build + ones - 1 - pieces[length] * (length - 1),
    })

    if cost < best_cost { (best, best_cost) = (length, cost) }
  }

  best.map(length => Candidate(run_chain(bits, length), costs))
}

fn run_chain(bits: Bits, length: Size) -> Chain {
  var chain = Chain {}
  run = build_run(edit chain, length)
  join_pieces(chain, bits, end => {
    if end >= length and bits.ones_from(end - length) >= length {
      Piece { power: run, shift: end - length }
    } else {
      Piece { power: input, shift: end - 1 }
    }
  })
}

// Reaches 2^length - 1 by doubling a run, and adding a one where the length has one.
fn build_run(edit chain: Chain, length: Size) -> Entry {
  if length == 1 { return input }

  half = build_run(edit chain, length / 2)
  doubled = chain.multiply(chain.square(half, length / 2), half)
  if length % 2 == 0 { doubled } else { chain.multiply(chain.square(doubled, 1), input) }
}

// Some of the exponent's bits: the entry that has their value, and where the lowest of them is.
data Piece { power: Entry, shift: Size }

// Cuts the exponent from the left, and finishes a chain that has the power for each piece.
// `piece_below` is given the position just above a one, and returns the piece that starts there.
fn join_pieces(take chain: Chain, bits: Bits, piece_below: fn(Size) -> Piece) -> Chain {
  var done = piece_below(bits.size)
  for at in reverse 0..bits.size {
    if at >= done.shift or bits.ones_from(at) == 0 { continue }
    next = piece_below(at + 1)
    shifted = chain.square(done.power, done.shift - next.shift)
    done = Piece { power: chain.multiply(shifted, next.power), shift: next.shift }
  }

  goal = chain.square(done.power, done.shift)
  chain.pruned(goal)
}
