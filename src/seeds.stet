// The tables that are worth trying first for an exponent.
import parallel
import random
import ./candidate { Candidate }
import ./problem { Problem }
import ./rules { SlotLimit }
import ./sequence { Sequence }
import ./tables { Table, odd_windows }
import ./terms { Bits }

// Windows deal with shorter runs just as well.
pub const min_run_length = 4
const max_notable_runs = 4
const max_helper_length = 40

// Returns tables of odd windows, in sizes up to what the slots or the exponent could repay. The
// first is empty, and so fits any limit.
pub fn window_tables(bits: Bits, slot_limit: SlotLimit) -> List<Table> {
  // Random bits have a run of ones in every four, and their best table has about 3 n / log2(n)^2
  // windows. An exponent with fewer runs is better served by `run_tables`.
  mixed_bits = min(bits.size, 4 * bits.run_lengths().size)
  width = mixed_bits.bit_width()
  most = min(slot_limit, 8 + 4 * mixed_bits / (width * width))
  var found = List<Table>(), count = 0
  while count <= most {
    found.push(odd_windows(count))

    // Don't step over the table that just fills the slots, with one left for the running total.
    next = count + 1 + count / 6
    count = if count < slot_limit - 1 { min(next, slot_limit - 1) } else { next }
  }

  found
}

pub fn has_notable_run(bits: Bits) -> Bool { not notable_lengths(bits).is_empty() }

// Returns tables that pair some of the exponent's runs of ones with some windows. If there are more
// pairs than `most`, it takes a sample. All of those may need too many slots, so it adds some lean
// tables too.
pub fn run_tables(bits: Bits, windows: [Table], most: Size) -> List<Table> {
  sequences = run_sequences(bits)
  pairs = List.filled_by(sequences.size * windows.size, pair => pair)
  var rng = random.new(0)
  sampled = rng.sample(pairs, min(most, pairs.size)).map(pair => {
    Table { ..windows[pair % windows.size], runs: sequences[pair / windows.size] }
  })

  sampled + lean_run_tables(bits)
}

// Returns a table for each notable run by itself, built by doubling. Each fits in two slots.
//
// `textbook.runs` has a recipe with one run too, but it has no table, so it can't replace these.
// Tuning starts from tables, and with few slots these may be the only ones with a run that fit.
// They also win a tie with the textbook recipe, so the row for runs of ones may print one of them.
fn lean_run_tables(bits: Bits) -> List<Table> {
  top_length = bits.run_lengths()[0]
  notable_lengths(bits).map(length => {
    // If another run is on top, the total may start from x, and x^2 would wait in a third slot.
    var table = Table { shares_squarings: length == top_length }
    table.runs.add(length, true)
    table.runs.complete()
    table
  })
}

// Returns ways to build each choice of the notable runs. A length that's added as a helper sends
// the continued fractions in `complete` down another path, so many of those are tried.
fn run_sequences(bits: Bits) -> List<Sequence> {
  lengths = notable_lengths(bits)
  var found = List<Sequence>()
  for choice in 1..1 << lengths.size {
    var wanted = Sequence()
    for index, length in lengths {
      if (choice >> index) & 1 == 1 { wanted.add(length, true) }
    }

    for helper in 1..=min(wanted.largest() / 2, max_helper_length) {
      var sequence = wanted
      sequence.add(helper, false)
      sequence.complete()
      found.push(sequence)
    }
  }

  found
}

// The top run is notable because the squarings that build it have to be done anyway.
fn notable_lengths(bits: Bits) -> List<Size> {
  all = bits.run_lengths()
  var notable = List<Size>()
  for length in all[..1] + all.sorted().reversed() {
    if length >= min_run_length and notable.size < max_notable_runs { notable.push_unique(length) }
  }

  notable
}

pub fn candidate_from(table: Table, problem: Problem) -> Candidate {
  Candidate(table.chain_for(problem.bits, problem.costs), problem.costs)
}

// Returns the tables whose recipes keep to the slot limit, best first.
pub fn ranked(tables: [Table], problem: Problem) -> List<Table> {
  scores = parallel.map(tables, table => candidate_from(table, problem).score)
  var order = List<Size>()
  for index, score in scores {
    if score.slots <= problem.slot_limit { order.push(index) }
  }

  order.sort_by(index => scores[index])
  order.map(index => tables[index])
}
