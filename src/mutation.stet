// Small random changes to a table, aimed at what the exponent contains.
import random { Rng }
import ./sequence { Sequence }
import ./tables { Table }
import ./terms { Bits, max_window }

table Move        | weight: F64 | is_for_runs: Bool {
  add_window_sum  | 8.0         | false
  add_seen_window | 3.0         | false
  add_top_window  | 0.5         | false
  drop_window     | 6.0         | false
  switch_window   | 2.0         | false
  replan_windows  | 0.5         | false
  switch_laziness | 0.5         | false
  add_run_sum     | 3.0         | true
  add_seen_run    | 3.0         | true
  drop_run        | 4.0         | true
  switch_run      | 1.0         | true
  replan_runs     | 1.5         | true
  share_short_run | 0.5         | true
}

pub type Mutator { bits: read Bits, long_runs: List<Size>, longest_run: Size, weights: List<F64> }

pub fn Mutator.new(bits: Bits) -> Mutator {
  lengths = bits.run_lengths()
  longest_run = lengths.max() else panic("an exponent has a one")

  // Random bits have runs up to about the logarithm of their length, which windows cover.
  long_runs = lengths.filter(length => length > bits.size.bit_width())
  weights =
    Move.all.map(move => if move.is_for_runs and long_runs.is_empty() { 0.0 } else { move.weight })
  Mutator { bits, long_runs, longest_run, weights }
}

// Makes several moves at once, since a full table has to give up a digit to gain one.
pub fn Mutator.changed(self, take table: Table, edit rng: Rng) -> Table {
  for _ in 0..1 + rng.below(3) {
    move = rng.weighted(@weights) else panic("some move has weight")
    @apply(Move.all[move], edit table, edit rng)
  }

  table.windows.complete()
  table.runs.complete()
  table
}

fn Mutator.apply(self, move: Move, edit table: Table, edit rng: Rng) {
  match move {
    :add_window_sum => add_sum(edit table.windows, max_window, edit rng)
    :add_seen_window => {
      width = 2 + rng.below(@bits.size.bit_width())
      seen = @bits.word(rng.below(@bits.size)) % (u64(1) << min(width, 16))
      table.windows.add(Int(seen) | 1, true)
    }
    :add_top_window => {
      top = @bits.word(max(@bits.size - 2 - rng.below(12), 0))
      table.windows.add(Int(top >> top.trailing_zeros()), true)
    }
    :drop_window => drop_one(edit table.windows, edit rng)
    :switch_window => switch_one(edit table.windows, edit rng)
    :replan_windows => replan(edit table.windows, edit rng)
    :switch_laziness => table.is_lazy = not table.is_lazy
    :add_run_sum => add_sum(edit table.runs, @longest_run, edit rng)
    :add_seen_run => {
      whole = @long_runs[rng.below(@long_runs.size)]
      other = any_value(table.runs, edit rng)
      length = match rng.below(4) {
        0 => whole
        1 => whole - other
        2 => whole % other
        else => whole / (2 + rng.below(3))
      }

      if length > 1 { table.runs.add(length, true) }
    }
    :drop_run => drop_one(edit table.runs, edit rng)
    :switch_run => switch_one(edit table.runs, edit rng)
    :replan_runs => replan(edit table.runs, edit rng)
    :share_short_run => {
      length = any_value(table.runs, edit rng)
      if length <= 8 { table.windows.add((1 << length) - 1, true) }
    }
  }
}

fn any_value(sequence: Sequence, edit rng: Rng) -> Int {
  sequence.members[rng.below(sequence.members.size)].value
}

fn add_sum(edit sequence: Sequence, most: Int, edit rng: Rng) {
  sum = any_value(sequence, edit rng) + any_value(sequence, edit rng)
  if sum <= most { sequence.add(sum, rng.chance(0.7)) }
}

fn drop_one(edit sequence: Sequence, edit rng: Rng) {
  dropped = rng.below(sequence.members.size)
  sequence.retain(at => at != dropped)
}

fn switch_one(edit sequence: Sequence, edit rng: Rng) {
  sequence.switch_role(rng.below(sequence.members.size))
}

// Drops the helpers, and adds one at random for `complete` to build on.
fn replan(edit sequence: Sequence, edit rng: Rng) {
  members = copy sequence.members
  sequence.retain(at => members[at].is_digit)
  sequence.add(1 + rng.below(any_value(sequence, edit rng)), false)
}
