// Chains that compute a table of powers, and then work through the exponent from the top,
// squaring and multiplying by the table's entries.
import ./chain { Chain, Entry, input }
import ./costs { Costs }
import ./sequence { Sequence }
import ./terms { Bits, Digit, Digits, cut }

// `windows` holds small exponents. `runs` holds lengths, where n stands for the exponent 2^n - 1.
// Lengths add as exponents do, since a run that's squared n times has room for n more ones.
pub data Table {
  windows: Sequence = Sequence(),
  runs: Sequence = Sequence(),
  is_lazy: Bool = false,  // compute each member when it's first needed, which may save slots

  // Keeps a squared value in its slot, so as not to square it again. Only `lean_run_tables` in
  // seeds.stet turns this off, to save that slot, and the tables that are tuned from those inherit
  // it.
  shares_squarings: Bool = true,
}

// Returns the table 1, 3, 5 and so on, with this many digits apart from 1.
pub fn odd_windows(count: Size) -> Table {
  var table = Table {}
  for index in 1..=count { table.windows.add(2 * index + 1, true) }
  table.windows.complete()
  table
}

// A chain that's being built, and where the table's members are in it.
type Builder {
  table: read Table,
  chain: Chain,
  windows: List<Entry?>,
  runs: List<Entry?>,
  squared_into: List<Entry?>,  // for an entry, a later one that's made by squaring it
}

fn Builder.new(table: Table) -> Builder {
  var windows = List<Entry?>.filled(table.windows.members.size, none)
  var runs = List<Entry?>.filled(table.runs.members.size, none)
  windows[0] = input
  runs[0] = input
  Builder { table, chain: Chain {}, windows, runs, squared_into: [] }
}

// Squares an entry this many times, and carries on from any of those squarings that were kept.
fn Builder.square(edit self, entry: Entry, times: Size) -> Entry {
  if times == 0 { return entry }

  @squared_into.grow_to(@chain.steps.size + 1, none)
  if @squared_into[entry] is some(further)
      and @chain.steps[further - 1] is :square(_, done)
      and done <= times {
    return @square(further, times - done)
  }

  squared = @chain.square(entry, times)
  if @table.shares_squarings { @squared_into[entry] = squared }
  squared
}

// Returns the entry for a member of `windows`, and computes it if that's still to do.
fn Builder.window(edit self, index: Size) -> Entry {
  if @windows[index] is some(entry) { return entry }

  value = @table.windows.members[index].value
  entry = if value % 2 == 0 and @table.windows.find(value / 2) is some(half) {
    @square(@window(half), 1)
  } else {
    (large, small) = @table.windows.addends(value) else panic("the table is complete")
    @chain.multiply(@window(large), @window(small))
  }

  @windows[index] = entry
  entry
}

// The same, for a member of `runs`. A short run may be a window too.
fn Builder.run(edit self, index: Size) -> Entry {
  if @runs[index] is some(entry) { return entry }

  length = @table.runs.members[index].value
  entry = if length < 63 and @table.windows.find((1 << length) - 1) is some(window) {
    @window(window)
  } else {
    (long, short) = @table.runs.addends(length) else panic("the table is complete")
    low = @run(short)
    high = @square(@run(long), @table.runs.members[short].value)
    @chain.multiply(high, low)
  }

  @runs[index] = entry
  entry
}

fn Builder.digit(edit self, digits: Digits, digit: Digit) -> Entry {
  match digit {
    :window(index) => @window(@table.windows.position_of(Int(digits.windows[index])))
    :run(index) => @run(@table.runs.position_of(digits.run_lengths[index]))
  }
}

fn Table.digits(self) -> Digits {
  var digits = Digits { windows: [] }
  for member in @windows.members {
    if member.is_digit and member.value % 2 == 1 { digits.windows.push(u64(member.value)) }
  }

  for member in @runs.members[1..] {
    if member.is_digit { digits.run_lengths.push(member.value) }
  }

  digits
}

// Computes the table and the exponent, and returns the exponent's entry.
fn Builder.build(edit self, bits: Bits, costs: Costs) -> Entry {
  if not @table.is_lazy {
    for index in 0..@windows.size { _ = @window(index) }
    for index in 0..@runs.size { _ = @run(index) }
  }

  digits = @table.digits()
  terms = cut(bits, digits, costs)
  var total = @digit(digits, terms[0].digit)
  for at in 1..terms.size {
    shifted = @square(total, terms[at - 1].shift - terms[at].shift)
    factor = @digit(digits, terms[at].digit)
    total = @chain.multiply(shifted, factor)
  }

  @square(total, terms[terms.size - 1].shift)
}

pub fn Table.chain_for(self, bits: Bits, costs: Costs) -> Chain {
  var builder = Builder(self)
  goal = builder.build(bits, costs)
  builder.chain.pruned(goal)
}

// Returns the table's chain, and drops the members that the chain has no use for. A run that's also
// a window may lose its addends, so the table has to be completed before it's used again.
pub fn Table.trim_and_build(edit self, bits: Bits, costs: Costs) -> Chain {
  var builder = Builder(self)
  goal = builder.build(bits, costs)
  Builder { chain, windows, runs, .. } = take builder
  reads = chain.reads_toward(goal)
  @windows.retain(at => windows[at] is some(entry) and reads[entry] > 0)
  @runs.retain(at => runs[at] is some(entry) and reads[entry] > 0)
  chain.pruned(goal)
}
