// Chains that compute a table of powers, and then work through the exponent from the top,
// squaring and multiplying by the table's entries.
import ./chain { Chain, Entry, input }
import ./costs { Costs }
import ./sequence { Sequence }
import ./terms { Bits, cut }

// `windows` holds small exponents.
pub data Table { windows: Sequence = Sequence() }

// Returns the table 1, 3, 5 and so on, with this many digits apart from 1.
pub fn odd_windows(count: Size) -> Table {
  var table = Table {}
  for index in 1..=count { table.windows.add(2 * index + 1, true) }
  table.windows.complete()
  table
}

// A chain that's being built, and where the table's members are in it.
type Builder { table: read Table, chain: Chain, windows: List<Entry?> }

fn Builder.new(table: Table) -> Builder {
  var windows = List<Entry?>.filled(table.windows.members.size, none)
  windows[0] = input
  Builder { table, chain: Chain {}, windows }
}

// Returns the entry for a member of `windows`, and computes it if that's still to do.
fn Builder.window(edit self, index: Size) -> Entry {
  if @windows[index] is some(entry) { return entry }

  value = @table.windows.members[index].value
  entry = if value % 2 == 0 and @table.windows.find(value / 2) is some(half) {
    @chain.square(@window(half), 1)
  } else {
    (large, small) = @table.windows.addends(value) else panic("the table is complete")
    @chain.multiply(@window(large), @window(small))
  }

  @windows[index] = entry
  entry
}

pub fn Table.chain_for(self, bits: Bits, costs: Costs) -> Chain {
  var builder = Builder(self), digits = List<u64>(), members = List<Size>()
  for index, member in @windows.members {
    _ = builder.window(index)
    if member.is_digit and member.value % 2 == 1 {
      digits.push(u64(member.value))
      members.push(index)
    }
  }

  terms = cut(bits, digits, costs)
  var total = builder.window(members[terms[0].digit])
  for at in 1..terms.size {
    shifted = builder.chain.square(total, terms[at - 1].shift - terms[at].shift)
    total = builder.chain.multiply(shifted, builder.window(members[terms[at].digit]))
  }

  total = builder.chain.square(total, terms[terms.size - 1].shift)
  builder.chain.pruned(total)
}
