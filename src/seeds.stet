// The tables that are worth trying first for an exponent.
import parallel
import ./candidate { Candidate }
import ./rules { Request }
import ./tables { Table, odd_windows }
import ./terms { Bits }

// Returns tables of odd windows, in sizes up to what the slots or the exponent could repay. The
// first is empty, and so fits any limit.
pub fn window_tables(bits: Bits, slot_limit: Size) -> List<Table> {
  // A table with n entries saves under bits / log2(n)^2 multiplications by doubling in size.
  width = bits.size.bit_width()
  most = min(slot_limit, 8 + 8 * bits.size / (width * width))
  var found = List<Table>(), count = 0
  while count <= most {
    found.push(odd_windows(count))
    count += 1 + count / 8
  }

  found
}

// Returns the tables whose recipes keep to the slot limit, best first.
pub fn ranked(tables: [Table], bits: Bits, request: Request) -> List<Table> {
  costs = request.costs
  scores = parallel.map(tables, table => Candidate(table.chain_for(bits, costs), costs).score)
  var order = List<Size>()
  for index, score in scores {
    if score.slots <= request.slot_limit { order.push(index) }
  }

  order.sort_by(index => scores[index])
  order.map(index => tables[index])
}
