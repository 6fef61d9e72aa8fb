import ./costs { Counts }
import ./formula
import ./model { exponent_reached, uses_every_step }
import ./samples { Shape, exponent_with, nat, unit_costs }

test "any table reaches the exponent, with no unused step" (
  shape: Shape,
  windows: List<u16>,
  runs: List<u8>,
) {
  var table = Table {}
  for window in windows { table.windows.add(Int(window) + 1, true) }
  for length in runs { table.runs.add(Int(length) % 80 + 1, true) }
  table.windows.complete()
  table.runs.complete()

  exponent = exponent_with(shape)
  chain = table.chain_for(Bits(exponent), unit_costs)
  expect exponent_reached(chain) == exponent
  expect uses_every_step(chain)
}

test "windows that the exponent doesn't need aren't computed" {
  // Only 2 and 3 are needed, of 2, 3, 5, 7, ..., 15.
  chain = odd_windows(7).chain_for(Bits(nat(0b11_0000_0011)), Costs { square: 0, multiply: 1 })
  expect chain.counts() == Counts { squarings: 9, multiplications: 2 }
}

test "a table gives the well-known chain for inverting modulo 2^255 - 19" {
  var table = Table {}
  for helper in [2, 4, 8, 9, 22, 31] { table.windows.add(helper, false) }
  table.windows.add(11, true)
  for length in [5, 10, 20, 40, 50, 100, 200] { table.runs.add(length, false) }
  table.runs.add(250, true)
  table.runs.complete()

  chain = table.chain_for(Bits(formula.parse("2^255 - 21")), unit_costs)
  expect chain.counts() == Counts { squarings: 254, multiplications: 11 }
}

test "squarings that the table has done aren't done again" {
  // The run of 12 squares the run of 8 four times, and so does the walk from the top.
  var table = Table {}
  for length in [2, 4, 8, 12] { table.runs.add(length, true) }
  chain = table.chain_for(Bits(nat(0xff0_fff)), unit_costs)
  expect chain.counts() == Counts { squarings: 23, multiplications: 5 }
}

test "trimming drops the members that go unused" {
  var table = odd_windows(7)
  _ = table.trim_and_build(Bits(nat(0b11_0000_0011)), Costs { square: 0, multiply: 1 })
  expect table == odd_windows(1)
}
