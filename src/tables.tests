import ./costs { Counts }
import ./model { Shape, exponent_reached, exponent_with, nat, uses_every_step }

const unit_costs = Costs { square: 1, multiply: 1 }

test "any table reaches the exponent, with no unused step" (shape: Shape, windows: List<u16>) {
  var table = Table {}
  for window in windows { table.windows.add(Int(window) + 1, true) }
  table.windows.complete()

  exponent = exponent_with(shape)
  chain = table.chain_for(Bits(exponent), unit_costs)
  expect exponent_reached(chain) == exponent
  expect uses_every_step(chain)
}

test "windows that the exponent doesn't need aren't computed" {
  // Only 2 and 3 are needed, of 2, 3, 5, 7, ..., 15.
  chain = odd_windows(7).chain_for(Bits(nat(0b11_0000_0011)), Costs { square: 0, multiply: 1 })
  expect chain.counts() == Counts { squarings: 9, multiplications: 2 }
}
