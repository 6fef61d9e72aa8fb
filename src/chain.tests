import ./model { exponent_reached, uses_every_step }
import ./samples { Draw, Shape, chain_from, exponent_with, nat }

expect square_and_multiply(nat(1)).steps == []
expect square_and_multiply(nat(0b1001_00)).steps == [:square(0, 3), :multiply(1, 0), :square(2, 2)]

test "square-and-multiply squares for each bit and multiplies for each one" (shape: Shape) {
  exponent = exponent_with(shape)
  chain = square_and_multiply(exponent)
  expect exponent_reached(chain) == exponent
  expect chain.counts()
    == Counts { squarings: exponent.bit_length() - 1, multiplications: exponent.count_ones() - 1 }
}

test "pruning keeps the goal's exponent, and leaves no unused step" (draws: List<Draw>, back: u8) {
  chain = chain_from(draws)
  goal = chain.steps.size - Int(back) % (chain.steps.size + 1)
  pruned = chain.pruned(goal)
  expect exponent_reached(pruned) == exponent_reached(Chain { steps: chain.steps[..goal] })
  expect uses_every_step(pruned)
  expect pruned.counts().squarings <= chain.counts().squarings
  expect pruned.counts().multiplications <= chain.counts().multiplications
}

test "squarings are joined only if the value between them isn't needed" {
  // The entries are 1, 2, 8, 3, 9 and 11.
  chain = Chain {
    steps: [:square(0, 1), :square(1, 2), :multiply(1, 0), :multiply(2, 0), :multiply(2, 3)],
  }

  expect chain.pruned(4).steps == [:square(0, 3), :multiply(1, 0)]
  expect chain.pruned(5).steps == [:square(0, 1), :square(1, 2), :multiply(1, 0), :multiply(2, 3)]
}

test "squarings can be written as multiplications" (draws: List<Draw>) {
  chain = chain_from(draws)
  rewritten = chain.without_squarings()
  expect exponent_reached(rewritten) == exponent_reached(chain)
  expect rewritten.counts()
    == Counts { multiplications: chain.counts().squarings + chain.counts().multiplications }
}

test "each squaring can be a step of its own" (draws: List<Draw>) {
  chain = chain_from(draws)
  unrolled = chain.unrolled()
  expect exponent_reached(unrolled) == exponent_reached(chain)
  expect unrolled.counts() == chain.counts()
  expect unrolled.steps.size == chain.counts().squarings + chain.counts().multiplications
}
