import ./model { Shape, exponent_reached, exponent_with, nat }

expect square_and_multiply(nat(1)).steps == []
expect square_and_multiply(nat(0b1001_00)).steps == [:square(0, 3), :multiply(1, 0), :square(2, 2)]

test "square-and-multiply squares for each bit and multiplies for each one" (shape: Shape) {
  exponent = exponent_with(shape)
  chain = square_and_multiply(exponent)
  expect exponent_reached(chain) == exponent
  expect chain.counts()
    == Counts { squarings: exponent.bit_length() - 1, multiplications: exponent.count_ones() - 1 }
}
