import ./chain { square_and_multiply }
import ./model { Draw, Shape, chain_from, exponent_in_slots, exponent_reached, exponent_with }

test "the slots give the same power as the chain" (draws: List<Draw>) {
  chain = chain_from(draws)
  expect exponent_in_slots(assign_slots(chain)) == exponent_reached(chain)
}

test "square-and-multiply takes one slot" (shape: Shape) {
  expect assign_slots(square_and_multiply(exponent_with(shape))).slot_count() <= 1
}

test "a slot is kept until its last read, and then reused" {
  // The entries are 1, 2, 3, 5, 40, 43, 86 and 91.
  chain = Chain {
    steps: [
      :square(0, 1),
      :multiply(1, 0),
      :multiply(2, 1),
      :square(3, 3),
      :multiply(4, 2),
      :square(5, 1),
      :multiply(6, 3),
    ],
  }

  expect assign_slots(chain).slots == [0, 1, 2, 1, 3, 3, 3, 3]
}
