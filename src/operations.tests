import ./chain { Chain, Step }

fn operations(steps: [Step], slots: [Slot], has_squares: Bool = true) -> List<Operation> {
  operations_of(Recipe { chain: Chain { steps }, slots }, has_squares)
}

test "without a routine for several squarings, the later ones read the step's own slot" {
  expect operations([:square(0, 3)], [0, 1]) == [:square(1, 0, 3)]
  expect operations([:square(0, 3)], [0, 1], has_squares: false)
    == [:square(1, 0, 1), :square(1, 1, 1), :square(1, 1, 1)]
}

test "a multiplication's operands are swapped only to put the slot that it writes first" {
  expect operations([:square(0, 1), :multiply(0, 1)], [0, 1, 1])[1] == :multiply(1, 1, 0)
  expect operations([:square(0, 1), :multiply(1, 0)], [0, 1, 1])[1] == :multiply(1, 1, 0)
  expect operations([:square(0, 1), :multiply(0, 1)], [0, 1, 2])[1] == :multiply(2, 0, 1)
  expect operations([:square(0, 1), :multiply(1, 0)], [0, 1, 2])[1] == :multiply(2, 1, 0)
}
