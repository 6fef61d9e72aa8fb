import ./chain { square_and_multiply }
import ./model { exponent_in_slots, exponent_reached }
import ./samples { Draw, Shape, chain_from, exponent_with }

test "the slots give the same power as the chain" (draws: List<Draw>) {
  chain = chain_from(draws)
  expect exponent_in_slots(assign_slots(chain)) == exponent_reached(chain)
}

test "square-and-multiply takes one slot" (shape: Shape) {
  expect assign_slots(square_and_multiply(exponent_with(shape))).slot_count() <= 1
}

test "a slot is kept until its last read, and then reused" {
  // The entries are 1, 2, 3, 5, 40, 43, 86 and 91.
  chain = Chain {
    steps: [
      :square(0, 1),
      :multiply(1, 0),
      :multiply(2, 1),
      :square(3, 3),
      :multiply(4, 2),
      :square(5, 1),
      :multiply(6, 3),
    ],
  }

  expect assign_slots(chain).slots == [0, 1, 2, 1, 3, 3, 3, 3]
}

// Returns true if this step or a later one reads the value that the slot holds before this step.
fn Recipe.needs(self, slot: Slot, index: Size) -> Bool {
  entry = @slots[..index + 1].find_last_where(written => written == slot) else return false
  @chain.steps[index..].any(step => step.operands().0 == entry or step.operands().1 == entry)
}

test "apart, each step writes the lowest slot that isn't needed, which takes one slot more" (
  draws: List<Draw>,
) {
  chain = chain_from(draws).pruned(draws.size)
  recipe = assign_slots_apart(chain.unrolled())
  expect exponent_in_slots(recipe) == exponent_reached(chain)
  for index, slot in recipe.slots[1..] {
    expect slot >= 1 and not recipe.needs(slot, index)
    for lower in 1..slot { expect recipe.needs(lower, index) }
  }

  extra = if recipe.chain.steps.size > 1 { 1 } else { 0 }
  expect recipe.slot_count() == assign_slots(chain).slot_count() + extra
}

test "apart, square-and-multiply alternates between two slots" (shape: Shape) {
  recipe = assign_slots_apart(square_and_multiply(exponent_with(shape)).unrolled())
  for index, slot in recipe.slots[1..] { expect slot == 1 + index % 2 }
}
