import ./chain { Chain }
import ./samples { fifteen, nat, unit_costs }

const no_costs = Costs { square: 0, multiply: 0 }

fn accepts(
  exponent: Int,
  steps: [Step],
  slots: [Slot],
  slot_limit: SlotLimit = 2,
  costs: Costs = unit_costs,
  is_apart: Bool = false,
) -> Bool {
  request = Request { exponent: nat(exponent), costs, slot_limit, is_apart }
  request.accepts(Recipe { chain: Chain { steps }, slots })
}

test "a sound recipe is accepted" {
  expect accepts(15, fifteen, [0, 1, 1, 2, 2])
  expect accepts(1, [], [0])
}

test "a recipe for another exponent is rejected" {
  expect not accepts(each(14, 16, 31), fifteen, [0, 1, 1, 2, 2])
}

test "a recipe that takes too many slots, or writes to x, is rejected" {
  expect not accepts(15, fifteen, [0, 1, 1, 2, 2], slot_limit: 1)
  expect not accepts(15, fifteen, [0, 1, 1, 2, 0])
  expect not accepts(15, fifteen, [0, 1, 1, 2])
}

test "reading an overwritten slot is rejected, even if the answer comes out right" {
  // The last step wants the first step's x^2, and finds the second step's.
  steps: List<Step> = [:square(0, 1), :square(0, 1), :multiply(1, 2)]
  expect accepts(4, steps, [0, 1, 2, 1], costs: no_costs)
  expect not accepts(4, steps, [0, 1, 1, 1], costs: no_costs)
}

test "a step whose value goes unused is rejected, even if it's free" {
  expect accepts(3, [:square(0, 1), :multiply(1, 0)], [0, 1, 1], costs: no_costs)
  steps: List<Step> = [:square(0, 1), :square(0, 1), :multiply(each(1, 2), 0)]
  expect not accepts(3, steps, [0, 1, 2, 1], costs: no_costs)
}

test "reading an entry before it's computed is rejected" {
  expect not accepts(2, [:multiply(0, each(1, 2))], [0, 1])
}

test "a recipe that's dearer than square-and-multiply is rejected" {
  // This reaches 4 as 1, 2, 3, 4, where two squarings would do.
  steps: List<Step> = [:square(0, 1), :multiply(1, 0), :multiply(2, 0)]
  expect not accepts(4, steps, [0, 1, 1, 1])
  expect accepts(4, steps, [0, 1, 1, 1], costs: Costs { square: 2, multiply: 1 })
}

test "a step that writes a slot that it reads is rejected, if they're to be apart" {
  steps: List<Step> = [:square(0, 1), each(Step.multiply(1, 0), Step.multiply(0, 1))]
  expect accepts(3, steps, [0, 1, 2], is_apart: true)
  expect not accepts(3, steps, [0, 1, 1], is_apart: true)

  expect accepts(4, [:square(0, 1), :multiply(1, 1)], [0, 1, 2], is_apart: true)
  expect not accepts(4, [:square(0, 1), :square(1, 1)], [0, 1, 1], is_apart: true)
  expect not accepts(4, [:square(0, 2)], [0, 1], is_apart: true)
}
