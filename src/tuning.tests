import ./costs { Costs }
import ./formula
import ./model { exponent_in_slots, uses_every_step }
import ./samples { Shape, exponent_with, unit_costs }
import ./terms { Bits }

// A short walk from an empty table only meets the limit if that's low.
type TightLimit = Size where 1 <= it <= 6

test "a walk keeps the exponent and the limit, and never ends dearer than it began" (
  shape: Shape,
  costs: Costs,
  slot_limit: TightLimit,
  seed: Int,
) {
  problem = Problem(exponent_with(shape), costs, slot_limit)
  var rng = random.new(seed)
  best = anneal(Table {}, problem, 30, edit rng)
  expect exponent_in_slots(best.recipe) == problem.exponent
  expect best.recipe.slot_count() <= slot_limit
  expect uses_every_step(best.recipe.chain)
  expect best.score <= Candidate(Table {}.chain_for(problem.bits, costs), costs).score
}

test "every table on an unguided walk reaches the exponent" (shape: Shape, seed: Int) {
  exponent = exponent_with(shape)
  bits = Bits(exponent)
  mutator = Mutator(bits)
  var table = Table {}, rng = random.new(seed)
  for _ in 0..10 {
    table = mutator.changed(table, edit rng)
    candidate = Candidate(table.trim_and_build(bits, unit_costs), unit_costs)
    expect exponent_in_slots(candidate.recipe) == exponent
  }
}

test "from an empty table, it finds the best known chain for 2^127 - 1" {
  // 127 itself takes 10 steps, so this takes 126 squarings and 10 multiplications.
  problem = Problem(formula.parse("2^127 - 1"), unit_costs, slot_limit: 3)
  expect tune([Table {}], [], problem, 2000).score.cost == 136
}
