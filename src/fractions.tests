import ./model { exponent_reached, uses_every_step }
import ./recipe { assign_slots }
import ./samples { Shape, exponent_with, nat, unit_costs }

fn length(chain: Chain) -> Int { chain.counts().squarings + chain.counts().multiplications }

test "any split reaches the exponent, in three slots and two more for each level" (
  shape: Shape,
  divisor: Shape,
) {
  (a, b) = (exponent_with(shape), exponent_with(divisor))
  (n, k) = if a.compare(b) >= 0 { (a, b) } else { (b, a) }
  depth = each(0, 1, 3)
  chain = split_chain(n, k, depth)
  expect exponent_reached(chain) == n
  expect uses_every_step(chain)
  expect assign_slots(chain).slot_count() <= 3 + 2 * depth
}

test "the well-known splits give the shortest chains" {
  expect length(split_chain(nat(15), nat(3), 0)) == 5
  expect length(split_chain(nat(23), nat(5), 0)) == 6
}

test "a repeating pattern is found, even with few slots" {
  // 0xa7 takes 10 steps, and each doubling of the pattern takes its squarings and one more.
  exponent = Nat.parse_radix("a7".repeat(32), 16, 64) else panic("these are hex digits")
  problem = Problem(exponent, unit_costs, slot_limit: 3)
  expect best_split(problem, 4).map(best => length(best.recipe.chain)) == 10 + 248 + 5
}
