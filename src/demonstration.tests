import ./chain { Chain, square_and_multiply }
import ./formula
import ./model { exponent_reached }
import ./recipe { assign_slots }
import ./samples { Draw, chain_from, nat }

test "any recipe agrees with the library's power" (draws: List<Draw>, base: Nat, modulus: Nat) {
  if modulus.is_zero() { return }
  chain = chain_from(draws)
  expect follow(assign_slots(chain), base, modulus)
    == big.pow_mod(base, exponent_reached(chain), modulus)
}

test "the power p - 2 inverts a number modulo the prime p" {
  prime = formula.parse("2^255 - 19")
  recipe = assign_slots(square_and_multiply(formula.parse("2^255 - 21")))
  expect big.mul_mod(follow(recipe, nat(9), prime), nat(9), prime) == nat(1)
}

test "a recipe with no steps still reduces its base" {
  expect follow(assign_slots(Chain {}), nat(17), nat(5)) == nat(2)
  expect follow(assign_slots(Chain {}), nat(17), nat(1)) == nat(0)
}
