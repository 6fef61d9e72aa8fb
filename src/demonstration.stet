// Follows a recipe with long modular arithmetic.
import big { Nat }
import ./recipe { Recipe }
import ./rules { held, reached, slot_of }

// Follows a recipe for this exponent, and compares the result with a direct modular power.
pub fn checked_power(recipe: Recipe, exponent: Nat, base: Nat, modulus: Nat) -> Nat {
  power = follow(recipe, base, modulus)
  if big.pow_mod(base, exponent, modulus) != power {
    panic("the recipe disagrees with a direct modular power")
  }

  power
}

// Returns what the recipe makes of the base, using just the slots that the recipe names.
fn follow(recipe: Recipe, base: Nat, modulus: Nat) -> Nat {
  require not modulus.is_zero()
  claim result.value() == residue(base.value(), reached(recipe), modulus.value())

  slots = recipe.slots
  one = Nat.from_u64(1)
  var values = List.filled(recipe.slot_count() + 1, product(one, one, modulus))
  values[0] = product(base, one, modulus)
  for done, step in recipe.chain.steps {
    invariant every slot, value in values {
      value.value() == residue(base.value(), held(recipe, done, slot), modulus.value())
    }

    match step {
      :square(entry, times) => {
        spec before = held(recipe, done, slot_of(recipe, entry))
        var power = copy values[slots[entry]]
        for count in 0..times {
          invariant power.value()
            == residue(base.value(), before * big.power(2, count), modulus.value())

          spec exponent = before * big.power(2, count)
          proof residues_multiply(base.value(), exponent, exponent, modulus.value())
          prove before * big.power(2, count + 1) == exponent + exponent
          power = product(power, power, modulus)
        }

        values[slots[done + 1]] = power
      }
      :multiply(left, right) => {
        proof residues_multiply(
          base.value(),
          held(recipe, done, slot_of(recipe, left)),
          held(recipe, done, slot_of(recipe, right)),
          modulus.value(),
        )
        values[slots[done + 1]] = product(values[slots[left]], values[slots[right]], modulus)
      }
    }
  }

  values[slots[recipe.chain.steps.size]]
}

fn product(a: Nat, b: Nat, modulus: Nat) -> Nat {
  claim modulus.value() > 0 and result.value() == a.value() * b.value() % modulus.value()

  big.mul_mod(a, b, modulus) else panic("the modulus is positive, and fits in memory")
}

// The true power, modulo the modulus.
pub spec fn residue(base: Int, exponent: Int, modulus: Int) -> Int {
  if modulus > 0 { big.power(base, exponent) % modulus } else { 0 }
}

proof fn residues_multiply(base: Int, a: Int, b: Int, modulus: Int) {
  require base >= 0, a >= 0, b >= 0, modulus > 0
  claim residue(base, a, modulus) * residue(base, b, modulus) % modulus
    == residue(base, a + b, modulus)

  big.exponents_add(base, a, b)
}
