// A recipe as calls to the user's routines.
import big
import ./chain { multiplications_in, squarings_in }
import ./recipe { Recipe, Slot }
import ./rules { held, keeps_apart, keeps_to_slots, never_reads_overwritten, reached }

// The fields have the names that a template gives them.
pub type Operation = square(to: Slot, a: Slot, n: Size) | multiply(to: Slot, a: Slot, b: Slot)

// Returns the recipe's operations, in order. `has_squares` says whether the user has a routine that
// squares several times.
pub fn operations_of(recipe: Recipe, has_squares: Bool) -> List<Operation> {
  // The operations give the recipe's power, with just its squarings and multiplications.
  claim if keeps_to_slots(recipe, recipe.slot_count()) and never_reads_overwritten(recipe) {
    held_after(result, recipe.slots[recipe.chain.steps.size]) == reached(recipe)
  }

  claim squarings_by(result) == squarings_in(recipe.chain.steps)
  claim multiplications_by(result) == multiplications_in(recipe.chain.steps)
  claim every operation in result { suits(operation, recipe, has_squares) }

  slots = recipe.slots
  var operations = List<Operation>()
  spec is_sound = keeps_to_slots(recipe, recipe.slot_count()) and never_reads_overwritten(recipe)
  for done, step in recipe.chain.steps {
    invariant squarings_by(operations) == squarings_in(recipe.chain.steps[..done])

    // Each slot that's been written holds what it does in the recipe.
    invariant every entry in 0..done + 1 {
      if is_sound {
        held_after(operations, slots[entry]) == held(recipe, done, slots[entry])
      }
    }

    spec before = operations
    to = slots[done + 1]
    match step {
      :square(entry, times) if has_squares => operations.push(:square(to, slots[entry], times))
      :square(entry, times) => for count in 0..times {
        invariant squarings_by(operations) == squarings_by(before) + count
        invariant every slot: Int {
          if slot != to or count == 0 { held_after(operations, slot) == held_after(before, slot) }
        }

        invariant if is_sound and count > 0 {
          held_after(operations, to) == held(recipe, done, slots[entry]) * big.power(2, count)
        }

        operations.push(:square(to, if count == 0 { slots[entry] } else { to }, 1))
      }
      :multiply(left, right) => {
        (a, b) = if slots[right] == to { (right, left) } else { (left, right) }
        operations.push(:multiply(to, slots[a], slots[b]))
      }
    }
  }

  operations
}

// The exponent of x in a slot after these operations, or none if it has no proper value.
pub spec fn held_after(operations: [Operation], slot: Int) -> Int? {
  last = operations.last() else return if slot == 0 { 1 } else { none }
  earlier = operations[..operations.size - 1]
  match last {
    :square(to, a, n) if to == slot => (try held_after(earlier, a)) * big.power(2, n)
    :multiply(to, a, b) if to == slot => (try held_after(earlier, a)) + (try held_after(earlier, b))
    else => held_after(earlier, slot)
  }
}

pub spec fn squarings_by(operations: [Operation]) -> Int {
  operations.sum(operation => if operation is :square(_, _, n) { n } else { 0 })
}

pub spec fn multiplications_by(operations: [Operation]) -> Int {
  operations.count(operation => operation is :multiply(_, _, _))
}

// The user has a routine for the operation, and it writes one of the recipe's temporary slots. If
// it reads that slot too, it does so as `a`, and the recipe isn't one that keeps its steps apart.
pub spec fn suits(operation: Operation, recipe: Recipe, has_squares: Bool) -> Bool {
  match operation {
    :square(to, a, n) => recipe.slots[1..].has(to)
      and (n == 1 or has_squares and n > 1)
      and if keeps_apart(recipe) { to != a and n == 1 }
    :multiply(to, a, b) => recipe.slots[1..].has(to)
      and (to != b or to == a)
      and if keeps_apart(recipe) { to != a and to != b }
  }
}
