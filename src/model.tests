// Slow and obvious versions for the tests, and the inputs that they share.
import big { Nat }
import ./chain { Chain }

pub fn nat(n: Int) -> Nat { Nat.from_u64(u64(n)) }

// The lengths of an exponent's runs, from the top: ones, then zeros, then ones, and so on. Runs of
// these lengths give both dense stretches and ones that cross a 64-bit word.
pub table Run | length: Size {
  single      | 1
  double      | 2
  triple      | 3
  short       | 7
  word        | 64
  long        | 71
}

pub type Shape = List<Run> where 1 <= it.size <= 24

pub fn exponent_with(shape: Shape) -> Nat {
  var digits = ""
  for index, run in shape {
    digits.add((if index % 2 == 0 { "1" } else { "0" }).repeat(run.length))
  }

  Nat.parse_radix(digits, 2, digits.size) else panic("these are binary digits")
}

// Returns the exponent of the chain's last entry, using nothing but additions.
pub fn exponent_reached(chain: Chain) -> Nat {
  var entries: List<Nat> = [nat(1)]
  for step in chain.steps {
    match step {
      :square(entry, times) => {
        var doubled = copy entries[entry]
        for _ in 0..times { doubled = doubled.add(doubled) }
        entries.push(doubled)
      }
      :multiply(left, right) => entries.push(entries[left].add(entries[right]))
    }
  }

  entries[entries.size - 1]
}
