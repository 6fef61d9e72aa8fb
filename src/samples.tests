// The inputs that the tests share.
import big { Nat }
import ./chain { Chain, Step }
import ./costs { Costs }

pub const unit_costs = Costs { square: 1, multiply: 1 }

// The entries are 1, 2, 3, 12 and 15. That's one operation fewer than square-and-multiply takes.
pub const fifteen: List<Step> = [:square(0, 1), :multiply(1, 0), :square(2, 2), :multiply(3, 2)]

pub type FewSlots = Size where 1 <= it <= 12

pub fn nat(n: Int) -> Nat { Nat.from_u64(u64(n)) }

// The lengths of an exponent's runs, from the top: ones, then zeros, then ones, and so on. Runs of
// these lengths give both dense stretches and ones that cross a 64-bit word.
pub table Run | length: Size {
  single      | 1
  double      | 2
  triple      | 3
  short       | 7
  word        | 64
  long        | 71
}

pub type Shape = List<Run> where 1 <= it.size <= 24

pub fn digits_with(shape: Shape) -> Text {
  var digits = ""
  for index, run in shape {
    digits.add((if index % 2 == 0 { "1" } else { "0" }).repeat(run.length))
  }

  digits
}

pub fn exponent_with(shape: Shape) -> Nat { from_binary(digits_with(shape)) }

pub fn from_binary(digits: Str) -> Nat {
  Nat.parse_radix(digits, 2, digits.size) else panic("these are binary digits")
}

// A step whose operands are still to be fitted to the entries before it.
pub data Draw { left: u8, right: u8, squarings: u8? }

pub fn chain_from(draws: [Draw]) -> Chain {
  var chain = Chain {}
  for index, draw in draws {
    left = index - Int(draw.left) % (index + 1)
    right = Int(draw.right) % (index + 1)
    chain.steps.push(match draw.squarings {
      some(times) => :square(left, 1 + Int(times) % 5)
      none => :multiply(left, right)
    })
  }

  chain
}
