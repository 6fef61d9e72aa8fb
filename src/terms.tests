import ./model { Shape, exponent_with, nat }

const unit_costs = Costs { square: 1, multiply: 1 }
const free_squarings = Costs { square: 0, multiply: 1 }

fn sum_of(terms: [Term], digits: [u64]) -> Nat {
  var sum = Nat.zero()
  for term in terms {
    sum = sum.add(Nat.from_u64(digits[term.digit]).shl(term.shift))
  }

  sum
}

fn odd_digits(drawn: [u32]) -> List<u64> {
  var digits = drawn.map(digit => u64(digit % max_digit) | 1)
  digits.push(1)
  digits.sort()
  digits.dedup()
  digits
}

test "the terms add up to the exponent, highest first" (shape: Shape, drawn: List<u32>) {
  exponent = exponent_with(shape)
  digits = odd_digits(drawn)
  terms = cut(Bits(exponent), digits, unit_costs)
  expect sum_of(terms, digits) == exponent
  for at in 1..terms.size { expect terms[at - 1].shift > terms[at].shift }
}

test "every short exponent is cut exactly" {
  digits: List<u64> = [1, 5, 11, 127]
  for n in 1..2000 {
    expect sum_of(cut(Bits(nat(n)), digits, unit_costs), digits) == nat(n)
  }
}

test "it never takes more terms than textbook sliding windows" (shape: Shape) {
  exponent = exponent_with(shape)
  width = each(1..=5)
  var windows = 0, at = exponent.bit_length() - 1
  while at >= 0 {
    if exponent.has_bit(at) { windows += 1 }
    at -= if exponent.has_bit(at) { width } else { 1 }
  }

  digits = List.filled_by(1 << (width - 1), index => u64(2 * index + 1))
  expect cut(Bits(exponent), digits, free_squarings).size <= windows
}

test "terms may overlap" {
  // 1111 is 1010 + 101, where windows of 1 and 101 alone would take four terms.
  expect cut(Bits(nat(0b1111)), [1, 0b101], unit_costs)
    == [Term { digit: 1, shift: 1 }, Term { digit: 1, shift: 0 }]
}

test "the costs decide whether a longer top digit is worth another term" {
  // 513 is 512 + 1, and also 127 * 4 + 2 * 1 + 3.
  bits = Bits(nat(513))
  expect cut(bits, [1, 3, 127], free_squarings).map(term => term.shift) == [9, 0]
  expect cut(bits, [1, 3, 127], unit_costs).map(term => term.shift) == [2, 1, 0]
}
