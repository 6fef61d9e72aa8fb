import ./samples { Shape, exponent_with, nat, unit_costs }

const free_squarings = Costs { square: 0, multiply: 1 }

fn sum_of(terms: [Term], digits: Digits) -> Nat {
  var sum = Nat.zero()
  for term in terms {
    value = match term.digit {
      :window(index) => Nat.from_u64(digits.windows[index])
      :run(index) => exponent_of_ones(digits.run_lengths[index])
    }

    sum = sum.add(value.shl(term.shift))
  }

  sum
}

fn exponent_of_ones(length: Size) -> Nat {
  Nat.parse_radix("1".repeat(length), 2, length) else panic("these are binary digits")
}

fn digits_from(windows: [u32], lengths: [u8]) -> Digits {
  var odd = windows.map(window => u64(window % max_window) | 1)
  odd.push(1)
  Digits {
    windows: Set.of(odd).keys().sorted(),
    run_lengths: Set.of(lengths.map(length => Size(Int(length) % 80 + 1))).keys().sorted(),
  }
}

test "the terms add up to the exponent, highest first" (
  shape: Shape,
  windows: List<u32>,
  lengths: List<u8>,
) {
  exponent = exponent_with(shape)
  digits = digits_from(windows, lengths)
  terms = cut(Bits(exponent), digits, unit_costs)
  expect sum_of(terms, digits) == exponent
  for at in 1..terms.size { expect terms[at - 1].shift > terms[at].shift }
}

test "every short exponent is cut exactly" {
  digits = Digits { windows: [1, 5, 11, 127], run_lengths: [2, 4] }
  for n in 1..2000 {
    expect sum_of(cut(Bits(nat(n)), digits, unit_costs), digits) == nat(n)
  }
}

test "the runs of ones are found" (shape: Shape) {
  var expected = List<Size>()
  for index in 0..shape.size by 2 { expected.push(shape[index].length) }
  expect Bits(exponent_with(shape)).run_lengths() == expected
}

test "a long run is covered by the runs on offer, with the longest on top" {
  digits = Digits { windows: [1], run_lengths: [30, 100] }
  expect cut(Bits(exponent_of_ones(130).shl(5)), digits, unit_costs)
    == [Term { digit: :run(1), shift: 35 }, Term { digit: :run(0), shift: 5 }]
}

test "it never takes more terms than textbook sliding windows" (shape: Shape) {
  exponent = exponent_with(shape)
  width = each(1..=5)
  var windows = 0, at = exponent.bit_length() - 1
  while at >= 0 {
    if exponent.has_bit(at) { windows += 1 }
    at -= if exponent.has_bit(at) { width } else { 1 }
  }

  digits = Digits { windows: List.filled_by(1 << (width - 1), index => u64(2 * index + 1)) }
  expect cut(Bits(exponent), digits, free_squarings).size <= windows
}

test "terms may overlap" {
  // 1111 is 1010 + 101, where windows of 1 and 101 alone would take four terms.
  expect cut(Bits(nat(0b1111)), Digits { windows: [1, 0b101] }, unit_costs)
    == [Term { digit: :window(1), shift: 1 }, Term { digit: :window(1), shift: 0 }]
}

test "the costs decide whether a longer top digit is worth another term" {
  // 513 is 512 + 1, and also 127 * 4 + 2 * 1 + 3.
  bits = Bits(nat(513))
  digits = Digits { windows: [1, 3, 127] }
  expect cut(bits, digits, free_squarings).map(term => term.shift) == [9, 0]
  expect cut(bits, digits, unit_costs).map(term => term.shift) == [2, 1, 0]
}
