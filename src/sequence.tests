fn completed(digits: [Int]) -> Sequence {
  var sequence = Sequence()
  for digit in digits { sequence.add(digit, true) }
  sequence.complete()
  sequence
}

fn values_for(digits: [Int]) -> List<Int> { completed(digits).members.map(member => member.value) }

test values_for {
  [1]       => [1]
  [7, 3, 5] => [1, 2, 3, 5, 7]
  [11]      => [1, 2, 4, 5, 10, 11]
  [5, 50]   => [1, 2, 4, 5, 10, 20, 25, 50]
}

test "each member is the sum of two, and only those asked for are digits" (drawn: List<u32>) {
  digits = drawn.map(digit => Int(digit) + 1)
  members = completed(digits).members
  values = Set.of(members.map(member => member.value))
  expect values.size == members.size and members.map(member => member.value).is_sorted()
  expect digits.all(digit => values.has(digit))
  for member in members[1..] {
    expect values.any(other => values.has(member.value - other))
    expect member.is_digit == digits.has(member.value)
  }
}
