import ./formula

test "a generous slot limit doesn't make huge tables for an exponent that's nearly all ones" {
  bits = Bits(formula.parse("2^65536 - 3"))
  expect window_tables(bits, 100_000).all(table => table.windows.members.size < 16)
}

test "the table that just fills the slots is tried" {
  slot_limit = each(1, 8, 32, 50)
  expect window_tables(Bits(formula.parse("3^2600")), slot_limit).has(odd_windows(slot_limit - 1))
}
