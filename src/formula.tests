import ./samples { Shape, exponent_with }

fn outcome(text: Str) -> Text {
  value = parse(text) catch e { return "{e.column}: {e.message}" }
  value.decimal()
}

test outcome {
  "65537"               => "65537"
  " 1_000\n"            => "1000"
  "0xFf + 0B101"        => "260"
  "2 + 3 * 4^2"         => "50"
  "2^3^2"               => "512"
  "10 - 3 - 2"          => "5"
  "24 / 4 / 2"          => "3"
  "1 - 2 + 5"           => "4"
  "(1 - 3)^2"           => "4"
  "(2^127 - 1 + 1)/4"   => "42535295865117307932921825928971026432"
  "2^2^24 / 2^(2^24-1)" => "2"
  ""                    => "1: expected a number"
  "0x"                  => "1: expected a number"
  "3 + 12f"             => "5: expected a number"
  "-3"                  => "1: expected a number"
  "2 - 3"               => "1: the value is negative"
  "7 / 2"               => "3: the division leaves a remainder"
  "7 / 0"               => "3: division by 0"
  "2^(0-1)"             => "2: the power is negative"
  "2^(2^24+1)"          => "2: the power is too large"
  "9^9^9^9"             => "4: the power is too large"
}

test "an unfinished or overlong formula is refused" {
  expect parse(each("(1", "1)", "1 2", "1.5", "2**3")) fails scan.ParseError { .. }
  expect outcome(each("(", "1^").repeat(10_000)).ends_with("it's nested too deeply")
}

test "nesting is refused from 500 levels up" {
  (opening, closing) = each(("(", ")"), ("1^", ""))
  expect outcome("{opening.repeat(499)}1{closing.repeat(499)}") == "1"
  expect outcome("{opening.repeat(500)}1{closing.repeat(500)}").ends_with("it's nested too deeply")
}

test "a number reads back from each radix" (shape: Shape) {
  n = exponent_with(shape)
  expect parse(n.decimal()) == n
  expect parse("0x{n.to_radix(16)}") == n
  expect parse("0b{n.to_radix(2)}") == n
}
