// Reads a long number as people write it: 65537, 0x7fff_ffed, 0b1011 or (2^255 - 19 + 3) / 8.
import big { Integer, Nat }
import scan { Scanner }

// A few characters such as 9^9^9^9 could otherwise ask for more memory than any machine has.
const max_power_bits = 1 << 24

const number_bytes = ascii_set_where(c => c is '0'..='9' | 'a'..='z' | 'A'..='Z' | '_')

pub fn parse(text: Str) -> Nat fails scan.ParseError {
  var input = scan.new(text)
  value = parse_sum(edit input) catch TooDeep(_) { fail input.error("it's nested too deeply") }
  input.expect_end()
  if value.negative { fail input.error_at(0, "the value is negative") }
  value.magnitude
}

fn parse_sum(edit input: Scanner) -> Integer {
  var sum = parse_product(edit input)
  loop {
    if input.eat_token("+") {
      sum = sum.add(parse_product(edit input))
    } else if input.eat_token("-") {
      sum = sum.sub(parse_product(edit input))
    } else {
      return sum
    }
  }
}

fn parse_product(edit input: Scanner) -> Integer {
  var product = parse_power(edit input)
  loop {
    if input.eat_token("*") {
      product = product.mul(parse_power(edit input))
    } else if input.eat_token("/") {
      sign_at = input.offset() - 1
      divisor = parse_power(edit input)
      division = product.div_rem_floor(divisor) else fail input.error_at(sign_at, "division by 0")

      // Rounding would hide a slip such as (p - 1) / 4 for (p + 1) / 4.
      if not division.remainder.is_zero() {
        fail input.error_at(sign_at, "the division leaves a remainder")
      }

      product = division.quotient
    } else {
      return product
    }
  }
}

fn parse_power(edit input: Scanner) -> Integer {
  max_depth 500

  base = parse_operand(edit input)
  if not input.eat_token("^") { return base }

  sign_at = input.offset() - 1
  exponent = parse_power(edit input)
  if exponent.negative { fail input.error_at(sign_at, "the power is negative") }

  // Each factor adds at least this many bits, and at most twice as many.
  bits_each = max(base.magnitude.bit_length() - 1, 1)
  if exponent.to_int() is some(factors) and factors <= max_power_bits / bits_each {
    return base.pow(factors)
  }

  fail input.error_at(sign_at, "the power is too large")
}

fn parse_operand(edit input: Scanner) -> Integer {
  if input.eat_token("(") {
    inner = parse_sum(edit input)
    input.expect_token(")")
    return inner
  }

  word = input.eat_word(number_bytes)
  number =
    parse_number(word) else fail input.error_at(input.offset() - word.size, "expected a number")

  number.to_integer()
}

fn parse_number(word: Str) -> Nat? {
  digits = word.lower_ascii().replace("_", "")
  if digits.strip_prefix("0x") is some(hex) { return Nat.parse_radix(hex, 16, hex.size) }
  if digits.strip_prefix("0b") is some(binary) { return Nat.parse_radix(binary, 2, binary.size) }
  Nat.parse_decimal(digits, digits.size)
}
