// Addition chains. Squaring a power of x doubles its exponent, and multiplying two powers adds
// their exponents, so a chain that reaches n is a way to compute x^n.
import big { Nat }
import ./costs { Counts }

// A position in a chain. Entry 0 is x itself, and step i makes entry i + 1.
pub type Entry = Size

pub const input: Entry = 0

// Repeated squarings are one step, since most of a long chain is made of them.
pub type Step = square(Entry, times: Size) | multiply(Entry, Entry)

// Returns the entries that the step reads. For a squaring, they're the same.
pub fn Step.operands(self) -> (Entry, Entry) {
  match self {
    :square(entry, _) => (entry, entry)
    :multiply(left, right) => (left, right)
  }
}

// A chain's result is its last entry.
pub data Chain { steps: List<Step> = [] }

pub fn Chain.square(edit self, entry: Entry, times: Size) -> Entry {
  if times == 0 { return entry }
  @steps.push(:square(entry, times))
  @steps.size
}

pub fn Chain.multiply(edit self, left: Entry, right: Entry) -> Entry {
  @steps.push(if left == right { :square(left, 1) } else { :multiply(left, right) })
  @steps.size
}

// Raises an entry to a power by square-and-multiply, from the highest bit down.
pub fn Chain.raise_by_bits(edit self, base: Entry, exponent: Nat) -> Entry {
  require not exponent.is_zero()

  var power = base, reached = exponent.bit_length() - 1
  for bit in reverse 0..reached {
    if exponent.has_bit(bit) {
      power = @multiply(@square(power, reached - bit), base)
      reached = bit
    }
  }

  @square(power, reached)
}

pub fn square_and_multiply(exponent: Nat) -> Chain {
  var chain = Chain {}
  _ = chain.raise_by_bits(input, exponent)
  chain
}

pub fn Chain.counts(self) -> Counts {
  var counts = Counts {}
  for step in @steps {
    match step {
      :square(_, times) => counts.squarings += times
      :multiply(_, _) => counts.multiplications += 1
    }
  }

  counts
}
