// Writes an exponent as a sum of few terms, each a digit times a power of two.
//
// The digits are the exponents that a table already holds, so each term after the first costs one
// multiplication. Sliding windows are the case in which no two terms overlap. Here they may, with
// carries, which matters most when a slot limit leaves room for only a few digits.
import big { Nat }
import ./costs { Costs }

// How many partial sums are kept for each number of terms.
const beam_width = 4

// Small enough that a digit and a borrow together fit well inside a word.
pub const max_digit = 1 << 30

// An exponent, arranged for quick questions about its bits.
pub type Bits {
  pub readonly size: Size,
  limbs: List<u64>,      // with a zero limb on top
  run_ends: List<Size>,  // for each bit, where its run of equal bits ends
}

pub fn Bits.new(exponent: Nat) -> Bits {
  require not exponent.is_zero()

  size = exponent.bit_length()
  var run_ends = List<Size>.filled(size, size)
  for at in reverse 1..size {
    run_ends[at - 1] = if exponent.has_bit(at - 1) == exponent.has_bit(at) {
      run_ends[at]
    } else {
      at
    }
  }

  Bits { size, limbs: exponent.low_limbs(exponent.limbs.size + 1), run_ends }
}

// Returns the 64 bits from this position up.
pub fn Bits.word(self, at: Size) -> u64 {
  (limb, offset) = (at / 64, at % 64)
  (@limbs[limb] >> offset) | ((@limbs[limb + 1] <<% 1) <<% (63 - offset))
}

// Returns the position of the first one at or above `at`, or the size if there's none.
fn Bits.next_one(self, at: Size) -> Size {
  if at >= @size { @size } else if @word(at) & 1 == 1 { at } else { @run_ends[at] }
}

// Returns how many ones come in a row, from this position up.
fn Bits.ones_from(self, at: Size) -> Size {
  if @word(at) & 1 == 1 { @run_ends[at] - at } else { 0 }
}

// Returns the length of each run of ones, from the top down.
pub fn Bits.run_lengths(self) -> List<Size> {
  var lengths = List<Size>(), at = @next_one(0)
  while at < @size {
    lengths.push(@ones_from(at))
    at = @next_one(@run_ends[at])
  }

  lengths.reverse()
  lengths
}

// The digits to choose from, each list in ascending order. The windows are odd, and start with 1. A
// run of length n stands for 2^n - 1, which may be far too long for a word.
pub data Digits { windows: List<u64>, run_lengths: List<Size> = [] }

// An index into one of those lists.
pub type Digit = window(Size) | run(Size)

// A digit times 2^shift.
pub data Term { digit: Digit, shift: Size }

// A sum of terms from the low end. What it leaves to be covered is the odd number
// `(exponent >> position) - borrow`, times 2^position.
data Partial { position: Size, borrow: u64, parent: Size, digit: Digit }

// A partial sum is better if it has come further, or has come as far and owes less.
fn Partial.beats(self, other: Partial) -> Bool {
  @position > other.position or (@position == other.position and @borrow < other.borrow)
}

// Any real step leaves position 0 behind, and so beats this.
const vacant = Partial { position: 0, borrow: 0, parent: 0, digit: :window(0) }

// The best few partial sums with one number of terms, best first. The best one that owes nothing is
// always kept too, so that the search never needs more terms than plain windows do.
type Beam { leaders: [Partial; beam_width] = [vacant; beam_width], clear: Partial = vacant }

inline fn Beam.offer(edit self, partial: Partial) {
  if partial.borrow == 0 and partial.position > @clear.position { @clear = partial }
  if not partial.beats(@leaders[beam_width - 1]) { return }

  var rank = beam_width - 1
  while rank > 0 and not @leaders[rank - 1].beats(partial) { rank -= 1 }
  if not partial.beats(@leaders[rank]) { return }  // It's there already, by another route.
  for at in reverse rank + 1..beam_width { @leaders[at] = @leaders[at - 1] }
  @leaders[rank] = partial
}

fn Beam.add_to(self, edit partials: List<Partial>) {
  for leader in @leaders {
    if leader.position > 0 { partials.push(leader) }
  }

  if @clear.position > 0 and @leaders[beam_width - 1].beats(@clear) { partials.push(@clear) }
}

// Returns terms that add up to the exponent, with the highest shift first.
pub fn cut(bits: Bits, digits: Digits, costs: Costs) -> List<Term> {
  require digits.windows.first() == 1

  var partials: List<Partial> = [Partial { ..vacant, position: bits.next_one(0) }]
  var top: Partial? = none, top_cost = Int.max_value()
  var level_start = 0, count = 0, is_last_level = false
  while not is_last_level {
    // One more term can pay for itself, if it lets a longer digit on top save squarings.
    is_last_level = top is not none
    var beam = Beam {}
    for parent in level_start..partials.size {
      from = partials[parent]
      each_successor(bits, from, digits, (digit, position, borrow) => {
        next = Partial { position, borrow, parent, digit }
        if position < bits.size {
          beam.offer(next)
        } else {
          cost = costs.multiply * count + costs.square * from.position
          if cost < top_cost { (top, top_cost) = (next, cost) }
        }
      })
    }

    level_start = partials.size
    beam.add_to(edit partials)
    count += 1
  }

  trace_back(partials, top else panic("the digit 1 always gets there"))
}

// Calls `visit` with each digit that can come next, and the position and borrow that it leads to.
// The position is the exponent's size if nothing is left.
inline fn each_successor(bits: Bits, from: Partial, digits: Digits, visit: fn(Digit, Size, u64)) {
  word = bits.word(from.position)
  available = if from.position + 64 >= bits.size { word } else { u64.max_value() }
  for index, window in digits.windows {
    owed = from.borrow + window
    if owed > available { break }
    if owed == word {
      visit(:window(index), bits.next_one(from.position + 64), 0)
    } else {
      // The low bits of the difference are right even if it borrows from the next word.
      zeros = (word -% owed).trailing_zeros()
      visit(:window(index), from.position + zeros, owed >> zeros)
    }
  }

  // A borrow would break up the run that's ahead.
  if from.borrow > 0 { return }
  ones = bits.ones_from(from.position)
  for index, length in digits.run_lengths {
    if length > ones { break }
    visit(:run(index), bits.next_one(from.position + length), 0)
  }
}

fn trace_back(partials: [Partial], top: Partial) -> List<Term> {
  var terms = List<Term>(), last = top
  loop {
    parent = partials[last.parent]
    terms.push(Term { digit: last.digit, shift: parent.position })
    if last.parent == 0 { return terms }
    last = parent
  }
}
