// Writes an exponent as a sum of few terms, each a digit times a power of two.
//
// The digits are the exponents that a table already holds, so each term after the first costs one
// multiplication. Sliding windows are the case in which no two terms overlap. Here they may, with
// carries, which matters most when a slot limit leaves room for only a few digits.
import big { Nat }
import ./costs { Costs }

// How many partial sums are kept for each number of terms.
const beam_width = 16

// Each term at least halves what's owed, so a borrow stays below the largest window.
const borrow_bits = 24
pub const max_window = 1 << borrow_bits

// An exponent, arranged for quick questions about its bits.
pub type Bits {
  pub readonly size: Size,
  limbs: List<u64>,      // with a zero limb on top
  run_ends: List<Size>,  // for each bit, where its run of equal bits ends
}

pub fn Bits.new(exponent: Nat) -> Bits {
  require not exponent.is_zero()

  size = exponent.bit_length()
  var run_ends = List<Size>.filled(size, size)
  for at in reverse 1..size {
    run_ends[at - 1] = if exponent.has_bit(at - 1) == exponent.has_bit(at) {
      run_ends[at]
    } else {
      at
    }
  }

  Bits { size, limbs: exponent.low_limbs(exponent.limbs.size + 1), run_ends }
}

// Returns the 64 bits from this position up.
pub fn Bits.word(self, at: Size) -> u64 {
  (limb, offset) = (at / 64, at % 64)
  (@limbs[limb] >> offset) | ((@limbs[limb + 1] <<% 1) <<% (63 - offset))
}

// Returns the position of the first one at or above `at`, or the size if there's none.
fn Bits.next_one(self, at: Size) -> Size {
  if at >= @size { @size } else if @word(at) & 1 == 1 { at } else { @run_ends[at] }
}

// Returns how many ones come in a row, from this position up.
pub fn Bits.ones_from(self, at: Size) -> Size {
  if @word(at) & 1 == 1 { @run_ends[at] - at } else { 0 }
}

// Returns the length of each run of ones, from the top down.
pub fn Bits.run_lengths(self) -> List<Size> {
  var lengths = List<Size>(), at = @next_one(0)
  while at < @size {
    lengths.push(@ones_from(at))
    at = @next_one(@run_ends[at])
  }

  lengths.reverse()
  lengths
}

// The digits to choose from, each list in ascending order. The windows are odd, and start with 1. A
// run of length n stands for 2^n - 1, which may be far too long for a word.
pub data Digits { windows: List<u64>, run_lengths: List<Size> = [] }

// An index into one of those lists.
pub type Digit = window(Size) | run(Size)

// A digit times 2^shift.
pub data Term { digit: Digit, shift: Size }

// A sum of terms from the low end. What it leaves to be covered is the odd number
// `(exponent >> position) - borrow`, times 2^position. The two are packed so that a larger number
// is a better sum: one that has come further, or has come as far and owes less.
type Partial = Int

fn partial(position: Size, borrow: u64) -> Partial { (position << borrow_bits) - Int(borrow) }

fn position_of(sum: Partial) -> Size { (sum + (1 << borrow_bits) - 1) >> borrow_bits }

fn borrow_of(sum: Partial) -> u64 { u64(-sum & ((1 << borrow_bits) - 1)) }

// Any term leaves position 0 behind, and so beats this.
const vacant: Partial = 0

// The best few partial sums with one number of terms, best first. The best one that owes nothing is
// always kept too, so that the search never needs more terms than plain windows do.
type Beam { leaders: [Partial; beam_width] = [vacant; beam_width], clear: Partial = vacant }

// Most of the program's time is spent here. Where a sum belongs is unpredictable, so it's inserted
// without branches.
inline fn Beam.offer(edit self, sum: Partial) {
  @clear = max(@clear, if borrow_of(sum) == 0 { sum } else { vacant })
  if sum <= @leaders[beam_width - 1] { return }

  var matches = 0
  for rank in 0..beam_width { matches += Int(@leaders[rank] == sum) }
  if matches > 0 { return }

  for rank in reverse 1..beam_width {
    @leaders[rank] = max(@leaders[rank], min(@leaders[rank - 1], sum))
  }

  @leaders[0] = max(@leaders[0], sum)
}

inline fn Beam.each(self, visit: fn(Partial)) {
  for leader in @leaders {
    if leader != vacant { visit(leader) }
  }

  if vacant < @clear < @leaders[beam_width - 1] { visit(@clear) }
}

// Returns terms that add up to the exponent, with the highest shift first.
pub simd fn cut(bits: Bits, digits: Digits, costs: Costs) -> List<Term> {
  require digits.windows.first() == 1, digits.windows[digits.windows.size - 1] <= max_window

  // Level n has the sums of n terms.
  var sums: List<Partial> = [partial(bits.next_one(0), 0)], level_starts: List<Size> = [0]
  whole = partial(bits.size, 0)
  var top_level: Size? = none, top_cost = Int.max_value(), is_last_level = false
  while not is_last_level {
    // One more term can pay for itself, if it lets a longer digit on top save squarings.
    is_last_level = top_level is not none
    level = level_starts.size - 1
    var beam = Beam {}
    for from in sums[level_starts[level]..] {
      each_successor(bits, from, digits, (_, next) => {
        if next != whole { return beam.offer(next) }
        cost = costs.multiply * level + costs.square * position_of(from)
        if cost < top_cost { (top_level, top_cost) = (level, cost) }
      })
    }

    level_starts.push(sums.size)
    beam.each(sum => sums.push(sum))
  }

  last = top_level else panic("the digit 1 always gets there")
  var terms = List<Term>(), reached = whole
  for level in reverse 0..=last {
    (from, digit) =
      step_to(reached, sums[level_starts[level]..level_starts[level + 1]], bits, digits)
    terms.push(Term { digit, shift: position_of(from) })
    reached = from
  }

  terms
}

// Finds the sum and the digit that led to `goal`. That's quicker than recording them for every sum.
// It prefers the lowest position, which for the top term means the fewest squarings.
fn step_to(goal: Partial, level: [Partial], bits: Bits, digits: Digits) -> (Partial, Digit) {
  for from in reverse level {
    var found: Digit? = none
    each_successor(bits, from, digits, (digit, next) => if next == goal { found = digit })
    if found is some(digit) { return (from, digit) }
  }

  panic("every sum came from the level before")
}

// Calls `visit` with each digit that can come next, and the sum that it leads to. If nothing is
// left to cover, that sum's position is the exponent's size.
inline fn each_successor(bits: Bits, from: Partial, digits: Digits, visit: fn(Digit, Partial)) {
  (position, borrow) = (position_of(from), borrow_of(from))
  word = bits.word(position)
  available = if position + 64 >= bits.size { word } else { u64.max_value() }
  for index, window in digits.windows {
    owed = borrow + window
    if owed > available { break }
    if owed == word {
      visit(:window(index), partial(bits.next_one(position + 64), 0))
    } else {
      // The low bits of the difference are right even if it borrows from the next word.
      zeros = (word -% owed).trailing_zeros()
      visit(:window(index), partial(position + zeros, owed >> zeros))
    }
  }

  // A borrow would break up the run that's ahead.
  if borrow > 0 { return }
  ones = bits.ones_from(position)
  for index, length in digits.run_lengths {
    if length > ones { break }
    visit(:run(index), partial(bits.next_one(position + length), 0))
  }
}
