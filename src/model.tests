// Slow and obvious versions, for the tests to compare with. They're kept apart from the code that
// they check, however alike the two look.
import big { Nat }
import ./chain { Chain }
import ./costs { Costs, Counts }
import ./recipe { Recipe }
import ./samples { nat }

fn doubled(exponent: Nat, times: Size) -> Nat {
  var sum = copy exponent
  for _ in 0..times { sum = sum.add(sum) }
  sum
}

// Returns the exponent of the chain's last entry, using nothing but additions.
pub fn exponent_reached(chain: Chain) -> Nat {
  var entries: List<Nat> = [nat(1)]
  for step in chain.steps {
    entries.push(match step {
      :square(entry, times) => doubled(entries[entry], times)
      :multiply(left, right) => entries[left].add(entries[right])
    })
  }

  entries[entries.size - 1]
}

// Follows a recipe as its reader would, with whatever each slot holds at the time.
pub fn exponent_in_slots(recipe: Recipe) -> Nat {
  var held = Map.of_pairs([(0, nat(1))]), latest = nat(1)
  for index, step in recipe.chain.steps {
    latest = match step {
      :square(entry, times) => doubled(held[recipe.slots[entry]], times)
      :multiply(left, right) => held[recipe.slots[left]].add(held[recipe.slots[right]])
    }

    held[recipe.slots[index + 1]] = latest
  }

  latest
}

// Returns true if every entry but the last is read by some step.
pub fn uses_every_step(chain: Chain) -> Bool {
  var unread = Set<Int>()
  for index, step in chain.steps {
    unread.add(index)
    (left, right) = step.operands()
    _ = unread.swap_remove(left)
    _ = unread.swap_remove(right)
  }

  unread.is_empty()
}

// Returns true if any one squaring or multiplication writes a slot that it reads.
pub fn works_in_place(recipe: Recipe) -> Bool {
  for index, step in recipe.chain.steps {
    target = recipe.slots[index + 1]
    sources: List<Size> = match step {
      :square(entry, times) => List.filled(times - 1, target) + [recipe.slots[entry]]
      :multiply(left, right) => [recipe.slots[left], recipe.slots[right]]
    }

    if sources.has(target) { return true }
  }

  false
}

pub fn square_and_multiply_cost(exponent: Nat, costs: Costs) -> Int {
  (exponent.bit_length() - 1) * costs.square + (exponent.count_ones() - 1) * costs.multiply
}

// Counts the operations that follow a table's. Start from the first piece's power, square for each
// later bit, and multiply for each later piece that isn't zero.
fn with_pieces(table: Counts, pieces: [Str]) -> Counts {
  Counts {
    squarings: table.squarings + pieces[1..].sum(piece => piece.size),
    multiplications: table.multiplications + pieces[1..].count(piece => piece != "0"),
  }
}

// Counts the operations of the textbook recipe with a run of k ones, for these binary digits.
pub fn textbook_run_counts(digits: Str, k: Size) -> Counts {
  var table = Counts {}, built = 1
  for bit in k.to_radix(2, 1).bytes[1..] {
    table.squarings += built
    table.multiplications += 1
    built *= 2
    if bit == '1' {
      table.squarings += 1
      table.multiplications += 1
      built += 1
    }
  }

  run = "1".repeat(k)
  var pieces = List<Str>(), rest = digits
  while not rest.is_empty() {
    size = if rest.starts_with(run) { k } else { 1 }
    pieces.push(rest[..size])
    rest = rest[size..]
  }

  with_pieces(table, pieces)
}

// Counts the operations of textbook sliding windows of this width, for these binary digits.
pub fn textbook_window_counts(digits: Str, width: Size) -> Counts {
  var pieces = List<Str>(), rest = digits
  while not rest.is_empty() {
    var size = if rest.starts_with("1") { min(width, rest.size) } else { 1 }
    while size > 1 and rest[size - 1] == '0' { size -= 1 }
    pieces.push(rest[..size])
    rest = rest[size..]
  }

  with_pieces(Counts { squarings: 1, multiplications: (1 << (width - 1)) - 1 }, pieces)
}
