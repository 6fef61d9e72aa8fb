// What every recipe has to satisfy, and the check that decides it. The searches only propose
// recipes, so they're free to be clever: no recipe is printed unless it passes here.
import big { Nat }
import ./chain { Entry, Step, cost_of, has_no_unused_step, is_read, ones_in }
import ./costs { Costs }
import ./recipe { Recipe, Slot }

pub type SlotLimit = Int where it >= 1

// What the user asked for.
pub data Request {
  exponent: Nat,
  costs: Costs,
  slot_limit: SlotLimit,
  is_apart: Bool = false,  // the user's routines can't work in place
}

// A second step reads what the first wrote, so if they're apart, one slot allows only one step.
pub fn Request.has_enough_slots(self) -> Bool {
  claim result == (not @is_apart or @slot_limit >= 2 or @exponent.value() <= 2)

  not @is_apart or @slot_limit >= 2 or @exponent.compare(Nat.from_u64(2)) <= 0
}

// x is in slot 0, and every step writes to a slot from 1 up to the limit.
pub spec fn keeps_to_slots(recipe: Recipe, limit: Int) -> Bool {
  recipe.slots.size == recipe.chain.steps.size + 1
    and recipe.slots[0] == 0
    and every entry in 1..recipe.slots.size { 1 <= recipe.slots[entry] <= limit }
}

// After `done` steps, the entry has been computed, and nothing since has been written to its slot.
pub spec fn is_intact(slots: [Slot], entry: Int, done: Int) -> Bool {
  0 <= entry <= done < slots.size
    and every later in entry + 1..done + 1 { slots[later] != slots[entry] }
}

pub spec fn never_reads_overwritten(recipe: Recipe) -> Bool {
  every done, step in recipe.chain.steps {
    match step {
      :square(entry, _) => is_intact(recipe.slots, entry, done)
      :multiply(left, right) =>
        is_intact(recipe.slots, left, done) and is_intact(recipe.slots, right, done)
    }
  }
}

// No step writes a slot that it reads. One that squared twice would have to, so none does.
pub spec fn keeps_apart(recipe: Recipe) -> Bool {
  every done, step in recipe.chain.steps {
    target = slot_of(recipe, done + 1)
    match step {
      :square(entry, times) => times == 1 and slot_of(recipe, entry) != target
      :multiply(left, right) => slot_of(recipe, left) != target and slot_of(recipe, right) != target
    }
  }
}

// The exponent of x that a slot holds after `done` steps, for someone who follows the recipe and
// knows only its slots. A slot that hasn't been written counts as x^0.
pub spec fn held(recipe: Recipe, done: Int, slot: Int) -> Int {
  decreases done
  claim result >= 0

  if done <= 0 or done > recipe.chain.steps.size {
    return if slot == 0 { 1 } else { 0 }
  }

  if slot != slot_of(recipe, done) { return held(recipe, done - 1, slot) }
  match recipe.chain.steps[done - 1] {
    :square(entry, times) => held(recipe, done - 1, slot_of(recipe, entry)) * big.power(2, times)
    :multiply(left, right) =>
      held(recipe, done - 1, slot_of(recipe, left)) + held(recipe, done - 1, slot_of(recipe, right))
  }
}

pub spec fn slot_of(recipe: Recipe, entry: Int) -> Int { recipe.slots.get(entry) else 0 }

// The exponent in the slot that the recipe returns.
pub spec fn reached(recipe: Recipe) -> Int {
  held(recipe, recipe.chain.steps.size, slot_of(recipe, recipe.chain.steps.size))
}

// Plain square-and-multiply gets x^n by squaring x^(n / 2), and multiplying by x if n is odd.
pub spec fn plain_cost_of(n: Int, costs: Costs) -> Int {
  if n <= 1 { return 0 }
  plain_cost_of(n / 2, costs) + costs.square + if n % 2 == 1 { costs.multiply } else { 0 }
}

pub proof fn plain_cost_follows_bits(n: Int, costs: Costs) {
  require n >= 1
  claim plain_cost_of(n, costs)
    == costs.square * (big.bit_size(n) - 1) + costs.multiply * (ones_in(n) - 1)

  if n > 1 { plain_cost_follows_bits(n / 2, costs) }
}

pub spec fn keeps_every_rule(recipe: Recipe, request: Request) -> Bool {
  keeps_to_slots(recipe, request.slot_limit)
    and never_reads_overwritten(recipe)
    and (not request.is_apart or keeps_apart(recipe))
    and has_no_unused_step(recipe.chain.steps)
    and reached(recipe) == request.exponent.value()
    and cost_of(recipe.chain.steps, request.costs)
      <= plain_cost_of(request.exponent.value(), request.costs)
}

pub fn Request.accepts(self, recipe: Recipe) -> Bool {
  claim result == keeps_every_rule(recipe, self)

  // A cost could only overflow with billions of operations.
  claim never panics except [total_cost, plain_cost]

  fits(recipe, @slot_limit)
    and has_sound_reads(recipe)
    and (not @is_apart or has_no_overlap(recipe))
    and reads_every_entry(recipe.chain.steps)
    and final_exponent(recipe).compare(@exponent) == 0
    and total_cost(recipe.chain.steps, @costs) <= plain_cost(@exponent, @costs)
}

fn fits(recipe: Recipe, limit: Int) -> Bool {
  claim result == keeps_to_slots(recipe, limit)

  if recipe.slots.size != recipe.chain.steps.size + 1 or recipe.slots[0] != 0 { return false }
  for entry in 1..recipe.slots.size {
    if not (1 <= recipe.slots[entry] <= limit) { return false }
  }

  true
}

fn has_sound_reads(recipe: Recipe) -> Bool {
  require recipe.slots.size == recipe.chain.steps.size + 1
  claim result == never_reads_overwritten(recipe)

  slots = recipe.slots
  var occupants = Map<Slot, Entry>()
  occupants[slots[0]] = 0
  for done, step in recipe.chain.steps {
    invariant every entry in 0..done + 1 {
      (occupants.get(slots[entry]) == entry) == is_intact(slots, entry, done)
    }

    (left, right) = step.operands()
    if left > done or occupants.get(slots[left]) != left { return false }
    if right > done or occupants.get(slots[right]) != right { return false }
    occupants[slots[done + 1]] = done + 1
  }

  true
}

fn has_no_overlap(recipe: Recipe) -> Bool {
  claim result == keeps_apart(recipe)

  slots = recipe.slots
  for done, step in recipe.chain.steps {
    (left, right) = step.operands()
    if slots[left] == slots[done + 1] or slots[right] == slots[done + 1] { return false }
    if step is :square(_, times) and times > 1 { return false }
  }

  true
}

fn reads_every_entry(steps: [Step]) -> Bool {
  claim result == has_no_unused_step(steps)

  var was_read = List.filled(steps.size, false)
  for done, step in steps {
    invariant every entry in 0..steps.size { was_read[entry] == is_read(steps[..done], entry) }

    (left, right) = step.operands()
    was_read[left] = true
    was_read[right] = true
  }

  for entry in 1..steps.size {
    if not was_read[entry] { return false }
  }

  true
}

fn final_exponent(recipe: Recipe) -> Nat {
  claim result.value() == reached(recipe)

  slots = recipe.slots
  var exponents = List.filled(recipe.slot_count() + 1, Nat.zero())
  exponents[0] = Nat.from_u64(1)
  for done, step in recipe.chain.steps {
    invariant every slot, exponent in exponents { exponent.value() == held(recipe, done, slot) }

    exponents[slots[done + 1]] = match step {
      :square(entry, times) => exponents[slots[entry]].shl(times)
      :multiply(left, right) => exponents[slots[left]].add(exponents[slots[right]])
    }
  }

  exponents[slots[recipe.chain.steps.size]]
}

fn total_cost(steps: [Step], costs: Costs) -> Int {
  claim result == cost_of(steps, costs)

  var total = 0
  for step in steps {
    total += match step {
      :square(_, times) => costs.square * times
      :multiply(_, _) => costs.multiply
    }
  }

  total
}

pub fn plain_cost(exponent: Nat, costs: Costs) -> Int {
  claim result == plain_cost_of(exponent.value(), costs)

  var total = 0, bit = 0
  while bit < exponent.bit_length() - 1 {
    invariant total + plain_cost_of(exponent.value() / big.power(2, bit), costs)
      == plain_cost_of(exponent.value(), costs)

    proof shift_halves(exponent.value(), bit)
    proof big.power_of_two_is_monotonic(bit + 1, big.bit_size(exponent.value()) - 1)
    total += costs.square + if exponent.has_bit(bit) { costs.multiply } else { 0 }
    bit += 1
  }

  total
}

proof fn shift_halves(n: Int, bit: Int) {
  require n >= 0, bit >= 0
  claim n / big.power(2, bit + 1) == n / big.power(2, bit) / 2
}
