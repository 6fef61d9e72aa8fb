// A recipe is a chain whose entries have been given slots to live in.
import ./chain {
  Chain, exponents_of, is_in_order, is_straight, is_unrolled, reads_entry, result_of,
}
import ./rules { held, is_intact, keeps_apart, keeps_to_slots, never_reads_overwritten, reached }

// Slot 0 holds x, which is never written. The temporary slots are numbered from 1.
pub type Slot = Size

// Entry i of the chain is written to `slots[i]`, and read from there.
pub data Recipe { chain: Chain, slots: List<Slot> }

// Returns how many temporary slots the recipe takes.
pub fn Recipe.slot_count(self) -> Size {
  claim every slot in @slots { slot <= result }
  claim result == 0 or @slots.has(result)

  @slots.max() else 0
}

// Frees each entry's slot as the entry is read for the last time, and only opens a new slot when
// none is free. If every entry is used, no assignment for this order of steps takes fewer.
pub fn assign_slots(take chain: Chain) -> Recipe {
  claim result.chain == old chain
  claim keeps_to_slots(result, result.slot_count())
  claim if is_straight(result.chain.steps) { result.slot_count() <= 1 }
  claim never_reads_overwritten(result)
  claim reached(result) == result_of(result.chain.steps) by {
    intact_slots_hold_their_entries(result, result.chain.steps.size)
  }

  last_reader = last_readers(chain)
  var slots: List<Slot> = [0], free = List<Slot>(), opened = 0
  slots.reserve(chain.steps.size)
  for index, step in chain.steps {
    invariant slots.size == index + 1 and slots[0] == 0 and 0 <= opened <= index
    invariant every entry in 1..index + 1 { 1 <= slots[entry] <= opened }
    invariant every slot in free { 1 <= slot <= opened }
    invariant every j in 0..free.size {
      every i in 0..j { free[i] != free[j] }
    }

    // An entry that's still to be read is in its slot, and that slot isn't free.
    invariant every entry in 0..index + 1 {
      if last_reader[entry] >= index { is_intact(slots, entry, index) }
    }

    invariant every entry in 0..index + 1 {
      if last_reader[entry] >= index {
        every slot in free { slot != slots[entry] }
      }
    }

    invariant every done in 0..index {
      is_intact(slots, chain.steps[done].operands().0, done)
        and is_intact(slots, chain.steps[done].operands().1, done)
    }

    // The left operand's slot is freed last and so is reused first, as in `t1 = t1 * t2`.
    (left, right) = step.operands()
    if right != left and slots[right] != 0 and last_reader[right] == index {
      free.push(slots[right])
    }

    if slots[left] != 0 and last_reader[left] == index { free.push(slots[left]) }
    if free.pop() is some(slot) {
      slots.push(slot)
    } else {
      opened += 1
      slots.push(opened)
    }
  }

  Recipe { chain, slots }
}

// For routines that can't work in place. Each step writes the lowest slot whose value neither it
// nor a later step needs. If every entry is used, that takes at most one slot more than in place.
pub fn assign_slots_apart(take chain: Chain) -> Recipe {
  proved require is_unrolled(chain.steps), is_in_order(chain.steps)
  claim result.chain == old chain
  claim keeps_apart(result)
  claim keeps_to_slots(result, result.slot_count())
  claim result.slot_count() <= result.chain.steps.size
  claim if is_straight(result.chain.steps) { result.slot_count() <= 2 }
  claim never_reads_overwritten(result)
  claim reached(result) == result_of(result.chain.steps) by {
    intact_slots_hold_their_entries(result, result.chain.steps.size)
  }

  last_reader = last_readers(chain)

  // For each slot, the last step that reads its value. x stays to the end.
  var needed_until: List<Size> = [chain.steps.size]
  var slots: List<Slot> = [0]
  slots.reserve(chain.steps.size)
  for index in 0..chain.steps.size {
    invariant slots.size == index + 1 and slots[0] == 0
    invariant 1 <= needed_until.size <= index + 1 and needed_until[0] == chain.steps.size
    invariant every entry in 1..index + 1 { 1 <= slots[entry] < needed_until.size }

    // An entry that's still to be read is in its slot, and that slot isn't free.
    invariant every entry in 0..index + 1 {
      if last_reader[entry] >= index {
        is_intact(slots, entry, index) and needed_until[slots[entry]] >= last_reader[entry]
      }
    }

    // Each step's operands outlast the step itself.
    invariant every done in 0..index {
      is_intact(slots, chain.steps[done].operands().0, done + 1)
        and is_intact(slots, chain.steps[done].operands().1, done + 1)
    }

    // A straight chain needs only its latest entry.
    invariant if is_straight(chain.steps) {
      needed_until.size <= 3 and every slot in 1..needed_until.size {
        if slot == slots[index] {
          needed_until[slot] == last_reader[index]
        } else {
          needed_until[slot] < index
        }
      }
    }

    prove if is_straight(chain.steps) and index > 0 { last_reader[index] == index }
    slot = needed_until.find_where(last => last < index) else needed_until.size
    needed_until.grow_to(slot + 1, 0)
    needed_until[slot] = last_reader[index + 1]
    slots.push(slot)
  }

  Recipe { chain, slots }
}

// Returns the last step that reads each entry, or the number of steps if none does.
fn last_readers(chain: Chain) -> List<Size> {
  claim result.size == chain.steps.size + 1
  claim every index, step in chain.steps {
    every entry in 0..result.size {
      if reads_entry(step, entry) {
        index <= result[entry] < chain.steps.size and reads_entry(chain.steps[result[entry]], entry)
      }
    }
  }

  var last_reader = List<Size>.filled(chain.steps.size + 1, chain.steps.size)
  for index, step in chain.steps {
    (left, right) = step.operands()
    last_reader[left] = index
    last_reader[right] = index
  }

  last_reader
}

proof fn intact_slots_hold_their_entries(recipe: Recipe, done: Int) {
  require recipe.slots.size == recipe.chain.steps.size + 1, recipe.slots[0] == 0
  require never_reads_overwritten(recipe), 0 <= done <= recipe.chain.steps.size
  decreases done
  claim every entry in 0..done + 1 {
    if is_intact(recipe.slots, entry, done) {
      held(recipe, done, recipe.slots[entry]) == exponents_of(recipe.chain.steps[..done])[entry]
    }
  }

  if done > 0 { intact_slots_hold_their_entries(recipe, done - 1) }
}
