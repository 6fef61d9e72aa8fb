// A recipe is a chain whose entries have been given slots to live in.
import ./chain { Chain }

// Slot 0 holds x, which is never written. The temporary slots are numbered from 1.
pub type Slot = Size

// Entry i of the chain is written to `slots[i]`, and read from there.
pub data Recipe { chain: Chain, slots: List<Slot> }

// Returns how many temporary slots the recipe takes.
pub fn Recipe.slot_count(self) -> Size {
  claim every slot in @slots { slot <= result }
  claim result == 0 or @slots.has(result)

  @slots.max() else 0
}

// Frees each entry's slot as the entry is read for the last time, and only opens a new slot when
// none is free. If every entry is used, no assignment for this order of steps takes fewer.
pub fn assign_slots(take chain: Chain) -> Recipe {
  var last_reader = List.filled(chain.steps.size + 1, chain.steps.size)
  for index, step in chain.steps {
    (left, right) = step.operands()
    last_reader[left] = index
    last_reader[right] = index
  }

  var slots: List<Slot> = [0], free = List<Slot>(), opened = 0
  slots.reserve(chain.steps.size)
  for index, step in chain.steps {
    // The left operand's slot is freed last and so is reused first, as in `t1 = t1 * t2`.
    (left, right) = step.operands()
    if right != left and slots[right] != 0 and last_reader[right] == index {
      free.push(slots[right])
    }

    if slots[left] != 0 and last_reader[left] == index { free.push(slots[left]) }
    if free.pop() is some(slot) {
      slots.push(slot)
    } else {
      opened += 1
      slots.push(opened)
    }
  }

  Recipe { chain, slots }
}
