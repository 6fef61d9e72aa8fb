// The text that the command prints.
part proofs/report

import big { Nat }
import unicode
import ./chain { cost_follows_counts, cost_of, multiplications_in, squarings_in }
import ./costs { Costs, cost_text }
import ./methods { Finding }
import ./notation {
  assignment_at, held_by_reader, reached_by_reader, read_assignment, read_return, read_slot,
  read_squaring, spells, words_of,
}
import ./planner { Plan }
import ./recipe { Recipe, Slot }
import ./rules {
  Request, held, is_intact, keeps_to_slots, never_reads_overwritten, reached, slot_of,
}

const comment_column = 24

pub fn slot_name(slot: Slot) -> Text {
  claim read_slot(result) == slot
  claim is_word(result) and not result.bytes.has('^')

  if slot == 0 { "x" } else { "t{slot}" }
}

fn squaring_text(source: Slot, times: Size) -> Text {
  claim read_squaring(result) is some((slot, count)) and slot == source and count == times
  claim is_word(result)

  power = if times == 1 { "2" } else { "(2^{times})" }
  "{slot_name(source)}^{power}"
}

fn step_line(recipe: Recipe, index: Size, exponent: Nat) -> Text {
  // The comment is about the exponent that this step really reaches.
  proved require exponent.value() == held(recipe, index + 1, slot_of(recipe, index + 1))
  claim result.ends_with(" # " + brief(exponent))

  claim read_assignment(result) == assignment_at(recipe, index)
  claim not result.bytes.has('\n')

  slots = recipe.slots
  target = slot_name(slots[index + 1])
  words: List<Text> = match recipe.chain.steps[index] {
    :square(entry, times) => [target, "=", squaring_text(slots[entry], times)]
    :multiply(left, right) => [target, "=", slot_name(slots[left]), "*", slot_name(slots[right])]
  }

  commented(words, brief(exponent))
}

fn commented(words: [Text], comment: Str) -> Text {
  proved require every word in words { is_word(word) }
  claim words_of(result) == words + ["#"] + words_of(comment)
  claim result.bytes.has('\n') == comment.bytes.has('\n')

  code = words.join(" ")
  padded = code.pad_end(comment_column)
  proof joined_words_read_back(words)
  proof padding_adds_no_word(code, comment_column - code.char_count())
  proof comment_adds_its_words(padded, comment)
  "  {padded} # {comment}"
}

fn return_line(slot: Slot) -> Text {
  claim read_return(result) == slot and not result.bytes.has('\n')

  "  return {slot_name(slot)}"
}

// Describes a positive exponent in a few characters, however long it is.
fn brief(exponent: Nat) -> Text {
  claim not result.bytes.has('\n')

  bits = exponent.bit_length()
  if bits <= 16 { return exponent.decimal() }

  zeros = exponent.trailing_zeros() else panic("an exponent is positive")
  if zeros == bits - 1 { return "2^{zeros}" }
  if exponent.count_ones() == bits - zeros {
    return if zeros == 0 { "2^{bits} - 1" } else { "2^{bits} - 2^{zeros}" }
  }

  if bits <= 64 { return "0x{low_word(exponent).hex(1)}" }
  head = low_word(exponent.shr(4 * (bits.ceil_div(4) - 6)))
  tail = low_word(exponent.low_bits(24))
  "0x{head.hex(6)}...{tail.hex(6)} ({bits} bits)"
}

fn low_word(number: Nat) -> u64 { number.low_limbs(1)[0] }

pub fn request_text(request: Request) -> Text {
  """
    Exponent: {brief(request.exponent)}
    Costs: {cost_text(request.costs.square)} to square, {cost_text(request.costs.multiply)} to multiply
    Slot limit: {request.slot_limit}

    """
}

// Sets each method's best recipe beside the others.
pub fn comparison_text(plan: Plan) -> Text {
  var rows: List<List<Text>> = [["method", "squarings", "multiplications", "slots", "cost"]]
  for finding in plan.findings {
    rows.push(method_row(finding, finding.method == plan.method))
  }

  unicode.format_table(rows, [:left, :right, :right, :right, :right])
}

fn method_row(finding: Finding, is_chosen: Bool) -> List<Text> {
  // The figures are those of the method's recipe, in the terms that the rules use.
  claim if finding.outcome is :found(best) {
    result.size >= 5
      and parsed_int(result[1]) == squarings_in(best.recipe.chain.steps)
      and parsed_int(result[2]) == multiplications_in(best.recipe.chain.steps)
      and parsed_int(result[3]) == best.recipe.slot_count()
      and result[4] == cost_text(cost_of(best.recipe.chain.steps, best.costs))
  }

  var row: List<Text> = [finding.method.title]
  if finding.outcome is :found(best) {
    counts = best.recipe.chain.counts()
    row += ["{counts.squarings}", "{counts.multiplications}", "{best.score.slots}"]
    row.push(cost_text(best.score.cost))
  } else {
    row += ["-", "-", "-", "-"]
  }

  if is_chosen { row.push("<- chosen") }
  if finding.outcome is :rejected { row.push("<- broke a rule, which is a bug in powchain") }
  row
}

pub fn recipe_text(recipe: Recipe, costs: Costs) -> Text {
  claim result == heading_text(recipe, costs) + "\n" + steps_text(recipe) + "\n"

  "{heading_text(recipe, costs)}\n{steps_text(recipe)}\n"
}

fn heading_text(recipe: Recipe, costs: Costs) -> Text {
  // The figures are those of the recipe, in the terms that the rules use.
  claim result
    == "Recipe: "
      + counted(squarings_in(recipe.chain.steps), "squaring")
      + counted(multiplications_in(recipe.chain.steps), "multiplication")
      + counted(recipe.slot_count(), "slot")
      + "cost {cost_text(cost_of(recipe.chain.steps, costs))}"

  proof cost_follows_counts(recipe.chain.steps, costs)
  counts = recipe.chain.counts()
  var text = "Recipe: {counts.squarings.with_noun("squaring", "squarings")}, "
  text.add("{counts.multiplications.with_noun("multiplication", "multiplications")}, ")
  text.add("{recipe.slot_count().with_noun("slot", "slots")}, ")
  text.add("cost {cost_text(costs.of_counts(counts))}")
  text
}

spec fn counted(count: Int, noun: [u8]) -> [u8] {
  decimal_with_commas(count) + " " + noun + if count == 1 { ", " } else { "s, " }
}

// Lists the steps, each with the exponent that it reaches.
fn steps_text(recipe: Recipe) -> Text {
  claim spells(result, recipe)
  claim if keeps_to_slots(recipe, recipe.slot_count()) and never_reads_overwritten(recipe) {
    reached_by_reader(result) == reached(recipe)
  } by {
    reader_holds_the_same(result, recipe, recipe.chain.steps.size)
  }

  slots = recipe.slots
  var lines = List<Text>(), exponents = List.filled(recipe.slot_count() + 1, Nat.zero())
  exponents[0] = Nat.from_u64(1)
  for done, step in recipe.chain.steps {
    invariant every slot, exponent in exponents { exponent.value() == held(recipe, done, slot) }
    invariant lines.size == done
    invariant every index, line in lines {
      read_assignment(line) == assignment_at(recipe, index) and not line.bytes.has('\n')
    }

    exponent = match step {
      :square(entry, times) => exponents[slots[entry]].shl(times)
      :multiply(left, right) => exponents[slots[left]].add(exponents[slots[right]])
    }

    lines.push(step_line(recipe, done, exponent))
    exponents[slots[done + 1]] = exponent
  }

  lines.push(return_line(slots[recipe.chain.steps.size]))
  proof joined_lines_read_back(lines)
  lines.join("\n")
}

pub fn demonstration_text(base: Nat, modulus: Nat, power: Nat) -> Text {
  """
    Demonstration, which agrees with a direct modular power:
      x       = {base}
      modulus = {modulus}
      result  = {power}

    """
}
