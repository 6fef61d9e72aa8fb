// The text that the command prints.
part proofs/report

import big { Nat }
import unicode
import ./costs { Costs, cost_text }
import ./notation {
  assignment_at, read_assignment, read_return, read_slot, read_squaring, words_of,
}
import ./planner { Plan }
import ./recipe { Recipe, Slot }
import ./rules { Request }

const comment_column = 24

fn slot_name(slot: Slot) -> Text {
  claim read_slot(result) == slot
  claim is_word(result) and not result.bytes.has('^')

  proof int_reads_back(slot, 0)
  if slot == 0 { "x" } else { "t{slot}" }
}

fn squaring_text(source: Slot, times: Size) -> Text {
  claim read_squaring(result) is some((slot, count)) and slot == source and count == times
  claim is_word(result)

  proof int_reads_back(times, 0)
  power = if times == 1 { "2" } else { "(2^{times})" }
  "{slot_name(source)}^{power}"
}

fn step_line(recipe: Recipe, index: Size, comment: Str) -> Text {
  claim read_assignment(result) == assignment_at(recipe, index)
  claim result.bytes.has('\n') == comment.bytes.has('\n')

  slots = recipe.slots
  target = slot_name(slots[index + 1])
  words: List<Text> = match recipe.chain.steps[index] {
    :square(entry, times) => [target, "=", squaring_text(slots[entry], times)]
    :multiply(left, right) => [target, "=", slot_name(slots[left]), "*", slot_name(slots[right])]
  }

  commented(words, comment)
}

fn commented(words: [Text], comment: Str) -> Text {
  proved require every word in words { is_word(word) }
  claim words_of(result) == words + ["#"] + words_of(comment)
  claim result.bytes.has('\n') == comment.bytes.has('\n')

  code = words.join(" ")
  padded = code.pad_end(comment_column)
  proof joined_words_read_back(words)
  proof padding_adds_no_word(code, comment_column - code.char_count())
  proof comment_adds_its_words(padded, comment)
  "  {padded} # {comment}"
}

fn return_line(slot: Slot) -> Text {
  claim read_return(result) == slot and not result.bytes.has('\n')

  "  return {slot_name(slot)}"
}

// Describes a positive exponent in a few characters, however long it is.
fn brief(exponent: Nat) -> Text {
  bits = exponent.bit_length()
  if bits <= 16 { return exponent.decimal() }

  zeros = exponent.trailing_zeros() else panic("an exponent is positive")
  if zeros == bits - 1 { return "2^{zeros}" }
  if exponent.count_ones() == bits - zeros {
    return if zeros == 0 { "2^{bits} - 1" } else { "2^{bits} - 2^{zeros}" }
  }

  digits = bits.ceil_div(4)
  if digits <= 16 { return "0x{exponent.to_radix(16)}" }
  head = exponent.shr(4 * (digits - 6)).to_radix(16)
  tail = exponent.low_bits(24).to_radix(16).pad_start(6, '0')
  "0x{head}...{tail} ({bits} bits)"
}

pub fn request_text(request: Request) -> Text {
  """
    Exponent: {brief(request.exponent)}
    Costs: {cost_text(request.costs.square)} to square, {cost_text(request.costs.multiply)} to multiply
    Slot limit: {request.slot_limit}

    """
}

// Sets each method's best recipe beside the others.
pub fn comparison_text(plan: Plan) -> Text {
  var rows: List<List<Text>> = [["method", "squarings", "multiplications", "slots", "cost"]]
  for finding in plan.findings {
    var row: List<Text> = [finding.method.title]
    if finding.outcome is :found(best) {
      counts = best.recipe.chain.counts()
      row += ["{counts.squarings}", "{counts.multiplications}", "{best.score.slots}"]
      row.push(cost_text(best.score.cost))
    } else {
      row += ["-", "-", "-", "-"]
    }

    if finding.method == plan.method { row.push("<- chosen") }
    if finding.outcome is :rejected { row.push("<- broke a rule, which is a bug in powchain") }
    rows.push(row)
  }

  unicode.format_table(rows, [:left, :right, :right, :right, :right])
}

// Lists the steps, each with the exponent that it reaches.
pub fn recipe_text(recipe: Recipe, costs: Costs) -> Text {
  counts = recipe.chain.counts()
  var text = "Recipe: {counts.squarings.with_noun("squaring", "squarings")}, "
  text.add("{counts.multiplications.with_noun("multiplication", "multiplications")}, ")
  text.add("{recipe.slot_count().with_noun("slot", "slots")}, ")
  text.add("cost {cost_text(costs.of_counts(counts))}\n")

  slots = recipe.slots
  var exponents = List.filled(recipe.slot_count() + 1, Nat.from_u64(1))
  for index, step in recipe.chain.steps {
    exponent = match step {
      :square(entry, times) => exponents[slots[entry]].shl(times)
      :multiply(left, right) => exponents[slots[left]].add(exponents[slots[right]])
    }

    text.add("{step_line(recipe, index, brief(exponent))}\n")
    exponents[slots[index + 1]] = exponent
  }

  text.add("{return_line(slots[recipe.chain.steps.size])}\n")
  text
}

pub fn demonstration_text(base: Nat, modulus: Nat, power: Nat) -> Text {
  """
    Demonstration, which agrees with a direct modular power:
      x       = {base}
      modulus = {modulus}
      result  = {power}

    """
}
