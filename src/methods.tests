// How good each method's row is. src/planner.tests checks that the rows keep the rules.
import ./formula
import ./model { textbook_run_counts, textbook_window_counts }
import ./planner { Plan, plan }
import ./samples { FewSlots, Shape, digits_with, from_binary, unit_costs }

// Returns none if the row has dashes.
fn Plan.row_cost(self, method: Method) -> Int? {
  match @findings[Int(method)].outcome {
    :found(best) => best.score.cost
    :nothing => none
    :rejected => panic("a search broke a rule")
  }
}

// Exponents of any shape.

// Unlike a Shape's runs, these have any length, since the best piece depends on what divides them.
data Stretch { ones: Size where 1 <= it <= 90, zeros: Size where it <= 9 }

type Stretches = List<Stretch> where 1 <= it.size <= 8

fn binary_digits(stretches: Stretches) -> Text {
  stretches.map(stretch => "1".repeat(stretch.ones) + "0".repeat(stretch.zeros)).join("")
}

// Returns a request with room for a recipe that takes this many slots in place.
fn request_for(digits: Str, costs: Costs, slots: Size, is_apart: Bool) -> Request {
  Request { exponent: from_binary(digits), costs, slot_limit: slots + Int(is_apart), is_apart }
}

fn expect_no_textbook_run_is_cheaper(found: Plan, digits: Str, costs: Costs) {
  for k in 4..=digits.size {
    if not digits.contains("1".repeat(k)) { break }
    expect found.row_cost(:runs) is some(cost)
      and cost <= costs.of_counts(textbook_run_counts(digits, k))
  }
}

test "no method drops out or misses a long run, if there are slots for it" (
  shape: Shape,
  costs: Costs,
) {
  (digits, slots) = (digits_with(shape), each(2, 3))
  found = plan(request_for(digits, costs, slots, is_apart: false), 0)
  expect found.row_cost(:windows) is not none and found.row_cost(:tuned) is not none
  if slots >= 3 and digits != "1" { expect found.row_cost(:fractions) is not none }
  expect_no_textbook_run_is_cheaper(found, digits, costs)
}

test "runs of ones are never dearer than the textbook recipe, with a run of any length" (
  stretches: Stretches,
  costs: Costs,
  spare: FewSlots,
  is_apart: Bool,
) {
  digits = binary_digits(stretches)
  found = plan(request_for(digits, costs, 1 + spare, is_apart), 0)
  expect_no_textbook_run_is_cheaper(found, digits, costs)
}

type Width = Size where 2 <= it <= 12

test "sliding windows are never dearer than the textbook recipe, at any width that fits" (
  stretches: Stretches,
  costs: Costs,
  widest: Width,
  is_apart: Bool,
) {
  digits = binary_digits(stretches)
  found = plan(request_for(digits, costs, 1 << (widest - 1), is_apart), 0)
  cost = try found.row_cost(:windows)
  for width in 2..=widest {
    expect cost <= costs.of_counts(textbook_window_counts(digits, width))
  }
}

// Particular exponents.

// Each row's cost is then its number of operations.
fn plan_at_unit_costs(exponent: Str, slot_limit: Size, effort: Effort = 0) -> Plan {
  plan(Request { exponent: formula.parse(exponent), costs: unit_costs, slot_limit }, effort)
}

test "more slots allow wider windows" {
  // These 253 bits have no pattern.
  plans = [1, 2, 4, 8].map(slots => plan_at_unit_costs("3^159", slots))
  lengths = plans.map(found => found.row_cost(:windows) else panic("none fits"))
  expect lengths[0] == plans[0].row_cost(:plain)
  for at in 1..lengths.size { expect lengths[at] < lengths[at - 1] }
}

test "runs of ones beat windows on an exponent that's mostly ones" {
  expect plan_at_unit_costs("2^255 - 21", 8).row_cost(:windows) == 322
  expect plan_at_unit_costs("2^255 - 21", 8, effort: 10).row_cost(:runs) == 266
  expect plan_at_unit_costs("0x5555_5555", 8).row_cost(:runs) is none
}

test "a run of ones is used even if slots and effort are scarce" {
  // A run of 50 takes 7 multiplications, its 4 repeats take one each, and so do the 3 ones below.
  expect plan_at_unit_costs("2^255 - 21", 2).row_cost(:runs) == 254 + 7 + 4 + 3
}

test "with two slots, tuning starts from a lean run table, and beats the textbook recipe" {
  // Without `lean_run_tables`, or if they shared their squarings, both rows would cost 187.
  found = plan_at_unit_costs("2^166 + 2^52 - 21", 2, effort: 2)
  expect found.row_cost(:runs) == 187
  expect found.row_cost(:tuned) == 186
}
