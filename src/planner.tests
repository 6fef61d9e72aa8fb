import ./chain { Chain, Step }
import ./costs { Costs, Counts }
import ./formula
import ./methods { plain_candidate }
import ./model {
  exponent_in_slots, textbook_run_counts, textbook_window_counts, uses_every_step, works_in_place,
}
import ./samples { Shape, exponent_with, fifteen, from_binary, nat, unit_costs }

// States each rule afresh for every method's recipe, including those that lose.
fn expect_rules_hold(request: Request) {
  Request { exponent, costs, slot_limit, is_apart } = request
  plain = (exponent.bit_length() - 1) * costs.square + (exponent.count_ones() - 1) * costs.multiply
  found = plan(request, 0)
  cost = costs.of_counts(found.recipe.chain.counts())
  expect cost <= plain
  for each in found.findings {
    expect each.outcome is not :rejected
    :found(best) = each.outcome else continue

    // A method that loses may be dearer than square-and-multiply, but may break no other rule.
    expect request.accepts(best.recipe) == (best.score.cost <= plain)
    expect exponent_in_slots(best.recipe) == exponent
    expect best.recipe.slots[1..].all(slot => 1 <= slot <= slot_limit)
    expect uses_every_step(best.recipe.chain)
    expect cost <= best.score.cost
    if is_apart { expect not works_in_place(best.recipe) }
    if each.method is :windows | :runs { expect found.row_cost(:tuned) <= best.score.cost }
  }
}

type FewSlots = Size where 1 <= it <= 12

test "the rules hold for any request" (shape: Shape, costs: Costs, slot_limit: FewSlots) {
  expect_rules_hold(Request { exponent: exponent_with(shape), costs, slot_limit })
}

test "apart, the rules hold, and each method does as well as it does with one slot fewer" (
  shape: Shape,
  costs: Costs,
  fewer: FewSlots,
) {
  in_place = Request { exponent: exponent_with(shape), costs, slot_limit: fewer }
  apart = Request { ..in_place, slot_limit: fewer + 1, is_apart: true }
  expect_rules_hold(apart)

  (expected, found) = (plan(in_place, 0), plan(apart, 0))
  expect found.method == expected.method
  expect found.findings.map(counts_of) == expected.findings.map(counts_of)
}

fn counts_of(finding: Finding) -> Counts? {
  if finding.outcome is :found(best) { best.recipe.chain.counts() } else { none }
}

test "apart, one slot is enough for the exponents 1 and 2" {
  costs = Costs { square: each(0, 1, 2), multiply: 1 }
  expect_rules_hold(Request { exponent: nat(each(1, 2)), costs, slot_limit: 1, is_apart: true })
}

// The textbook way to use a run of ones is to build it by doubling its length, and to multiply by x
// for each of the other ones. That takes two slots.
fn cost_with_run(request: Request, length: Size, is_on_top: Bool) -> Int {
  to_build = length.bit_width() + u64(length).count_ones() - 2
  request.costs.of_counts(Counts {
    squarings: request.exponent.bit_length() - 1 + if is_on_top { 0 } else { length - 1 },
    multiplications: to_build + request.exponent.count_ones() - length,
  })
}

test "no method drops out or misses a long run, if there are slots for it" (
  shape: Shape,
  costs: Costs,
) {
  request = Request { exponent: exponent_with(shape), costs, slot_limit: each(2, 3) }
  outcomes = plan(request, 0).findings.map(finding => finding.outcome)
  expect outcomes[Int(Method.windows)] is :found(_) and outcomes[Int(Method.tuned)] is :found(_)
  if request.slot_limit >= 3 and request.exponent != nat(1) {
    expect outcomes[Int(Method.fractions)] is :found(_)
  }

  lengths = Bits(request.exponent).run_lengths()
  for at, length in lengths {
    if length >= 4 and (at == 0 or length == lengths.max()) {
      expect outcomes[Int(Method.runs)] is :found(best)
        and best.score.cost <= cost_with_run(request, length, at == 0)
    }
  }
}

// Unlike a Shape's runs, these have any length, since the best piece depends on what divides them.
data Stretch { ones: Size where 1 <= it <= 90, zeros: Size where it <= 9 }

type Stretches = List<Stretch> where 1 <= it.size <= 8

fn binary_digits(stretches: Stretches) -> Text {
  stretches.map(stretch => "1".repeat(stretch.ones) + "0".repeat(stretch.zeros)).join("")
}

// Returns a request with room for a recipe that takes this many slots in place.
fn request_for(digits: Str, costs: Costs, slots: Size, is_apart: Bool) -> Request {
  Request { exponent: from_binary(digits), costs, slot_limit: slots + Int(is_apart), is_apart }
}

fn Plan.row_cost(self, method: Method) -> Int {
  :found(best) = @findings[Int(method)].outcome else panic("the row has no recipe")
  best.score.cost
}

test "runs of ones are never dearer than the textbook recipe, with a run of any length" (
  stretches: Stretches,
  costs: Costs,
  spare: FewSlots,
  is_apart: Bool,
) {
  digits = binary_digits(stretches)
  found = plan(request_for(digits, costs, 1 + spare, is_apart), 0)
  for k in 4..=digits.size {
    if not digits.contains("1".repeat(k)) { break }
    expect found.row_cost(:runs) <= costs.of_counts(textbook_run_counts(digits, k))
  }
}

type Width = Size where 2 <= it <= 12

test "sliding windows are never dearer than the textbook recipe, at any width that fits" (
  stretches: Stretches,
  costs: Costs,
  widest: Width,
  is_apart: Bool,
) {
  digits = binary_digits(stretches)
  found = plan(request_for(digits, costs, 1 << (widest - 1), is_apart), 0)
  for width in 2..=widest {
    expect found.row_cost(:windows) <= costs.of_counts(textbook_window_counts(digits, width))
  }
}

test "the rules hold for every short exponent" {
  slot_limit = each(1, 2, 3, Int.max_value())
  for n in 1..=130 {
    expect_rules_hold(Request { exponent: nat(n), costs: unit_costs, slot_limit })
  }
}

test "apart, the rules hold for every short exponent" {
  slot_limit = each(2, 3, Int.max_value())
  for n in 1..=130 {
    expect_rules_hold(Request { exponent: nat(n), costs: unit_costs, slot_limit, is_apart: true })
  }
}

// Returns how many operations a method needs, or none if it has no recipe.
fn length_by(method: Method, exponent: Str, slot_limit: Size, effort: Effort = 0) -> Int? {
  request = Request { exponent: formula.parse(exponent), costs: unit_costs, slot_limit }
  match plan(request, effort).findings[Int(method)].outcome {
    :found(best) => best.score.cost
    :nothing => none
    :rejected => panic("a search broke a rule")
  }
}

test "more slots allow wider windows" {
  // These 253 bits have no pattern.
  exponent = "3^159"
  expect length_by(:windows, exponent, 1) == length_by(:plain, exponent, 1)
  lengths = [1, 2, 4, 8].map(slots => length_by(:windows, exponent, slots) else panic("none fits"))
  for at in 1..lengths.size { expect lengths[at] < lengths[at - 1] }
}

test "runs of ones beat windows on an exponent that's mostly ones" {
  expect length_by(:windows, "2^255 - 21", 8) == 322
  expect length_by(:runs, "2^255 - 21", 8, effort: 10) == 266
  expect length_by(:runs, "0x5555_5555", 8) is none
}

test "a run of ones is used even if slots and effort are scarce" {
  // A run of 50 takes 7 multiplications, its 4 repeats take one each, and so do the 3 ones below.
  expect length_by(:runs, "2^255 - 21", 2) == 254 + 7 + 4 + 3
}

test "a run that isn't on top fits in two slots too" {
  costs = Costs { square: 0, multiply: 1 }
  request = Request { exponent: formula.parse("2^300 + 2^255 - 1"), costs, slot_limit: 2 }

  // A run of 85 takes 9 multiplications, and is used 3 times.
  expect plan(request, 0).recipe.chain.counts().multiplications == 9 + 3
}

test "with two slots, tuning starts from a lean run table, and beats the textbook recipe" {
  // Without `lean_run_tables`, or if they shared their squarings, both rows would cost 187.
  expect length_by(:runs, "2^166 + 2^52 - 21", 2, effort: 2) == 187
  expect length_by(:tuned, "2^166 + 2^52 - 21", 2, effort: 2) == 186
}

fn counts_at(exponent: Int, square: Int, multiply: Int) -> Counts {
  request = Request { exponent: nat(exponent), costs: Costs { square, multiply }, slot_limit: 8 }
  plan(request, 0).recipe.chain.counts()
}

test "a squaring that's dearer than a multiplication is done as one" {
  expect counts_at(16, 2, 2) == Counts { squarings: 4 }
  expect counts_at(16, 3, 2) == Counts { multiplications: 4 }
  expect counts_at(15, 3, 2) == Counts { multiplications: 5 }
}

// Chooses among square-and-multiply and these chains, which stand for the methods after it.
fn choice(exponent: Int, slot_limit: Size, costs: Costs, proposals: [List<Step>]) -> Plan {
  request = Request { exponent: nat(exponent), costs, slot_limit }
  var findings: List<Finding> = [
    Finding { method: :plain, outcome: :found(plain_candidate(request)) },
  ]
  for at, steps in proposals {
    findings.push(Finding {
      method: Method.all[at + 1],
      outcome: :found(Candidate(Chain { steps }, costs)),
    })
  }

  choose(request, findings)
}

fn Plan.rejected(self) -> List<Method> {
  @findings.filter(each => each.outcome is :rejected).map(each => each.method)
}

const sixteen: List<Step> = [:square(0, 4)]

test "a cheaper recipe that breaks a rule gives way to the next best" {
  roomy = choice(15, 2, unit_costs, [sixteen, fifteen])
  expect roomy.method == :runs and roomy.rejected() == [:windows]
  expect roomy.recipe.chain.steps == fifteen

  tight = choice(15, 1, unit_costs, [sixteen, fifteen])
  expect tight.method == :plain and tight.rejected() == [:windows, :runs]
  expect exponent_in_slots(tight.recipe) == nat(15)
}

test "a tie goes to fewer slots, then to fewer multiplications, and then to the earlier method" {
  // Square-and-multiply has one multiplication more, and one slot less.
  expect choice(15, 2, Costs { square: 0, multiply: 0 }, [fifteen]).method == :plain

  multiplied = Chain { steps: fifteen }.without_squarings().steps
  expect choice(15, 2, unit_costs, [multiplied, fifteen, fifteen]).method == :runs
}

// Returns why the method can't be picked, or none if it can.
fn Plan.refusal(self, method: Method, request: Request) -> NoRecipe? {
  var picked = copy self
  picked.pick(method, request) catch e { return e }
  none
}

test "a method can be picked if its row has a recipe that's no dearer than square-and-multiply" (
  shape: Shape,
  costs: Costs,
  slots: FewSlots,
  is_apart: Bool,
) {
  exponent = exponent_with(shape)
  slot_limit = slots + if is_apart { 1 } else { 0 }
  request = Request { exponent, costs, slot_limit, is_apart }
  plain = (exponent.bit_length() - 1) * costs.square + (exponent.count_ones() - 1) * costs.multiply
  found = plan(request, 0)
  for at, method in Method.all {
    match found.findings[at].outcome {
      :found(best) if best.score.cost <= plain => {
        var picked = copy found
        picked.pick(method, request)
        expect picked == Plan { findings: found.findings, method, recipe: best.recipe }
      }
      :found(best) => expect found.refusal(method, request) == :too_dear(best.score.cost, plain)
      :nothing => expect found.refusal(method, request) is not none
      :rejected => panic("a search broke a rule")
    }
  }
}

test "a row's dashes are blamed on the slots exactly if more slots would fill it" {
  is_apart = each(false, true)
  for n in 1..=130 {
    roomy = Request { exponent: nat(n), costs: unit_costs, slot_limit: 99, is_apart }
    tight = Request { ..roomy, slot_limit: 2 }
    (best_case, found) = (plan(roomy, 0), plan(tight, 0))
    for at, finding in found.findings {
      if finding.outcome is not :nothing { continue }
      expect (found.refusal(finding.method, tight) == :too_few_slots)
        == (best_case.findings[at].outcome is :found(_))
    }
  }
}

test "a recipe that breaks a rule can't be picked, whether it would have won or lost" {
  request = Request { exponent: nat(15), costs: unit_costs, slot_limit: 2 }
  sixty_four: List<Step> = [:square(0, 6)]
  var found = choice(15, 2, unit_costs, [sixteen, fifteen, sixty_four])
  expect found.refusal(:windows, request) == :broke_a_rule
  expect found.refusal(:fractions, request) == :broke_a_rule

  found.pick(:plain, request)
  expect found.method == :plain and found.rejected() == [:windows]
}
