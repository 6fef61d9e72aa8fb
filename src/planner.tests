import ./chain { Chain, Step }
import ./costs { Costs, Counts }
import ./formula
import ./methods { plain_candidate }
import ./model { exponent_in_slots, square_and_multiply_cost, uses_every_step, works_in_place }
import ./samples { FewSlots, Shape, exponent_with, fifteen, nat, unit_costs }

// The rules.

// States each rule afresh for every method's recipe, including those that lose.
fn expect_rules_hold(request: Request) {
  Request { exponent, costs, slot_limit, is_apart } = request
  plain = square_and_multiply_cost(exponent, costs)
  found = plan(request, 0)
  cost = costs.of_counts(found.recipe.chain.counts())
  expect cost <= plain
  for each in found.findings {
    expect each.outcome is not :rejected
    :found(best) = each.outcome else continue

    // A method that loses may be dearer than square-and-multiply, but may break no other rule.
    expect request.accepts(best.recipe) == (best.score.cost <= plain)
    expect exponent_in_slots(best.recipe) == exponent
    expect best.recipe.slots[1..].all(slot => 1 <= slot <= slot_limit)
    expect uses_every_step(best.recipe.chain)
    expect cost <= best.score.cost
    if is_apart { expect not works_in_place(best.recipe) }
    if each.method is :windows | :runs {
      expect found.findings[Int(Method.tuned)].outcome is :found(tuned)
        and tuned.score.cost <= best.score.cost
    }
  }
}

test "the rules hold for any request" (shape: Shape, costs: Costs, slot_limit: FewSlots) {
  expect_rules_hold(Request { exponent: exponent_with(shape), costs, slot_limit })
}

fn counts_of(finding: Finding) -> Counts? {
  if finding.outcome is :found(best) { best.recipe.chain.counts() } else { none }
}

test "apart, the rules hold, and each method does as well as it does with one slot fewer" (
  shape: Shape,
  costs: Costs,
  fewer: FewSlots,
) {
  in_place = Request { exponent: exponent_with(shape), costs, slot_limit: fewer }
  apart = Request { ..in_place, slot_limit: fewer + 1, is_apart: true }
  expect_rules_hold(apart)

  (expected, found) = (plan(in_place, 0), plan(apart, 0))
  expect found.method == expected.method
  expect found.findings.map(counts_of) == expected.findings.map(counts_of)
}

test "apart, one slot is enough for the exponents 1 and 2" {
  costs = Costs { square: each(0, 1, 2), multiply: 1 }
  expect_rules_hold(Request { exponent: nat(each(1, 2)), costs, slot_limit: 1, is_apart: true })
}

test "the rules hold for every short exponent" {
  slot_limit = each(1, 2, 3, Int.max_value())
  for n in 1..=130 {
    expect_rules_hold(Request { exponent: nat(n), costs: unit_costs, slot_limit })
  }
}

test "apart, the rules hold for every short exponent" {
  slot_limit = each(2, 3, Int.max_value())
  for n in 1..=130 {
    expect_rules_hold(Request { exponent: nat(n), costs: unit_costs, slot_limit, is_apart: true })
  }
}

// The choice.

test "a run that isn't on top fits in two slots too" {
  costs = Costs { square: 0, multiply: 1 }
  request = Request { exponent: formula.parse("2^300 + 2^255 - 1"), costs, slot_limit: 2 }

  // A run of 85 takes 9 multiplications, and is used 3 times.
  expect plan(request, 0).recipe.chain.counts().multiplications == 9 + 3
}

fn counts_at(exponent: Int, square: Int, multiply: Int) -> Counts {
  request = Request { exponent: nat(exponent), costs: Costs { square, multiply }, slot_limit: 8 }
  plan(request, 0).recipe.chain.counts()
}

test "a squaring that's dearer than a multiplication is done as one" {
  expect counts_at(16, 2, 2) == Counts { squarings: 4 }
  expect counts_at(16, 3, 2) == Counts { multiplications: 4 }
  expect counts_at(15, 3, 2) == Counts { multiplications: 5 }
}

// Chooses among square-and-multiply and these chains, which stand for the methods after it.
fn choice(exponent: Int, slot_limit: Size, costs: Costs, proposals: [List<Step>]) -> Plan {
  request = Request { exponent: nat(exponent), costs, slot_limit }
  var findings: List<Finding> = [
    Finding { method: :plain, outcome: :found(plain_candidate(request)) },
  ]
  for at, steps in proposals {
    findings.push(Finding {
      method: Method.all[at + 1],
      outcome: :found(Candidate(Chain { steps }, costs)),
    })
  }

  choose(request, findings)
}

fn Plan.rejected(self) -> List<Method> {
  @findings.filter(each => each.outcome is :rejected).map(each => each.method)
}

const sixteen: List<Step> = [:square(0, 4)]

test "a cheaper recipe that breaks a rule gives way to the next best" {
  roomy = choice(15, 2, unit_costs, [sixteen, fifteen])
  expect roomy.method == :runs and roomy.rejected() == [:windows]
  expect roomy.recipe.chain.steps == fifteen

  tight = choice(15, 1, unit_costs, [sixteen, fifteen])
  expect tight.method == :plain and tight.rejected() == [:windows, :runs]
  expect exponent_in_slots(tight.recipe) == nat(15)
}

test "a tie goes to fewer slots, then to fewer multiplications, and then to the earlier method" {
  // Square-and-multiply has one multiplication more, and one slot less.
  expect choice(15, 2, Costs { square: 0, multiply: 0 }, [fifteen]).method == :plain

  multiplied = Chain { steps: fifteen }.without_squarings().steps
  expect choice(15, 2, unit_costs, [multiplied, fifteen, fifteen]).method == :runs
}

// Picking a method.

// Returns why the method can't be picked, or none if it can.
fn Plan.refusal(self, method: Method, request: Request) -> NoRecipe? {
  var picked = copy self
  picked.pick(method, request) catch e { return e }
  none
}

test "a method can be picked if its row has a recipe that's no dearer than square-and-multiply" (
  shape: Shape,
  costs: Costs,
  slots: FewSlots,
  is_apart: Bool,
) {
  exponent = exponent_with(shape)
  slot_limit = slots + if is_apart { 1 } else { 0 }
  request = Request { exponent, costs, slot_limit, is_apart }
  plain = square_and_multiply_cost(exponent, costs)
  found = plan(request, 0)
  for at, method in Method.all {
    match found.findings[at].outcome {
      :found(best) if best.score.cost <= plain => {
        var picked = copy found
        picked.pick(method, request)
        expect picked == Plan { findings: found.findings, method, recipe: best.recipe }
      }
      :found(best) => expect found.refusal(method, request) == :too_dear(best.score.cost, plain)
      :nothing => expect found.refusal(method, request) is not none
      :rejected => panic("a search broke a rule")
    }
  }
}

test "a row's dashes are blamed on the slots exactly if more slots would fill it" {
  is_apart = each(false, true)
  for n in 1..=130 {
    roomy = Request { exponent: nat(n), costs: unit_costs, slot_limit: 99, is_apart }
    tight = Request { ..roomy, slot_limit: 2 }
    (best_case, found) = (plan(roomy, 0), plan(tight, 0))
    for at, finding in found.findings {
      if finding.outcome is not :nothing { continue }
      expect (found.refusal(finding.method, tight) == :too_few_slots)
        == (best_case.findings[at].outcome is :found(_))
    }
  }
}

test "a recipe that breaks a rule can't be picked, whether it would have won or lost" {
  request = Request { exponent: nat(15), costs: unit_costs, slot_limit: 2 }
  sixty_four: List<Step> = [:square(0, 6)]
  var found = choice(15, 2, unit_costs, [sixteen, fifteen, sixty_four])
  expect found.refusal(:windows, request) == :broke_a_rule
  expect found.refusal(:fractions, request) == :broke_a_rule

  found.pick(:plain, request)
  expect found.method == :plain and found.rejected() == [:windows]
}
