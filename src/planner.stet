// Picks the cheapest recipe that keeps the rules, or the one that the user names, or else says why
// the named method has none.
import ./budget { Effort }
import ./candidate { Candidate }
import ./chain { cost_of, has_no_unused_step }
import ./costs { cost_text }
import ./methods { Finding, Method, find_each, has_each_method, is_priced_at, is_valid }
import ./recipe { Recipe }
import ./rules {
  Request, keeps_apart, keeps_every_rule, keeps_to_slots, never_reads_overwritten, plain_cost,
  plain_cost_of, reached,
}
import ./seeds
import ./terms { Bits }

pub data Plan { findings: List<Finding>, method: Method, recipe: Recipe }

pub fn plan(request: Request, effort: Effort) -> Plan {
  require not request.exponent.is_zero()
  proved require request.has_enough_slots()

  claim reached(result.recipe) == request.exponent.value()
  claim never_reads_overwritten(result.recipe)
  claim keeps_to_slots(result.recipe, request.slot_limit)
  claim if request.is_apart { keeps_apart(result.recipe) }
  claim has_no_unused_step(result.recipe.chain.steps)
  claim cost_of(result.recipe.chain.steps, request.costs)
    <= plain_cost_of(request.exponent.value(), request.costs)

  // No method has a cheaper recipe at the user's costs, unless it broke a rule.
  claim every finding in result.findings {
    if finding.outcome is :found(other) {
      cost_of(result.recipe.chain.steps, request.costs)
        <= cost_of(other.recipe.chain.steps, request.costs)
    }
  }

  claim is_priced_at(result.findings, request.costs)
  claim has_each_method(result.findings)

  choose(request, find_each(request, effort))
}

// Picks the best recipe that passes the check. That takes seconds on the longest exponents, so
// recipes are checked in order, and only until one passes.
fn choose(request: Request, take findings: List<Finding>) -> Plan {
  proved require findings.size > 0 and is_valid(findings[0], request)
  claim terminates
  claim keeps_every_rule(result.recipe, request)

  // The recipe is the named method's, and no other that's left has a better score.
  claim any finding in result.findings {
    finding.method == result.method
      and finding.outcome is :found(best)
      and best.recipe == result.recipe
      and is_best(best, result.findings)
  }

  // A recipe is only rejected if it breaks a rule.
  claim result.findings.size == old findings.size
  claim every at, finding in old findings {
    is_kept_if_valid(finding, result.findings[at], request)
  }

  loop {
    // Square-and-multiply is never rejected, so the recipes can't run out.
    invariant findings.size == old findings.size and is_valid(findings[0], request)
    decreases findings.count(finding => finding.outcome is :found(_))

    (at, best) = cheapest(findings)
    if request.accepts(best.recipe) {
      return Plan { method: findings[at].method, findings, recipe: best.recipe }
    }

    findings[at].outcome = :rejected
  }
}

spec fn is_kept_if_valid(before: Finding, after: Finding, request: Request) -> Bool {
  after == before
    or (after == Finding { ..before, outcome: :rejected } and not is_valid(before, request))
}

spec fn is_best(best: Candidate, findings: [Finding]) -> Bool {
  every finding in findings {
    if finding.outcome is :found(other) { best.score <= other.score }
  }
}

// A tie goes to the earlier method, which is the simpler.
fn cheapest(findings: [Finding]) -> (Size, Candidate) {
  proved require findings.size > 0 and findings[0].outcome is :found(_)
  claim never panics
  claim result.0 < findings.size and findings[result.0].outcome == :found(result.1)
  claim is_best(result.1, findings)

  :found(plain) = findings[0].outcome else panic("square-and-multiply fits any limit")
  var winner: Size = 0, best = plain
  for at, finding in findings {
    if finding.outcome is :found(other) and other.score < best.score {
      (winner, best) = (at, other)
    }
  }

  (winner, best)
}

// The recipe in the named method's row, or the chosen one if no method is named.
pub spec fn Plan.recipe_for(self, method: Method?) -> Recipe? {
  some(named) = method else return @recipe
  row = try @findings.get(Int(named))
  if row.outcome is :found(best) { best.recipe } else { none }
}

// Why a method has no recipe that may be printed. The costs are in thousandths.
pub type NoRecipe =
  | no_long_run
  | nothing_to_split
  | too_few_slots
  | too_dear(cost: Int, plain: Int)
  | broke_a_rule

pub fn NoRecipe.message(self) -> Text {
  match self {
    :no_long_run => "the exponent doesn't have {seeds.min_run_length} one bits in a row"
    :nothing_to_split => "an exponent of 1 can't be split"
    :too_few_slots => "it found none within the slot limit"
    :too_dear(cost, plain) => "its best costs {cost_text(cost)}, which is more than square-and-multiply's {cost_text(plain)}"
    :broke_a_rule => "its best broke a rule, which is a bug in powchain"
  }
}

// Makes this method's recipe the chosen one. Those that lost haven't been checked, and may be
// dearer than square-and-multiply.
pub fn Plan.pick(edit self, method: Method, request: Request) {
  proved require has_each_method(@findings), is_priced_at(@findings, request.costs)
  claim @findings == old @findings

  // A method is refused exactly if its row has no recipe that keeps the rules.
  claim succeeds == is_valid(@findings[Int(method)], request)
  claim if succeeds { @method == method and @recipe_for(method) == @recipe }

  // Picking a method is no way around the rules.
  claim if succeeds { keeps_every_rule(@recipe, request) }

  // A refusal over the cost quotes the true costs.
  claim if fails NoRecipe.too_dear(cost, plain) {
    @recipe_for(method) is some(recipe)
      and cost == cost_of(recipe.chain.steps, request.costs)
      and plain == plain_cost_of(request.exponent.value(), request.costs)
      and cost > plain
  }

  best = match @findings[Int(method)].outcome {
    :found(found) => found
    :nothing => fail why_nothing(method, request)
    :rejected => fail NoRecipe.broke_a_rule
  }

  if not request.accepts(best.recipe) {
    plain = plain_cost(request.exponent, request.costs)
    if best.score.cost > plain { fail NoRecipe.too_dear(best.score.cost, plain) }
    fail NoRecipe.broke_a_rule
  }

  @recipe = best.recipe
  @method = method
}

// Blames the slots only if more of them would fill the row. Its recipe may then still be refused as
// too dear, as runs of ones are for 2^300 + 15.
fn why_nothing(method: Method, request: Request) -> NoRecipe {
  match method {
    :runs if not seeds.has_notable_run(Bits(request.exponent)) => :no_long_run
    :fractions if request.exponent.bit_length() == 1 => :nothing_to_split
    else => :too_few_slots
  }
}
