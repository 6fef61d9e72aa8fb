// Tries each method on a request, and picks the cheapest recipe.
import ./candidate { Candidate }
import ./chain {
  Chain, cost_follows_counts, cost_of, has_no_unused_step, reads_entry, square_and_multiply,
}
import ./costs { Costs }
import ./fractions
import ./recipe { Recipe }
import ./rules {
  Request, keeps_every_rule, keeps_to_slots, never_reads_overwritten, plain_cost_follows_bits,
  plain_cost_of, reached,
}
import ./seeds
import ./tables { Table }
import ./terms { Bits }
import ./tuning

pub table Method | title: Str {
  plain          | "square-and-multiply"
  windows        | "sliding windows"
  runs           | "runs of ones"
  fractions      | "continued fractions"
  tuned          | "tuned windows and runs"
}

// A method's best recipe within the slot limit, if it has one.
pub data Finding { method: Method, best: Candidate? }

pub data Plan { findings: List<Finding>, method: Method, recipe: Recipe }

// How hard to search. The time grows in proportion, and effort 100 takes about a second.
pub type Effort = Int where 0 <= it <= 1_000_000

// Returns how many trials the effort pays for, if each is this much work. Work is counted and never
// timed, so that a request always gives the same recipe.
fn trials(effort: Effort, work_each: Int) -> Size { 4 + effort * 5_000_000 / work_each }

pub fn plan(request: Request, effort: Effort) -> Plan {
  require not request.exponent.is_zero()

  claim reached(result.recipe) == request.exponent.value()
  claim never_reads_overwritten(result.recipe)
  claim keeps_to_slots(result.recipe, request.slot_limit)
  claim has_no_unused_step(result.recipe.chain.steps)
  claim cost_of(result.recipe.chain.steps, request.costs)
    <= plain_cost_of(request.exponent.value(), request.costs)

  // No method has a cheaper recipe, at the user's costs.
  claim every finding in result.findings {
    if finding.best is some(other) {
      cost_of(result.recipe.chain.steps, request.costs)
        <= cost_of(other.recipe.chain.steps, request.costs)
    }
  }

  findings = find_each(request, effort)
  (method, best) = cheapest(findings)
  recipe = best.recipe
  if not request.accepts(recipe) { panic("a search made a recipe that breaks the rules") }
  Plan { findings, method, recipe }
}

fn find_each(request: Request, effort: Effort) -> List<Finding> {
  claim every finding in result {
    if finding.best is some(best) { best.costs == request.costs }
  }

  costs = request.costs
  var findings: List<Finding> = [Finding { method: :plain, best: plain_candidate(request) }]

  // A value can be multiplied by itself, so a squaring never has to cost more than that.
  avoids_squaring = costs.square > costs.multiply
  capped = Request {
    ..request,
    costs: Costs { ..costs, square: min(costs.square, costs.multiply) },
  }

  for (method, found) in search(capped, effort) {
    best = found.map(
      chain => Candidate(if avoids_squaring { chain.without_squarings() } else { chain }, costs)
    )
    findings.push(Finding { method, best })
  }

  findings
}

fn plain_candidate(request: Request) -> Candidate {
  require not request.exponent.is_zero()

  // Every request has a recipe that passes the check.
  claim keeps_every_rule(result.recipe, request)
  claim result.costs == request.costs

  chain = square_and_multiply(request.exponent)
  proof cost_follows_counts(chain.steps, request.costs)
  proof plain_cost_follows_bits(request.exponent.value(), request.costs)
  prove every entry in 1..chain.steps.size { reads_entry(chain.steps[entry], entry) }
  Candidate(chain, request.costs)
}

fn search(request: Request, effort: Effort) -> List<(Method, Chain?)> {
  bits = Bits(request.exponent)
  window_tables = seeds.window_tables(bits, request.slot_limit)
  windows = seeds.ranked(window_tables, bits, request)

  // Each position in the exponent is tried with each digit. Euclid's algorithm is quadratic.
  table_work = (bits.size + 64) * (windows[0].windows.members.size + 8)
  fraction_work = (bits.size + 64) * (bits.size / 256 + 16)

  // Tuning gains the most from more trials, so it gets most of the effort.
  run_tables = seeds.run_tables(bits, window_tables, trials(effort, 20 * table_work))
  runs = seeds.ranked(run_tables, bits, request)
  split = fractions.best_chain(request, trials(effort, 10 * fraction_work))
  tuned = tuning.tune(windows, runs, bits, request, trials(effort, table_work))
  [
    (:windows, first_chain(windows, bits, request)),
    (:runs, first_chain(runs, bits, request)),
    (:fractions, split),
    (:tuned, tuned.recipe.chain),
  ]
}

fn first_chain(ranked: [Table], bits: Bits, request: Request) -> Chain? {
  ranked.first().map(table => table.chain_for(bits, request.costs))
}

// A tie goes to the earlier method, which is the simpler.
fn cheapest(findings: [Finding]) -> (Method, Candidate) {
  claim any finding in findings { finding.method == result.0 and finding.best == result.1 }
  claim every finding in findings {
    if finding.best is some(other) { result.1.score <= other.score }
  }

  entrants = findings.filter_map(each => each.best.map(best => (each.method, best)))
  entrants.min_by(((_, candidate)) => candidate.score)
    else panic("square-and-multiply fits any limit")
}
