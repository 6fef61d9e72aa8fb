// Runs each method on a request, to fill the rows of the report's table.
import ./budget { Effort }
import ./candidate { Candidate }
import ./chain { Chain, cost_follows_counts, cost_of, square_and_multiply }
import ./costs { Costs }
import ./fractions
import ./problem { Problem, fitted_to, problem_for }
import ./rules { Request, keeps_every_rule, plain_cost_follows_bits }
import ./seeds
import ./tables { Table }
import ./textbook
import ./tuning

pub table Method | title: Str {
  plain          | "square-and-multiply"
  windows        | "sliding windows"
  runs           | "runs of ones"
  fractions      | "continued fractions"
  tuned          | "tuned windows and runs"
}

pub type Outcome =
  | found(Candidate)  // the method's best recipe within the slot limit
  | nothing
  | rejected  // its recipe failed the check, which means that the search has a bug

pub data Finding { method: Method, outcome: Outcome }

pub spec fn is_priced_at(findings: [Finding], costs: Costs) -> Bool {
  every finding in findings {
    if finding.outcome is :found(best) { best.costs == costs }
  }
}

// Each method has one row, and they're in order.
pub spec fn has_each_method(findings: [Finding]) -> Bool {
  findings.size == Method.all.size and every at, finding in findings { Int(finding.method) == at }
}

pub spec fn is_valid(finding: Finding, request: Request) -> Bool {
  finding.outcome is :found(best) and keeps_every_rule(best.recipe, request)
}

// Returns the table's rows. Only square-and-multiply's is known to keep the rules.
pub fn find_each(request: Request, effort: Effort) -> List<Finding> {
  proved require request.has_enough_slots()
  claim is_priced_at(result, request.costs)
  claim has_each_method(result)
  claim result.size > 0 and is_valid(result[0], request)

  var findings: List<Finding> = [
    Finding { method: :plain, outcome: :found(plain_candidate(request)) },
  ]

  for (method, found) in search(problem_for(request), effort) {
    outcome: Outcome = match found {
      some(solution) => :found(fitted_to(request, solution))
      none => :nothing
    }

    findings.push(Finding { method, outcome })
  }

  findings
}

pub fn plain_candidate(request: Request) -> Candidate {
  require not request.exponent.is_zero()
  proved require request.has_enough_slots()

  // Every such request has a recipe that passes the check.
  claim keeps_every_rule(result.recipe, request)
  claim result.costs == request.costs
  claim terminates

  // A total could only overflow for an exponent with billions of bits.
  claim never panics except [Chain.counts, Costs.of_counts]

  chain = square_and_multiply(request.exponent)
  proof cost_follows_counts(chain.steps, request.costs)
  proof plain_cost_follows_bits(request.exponent.value(), request.costs)
  Candidate(chain, request.costs, request.is_apart)
}

fn search(problem: Problem, effort: Effort) -> List<(Method, Candidate?)> {
  // Each method after square-and-multiply is there, in order.
  claim result.size == Method.all.size - 1
  claim every at, found in result { Int(found.0) == at + 1 }

  // The tables that fit, best first. Tuning starts from these and not from the textbook recipes,
  // since a better start can lead to a worse end.
  Problem { bits, costs, slot_limit, .. } = problem
  window_tables = seeds.window_tables(bits, slot_limit)
  windows = seeds.ranked(window_tables, problem)
  trials = budget.trials_for(effort, bits.size, windows[0].windows.members.size)
  runs = seeds.ranked(seeds.run_tables(bits, window_tables, trials.runs), problem)

  by_fractions = fractions.best_split(problem, trials.fractions)
  by_tuning = tuning.tune(windows, runs, problem, trials.tuning)
  by_windows = best_of([from_first(windows, problem), textbook.windows(problem)], costs)
  by_runs = best_of([from_first(runs, problem), textbook.runs(problem)], costs)
  tuned = best_of([by_tuning, by_windows, by_runs], costs)
  [(:windows, by_windows), (:runs, by_runs), (:fractions, by_fractions), (:tuned, tuned)]
}

fn from_first(ranked: [Table], problem: Problem) -> Candidate? {
  ranked.first().map(table => seeds.candidate_from(table, problem))
}

// A tie goes to the earlier proposal.
fn best_of(take proposals: List<Candidate?>, costs: Costs) -> Candidate? {
  require proposals.all(proposed => (proposed?.costs else costs) == costs)

  // Another proposal never makes a row dearer, or takes its recipe away.
  claim every proposed in old proposals { is_no_dearer(result, proposed, costs) }

  var best: Candidate? = none
  for at, proposed in take proposals {
    invariant if best is some(holder) { holder.costs == costs }
    invariant every earlier in (old proposals)[..at] { is_no_dearer(best, earlier, costs) }

    some(challenger) = take proposed else continue
    if best is some(holder) and holder.score <= challenger.score { continue }
    best = challenger
  }

  best
}

spec fn is_no_dearer(kept: Candidate?, proposed: Candidate?, costs: Costs) -> Bool {
  some(other) = proposed else return true
  kept is some(best)
    and cost_of(best.recipe.chain.steps, costs) <= cost_of(other.recipe.chain.steps, costs)
}
