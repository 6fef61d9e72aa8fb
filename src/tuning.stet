// Improves a table by simulated annealing: change it a little, keep the change if the recipe is no
// dearer, and now and then keep it anyway, to get out of a dead end.
import parallel
import random { Rng }
import ./candidate { Candidate }
import ./mutation { Mutator }
import ./problem { Problem }
import ./tables { Table }

// This is fixed, and not the number of cores, so that the recipe doesn't depend on that.
const walks = 8

// The temperatures are in multiplications.
const first_temperature = 0.7
const last_temperature = 0.15

// Returns the best recipe that it finds in about this many trials. The walks start from the first
// tables of each list, which have to keep to the slot limit.
pub fn tune(windows: [Table], runs: [Table], problem: Problem, trials: Size) -> Candidate {
  require not windows.is_empty()

  starts = windows.first_items(1) + runs.first_items(walks / 2 - 1)
  results = parallel.filled_by(walks, walk => {
    var rng = random.stream(0, walk)
    anneal(starts[walk % starts.size], problem, trials / walks, edit rng)
  })

  results.min_by(candidate => candidate.score) else panic("there's at least one walk")
}

fn anneal(take current: Table, problem: Problem, trials: Size, edit rng: Rng) -> Candidate {
  Problem { bits, costs, slot_limit, .. } = problem
  mutator = Mutator(bits)
  var best = Candidate(current.trim_and_build(bits, costs), costs)
  var current_cost = best.score.cost
  for trial in 0..trials {
    var changed = mutator.changed(current, edit rng)
    if changed == current { continue }
    candidate = Candidate(changed.trim_and_build(bits, costs), costs)
    if candidate.score.slots > slot_limit { continue }

    progress = F64(trial) / F64(trials)
    temperature = first_temperature + (last_temperature - first_temperature) * progress
    tolerance = -temperature * F64(costs.multiply) * (1.0 - rng.float()).ln()
    if F64(candidate.score.cost - current_cost) > tolerance { continue }

    (current, current_cost) = (changed, candidate.score.cost)
    if candidate.score < best.score { best = candidate }
  }

  best
}
