// How the searches compare their recipes.
import ./chain { Chain, cost_follows_counts, cost_of, multiplications_in }
import ./costs { Costs }
import ./recipe { Recipe, assign_slots, assign_slots_apart }

// Lower is better, and each field settles the ties of those before it.
pub data Score { cost: Int, slots: Size, multiplications: Int }

pub Score is Ordered

pub type Candidate {
  pub readonly recipe: Recipe,
  pub readonly costs: Costs,
  pub readonly score: Score,
}
  // A score is always true of its recipe.
  claim @score.cost == cost_of(@recipe.chain.steps, @costs)
  claim @score.slots == @recipe.slot_count()
  claim @score.multiplications == multiplications_in(@recipe.chain.steps)

pub fn Candidate.new(take chain: Chain, costs: Costs, is_apart: Bool = false) -> Candidate {
  claim if is_apart {
    result.recipe == assign_slots_apart((old chain).unrolled())
  } else {
    result.recipe == assign_slots(old chain)
  }

  claim result.costs == costs

  counts = chain.counts()
  recipe = if is_apart { assign_slots_apart(chain.unrolled()) } else { assign_slots(chain) }
  proof cost_follows_counts(recipe.chain.steps, costs)
  score = Score {
    cost: costs.of_counts(counts),
    slots: recipe.slot_count(),
    multiplications: counts.multiplications,
  }

  Candidate { recipe, costs, score }
}
