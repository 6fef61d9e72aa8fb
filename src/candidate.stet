// How the searches compare their recipes.
import ./chain { Chain }
import ./costs { Costs }
import ./recipe { Recipe, assign_slots }

// Lower is better, and each field settles the ties of those before it.
pub data Score { cost: Int, slots: Size, multiplications: Int }

pub Score is Ordered

pub data Candidate { recipe: Recipe, score: Score }

pub fn Candidate.new(take chain: Chain, costs: Costs) -> Candidate {
  counts = chain.counts()
  recipe = assign_slots(chain)
  score = Score {
    cost: costs.of_counts(counts),
    slots: recipe.slot_count(),
    multiplications: counts.multiplications,
  }

  Candidate { recipe, score }
}
