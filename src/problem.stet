// What the searches are asked to solve. It's simpler than the user's request, since every step
// works in place, and a squaring never costs more than a multiplication.
import big { Nat }
import ./candidate { Candidate }
import ./costs { Costs }
import ./rules { Request, SlotLimit }
import ./terms { Bits }

pub type Problem {
  pub readonly exponent: Nat,
  pub readonly bits: Bits,
  pub readonly costs: Costs,
  pub readonly slot_limit: SlotLimit,
}

pub fn Problem.new(exponent: Nat, costs: Costs, slot_limit: SlotLimit) -> Problem {
  Problem { exponent, bits: Bits(exponent), costs, slot_limit }
}

pub fn problem_for(request: Request) -> Problem {
  // A value can be multiplied by itself, so a squaring never has to cost more than that.
  costs = Costs { ..request.costs, square: min(request.costs.square, request.costs.multiply) }

  // Keeping a chain's steps apart takes exactly one slot more, unless it has at most one operation,
  // as it does if there's just one slot.
  reserved = if request.is_apart and request.slot_limit > 1 { 1 } else { 0 }
  Problem(request.exponent, costs, request.slot_limit - reserved)
}

// Turns a solution of `problem_for(request)` into one for the request itself, at the same cost.
pub fn fitted_to(request: Request, solution: Candidate) -> Candidate {
  claim result.costs == request.costs

  chain = solution.recipe.chain
  avoids_squaring = request.costs.square > request.costs.multiply
  cheaper = if avoids_squaring { chain.without_squarings() } else { chain }
  Candidate(cheaper, request.costs, request.is_apart)
}
