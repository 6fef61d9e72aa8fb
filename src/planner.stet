// Finds the cheapest recipe that it can for a request.
import ./chain
import ./recipe { Recipe, assign_slots }
import ./rules { Request, cost_of, keeps_to_slots, never_reads_overwritten, plain_cost_of, reached }

pub fn plan(request: Request) -> Recipe {
  require not request.exponent.is_zero()

  claim reached(result) == request.exponent.value()
  claim never_reads_overwritten(result)
  claim keeps_to_slots(result, request.slot_limit)
  claim cost_of(result.chain.steps, request.costs)
    <= plain_cost_of(request.exponent.value(), request.costs)

  found = assign_slots(chain.square_and_multiply(request.exponent))
  if not request.accepts(found) { panic("a search made a recipe that breaks the rules") }
  found
}
