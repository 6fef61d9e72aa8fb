// Writes a recipe as code, by filling in the user's template.
import ./chain { cost_follows_counts, cost_of, multiplications_in, squarings_in }
import ./costs { cost_text }
import ./operations { Operation, operations_of }
import ./recipe { Recipe }
import ./report { slot_name }
import ./rules { Request }
import ./template { LineKey, Name, Template }

// The values that any line may use.
data Figures {
  returned: Text,
  exponent: Text,
  squarings: Int,
  multiplications: Int,
  slots: Size,
  cost: Text,
}

fn Figures.new(recipe: Recipe, request: Request) -> Figures {
  // The figures are those of the recipe, in the terms that the rules use.
  claim result.returned == slot_name(recipe.slots[recipe.chain.steps.size])
  claim result.squarings == squarings_in(recipe.chain.steps)
  claim result.multiplications == multiplications_in(recipe.chain.steps)
  claim result.slots == recipe.slot_count()
  claim result.cost == cost_text(cost_of(recipe.chain.steps, request.costs))

  proof cost_follows_counts(recipe.chain.steps, request.costs)
  counts = recipe.chain.counts()
  Figures {
    returned: slot_name(recipe.slots[recipe.chain.steps.size]),
    exponent: "0x{request.exponent.to_radix(16)}",
    squarings: counts.squarings,
    multiplications: counts.multiplications,
    slots: recipe.slot_count(),
    cost: cost_text(request.costs.of_counts(counts)),
  }
}

// `own` has the values of a key's own names, in their order.
fn value_of(name: Name, own: [Text], figures: Figures) -> Text {
  match name {
    :to => own[0]
    :a => own[1]
    :b | :n => own[2]
    :result => figures.returned
    :exponent => figures.exponent
    :squarings => "{figures.squarings}"
    :multiplications => "{figures.multiplications}"
    :slots => "{figures.slots}"
    :cost => figures.cost
  }
}

// Returns the key for an operation, and the values of that key's own names.
fn call_for(operation: Operation) -> (LineKey, List<Text>) {
  match operation {
    :square(to, a, 1) => (:square, [slot_name(to), slot_name(a)])
    :square(to, a, n) => (:squares, [slot_name(to), slot_name(a), "{n}"])
    :multiply(to, a, b) => (:multiply, [slot_name(to), slot_name(a), slot_name(b)])
  }
}

pub fn code_text(template: Template, recipe: Recipe, request: Request) -> Text {
  figures = Figures(recipe, request)
  var text = ""
  template.write(:begin, edit text, name => value_of(name, [], figures))
  for slot in 1..=figures.slots {
    template.write(:slot, edit text, name => value_of(name, [slot_name(slot)], figures))
  }

  for operation in operations_of(recipe, template.has(:squares)) {
    (key, own) = call_for(operation)
    template.write(key, edit text, name => value_of(name, own, figures))
  }

  template.write(:end, edit text, name => value_of(name, [], figures))
  text
}
