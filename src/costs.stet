// What a user pays for each operation, and for a whole chain.

// A cost as the user writes it, in any unit.
pub type Cost = Decimal(3)

// The cost of one operation, in thousandths. The limit keeps a chain's total well inside an Int.
pub type Price = Int where 0 <= it <= 1_000_000_000

pub data Costs { square: Price, multiply: Price }

// How many operations of each kind a chain takes.
pub data Counts { squarings: Int = 0, multiplications: Int = 0 }

// Returns the total, in thousandths.
pub fn Costs.of_counts(self, counts: Counts) -> Int {
  @square * counts.squarings + @multiply * counts.multiplications
}

pub fn cost_text(thousandths: Int) -> Text {
  Cost.units(thousandths).text().without_trailing_zeros()
}

test cost_text {
  0       => "0"
  800     => "0.8"
  265_000 => "265"
  214_201 => "214.201"
}

test "a printed cost reads back exactly" (thousandths: Size) {
  expect Cost.read(cost_text(thousandths))?.units == thousandths
}
