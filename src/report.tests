import ./candidate { Candidate }
import ./chain { Chain }
import ./recipe { assign_slots }
import ./samples { fifteen, unit_costs }

fn brief_of_hex(digits: Str) -> Text {
  brief(Nat.parse_radix(digits, 16, 99) else panic("not hex"))
}

test brief_of_hex {
  "ffff"                => "65535"
  "10000"               => "2^16"
  "1ffff"               => "2^17 - 1"
  "ffff0"               => "2^20 - 2^4"
  "10001"               => "0x10001"
  "fedcba9876543210"    => "0xfedcba9876543210"
  "7edcba9876543000021" => "0x7edcba...000021 (75 bits)"
}

test "a recipe is printed a step to a line" {
  chain = Chain { steps: fifteen }
  expect recipe_text(assign_slots(chain), Costs { square: 800, multiply: 1000 }) == """
    Recipe: 3 squarings, 2 multiplications, 2 slots, cost 4.4
      t1 = x^2                 # 2
      t1 = t1 * x              # 3
      t2 = t1^(2^2)            # 12
      t2 = t2 * t1             # 15
      return t2

    """
}

expect recipe_text(assign_slots(Chain {}), unit_costs)
  == "Recipe: 0 squarings, 0 multiplications, 0 slots, cost 0\n  return x\n"

test "the table owns up to a recipe that was rejected" {
  plain = Candidate(Chain { steps: [:square(0, 2)] }, Costs { square: 800, multiply: 1000 })
  findings: List<Finding> = [
    Finding { method: :plain, outcome: :found(plain) },
    Finding { method: :windows, outcome: :rejected },
    Finding { method: :runs, outcome: :nothing },
  ]

  table = comparison_text(Plan { findings, method: :plain, recipe: plain.recipe })
  expect table.lines()[1..].map(line => line.words().list().join(" ")) == [
    "square-and-multiply 2 0 1 1.6 <- chosen",
    "sliding windows - - - - <- broke a rule, which is a bug in powchain",
    "runs of ones - - - -",
  ]
}
