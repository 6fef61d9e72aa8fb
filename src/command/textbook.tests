// Requests that the textbook recipes should keep cheap.
import server/scenarios { CommandResult }
import ./helpers { bad_input, run_quickly, run_with_template, short_routines, with_tool }

// Returns the cost of the recipe that's printed.
fn printed_cost(exponent: Str, arguments: Str) -> Int {
  answer = run_quickly(arguments, input: exponent)
  expect answer.stderr == "" and answer.exit_code == 0
  heading = answer.stdout.lines().first_where(line => line.starts_with("Recipe: "))
    else panic("a report has a recipe")
  (heading.words().last() else panic("it has words")).to_int() else panic("the cost is whole")
}

test "runs of ones have a cheap recipe when the long run isn't on top" with scenarios {
  with_tool(() => {
    for slots in ["", "--slots 2", "--slots 3 --apart"] {
      expect printed_cost("5*2^248 - 3", "--method runs {slots}") <= 291
      expect printed_cost("2^251 + 17*2^192 - 1", "--method runs {slots}") <= 283
    }

    expect run_quickly("5*2^248-3 --slots 1 --method runs")
      == bad_input("--method runs has no recipe: it found none within the slot limit")
  })
}

test "the chosen recipe may use a run that's shorter than any in the exponent" with scenarios {
  with_tool(() => {
    expect printed_cost("2^12730 - 2^279 - 1", "--slots 2 --square 0 --modulus 1000") <= 88
  })
}

test "an exponent that's just a run of four is built in two slots" with scenarios {
  with_tool(() => {
    stdout = """
      // 3 S + 2 M, 2 slots, cost 4.4
      fe t1;
      fe t2;
      sq(t1, x);
      mul(t1, t1, x);
      sqn(t2, t1, 2);
      mul(t2, t2, t1);
      return t2;

      """
    expect run_with_template("15 --slots 2 --square 0.8 --method runs", short_routines)
      == CommandResult { exit_code: 0, stdout }
  })
}

test "sliding windows use spare slots on an exponent that's mostly ones" with scenarios {
  with_tool(() => {
    expect printed_cost("2^521 - 3", "--slots 100 --method windows") <= 633
    expect printed_cost("2^255 - 21", "--slots 100 --method windows") <= 316
  })
}
