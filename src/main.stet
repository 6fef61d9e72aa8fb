// powchain EXPONENT [OPTIONS]
import big { Nat }
import cli
import io
import ./costs { Cost, Costs }
import ./planner
import ./report
import ./rules { Request }

type SlotsOption = Size where it >= 1, "must be at least 1"
type CostOption = Cost where 0 <= it <= 1_000_000, "must be from 0 to 1000000"

// Finds a short sequence of squarings and multiplications that raises x to a fixed power.
data Options {
  exponent: Nat,
  slots: SlotsOption = 8,    // how many values may be stored at once, apart from x
  square: CostOption = 1,    // the cost of one squaring
  multiply: CostOption = 1,  // the cost of one multiplication
}

Options is cli.Cli {
  exponent as "EXPONENT", square as "--square COST", multiply as "--multiply COST"
}

fn main() -> u8 {
  options = cli.read<Options>("powchain") catch e { return cli.report(e) }
  if options.exponent.is_zero() {
    return cli.report(cli.invalid("powchain", "the exponent must be at least 1"))
  }

  prices = Costs { square: options.square.units, multiply: options.multiply.units }
  request = Request { exponent: options.exponent, costs: prices, slot_limit: options.slots }
  found = planner.plan(request)
  io.write_stdout(report.recipe_text(found, prices)) catch e {
    return io.report(3, "powchain: the output is incomplete: {e}")
  }

  0
}
