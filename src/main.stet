// powchain [EXPONENT] [OPTIONS]
import big { Nat }
import cli
import io
import system
import ./budget { Effort }
import ./code { code_text }
import ./costs { Cost, Costs }
import ./demonstration
import ./formula
import ./methods { Method, is_priced_at }
import ./planner { Plan }
import ./report
import ./rules { Request, SlotLimit, keeps_every_rule }
import ./template { Template }

type CostOption = Cost where 0 <= it <= 1_000_000, "must be from 0 to 1000000"

// Finds a short sequence of squarings and multiplications that raises x to a fixed power.
data Options {
  exponent: Text?,              // as in 65537, 0xffed or "2^255 - 21"; standard input if left out
  slots: SlotLimit = 8,         // how many values may be stored at once, apart from x
  square: CostOption = 1,       // the cost of one squaring
  multiply: CostOption = 1,     // the cost of one multiplication
  effort: Effort = 100,         // how long to search; 100 takes about a second
  base: Text = "3",             // the x to demonstrate the recipe on
  modulus: Text = "2^521 - 1",  // the demonstration's modulus
  apart: Bool = false,          // plan for routines that can't write over their own input
  code: cli.File?,              // print only the recipe, as code from this template
  method: Method?,              // use this method's recipe, and not the cheapest
}

Options is cli.Cli {
  exponent as "EXPONENT",
  square as "--square COST",
  multiply as "--multiply COST",
  base as "--base NUMBER",
  modulus as "--modulus NUMBER",
  code as "--code FILE",
  method as "--method NAME"
}

type BadInput { message: Text }

fn read_number(name: Str, text: Str) -> Nat {
  formula.parse(text) catch e { fail BadInput { message: "can't read the {name}: {e}" } }
}

fn read_positive(name: Str, text: Str) -> Nat {
  number = read_number(name, text)
  if number.is_zero() { fail BadInput { message: "the {name} must be at least 1" } }
  number
}

fn read_exponent(options: Options) -> Nat {
  if options.exponent is some(text) { return read_positive("exponent", text) }
  piped = io.read_stdin() catch e { fail BadInput { message: "can't read the exponent: {e}" } }
  read_positive("exponent", piped.utf8_lossy())
}

fn read_template(file: cli.File) -> Template {
  text = io.read_text(file.path()) catch e {
    fail BadInput { message: "can't read the template: {e}" }
  }

  template.parse(text) catch e { fail BadInput { message: "in the template, {e.message()}" } }
}

// All that the user gave, once it has been read.
data Job {
  request: Request,
  effort: Effort,
  method: Method?,
  base: Nat,
  modulus: Nat,
  template: Template?,
}

fn read_job(options: Options) -> Job {
  // If several inputs are bad, this order decides which one is reported.
  base = read_number("base", options.base)
  modulus = read_positive("modulus", options.modulus)
  template: Template? = if options.code is some(file) { read_template(file) } else { none }
  request = Request {
    exponent: read_exponent(options),
    costs: Costs { square: options.square.units, multiply: options.multiply.units },
    slot_limit: options.slots,
    is_apart: options.apart,
  }

  if not request.has_enough_slots() {
    fail BadInput { message: "with --apart, an exponent over 2 needs at least 2 slots" }
  }

  Job { request, effort: options.effort, method: options.method, base, modulus, template }
}

fn run(options: Options) -> Text fails BadInput {
  // The limits, the costs and the method are the user's own, and each number is the one that was
  // read for it.
  claim before answer(job) {
    job.request.slot_limit == options.slots
      and job.request.is_apart == options.apart
      and job.request.costs.square == options.square.units
      and job.request.costs.multiply == options.multiply.units
      and job.method == options.method
      and read_exponent returned job.request.exponent
      and read_number(text: options.base) returned job.base
      and read_positive(text: options.modulus) returned job.modulus
  }

  answer(read_job(options))
}

fn answer(job: Job) -> Text {
  proved require job.request.has_enough_slots()

  // The recipe that's printed is the named row's, or else the cheapest. It keeps every rule, and is
  // priced at the user's costs.
  claim before report.recipe_text(recipe, costs) {
    planner.plan(job.request, job.effort).recipe_for(job.method) == recipe
      and keeps_every_rule(recipe, job.request)
      and costs == job.request.costs
  }

  // The same goes for the one that's written as code.
  claim before code_text(_, recipe, request) {
    planner.plan(job.request, job.effort).recipe_for(job.method) == recipe
      and keeps_every_rule(recipe, job.request)
      and request == job.request
  }

  // The rows are at the user's costs. Naming a method changes none, and makes its row the chosen
  // one.
  claim before report.comparison_text(shown) {
    is_priced_at(shown.findings, job.request.costs)
      and shown.findings == planner.plan(job.request, job.effort).findings
      and shown.method == (job.method else planner.plan(job.request, job.effort).method)
  }

  // The demonstration shows the true power of the user's base.
  claim before report.demonstration_text(base, modulus, power) {
    base == job.base
      and modulus == job.modulus
      and power.value()
        == demonstration.residue(base.value(), job.request.exponent.value(), modulus.value())
  }

  // Only a named method is refused, and only if its row has no recipe that keeps the rules.
  claim succeeds
    == (job.method is none
      or (planner.plan(job.request, job.effort).recipe_for(job.method) is some(recipe)
        and keeps_every_rule(recipe, job.request)))

  plan = plan_for(job)
  match job.template {
    some(template) => code_text(template, plan.recipe, job.request)
    none => report_for(job, plan)
  }
}

fn plan_for(job: Job) -> Plan {
  proved require job.request.has_enough_slots()

  var plan = planner.plan(job.request, job.effort)
  if job.method is some(named) {
    plan.pick(named, job.request) catch e {
      fail BadInput { message: "--method {named.name} has no recipe: {e.message()}" }
    }
  }

  plan
}

fn report_for(job: Job, plan: Plan) -> Text {
  power = demonstration.checked_power(plan.recipe, job.request.exponent, job.base, job.modulus)
  sections = [
    report.request_text(job.request),
    report.comparison_text(plan),
    report.recipe_text(plan.recipe, job.request.costs),
    report.demonstration_text(job.base, job.modulus, power),
  ]
  sections.join("\n")
}

// All of the output goes through here. Returns the exit code.
fn write_output(output: Str) -> u8 {
  io.with_stdout(add => add(output)) catch e {
    return io.report(3, "powchain: the output is incomplete: {e}")
  }

  0
}

pub fn main() -> u8 {
  options = cli.read<Options>("powchain", prints_help: false) catch e {
    if e.reason != :help { return cli.report(e) }
    return write_output(e.help.map(line => line.unquoted() + "\n").join(""))
  }

  output = run(options) catch e {
    return io.report(2, "powchain: {system.unquoted_line(e.message)}")
  }

  write_output(output)
}
