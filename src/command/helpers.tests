// The tests in this folder run the real main on a simulated machine. This is what they share.
import server/scenarios { CommandResult, run_command, write_file }
import ../budget { Effort }
import ../main as program

pub fn with_tool(scene: fn()) { scenarios.run(program.main, autostart: false, scene) }

// Tests aren't optimized, so they use the least effort that finds their recipe, and leave the
// default effort to the scripts in test/.
pub fn run_quickly(arguments: Str, input: Str = "", effort: Effort = 0) -> CommandResult {
  run_command("--effort {effort} {arguments}", input: input)
}

pub fn run_with_template(arguments: Str, template: [u8], input: Str = "") -> CommandResult {
  write_file("form.txt", template)
  run_quickly("{arguments} --code form.txt", input)
}

pub fn bad_input(message: Str) -> CommandResult {
  CommandResult { exit_code: 2, stderr: "powchain: {message}\n" }
}

pub const short_routines = """
  begin: // $squarings S + $multiplications M, $slots slots, cost $cost
  slot: fe $to;
  square: sq($to, $a);
  squares: sqn($to, $a, $n);
  multiply: mul($to, $a, $b);
  end: return $result;

  """
