// These tests run the real main on a simulated machine.
import server/scenarios { CommandResult, run_command, write_file }

fn with_tool(scene: fn()) { scenarios.run(main, autostart: false, scene) }

// Tests aren't optimized, so the default effort is left to the scripts in test/.
fn run_quickly(arguments: Str, input: Str = "") -> CommandResult {
  run_command("--effort 0 {arguments}", input: input)
}

test "a chain is priced at the user's costs" with scenarios {
  with_tool(() => {
    expect run_quickly("11").stdout.contains("cost 5\n")
    expect run_quickly("11 --square 0.8 --multiply 2").stdout.contains("cost 6.4\n")
  })
}

test "a number that's out of range is refused" with scenarios {
  with_tool(() => {
    for arguments in [
      "0",
      "5 --slots 0",
      "5 --square=-1",
      "5 --multiply 1000000.001",
      "5 --square 0.0001",
    ] {
      refusal = run_quickly(arguments)
      expect refusal.exit_code == 2 and refusal.stdout == ""
    }
  })
}

test "the exponent may be a formula, and may come from standard input" with scenarios {
  with_tool(() => {
    expected = run_quickly("29")
    expect expected.exit_code == 0
    expect run_quickly("2^5-3") == expected
    expect run_quickly("", input: "0x1d\n") == expected
    expect run_quickly("7/2") == CommandResult {
      exit_code: 2,
      stderr: "powchain: can't read the exponent: the division leaves a remainder, on line 1, column 2\n",
    }
  })
}

test "the recipe is demonstrated on the user's numbers" with scenarios {
  with_tool(() => {
    expect run_quickly("10 --base 2 --modulus 10^3").stdout
      .ends_with("  x       = 2\n  modulus = 1000\n  result  = 24\n")
    expect run_quickly("4").stdout.ends_with("  result  = 81\n")
    expect run_quickly("4 --modulus 0")
      == CommandResult { exit_code: 2, stderr: "powchain: the modulus must be at least 1\n" }
  })
}

test "the whole report" with scenarios {
  with_tool(() => {
    expect run_quickly("23 --slots 2 --square 0.8 --base 2 --modulus 1000").stdout == """
      Exponent: 23
      Costs: 0.8 to square, 1 to multiply
      Slot limit: 2

      method                  squarings  multiplications  slots  cost
      square-and-multiply             4                3      1   6.2
      sliding windows                 3                3      2   5.4  <- chosen
      runs of ones                    -                -      -     -
      continued fractions             3                3      2   5.4
      tuned windows and runs          3                3      2   5.4

      Recipe: 3 squarings, 3 multiplications, 2 slots, cost 5.4
        t1 = x^2                 # 2
        t2 = t1 * x              # 3
        t1 = t1 * t2             # 5
        t1 = t1^(2^2)            # 20
        t1 = t1 * t2             # 23
        return t1

      Demonstration, which agrees with a direct modular power:
        x       = 2
        modulus = 1000
        result  = 608

      """
  })
}

test "the whole report, with the steps apart" with scenarios {
  with_tool(() => {
    expect run_quickly("5 --apart --modulus 1000").stdout == """
      Exponent: 5
      Costs: 1 to square, 1 to multiply
      Slot limit: 8

      method                  squarings  multiplications  slots  cost
      square-and-multiply             2                1      2     3  <- chosen
      sliding windows                 2                1      2     3
      runs of ones                    -                -      -     -
      continued fractions             2                1      2     3
      tuned windows and runs          2                1      2     3

      Recipe: 2 squarings, 1 multiplication, 2 slots, cost 3
        t1 = x^2                 # 2
        t2 = t1^2                # 4
        t1 = t2 * x              # 5
        return t1

      Demonstration, which agrees with a direct modular power:
        x       = 3
        modulus = 1000
        result  = 243

      """
  })
}

test "apart, one slot is refused for any exponent over 2" with scenarios {
  with_tool(() => {
    for exponent in [1, 2] {
      expect run_quickly("{exponent} --apart --slots 1").exit_code == 0
    }

    for exponent in ["3", "4", "2^64+1"] {
      expect run_quickly("{exponent} --apart --slots 1") == CommandResult {
        exit_code: 2,
        stderr: "powchain: with --apart, an exponent over 2 needs at least 2 slots\n",
      }
    }
  })
}

const field_routines = """
  # My field routines
  begin: /* x^$exponent: $squarings S + $multiplications M, cost $cost */
  begin: void fe_pow(fe out, const fe x) \{
  slot:   fe $to;

  square:   fe_sq($to, $a);
  squares:   fe_sqn($to, $a, $n);
  multiply:   fe_mul($to, $a, $b);
  end:   fe_copy(out, $result);
  end: }

  """

fn run_with_template(arguments: Str, form: [u8], input: Str = "") -> CommandResult {
  write_file("form.txt", form)
  run_command("--effort 1 {arguments} --code form.txt", input: input)
}

test "the recipe is written as code, in place of the report" with scenarios {
  with_tool(() => {
    stdout = """
      /* x^0x4d: 5 S + 3 M, cost 8 */
      void fe_pow(fe out, const fe x) \{
        fe t1;
        fe t2;
        fe_sqn(t1, x, 2);
        fe_mul(t2, t1, x);
        fe_mul(t1, t1, t2);
        fe_sqn(t1, t1, 3);
        fe_mul(t1, t1, t2);
        fe_copy(out, t1);
      }

      """
    expect run_with_template("77", field_routines) == CommandResult { exit_code: 0, stdout }
  })
}

test "a template's keys may come in any order, and it needn't have squares" with scenarios {
  with_tool(() => {
    form = "end: ret $result\r\nmultiply: mov $to, $a\r\nsquare:sqr $$$to, $$$a\r\n"
      + "begin: # slots: $slots, cost: $cost, $$cost\r\nbegin:\r\nmultiply: mul $to, $b"
    stdout = """
      # slots: 1, cost: 4.2, $cost

      sqr $t1, $x
      sqr $t1, $t1
      sqr $t1, $t1
      mov t1, t1
      mul t1, x
      sqr $t1, $t1
      ret t1

      """
    expect run_with_template("--slots 1 --square 0.8", form, input: "18\n")
      == CommandResult { exit_code: 0, stdout }
  })
}

test "the code for the exponent 1 has no slots, and returns x" with scenarios {
  with_tool(() => {
    stdout = """
      /* x^0x1: 0 S + 0 M, cost 0 */
      void fe_pow(fe out, const fe x) \{
        fe_copy(out, x);
      }

      """
    expect run_with_template("1 --apart --slots 1", field_routines)
      == CommandResult { exit_code: 0, stdout }
  })
}

test "apart, the code never uses squares" with scenarios {
  with_tool(() => {
    stdout = """
      /* x^0x9: 3 S + 1 M, cost 4 */
      void fe_pow(fe out, const fe x) \{
        fe t1;
        fe t2;
        fe_sq(t1, x);
        fe_sq(t2, t1);
        fe_sq(t1, t2);
        fe_mul(t2, t1, x);
        fe_copy(out, t2);
      }

      """
    expect run_with_template("9 --apart --slots 2", field_routines)
      == CommandResult { exit_code: 0, stdout }
  })
}

fn bad_input(message: Str) -> CommandResult {
  CommandResult { exit_code: 2, stderr: "powchain: {message}\n" }
}

test "a bad template is refused, even if the recipe wouldn't use the bad line" with scenarios {
  with_tool(() => {
    expect run_with_template("2", "# mine\n\nsquare: sq($to, $a)\nmultiply: mul($to, $a, $n)\n")
      == bad_input("in the template, line 4 can't use $n there (for a dollar sign, write $$)")

    form = "square: sq($to, $a)\nsquares: sq($to, $a)\nmultiply: mul($to, $a, $b)\n"
    expect run_with_template("3", form)
      == bad_input("in the template, the key squares leaves out $n")
  })
}

test "a template that can't be read, or isn't UTF-8, is refused" with scenarios {
  with_tool(() => {
    expect run_quickly("3 --code absent.txt")
      == bad_input(`can't read the template: "absent.txt": no such file or folder`)

    stray: List<u8> = ['#', 0xff]
    expect run_with_template("3", concat([field_routines, stray]))
      == bad_input(`can't read the template: "form.txt": it isn't UTF-8 text`)
  })
}

test "the named method is chosen, though another is cheaper" with scenarios {
  with_tool(() => {
    stdout = """
      Exponent: 77
      Costs: 1 to square, 1 to multiply
      Slot limit: 8

      method                  squarings  multiplications  slots  cost
      square-and-multiply             6                3      1     9  <- chosen
      sliding windows                 6                3      1     9
      runs of ones                    -                -      -     -
      continued fractions             5                3      2     8
      tuned windows and runs          5                3      2     8

      Recipe: 6 squarings, 3 multiplications, 1 slot, cost 9
        t1 = x^(2^3)             # 8
        t1 = t1 * x              # 9
        t1 = t1^2                # 18
        t1 = t1 * x              # 19
        t1 = t1^(2^2)            # 76
        t1 = t1 * x              # 77
        return t1

      Demonstration, which agrees with a direct modular power:
        x       = 3
        modulus = 1000
        result  = 763

      """
    expect run_command("--effort 1 77 --method plain --modulus 1000")
      == CommandResult { exit_code: 0, stdout }
  })
}

test "the named method's recipe is the one that's printed and demonstrated" with scenarios {
  with_tool(() => {
    stdout = """
      Exponent: 255
      Costs: 1 to square, 1 to multiply
      Slot limit: 8

      method                  squarings  multiplications  slots  cost
      square-and-multiply             7                7      1    14
      sliding windows                 7                4      2    11  <- chosen
      runs of ones                    7                3      2    10
      continued fractions             7                3      2    10
      tuned windows and runs          7                3      2    10

      Recipe: 7 squarings, 4 multiplications, 2 slots, cost 11
        t1 = x^2                 # 2
        t1 = t1 * x              # 3
        t2 = t1^(2^2)            # 12
        t2 = t2 * t1             # 15
        t2 = t2^(2^2)            # 60
        t2 = t2 * t1             # 63
        t2 = t2^(2^2)            # 252
        t2 = t2 * t1             # 255
        return t2

      Demonstration, which agrees with a direct modular power:
        x       = 7
        modulus = 1000
        result  = 943

      """
    expect run_quickly("255 --method windows --modulus 1000 --base 7")
      == CommandResult { exit_code: 0, stdout }
  })
}

test "the named method is chosen, though an earlier one ties with it" with scenarios {
  with_tool(() => {
    stdout = """
      Exponent: 23
      Costs: 1 to square, 1 to multiply
      Slot limit: 8

      method                  squarings  multiplications  slots  cost
      square-and-multiply             4                3      1     7
      sliding windows                 3                3      2     6
      runs of ones                    -                -      -     -
      continued fractions             3                3      2     6
      tuned windows and runs          3                3      2     6  <- chosen

      Recipe: 3 squarings, 3 multiplications, 2 slots, cost 6
        t1 = x^2                 # 2
        t2 = t1 * x              # 3
        t1 = t1 * t2             # 5
        t1 = t1^(2^2)            # 20
        t1 = t1 * t2             # 23
        return t1

      Demonstration, which agrees with a direct modular power:
        x       = 3
        modulus = 1000
        result  = 827

      """
    expect run_quickly("23 --method tuned --modulus 1000") == CommandResult { exit_code: 0, stdout }
  })
}

const short_routines = """
  begin: // $squarings S + $multiplications M, $slots slots, cost $cost
  slot: fe $to;
  square: sq($to, $a);
  squares: sqn($to, $a, $n);
  multiply: mul($to, $a, $b);
  end: return $result;

  """

test "the named method's code keeps its steps apart" with scenarios {
  with_tool(() => {
    stdout = """
      // 7 S + 4 M, 3 slots, cost 11
      fe t1;
      fe t2;
      fe t3;
      sq(t1, x);
      mul(t2, t1, x);
      sq(t1, t2);
      sq(t3, t1);
      mul(t1, t3, t2);
      sq(t3, t1);
      sq(t1, t3);
      mul(t3, t1, t2);
      sq(t1, t3);
      sq(t3, t1);
      mul(t1, t3, t2);
      return t1;

      """
    expect run_with_template("255 --method windows --apart --slots 3", short_routines)
      == CommandResult { exit_code: 0, stdout }
  })
}

test "the named method's code is priced at the user's costs" with scenarios {
  with_tool(() => {
    stdout = """
      // 7 S + 3 M, 2 slots, cost 8.6
      fe t1;
      fe t2;
      sq(t1, x);
      mul(t1, t1, x);
      sqn(t2, t1, 2);
      mul(t2, t2, t1);
      sqn(t1, t2, 4);
      mul(t1, t1, t2);
      return t1;

      """
    expect run_with_template("255 --method runs --square 0.8", short_routines)
      == CommandResult { exit_code: 0, stdout }
  })
}

test "a method whose row has dashes is refused, with the reason" with scenarios {
  with_tool(() => {
    for slots in [1, 8] {
      expect run_quickly("77 --method runs --slots {slots}")
        == bad_input("--method runs has no recipe: the exponent doesn't have 4 one bits in a row")
    }

    expect run_with_template("1 --method fractions", short_routines)
      == bad_input("--method fractions has no recipe: an exponent of 1 can't be split")
    expect run_quickly("15 --method runs --apart --slots 2")
      == bad_input("--method runs has no recipe: it found none within the slot limit")
    expect run_quickly("23 --method fractions --slots 1")
      == bad_input("--method fractions has no recipe: it found none within the slot limit")
  })
}

test "a method is refused if it's dearer than square-and-multiply at the user's costs"
    with scenarios {
  with_tool(() => {
    refusal = bad_input(
      "--method runs has no recipe: its best costs 11, which is more than square-and-multiply's 9"
    )
    expect run_quickly("47 --slots 2 --method runs") == refusal
    expect run_with_template("47 --slots 2 --method runs", short_routines) == refusal
    expect run_quickly("47 --slots 2 --method runs --square 0.3").stdout
      .contains("Recipe: 8 squarings, 3 multiplications, 2 slots, cost 5.4\n")
  })
}

// Returns the cost of the recipe that's printed.
fn printed_cost(exponent: Str, arguments: Str) -> Int {
  answer = run_quickly(arguments, input: exponent)
  expect answer.stderr == "" and answer.exit_code == 0
  heading = answer.stdout.lines().first_where(line => line.starts_with("Recipe: "))
    else panic("a report has a recipe")
  (heading.words().last() else panic("it has words")).to_int() else panic("the cost is whole")
}

test "runs of ones have a cheap recipe when the long run isn't on top" with scenarios {
  with_tool(() => {
    for slots in ["", "--slots 2", "--slots 3 --apart"] {
      expect printed_cost("5*2^248 - 3", "--method runs {slots}") <= 291
      expect printed_cost("2^251 + 17*2^192 - 1", "--method runs {slots}") <= 283
    }

    expect run_quickly("5*2^248-3 --slots 1 --method runs")
      == bad_input("--method runs has no recipe: it found none within the slot limit")
  })
}

test "the chosen recipe may use a run that's shorter than any in the exponent" with scenarios {
  with_tool(() => {
    expect printed_cost("2^12730 - 2^279 - 1", "--slots 2 --square 0 --modulus 1000") <= 88
  })
}

test "sliding windows use spare slots on an exponent that's mostly ones" with scenarios {
  with_tool(() => {
    expect printed_cost("2^521 - 3", "--slots 100 --method windows") <= 633
    expect printed_cost("2^255 - 21", "--slots 100 --method windows") <= 316
  })
}

test "an exponent that's just a run of four is built in two slots" with scenarios {
  with_tool(() => {
    stdout = """
      // 3 S + 2 M, 2 slots, cost 4.4
      fe t1;
      fe t2;
      sq(t1, x);
      mul(t1, t1, x);
      sqn(t2, t1, 2);
      mul(t2, t2, t1);
      return t2;

      """
    expect run_with_template("15 --slots 2 --square 0.8 --method runs", short_routines)
      == CommandResult { exit_code: 0, stdout }
  })
}

test "the plain method squares, as its row says, even if multiplying is cheaper" with scenarios {
  with_tool(() => {
    expect run_with_template("4 --method plain --square 3", short_routines).stdout
      == "// 2 S + 0 M, 1 slots, cost 6\nfe t1;\nsqn(t1, x, 2);\nreturn t1;\n"
  })
}

fn lists_every_method(text: Str) -> Bool {
  ["plain", "windows", "runs", "fractions", "tuned"].all(name => text.contains(name))
}

test "a method's name is spelled exactly, and the refusal and the help list all five"
    with scenarios {
  with_tool(() => {
    for name in ["Plain", "run", "tuned,plain", "square-and-multiply", "0", ""] {
      refusal = run_quickly("77 --method={name}")
      expect refusal.exit_code == 2 and refusal.stdout == "" and lists_every_method(refusal.stderr)
    }

    help = run_command("--help").stdout
    expect help.contains("--method NAME") and lists_every_method(help)
  })
}
