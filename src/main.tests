// These tests run the real main on a simulated machine.
import server/scenarios { CommandResult, run_command }

fn with_tool(scene: fn()) { scenarios.run(main, autostart: false, scene) }

// Tests aren't optimized, so the default effort is left to the scripts in test/.
fn run_quickly(arguments: Str, input: Str = "") -> CommandResult {
  run_command("--effort 0 {arguments}", input: input)
}

test "a chain is priced at the user's costs" with scenarios {
  with_tool(() => {
    expect run_quickly("11").stdout.contains("cost 5\n")
    expect run_quickly("11 --square 0.8 --multiply 2").stdout.contains("cost 6.4\n")
  })
}

test "a number that's out of range is refused" with scenarios {
  with_tool(() => {
    for arguments in [
      "0",
      "5 --slots 0",
      "5 --square=-1",
      "5 --multiply 1000000.001",
      "5 --square 0.0001",
    ] {
      refusal = run_quickly(arguments)
      expect refusal.exit_code == 2 and refusal.stdout == ""
    }
  })
}

test "the exponent may be a formula, and may come from standard input" with scenarios {
  with_tool(() => {
    expected = run_quickly("29")
    expect expected.exit_code == 0
    expect run_quickly("2^5-3") == expected
    expect run_quickly("", input: "0x1d\n") == expected
    expect run_quickly("7/2") == CommandResult {
      exit_code: 2,
      stderr: "powchain: can't read the exponent: the division leaves a remainder, on line 1, column 2\n",
    }
  })
}

test "the recipe is demonstrated on the user's numbers" with scenarios {
  with_tool(() => {
    expect run_quickly("10 --base 2 --modulus 10^3").stdout
      .ends_with("  x       = 2\n  modulus = 1000\n  result  = 24\n")
    expect run_quickly("4").stdout.ends_with("  result  = 81\n")
    expect run_quickly("4 --modulus 0")
      == CommandResult { exit_code: 2, stderr: "powchain: the modulus must be at least 1\n" }
  })
}

test "the whole report" with scenarios {
  with_tool(() => {
    expect run_quickly("23 --slots 2 --square 0.8 --base 2 --modulus 1000").stdout == """
      Exponent: 23
      Costs: 0.8 to square, 1 to multiply
      Slot limit: 2

      method                  squarings  multiplications  slots  cost
      square-and-multiply             4                3      1   6.2
      sliding windows                 3                3      2   5.4  <- chosen
      runs of ones                    -                -      -     -
      continued fractions             3                3      2   5.4
      tuned windows and runs          3                3      2   5.4

      Recipe: 3 squarings, 3 multiplications, 2 slots, cost 5.4
        t1 = x^2                 # 2
        t2 = t1 * x              # 3
        t1 = t1 * t2             # 5
        t1 = t1^(2^2)            # 20
        t1 = t1 * t2             # 23
        return t1

      Demonstration, which agrees with a direct modular power:
        x       = 2
        modulus = 1000
        result  = 608

      """
  })
}

test "the whole report, with the steps apart" with scenarios {
  with_tool(() => {
    expect run_quickly("5 --apart --modulus 1000").stdout == """
      Exponent: 5
      Costs: 1 to square, 1 to multiply
      Slot limit: 8

      method                  squarings  multiplications  slots  cost
      square-and-multiply             2                1      2     3  <- chosen
      sliding windows                 2                1      2     3
      runs of ones                    -                -      -     -
      continued fractions             2                1      2     3
      tuned windows and runs          2                1      2     3

      Recipe: 2 squarings, 1 multiplication, 2 slots, cost 3
        t1 = x^2                 # 2
        t2 = t1^2                # 4
        t1 = t2 * x              # 5
        return t1

      Demonstration, which agrees with a direct modular power:
        x       = 3
        modulus = 1000
        result  = 243

      """
  })
}

test "apart, one slot is refused for any exponent over 2" with scenarios {
  with_tool(() => {
    for exponent in [1, 2] {
      expect run_quickly("{exponent} --apart --slots 1").exit_code == 0
    }

    for exponent in ["3", "4", "2^64+1"] {
      expect run_quickly("{exponent} --apart --slots 1") == CommandResult {
        exit_code: 2,
        stderr: "powchain: with --apart, an exponent over 2 needs at least 2 slots\n",
      }
    }
  })
}
