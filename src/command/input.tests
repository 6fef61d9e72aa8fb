// Reading the numbers and the options.
import server/scenarios { run_command }
import ./helpers { bad_input, run_quickly, with_tool }

test "the exponent may be a formula, and may come from standard input" with scenarios {
  with_tool(() => {
    expected = run_quickly("29")
    expect expected.exit_code == 0
    expect run_quickly("2^5-3") == expected
    expect run_quickly("", input: "0x1d\n") == expected
    expect run_quickly("7/2")
      == bad_input("can't read the exponent: the division leaves a remainder, on line 1, column 2")
  })
}

test "a formula has to give a whole, positive exponent" with scenarios {
  with_tool(() => {
    expect run_quickly("", input: "(2^255 - 19 + 1) / 4")
      == bad_input("can't read the exponent: the division leaves a remainder, on line 1, column 18")
    expect run_quickly("2^3-8") == bad_input("the exponent must be at least 1")
  })
}

test "a number that's out of range is refused" with scenarios {
  with_tool(() => {
    for arguments in [
      "0",
      "5 --slots 0",
      "5 --square=-1",
      "5 --multiply 1000000.001",
      "5 --square 0.0001",
    ] {
      refusal = run_quickly(arguments)
      expect refusal.exit_code == 2 and refusal.stdout == ""
    }
  })
}

test "the refusal of a cost gives the limit" with scenarios {
  with_tool(() => {
    refusal = run_quickly("5 --multiply 1000000.001")
    expect refusal.exit_code == 2 and refusal.stdout == ""
    expect refusal.stderr.contains("must be from 0 to 1000000")
  })
}

test "apart, one slot is refused for any exponent over 2" with scenarios {
  with_tool(() => {
    for exponent in [1, 2] {
      expect run_quickly("{exponent} --apart --slots 1").exit_code == 0
    }

    for exponent in ["3", "4", "2^64+1"] {
      expect run_quickly("{exponent} --apart --slots 1")
        == bad_input("with --apart, an exponent over 2 needs at least 2 slots")
    }
  })
}

fn lists_every_method(text: Str) -> Bool {
  ["plain", "windows", "runs", "fractions", "tuned"].all(name => text.contains(name))
}

test "a method's name is spelled exactly, and the refusal and the help list all five"
    with scenarios {
  with_tool(() => {
    for name in ["Plain", "run", "tuned,plain", "square-and-multiply", "0", ""] {
      refusal = run_quickly("77 --method={name}")
      expect refusal.exit_code == 2 and refusal.stdout == "" and lists_every_method(refusal.stderr)
    }

    help = run_command("--help").stdout
    expect help.contains("--method NAME") and lists_every_method(help)
  })
}
