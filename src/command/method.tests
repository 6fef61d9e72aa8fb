// Picking a row, with --method.
import server/scenarios { CommandResult }
import ./helpers { bad_input, run_quickly, run_with_template, short_routines, with_tool }

test "the named method is chosen, though another is cheaper" with scenarios {
  with_tool(() => {
    stdout = """
      Exponent: 77
      Costs: 1 to square, 1 to multiply
      Slot limit: 8

      method                  squarings  multiplications  slots  cost
      square-and-multiply             6                3      1     9  <- chosen
      sliding windows                 6                3      1     9
      runs of ones                    -                -      -     -
      continued fractions             5                3      2     8
      tuned windows and runs          5                3      2     8

      Recipe: 6 squarings, 3 multiplications, 1 slot, cost 9
        t1 = x^(2^3)             # 8
        t1 = t1 * x              # 9
        t1 = t1^2                # 18
        t1 = t1 * x              # 19
        t1 = t1^(2^2)            # 76
        t1 = t1 * x              # 77
        return t1

      Demonstration, which agrees with a direct modular power:
        x       = 3
        modulus = 1000
        result  = 763

      """

    // With no effort, the tuned row would cost 9.
    expect run_quickly("77 --method plain --modulus 1000", effort: 1)
      == CommandResult { exit_code: 0, stdout }
  })
}

test "the named method is chosen, though an earlier one ties with it" with scenarios {
  with_tool(() => {
    stdout = """
      Exponent: 23
      Costs: 1 to square, 1 to multiply
      Slot limit: 8

      method                  squarings  multiplications  slots  cost
      square-and-multiply             4                3      1     7
      sliding windows                 3                3      2     6
      runs of ones                    -                -      -     -
      continued fractions             3                3      2     6
      tuned windows and runs          3                3      2     6  <- chosen

      Recipe: 3 squarings, 3 multiplications, 2 slots, cost 6
        t1 = x^2                 # 2
        t2 = t1 * x              # 3
        t1 = t1 * t2             # 5
        t1 = t1^(2^2)            # 20
        t1 = t1 * t2             # 23
        return t1

      Demonstration, which agrees with a direct modular power:
        x       = 3
        modulus = 1000
        result  = 827

      """
    expect run_quickly("23 --method tuned --modulus 1000") == CommandResult { exit_code: 0, stdout }
  })
}

test "the named method's recipe is the one that's printed and demonstrated" with scenarios {
  with_tool(() => {
    stdout = """
      Exponent: 255
      Costs: 1 to square, 1 to multiply
      Slot limit: 8

      method                  squarings  multiplications  slots  cost
      square-and-multiply             7                7      1    14
      sliding windows                 7                4      2    11  <- chosen
      runs of ones                    7                3      2    10
      continued fractions             7                3      2    10
      tuned windows and runs          7                3      2    10

      Recipe: 7 squarings, 4 multiplications, 2 slots, cost 11
        t1 = x^2                 # 2
        t1 = t1 * x              # 3
        t2 = t1^(2^2)            # 12
        t2 = t2 * t1             # 15
        t2 = t2^(2^2)            # 60
        t2 = t2 * t1             # 63
        t2 = t2^(2^2)            # 252
        t2 = t2 * t1             # 255
        return t2

      Demonstration, which agrees with a direct modular power:
        x       = 7
        modulus = 1000
        result  = 943

      """
    expect run_quickly("255 --method windows --modulus 1000 --base 7")
      == CommandResult { exit_code: 0, stdout }
  })
}

test "the named method's code keeps its steps apart" with scenarios {
  with_tool(() => {
    stdout = """
      // 7 S + 4 M, 3 slots, cost 11
      fe t1;
      fe t2;
      fe t3;
      sq(t1, x);
      mul(t2, t1, x);
      sq(t1, t2);
      sq(t3, t1);
      mul(t1, t3, t2);
      sq(t3, t1);
      sq(t1, t3);
      mul(t3, t1, t2);
      sq(t1, t3);
      sq(t3, t1);
      mul(t1, t3, t2);
      return t1;

      """
    expect run_with_template("255 --method windows --apart --slots 3", short_routines)
      == CommandResult { exit_code: 0, stdout }
  })
}

test "the named method's code is priced at the user's costs" with scenarios {
  with_tool(() => {
    stdout = """
      // 7 S + 3 M, 2 slots, cost 8.6
      fe t1;
      fe t2;
      sq(t1, x);
      mul(t1, t1, x);
      sqn(t2, t1, 2);
      mul(t2, t2, t1);
      sqn(t1, t2, 4);
      mul(t1, t1, t2);
      return t1;

      """
    expect run_with_template("255 --method runs --square 0.8", short_routines)
      == CommandResult { exit_code: 0, stdout }
  })
}

test "the plain method squares, as its row says, even if multiplying is cheaper" with scenarios {
  with_tool(() => {
    expect run_with_template("4 --method plain --square 3", short_routines).stdout
      == "// 2 S + 0 M, 1 slots, cost 6\nfe t1;\nsqn(t1, x, 2);\nreturn t1;\n"
  })
}

test "a method whose row has dashes is refused, with the reason" with scenarios {
  with_tool(() => {
    for slots in [1, 8] {
      expect run_quickly("77 --method runs --slots {slots}")
        == bad_input("--method runs has no recipe: the exponent doesn't have 4 one bits in a row")
    }

    expect run_with_template("1 --method fractions", short_routines)
      == bad_input("--method fractions has no recipe: an exponent of 1 can't be split")
    expect run_quickly("15 --method runs --apart --slots 2")
      == bad_input("--method runs has no recipe: it found none within the slot limit")
    expect run_quickly("23 --method fractions --slots 1")
      == bad_input("--method fractions has no recipe: it found none within the slot limit")
  })
}

test "a method is refused if it's dearer than square-and-multiply at the user's costs"
    with scenarios {
  with_tool(() => {
    refusal = bad_input(
      "--method runs has no recipe: its best costs 11, which is more than square-and-multiply's 9"
    )
    expect run_quickly("47 --slots 2 --method runs") == refusal
    expect run_with_template("47 --slots 2 --method runs", short_routines) == refusal
    expect run_quickly("47 --slots 2 --method runs --square 0.3").stdout
      .contains("Recipe: 8 squarings, 3 multiplications, 2 slots, cost 5.4\n")
  })
}
