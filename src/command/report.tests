// The report.
import server/scenarios
import ./helpers { bad_input, run_quickly, with_tool }

test "the whole report" with scenarios {
  with_tool(() => {
    expect run_quickly("23 --slots 2 --square 0.8 --base 2 --modulus 1000").stdout == """
      Exponent: 23
      Costs: 0.8 to square, 1 to multiply
      Slot limit: 2

      method                  squarings  multiplications  slots  cost
      square-and-multiply             4                3      1   6.2
      sliding windows                 3                3      2   5.4  <- chosen
      runs of ones                    -                -      -     -
      continued fractions             3                3      2   5.4
      tuned windows and runs          3                3      2   5.4

      Recipe: 3 squarings, 3 multiplications, 2 slots, cost 5.4
        t1 = x^2                 # 2
        t2 = t1 * x              # 3
        t1 = t1 * t2             # 5
        t1 = t1^(2^2)            # 20
        t1 = t1 * t2             # 23
        return t1

      Demonstration, which agrees with a direct modular power:
        x       = 2
        modulus = 1000
        result  = 608

      """
  })
}

test "the whole report, with the steps apart" with scenarios {
  with_tool(() => {
    expect run_quickly("5 --apart --modulus 1000").stdout == """
      Exponent: 5
      Costs: 1 to square, 1 to multiply
      Slot limit: 8

      method                  squarings  multiplications  slots  cost
      square-and-multiply             2                1      2     3  <- chosen
      sliding windows                 2                1      2     3
      runs of ones                    -                -      -     -
      continued fractions             2                1      2     3
      tuned windows and runs          2                1      2     3

      Recipe: 2 squarings, 1 multiplication, 2 slots, cost 3
        t1 = x^2                 # 2
        t2 = t1^2                # 4
        t1 = t2 * x              # 5
        return t1

      Demonstration, which agrees with a direct modular power:
        x       = 3
        modulus = 1000
        result  = 243

      """
  })
}

test "a chain is priced at the user's costs" with scenarios {
  with_tool(() => {
    expect run_quickly("11").stdout.contains("cost 5\n")
    expect run_quickly("11 --square 0.8 --multiply 2").stdout.contains("cost 6.4\n")
  })
}

test "the recipe is demonstrated on the user's numbers" with scenarios {
  with_tool(() => {
    expect run_quickly("10 --base 2 --modulus 10^3").stdout
      .ends_with("  x       = 2\n  modulus = 1000\n  result  = 24\n")
    expect run_quickly("4").stdout.ends_with("  result  = 81\n")
    expect run_quickly("4 --modulus 0") == bad_input("the modulus must be at least 1")
  })
}
