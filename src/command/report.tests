// The report.
import server/scenarios { CommandResult }
import ./helpers { bad_input, run_quickly, with_tool }

test "the whole report" with scenarios {
  with_tool(() => {
    expect run_quickly("23 --slots 2 --square 0.8 --base 2 --modulus 1000").stdout == """
      Exponent: 23
      Costs: 0.8 to square, 1 to multiply
      Slot limit: 2

      method                  squarings  multiplications  slots  cost
      square-and-multiply             4                3      1   6.2
      sliding windows                 3                3      2   5.4  <- chosen
      runs of ones                    -                -      -     -
      continued fractions             3                3      2   5.4
      tuned windows and runs          3                3      2   5.4

      Recipe: 3 squarings, 3 multiplications, 2 slots, cost 5.4
        t1 = x^2                 # 2
        t2 = t1 * x              # 3
        t1 = t1 * t2             # 5
        t1 = t1^(2^2)            # 20
        t1 = t1 * t2             # 23
        return t1

      Demonstration, which agrees with a direct modular power:
        x       = 2
        modulus = 1000
        result  = 608

      """
  })
}

test "the whole report, with the steps apart" with scenarios {
  with_tool(() => {
    expect run_quickly("5 --apart --modulus 1000").stdout == """
      Exponent: 5
      Costs: 1 to square, 1 to multiply
      Slot limit: 8

      method                  squarings  multiplications  slots  cost
      square-and-multiply             2                1      2     3  <- chosen
      sliding windows                 2                1      2     3
      runs of ones                    -                -      -     -
      continued fractions             2                1      2     3
      tuned windows and runs          2                1      2     3

      Recipe: 2 squarings, 1 multiplication, 2 slots, cost 3
        t1 = x^2                 # 2
        t2 = t1^2                # 4
        t1 = t2 * x              # 5
        return t1

      Demonstration, which agrees with a direct modular power:
        x       = 3
        modulus = 1000
        result  = 243

      """
  })
}

test "a chain is priced at the user's costs" with scenarios {
  with_tool(() => {
    expect run_quickly("11").stdout.contains("cost 5\n")
    expect run_quickly("11 --square 0.8 --multiply 2").stdout.contains("cost 6.4\n")
  })
}

test "the recipe is demonstrated on the user's numbers" with scenarios {
  with_tool(() => {
    expect run_quickly("10 --base 2 --modulus 10^3").stdout
      .ends_with("  x       = 2\n  modulus = 1000\n  result  = 24\n")
    expect run_quickly("4").stdout.ends_with("  result  = 81\n")
    expect run_quickly("4 --modulus 0") == bad_input("the modulus must be at least 1")
  })
}

test "0^0 is 1, whose recipe has no steps but still reduces the base" with scenarios {
  with_tool(() => {
    stdout = """
      Exponent: 1
      Costs: 1 to square, 1 to multiply
      Slot limit: 8

      method                  squarings  multiplications  slots  cost
      square-and-multiply             0                0      0     0  <- chosen
      sliding windows                 0                0      0     0
      runs of ones                    -                -      -     -
      continued fractions             -                -      -     -
      tuned windows and runs          0                0      0     0

      Recipe: 0 squarings, 0 multiplications, 0 slots, cost 0
        return x

      Demonstration, which agrees with a direct modular power:
        x       = 17
        modulus = 5
        result  = 2

      """
    expect run_quickly("0^0 --base 17 --modulus 5") == CommandResult { exit_code: 0, stdout }
  })
}

test "a squaring that's dearer than a multiplication is printed as one" with scenarios {
  with_tool(() => {
    stdout = """
      Exponent: 16
      Costs: 3 to square, 2 to multiply
      Slot limit: 8

      method                  squarings  multiplications  slots  cost
      square-and-multiply             4                0      1    12
      sliding windows                 0                4      1     8  <- chosen
      runs of ones                    -                -      -     -
      continued fractions             0                4      1     8
      tuned windows and runs          0                4      1     8

      Recipe: 0 squarings, 4 multiplications, 1 slot, cost 8
        t1 = x * x               # 2
        t1 = t1 * t1             # 4
        t1 = t1 * t1             # 8
        t1 = t1 * t1             # 16
        return t1

      Demonstration, which agrees with a direct modular power:
        x       = 3
        modulus = 1000
        result  = 721

      """
    expect run_quickly("16 --square 3 --multiply 2 --modulus 1000")
      == CommandResult { exit_code: 0, stdout }
  })
}

test "any power is 0, modulo 1" with scenarios {
  with_tool(() => {
    stdout = """
      Exponent: 0x10001
      Costs: 1 to square, 1 to multiply
      Slot limit: 8

      method                  squarings  multiplications  slots  cost
      square-and-multiply            16                1      1    17  <- chosen
      sliding windows                16                1      1    17
      runs of ones                    -                -      -     -
      continued fractions            16                1      1    17
      tuned windows and runs         16                1      1    17

      Recipe: 16 squarings, 1 multiplication, 1 slot, cost 17
        t1 = x^(2^16)            # 2^16
        t1 = t1 * x              # 0x10001
        return t1

      Demonstration, which agrees with a direct modular power:
        x       = 3
        modulus = 1
        result  = 0

      """
    expect run_quickly("65537 --modulus 1") == CommandResult { exit_code: 0, stdout }
  })
}
