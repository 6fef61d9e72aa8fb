// Writing the recipe as code, with --code.
import server/scenarios { CommandResult }
import ./helpers { bad_input, run_quickly, run_with_template, short_routines, with_tool }

const field_routines = """
  # My field routines
  begin: /* x^$exponent: $squarings S + $multiplications M, cost $cost */
  begin: void fe_pow(fe out, const fe x) \{
  slot:   fe $to;

  square:   fe_sq($to, $a);
  squares:   fe_sqn($to, $a, $n);
  multiply:   fe_mul($to, $a, $b);
  end:   fe_copy(out, $result);
  end: }

  """

test "the recipe is written as code, in place of the report" with scenarios {
  with_tool(() => {
    stdout = """
      /* x^0x4d: 5 S + 3 M, cost 8 */
      void fe_pow(fe out, const fe x) \{
        fe t1;
        fe t2;
        fe_sqn(t1, x, 2);
        fe_mul(t2, t1, x);
        fe_mul(t1, t1, t2);
        fe_sqn(t1, t1, 3);
        fe_mul(t1, t1, t2);
        fe_copy(out, t1);
      }

      """
    expect run_with_template("77", field_routines) == CommandResult { exit_code: 0, stdout }
  })
}

test "a template's keys may come in any order, and it needn't have squares" with scenarios {
  with_tool(() => {
    template = "end: ret $result\r\nmultiply: mov $to, $a\r\nsquare:sqr $$$to, $$$a\r\n"
      + "begin: # slots: $slots, cost: $cost, $$cost\r\nbegin:\r\nmultiply: mul $to, $b"
    stdout = """
      # slots: 1, cost: 4.2, $cost

      sqr $t1, $x
      sqr $t1, $t1
      sqr $t1, $t1
      mov t1, t1
      mul t1, x
      sqr $t1, $t1
      ret t1

      """
    expect run_with_template("--slots 1 --square 0.8", template, input: "18\n")
      == CommandResult { exit_code: 0, stdout }
  })
}

test "the code for the exponent 1 has no slots, and returns x" with scenarios {
  with_tool(() => {
    stdout = """
      /* x^0x1: 0 S + 0 M, cost 0 */
      void fe_pow(fe out, const fe x) \{
        fe_copy(out, x);
      }

      """
    expect run_with_template("1 --apart --slots 1", field_routines)
      == CommandResult { exit_code: 0, stdout }
  })
}

test "apart, the code never uses squares" with scenarios {
  with_tool(() => {
    stdout = """
      /* x^0x9: 3 S + 1 M, cost 4 */
      void fe_pow(fe out, const fe x) \{
        fe t1;
        fe t2;
        fe_sq(t1, x);
        fe_sq(t2, t1);
        fe_sq(t1, t2);
        fe_mul(t2, t1, x);
        fe_copy(out, t2);
      }

      """
    expect run_with_template("9 --apart --slots 2", field_routines)
      == CommandResult { exit_code: 0, stdout }
  })
}

test "a template may begin with a byte order mark" with scenarios {
  with_tool(() => {
    template = "\u{feff}square: sq($to, $a);\nmultiply: mul($to, $a, $b);\n"
      + "end: return $result; // x^$exponent\n"
    expect run_with_template("", template, input: "(0b11 - 0x10 + 5^2) / 4") == CommandResult {
      exit_code: 0,
      stdout: "sq(t1, x);\nmul(t1, t1, x);\nreturn t1; // x^0x3\n",
    }
  })
}

test "a bad modulus is refused, though code has no demonstration" with scenarios {
  with_tool(() => {
    expect run_with_template("3 --modulus 0", short_routines)
      == bad_input("the modulus must be at least 1")
  })
}

test "a bad template is refused, even if the recipe wouldn't use the bad line" with scenarios {
  with_tool(() => {
    expect run_with_template("2", "# mine\n\nsquare: sq($to, $a)\nmultiply: mul($to, $a, $n)\n")
      == bad_input("in the template, line 4 can't use $n there (for a dollar sign, write $$)")

    template = "square: sq($to, $a)\nsquares: sq($to, $a)\nmultiply: mul($to, $a, $b)\n"
    expect run_with_template("3", template)
      == bad_input("in the template, the key squares leaves out $n")
  })
}

test "a template that can't be read, or isn't UTF-8, is refused" with scenarios {
  with_tool(() => {
    expect run_quickly("3 --code absent.txt")
      == bad_input(`can't read the template: "absent.txt": no such file or folder`)

    stray: List<u8> = ['#', 0xff]
    expect run_with_template("3", concat([field_routines, stray]))
      == bad_input(`can't read the template: "form.txt": it isn't UTF-8 text`)
  })
}
