# Notes

## Open questions about the spec
- **Does the base count against the slot limit?** We say no. `x` belongs to the caller: a recipe
  may read it at any time and never writes it. Every other value, the result included, takes a
  slot. So one slot is enough for square-and-multiply, and every limit from 1 up can be met.
- **May a step write to a slot that it reads?** We say yes, as in `t1 = t1 * x`. A library whose
  multiplication can't work in place needs one more buffer than the recipe names.
- **Which square-and-multiply is "plain"?** The left-to-right one: a squaring for each bit after the
  first, and a multiplication for each one bit after the first.
- **Does "every recipe" cover the table's losing rows?** We say that it's just the printed recipe. A
  row may be dearer than square-and-multiply, as runs of ones are for `2^300 + 2^255 - 1`. The
  alternative is to leave such a row blank.
- **Should a bug in a search fail the run?** We say no, since what's printed is still right. If the
  cheapest recipe breaks a rule, its row says so, the next cheapest that keeps the rules is printed,
  and the exit code is 0. So a script that reads only the recipe won't notice.
- **How long may an exponent be?** We set no limit. From about a million bits, a run can take
  minutes or gigabytes, whatever the effort. The alternative is to refuse such exponents, or to try
  fewer windows for them and print dearer recipes.

## Rules that must always hold
1. The recipe gives me exactly the power that I asked for.
2. No step reads a slot after the value that it needs there has been overwritten.
3. The recipe never uses more slots than I allowed.
4. At my costs, the recipe is never dearer than plain square-and-multiply.
5. The demonstration's answer is the true power of my base, modulo my modulus.
6. The recipe has no step whose value goes unused.

## Other rules
- An exponent of 0 is refused, since no addition chain reaches it. An exponent of 1 has no steps.
- A number that's written out may have any length. In a formula, `a^b` is refused if `b` times the
  position of `a`'s top bit (at least 1) is over 2^24, and so are parentheses and powers that are
  nested 500 deep or more.
- A formula's division has to be exact. Its parts may be negative, but its value may not. `0^0` is 1.
- Of two recipes with the same cost, the one with fewer slots wins, and then the one with fewer
  multiplications.
- A request gives the same recipe on every run, with any number of cores. Effort is counted in work
  and not in time. More effort or more slots usually give a cheaper recipe, but can give a dearer one.
- If a squaring costs more than a multiplication, the recipe multiplies a value by itself instead.
  The row for square-and-multiply still pays for its squarings.
- A method's row has dashes if it found nothing within the slot limit. Runs of ones have a recipe
  if there are two slots and four ones in a row, and continued fractions if there are three slots
  and the exponent is over 1. The other methods always have one.
