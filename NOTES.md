# Notes

## Open questions about the spec
None.

## Rules that must always hold
The first six hold with any options. They're about the recipe that's printed, which is what SPEC.md
means by "every recipe", and not about the table's losing rows.
1. The recipe gives me exactly the power that I asked for.
2. No step reads a slot after the value that it needs there has been overwritten.
3. The recipe never uses more slots than I allowed.
4. At my costs, the recipe is never dearer than plain square-and-multiply. That takes a squaring for
   each bit after the first, and a multiplication for each one bit after the first.
5. The demonstration's answer is the true power of my base, modulo my modulus.
6. The recipe has no step whose value goes unused.
7. The code does exactly the operations of the recipe that I'd get without `--code`.
8. With `--apart`, no step and no operation in the code writes a slot that it reads.
9. With `--method`, any recipe that I get, in the report or as code, is the named row's, and has
   that row's figures.
10. Without `--method`, I get the cheapest recipe in the table that keeps these rules.
11. At my costs and at any effort, the rows for runs of ones and sliding windows are never dearer
    than the textbook recipes that fit my slot limit. README.md describes those.

## Other rules
### Numbers
- An exponent of 0 is refused, since no addition chain reaches it, and so is a modulus of 0. An
  exponent of 1 has no steps.
- An exponent, or any other number, may have any length (settled by the owner). But in a formula,
  `a^b` is refused if `b` times the position of `a`'s top bit (at least 1) is over 2^24, and so are
  parentheses and powers that are nested 500 deep or more.
- A formula's division has to be exact. Its parts may be negative, but its value may not. `0^0` is 1.

### The rows and the choice
- Of two recipes with the same cost, the one with fewer slots wins, and then the one with fewer
  multiplications.
- Effort is counted in work and not in time, so a request gives the same recipe on every run. More
  effort or more slots usually give a cheaper recipe, but can give a dearer one.
- If a squaring costs more than a multiplication, the recipe multiplies a value by itself instead.
  The row for square-and-multiply still pays for its squarings, and `--method plain` does them.
- Runs of ones have a recipe if there are two slots and four ones in a row, and continued fractions
  if there are three slots and the exponent is over 1. With `--apart`, those are three slots and
  four. The other methods always have one.
- If `--method` names a row with dashes, the reason given is the exponent if no number of slots would
  fill the row, and otherwise the slot limit. With more slots, the row may still be too dear, as runs
  of ones are for `2^300 + 15`.
- The tuned row is never dearer than those for sliding windows and runs of ones. If tuning does worse,
  the row has the better of their recipes.
- A bug in a search doesn't fail the run, unless `--method` names that search (settled by the owner).
  If the cheapest recipe breaks a rule, only its row says so, and the exit code is 0. So a script that
  reads only the recipe, or the code, won't notice.

### Templates
- With `--code` there's no demonstration, but a bad `--base` or `--modulus` is still refused.
- A template's key is all that comes before the line's first colon, exactly as written. So an
  indented key or `#`, or a line of spaces, is bad input. A byte order mark at the start of the file
  is dropped. `--code -` is refused, since standard input is for the exponent.
- If several of a template's keys are missing or leave out a name, the message names the first, in
  the order of README.md's table.
