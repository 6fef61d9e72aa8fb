# Reviews

## 2027-01-08, at b822cd1
**No bug found.**

### For the owner to decide
1. **`--method runs` refuses some real exponents that are mostly ones.** `"5*2^248 - 3" --method
   runs` (an inversion in SQIsign's field) exits with 2: "its best costs 506, which is more than
   square-and-multiply's 497". So does `"2^251 + 17*2^192 - 1"` (the STARK field), at 451 against 444.
   In both, the long run isn't at the top. This is NOTES.md's open question, but allowing the dearer
   recipe would help little, since much cheaper recipes from runs exist. With `--slots 2`, the tuned
   row for the second exponent uses just a run of 16 ones, and costs 283. You accepted such a row
   when it could only lose. Should it be better, now that it can be picked?
2. **The reason for a refusal can send the user the wrong way.** `"5*2^248 - 3" --slots 1 --method
   runs` blames the slot limit. More slots do fill the row, but it was then refused as too dear at
   every limit tried, from 2 to 100,000.
3. **Two slow cases aren't in README.md's timings.**
   - A long modulus. `"2^44497 - 3"` takes 0.1 s, but 45 s with `--modulus "2^44497 - 1"`, and 65,000
     bits of each took over 100 s. Python's `pow` was slower still, at 19,937 bits.
   - A squaring that's dearer than a multiplication, which gives a step for each bit, as `--apart`
     does. `"2^2^21 - 1"` takes 3 s, but 52 s with `--square 1.001`.

### What I tried
- About 11,000 random exponents, mostly under 1,000 bits: sparse, repeating, and with runs that end
  at word boundaries. Each ran in place, with `--apart` and with a `--method`, at costs from 0 to
  1,000,000 and 1 to 1,001 slots, and some as code. test/reports.py followed each recipe. No search
  panicked, had a recipe rejected, or had dashes where NOTES.md promises a recipe.
- Ten shapes of exponent at 256, 4,096 and 65,536 bits, at the default effort. The slowest took 5.5 s.
- Fourteen real field and group exponents with `--method runs`. Seven exponents at ten slot limits,
  where more slots never cost more. Each method on 1, 3 and 7 cores, with the same output.
- About 1,500 random formulas as the base, with long moduli, against Python's integers. Odd numbers
  and costs, negative parts, nesting at its limit, and repeated or misspelled options.
- Templates with a byte order mark, stray CRs, control characters, bad UTF-8, `$` in odd places, text
  that looks like a key, the same lines twice, and a line cut short. Templates behind links and in
  pipes. Closed input and output, and the program piped into itself.

## 2027-01-08, at d78bd6a
**No bug found.** This looked where the review above didn't. Its three points are still open.

### For the owner to decide
1. **`--method windows` can be dearer than textbook sliding windows, with slots to spare.** `"2^521 -
   3" --slots 100 --method windows` costs 656 and uses 4 slots. Textbook windows of 6 bits cost 633,
   and fit in that limit. For `"2^255 - 21"` it's 322 against 316. It looks deliberate for exponents
   that are mostly ones, where other rows win by far, but README.md doesn't say so, and the row can
   now be picked.
2. **`--method runs` doesn't always give a recipe that's built on runs.** For the inversion in BN254's
   field, at the default 8 slots, it prints exactly the recipe of `--method windows`. `47 --method
   runs` goes by 2, 3, 5, 7, 40 and 47, and never builds the run of four. Both are the row's own
   recipe, as the ticket asks, but they aren't the regular kind that you wanted for an audit.

### What I tried
- The code as real C. 588 functions, from 30 real exponents and each method, in place, with `--apart`
  and with a two-operand template, compiled by gcc and gave Python's powers. The output was the same
  variable as `x`, and with `--apart` the routines aborted on any overlap.
- 1,000 random requests without `--method`, against a build of 6f44e79, from before that option. The
  reports, code, messages and exit codes were the same, byte for byte.
- 976 exponents of twelve shapes at the default effort, with zero and lopsided costs and up to
  2^63 - 1 slots, each followed by test/reports.py. The slowest took 5 s up to 65,536 bits, and 37 s
  at 400,000. One exponent at efforts up to 5,000, where the time grew in proportion.
- Every exponent up to 1,024 with `runs` and `fractions`, at 1 to 3 slots. Dashes came only where
  NOTES.md allows them, and for its reasons.
- Numbers as other tools write them (`**`, `<<`, `1e9`, `00:ff`, wrapped lines, UTF-16, a byte order
  mark), which are refused and not misread. A million-bit exponent in decimal, and a base of `2^2^24`.
- Near misses and empty values for `--method`, and odd names for the template's file.
- Non-blocking pipes, a terminal, a limit on the output file's size, and signals during a search.
