#!/usr/bin/env python3
"""Follows the recipes that the built program, $PROGRAM, prints, with Python's own integers."""
import os
import random
import re
import subprocess
from collections import namedtuple
from fractions import Fraction

STEP = re.compile(r"  t(\d+) = (x|t\d+)(?:(\^2)|\^\(2\^(\d+)\)| \* (x|t\d+)) +# (.*)")
HEADING = re.compile(r"Recipe: ([\d,]+) squarings?, ([\d,]+) multiplications?, ([\d,]+) slots?, cost ([\d.]+)")
METHODS = ["square-and-multiply", "sliding windows", "runs of ones", "continued fractions", "tuned windows and runs"]
BASE, MODULUS = 5, 2**127 - 1
TEMPLATE = """
begin: $exponent $squarings $multiplications $slots $cost
slot: var $to
square: sq $to $a
multiply: mul $to $a $b
end:   return $result
"""

Totals = namedtuple("Totals", "squarings multiplications slots cost")


def describes(text, number):
    """Returns true if the text is the number, or has the ends and the length of a long one."""
    if ends := re.fullmatch(r"0x(\w{6})\.\.\.(\w{6}) \((\d+) bits\)", text):
        bits = number.bit_length()
        head = number >> 4 * ((bits + 3) // 4 - 6)
        return (int(ends[1], 16), int(ends[2], 16), int(ends[3])) == (head, number & 0xFFFFFF, bits)
    first, *rest = [1 << int(term[2:]) if term.startswith("2^") else int(term, 0) for term in text.split(" - ")]
    return first - sum(rest) == number


def follow(lines, exponent, slots, apart):
    """Follows a recipe's lines, and counts its squarings, multiplications and slots."""
    *steps, ending = lines
    held, unread, squarings, multiplications = {"x": 1}, set(), 0, 0
    for step in steps:
        slot, left, once, times, right, comment = STEP.fullmatch(step).groups()
        if right:
            value = held[left] + held[right]
            multiplications += 1
        else:
            count = 1 if once else int(times)
            value = held[left] << count
            squarings += count
        unread -= {left, right}
        assert describes(comment, value), step
        assert 1 <= int(slot) <= slots, step
        assert not (apart and (times or f"t{slot}" in (left, right))), f"{step} works in place"
        assert f"t{slot}" not in unread, f"{step} overwrites a value that was never used"
        held[f"t{slot}"] = value
        unread.add(f"t{slot}")

    result = ending.removeprefix("  return ")
    assert held[result] == exponent, ending
    assert unread <= {result}, unread
    return squarings, multiplications, len(held) - 1


def read_table(table):
    """Returns the totals of each method that has a recipe, and the method that's marked as chosen."""
    header, *rows = [re.split(r"  +", line) for line in table.split("\n")]
    assert header == ["method", *Totals._fields], table
    assert [row[0] for row in rows] == METHODS, table
    assert [mark for row in rows for mark in row[5:]] == ["<- chosen"], table
    [chosen] = [row[0] for row in rows if row[5:]]
    return {row[0]: Totals(*map(Fraction, row[1:5])) for row in rows if row[1:] != ["-"] * 4}, chosen


def run(command, exponent):
    return subprocess.run(command, input=hex(exponent), capture_output=True, text=True, check=True).stdout


def check_code(command, exponent, lines, totals, has_squares):
    """Checks that --code gives what someone would get by retyping the report's lines."""
    with open("form.txt", "w") as form:
        form.write(TEMPLATE + ("squares: sqn $to $a $n" if has_squares else ""))
    figures, *code = run(command + ["--code", "form.txt"], exponent).splitlines()
    whole, *counts = figures.split(" ")
    assert whole == hex(exponent) and tuple(map(Fraction, counts)) == totals, counts

    *steps, ending = lines
    expected = [f"var t{slot + 1}" for slot in range(totals.slots)]
    for step in steps:
        slot, left, _, times, right, _ = STEP.fullmatch(step).groups()
        to = f"t{slot}"
        if right:
            expected.append(f"mul {to} {right} {left}" if right == to else f"mul {to} {left} {right}")
        elif times and has_squares:
            expected.append(f"sqn {to} {left} {times}")
        else:
            expected += [f"sq {to} {left}"] + [f"sq {to} {to}"] * (int(times or 1) - 1)
    assert code == expected + [ending], command


def checked_cost(exponent, slots=8, square="1", multiply="1", effort=100, apart=False, code=False):
    """Checks every line of the report, and perhaps of the code, and returns the recipe's cost."""
    options = dict(slots=slots, square=square, multiply=multiply, effort=effort, base=BASE, modulus=MODULUS)
    command = [os.environ["PROGRAM"]] + [f"--{name}={value}" for name, value in options.items()]
    command += ["--apart"] if apart else []
    request, table, recipe, demonstration = run(command, exponent).split("\n\n")
    summary = f"{request}\n{table}"

    def priced(squarings, multiplications, slots_used):
        cost = squarings * Fraction(square) + multiplications * Fraction(multiply)
        return Totals(squarings, multiplications, slots_used, cost)

    named, *settings = request.split("\n")
    assert describes(named.removeprefix("Exponent: "), exponent), request
    assert settings == [f"Costs: {square} to square, {multiply} to multiply", f"Slot limit: {slots}"], request

    heading, *lines = recipe.split("\n")
    totals = priced(*follow(lines, exponent, slots, apart))
    assert totals == tuple(Fraction(n.replace(",", "")) for n in HEADING.fullmatch(heading).groups()), heading

    rows, chosen = read_table(table)
    plain = priced(exponent.bit_length() - 1, bin(exponent).count("1") - 1, min(exponent - 1, 2 if apart else 1))
    assert totals.cost <= plain.cost, summary
    assert rows["square-and-multiply"] == plain and rows[chosen] == totals, summary
    for row in rows.values():
        assert row == priced(*row[:3]) and row.slots <= slots, summary
        # An operation at most doubles the exponent.
        assert row.squarings + row.multiplications >= (exponent - 1).bit_length(), summary
    assert chosen == min(rows, key=lambda m: (rows[m].cost, rows[m].slots, rows[m].multiplications)), summary

    power = pow(BASE, exponent, MODULUS)
    assert demonstration.endswith(f"  x       = {BASE}\n  modulus = {MODULUS}\n  result  = {power}\n"), summary

    if code:
        for has_squares in [True, False]:
            check_code(command, exponent, lines, totals, has_squares)
    return totals.cost


def shortest_lengths(most_steps):
    """Finds the shortest chains by brute force. At this size, each step can use the one before."""
    lengths, chains = {1: 0}, [(1,)]
    for steps in range(1, most_steps + 1):
        chains = [chain + (chain[-1] + entry,) for chain in chains for entry in chain]
        for chain in chains:
            lengths.setdefault(chain[-1], steps)
    return lengths


for exponent, length in shortest_lengths(8).items():
    assert checked_cost(exponent, effort=3) == length, exponent

# Exponents for inversion on well-known curves, and the lengths that the default search reaches.
for exponent, length in [
    (2**255 - 19 - 2, 265),
    (2**256 - 2**224 + 2**192 + 2**96 - 1 - 3, 266),
    (2**384 - 2**128 - 2**96 + 2**32 - 1 - 3, 396),
    (2**256 - 2**32 - 977 - 3, 268),
    (2**252 + 27742317777372353535851937790883648493 - 2, 279),
    (0xFFFFFFFF00000000FFFFFFFFFFFFFFFFBCE6FAADA7179E84F3B9CAC2FC632551 - 2, 286),
    (0xFFFFFFFFFFFFFFFFFFFFFFFFFFFFFFFEBAAEDCE6AF48A03BBFD25E8CD0364141 - 2, 287),
]:
    assert checked_cost(exponent) <= length, hex(exponent)

# With free squarings, as in a binary field, this is the Itoh-Tsujii inversion.
assert checked_cost(2**163 - 2, square="0") == 9

rng = random.Random(1)
for _ in range(150):
    pieces = [rng.choice(["1", "0", "10", "110"]) * rng.choice([1, 1, 2, 5, 70]) for _ in range(rng.randrange(60))]
    exponent, slots = int("1" + "".join(pieces), 2), rng.choice([1, 2, 3, 4, 6, 50])
    options = dict(
        square=rng.choice(["0", "0.001", "0.8", "1", "3", "1000000"]),
        multiply=rng.choice(["0", "1", "1", "2.5", "1000000"]),
        effort=2,
        code=True,
    )
    in_place = checked_cost(exponent, slots, **options)
    assert checked_cost(exponent, slots + 1, apart=True, **options) <= in_place, hex(exponent)

# These are far longer than any exponent in use.
checked_cost(rng.getrandbits(65536), slots=1000)
checked_cost(rng.getrandbits(262144))
assert checked_cost(2**1048576 - 3, slots=100000) < 1048576 + 40
assert checked_cost(2**1000003 - 21, slots=2) < 1000003 + 40
checked_cost(rng.getrandbits(65536), slots=1000, effort=0, apart=True, code=True)
