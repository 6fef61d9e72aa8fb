"""What the scripts share: running the built program, $PROGRAM, checking what it prints, and drawing requests."""
import os
import re
import subprocess
from collections import namedtuple
from fractions import Fraction

STEP = re.compile(r"  t(\d+) = (x|t\d+)(?:(\^2)|\^\(2\^(\d+)\)| \* (x|t\d+)) +# (.*)")
HEADING = re.compile(r"Recipe: ([\d,]+) squarings?, ([\d,]+) multiplications?, ([\d,]+) slots?, cost ([\d.]+)")
METHODS = {
    "plain": "square-and-multiply",
    "windows": "sliding windows",
    "runs": "runs of ones",
    "fractions": "continued fractions",
    "tuned": "tuned windows and runs",
}
BASE, MODULUS = 5, 2**127 - 1
TEMPLATE = """
begin: $exponent $squarings $multiplications $slots $cost
slot: var $to
square: sq $to $a
multiply: mul $to $a $b
end:   return $result
"""

Totals = namedtuple("Totals", "squarings multiplications slots cost")


def describes(text, number):
    """Returns true if the text is the number, or has the ends and the length of a long one."""
    if ends := re.fullmatch(r"0x(\w{6})\.\.\.(\w{6}) \((\d+) bits\)", text):
        bits = number.bit_length()
        head = number >> 4 * ((bits + 3) // 4 - 6)
        return (int(ends[1], 16), int(ends[2], 16), int(ends[3])) == (head, number & 0xFFFFFF, bits)
    first, *rest = [1 << int(term[2:]) if term.startswith("2^") else int(term, 0) for term in text.split(" - ")]
    return first - sum(rest) == number


def follow(lines, exponent, slots, apart):
    """Follows a recipe's lines, and counts its squarings, multiplications and slots."""
    *steps, ending = lines
    held, unread, squarings, multiplications = {"x": 1}, set(), 0, 0
    for step in steps:
        slot, left, once, times, right, comment = STEP.fullmatch(step).groups()
        if right:
            value = held[left] + held[right]
            multiplications += 1
        else:
            count = 1 if once else int(times)
            value = held[left] << count
            squarings += count
        unread -= {left, right}
        assert describes(comment, value), step
        assert 1 <= int(slot) <= slots, step
        assert not (apart and (times or f"t{slot}" in (left, right))), f"{step} works in place"
        assert f"t{slot}" not in unread, f"{step} overwrites a value that was never used"
        held[f"t{slot}"] = value
        unread.add(f"t{slot}")

    result = ending.removeprefix("  return ")
    assert held[result] == exponent, ending
    assert unread <= {result}, unread
    return squarings, multiplications, len(held) - 1


def read_table(table):
    """Returns the totals of each method that has a recipe, and the method that's marked as chosen."""
    header, *rows = [re.split(r"  +", line) for line in table.split("\n")]
    assert header == ["method", *Totals._fields], table
    assert [row[0] for row in rows] == list(METHODS.values()), table
    assert [mark for row in rows for mark in row[5:]] == ["<- chosen"], table
    [chosen] = [row[0] for row in rows if row[5:]]
    return {row[0]: Totals(*map(Fraction, row[1:5])) for row in rows if row[1:] != ["-"] * 4}, chosen


def command_for(apart, **options):
    options.update(base=BASE, modulus=MODULUS)
    command = [os.environ["PROGRAM"]] + [f"--{name}={value}" for name, value in options.items() if value is not None]
    return command + (["--apart"] if apart else [])


def run(command, exponent):
    return subprocess.run(command, input=hex(exponent), capture_output=True, text=True, check=True).stdout


def check_code(command, exponent, lines, totals, has_squares):
    """Checks that --code gives what someone would get by retyping the report's lines."""
    with open("form.txt", "w") as template:
        template.write(TEMPLATE + ("squares: sqn $to $a $n" if has_squares else ""))
    figures, *code = run(command + ["--code", "form.txt"], exponent).splitlines()
    whole, *counts = figures.split(" ")
    assert whole == hex(exponent) and tuple(map(Fraction, counts)) == totals, counts

    *steps, ending = lines
    expected = [f"var t{slot + 1}" for slot in range(totals.slots)]
    for step in steps:
        slot, left, _, times, right, _ = STEP.fullmatch(step).groups()
        to = f"t{slot}"
        if right:
            expected.append(f"mul {to} {right} {left}" if right == to else f"mul {to} {left} {right}")
        elif times and has_squares:
            expected.append(f"sqn {to} {left} {times}")
        else:
            expected += [f"sq {to} {left}"] + [f"sq {to} {to}"] * (int(times or 1) - 1)
    assert code == expected + [ending], command


def check_report(exponent, slots=8, square="1", multiply="1", effort=100, apart=False, code=False, method=None):
    """Checks every line of the report, and of the code too if `code` is true. Returns the recipe's cost."""
    command = command_for(apart, slots=slots, square=square, multiply=multiply, effort=effort, method=method)
    request, table, recipe, demonstration = run(command, exponent).split("\n\n")
    summary = f"{request}\n{table}"

    def priced(squarings, multiplications, slots_used):
        cost = squarings * Fraction(square) + multiplications * Fraction(multiply)
        return Totals(squarings, multiplications, slots_used, cost)

    named, *settings = request.split("\n")
    assert describes(named.removeprefix("Exponent: "), exponent), request
    assert settings == [f"Costs: {square} to square, {multiply} to multiply", f"Slot limit: {slots}"], request

    heading, *lines = recipe.split("\n")
    totals = priced(*follow(lines, exponent, slots, apart))
    assert totals == tuple(Fraction(n.replace(",", "")) for n in HEADING.fullmatch(heading).groups()), heading

    rows, chosen = read_table(table)
    plain = priced(exponent.bit_length() - 1, bin(exponent).count("1") - 1, min(exponent - 1, 2 if apart else 1))
    assert totals.cost <= plain.cost, summary
    assert rows["square-and-multiply"] == plain and rows[chosen] == totals, summary
    for row in rows.values():
        assert row == priced(*row[:3]) and row.slots <= slots, summary
        # An operation at most doubles the exponent.
        assert row.squarings + row.multiplications >= (exponent - 1).bit_length(), summary
    cheapest = min(rows, key=lambda m: (rows[m].cost, rows[m].slots, rows[m].multiplications))
    assert chosen == (METHODS[method] if method else cheapest), summary

    power = pow(BASE, exponent, MODULUS)
    assert demonstration.endswith(f"  x       = {BASE}\n  modulus = {MODULUS}\n  result  = {power}\n"), summary

    if code:
        for has_squares in [True, False]:
            check_code(command, exponent, lines, totals, has_squares)
    return totals.cost


def draw_exponent(rng, piece_limit):
    """Returns an exponent made of runs and repeating patterns, with fewer of them than the limit."""
    count = rng.randrange(piece_limit)
    pieces = [rng.choice(["1", "0", "10", "110"]) * rng.choice([1, 1, 2, 5, 70]) for _ in range(count)]
    return int("1" + "".join(pieces), 2)


def draw_costs(rng):
    """Returns the options `square` and `multiply`, which may be free, lopsided or at their limit."""
    return dict(
        square=rng.choice(["0", "0.001", "0.8", "1", "3", "1000000"]),
        multiply=rng.choice(["0", "1", "1", "2.5", "1000000"]),
    )
