#!/usr/bin/env python3
"""Names each method to the built program, $PROGRAM, and compares the answer with that method's row."""
import random
import subprocess

from helpers import METHODS, check_report, command_for, draw_costs, draw_exponent, read_table, run


def opening_and_rows(report):
    opening, table, *_ = report.split("\n\n")
    return opening, read_table(table)[0]


def check_each_method(exponent, apart=False, **options):
    """Returns what became of each method: "given", "dashes" or "dear"."""
    command = command_for(apart, **options)
    opening, rows = opening_and_rows(run(command, exponent))
    outcomes = []
    for name, title in METHODS.items():
        named = subprocess.run(command + ["--method", name], input=hex(exponent), capture_output=True, text=True)
        if title in rows and rows[title].cost <= rows["square-and-multiply"].cost:
            assert opening_and_rows(named.stdout) == (opening, rows), named
            check_report(exponent, apart=apart, code=True, method=name, **options)
            outcomes.append("given")
        else:
            assert (named.returncode, named.stdout) == (2, ""), named
            assert "no recipe" in named.stderr and name in named.stderr, named
            assert ("more than square-and-multiply" in named.stderr) == (title in rows), named
            outcomes.append("dear" if title in rows else "dashes")
    return outcomes


assert check_each_method(2**300 + 2**255 - 1, effort=2) == ["given"] * 5
assert check_each_method(2**300 + 15, slots=2, effort=2) == ["given", "given", "dear", "dear", "given"]

rng, seen = random.Random(1), set()
for _ in range(80):
    exponent, apart = draw_exponent(rng, 12), rng.choice([False, True])
    slots = rng.choice([1, 2, 3, 4, 50]) + apart
    seen.update(check_each_method(exponent, apart, slots=slots, effort=1, **draw_costs(rng)))
assert seen == {"given", "dashes", "dear"}

# This is far longer than any exponent in use.
assert check_each_method(rng.getrandbits(32768), effort=0) == ["given"] * 5
