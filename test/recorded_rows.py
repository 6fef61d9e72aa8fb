#!/usr/bin/env python3
"""Checks that no row of the built program, $PROGRAM, is dearer than its recorded cost, or has lost its recipe."""
from helpers import METHODS, command_for, read_table, run

# The costs are those that the program printed at commit 98cda0a, for the rows after
# square-and-multiply, and aren't known to be the best. When a row gets cheaper, lower its figure.
# A change to the tables that tuning starts from is the likeliest way to raise one.
for exponent, slots, square, effort, costs in [
    (5 * 2**248 - 3, 8, "1", 100, [317, 291, 262, 278]),
    (5 * 2**248 - 3, 3, "0", 2, [86, 12, 39, 12]),
    (2**251 + 17 * 2**192 - 1, 2, "1", 10, [349, 283, 374, 283]),
    (2**251 + 17 * 2**192 - 1, 4, "0.5", 1, [193.5, 150, 190.5, 149.5]),
    (2**255 - 21, 100, "1", 1, [316, 266, 276, 266]),
    (2**521 - 3, 100, "3", 0, [633, 533, 533, 533]),
    (2**448 - 2**224 - 3, 5, "0.5", 3, [375, 236.5, 253, 236.5]),
    (2**300 + 2**255 - 1, 8, "1", 2, [371, 336, 322, 334]),
    (2**12730 - 2**279 - 1, 3, "0", 10, [4245, 88, 601, 23]),
    (2**216 * 3**137 - 3, 16, "1", 5, [524, 515, 553, 499]),
    (3**159, 4, "0.5", 5, [191, 189, 211.5, 179]),
    (3**2000, 64, "1", 10, [3621, 3621, 4097, 3619]),
]:
    report = run(command_for(False, slots=slots, square=square, effort=effort), exponent)
    rows, _ = read_table(report.split("\n\n")[1])
    for title, cost in zip(list(METHODS.values())[1:], costs):
        assert rows[title].cost <= cost, (title, report)
