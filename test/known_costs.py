#!/usr/bin/env python3
"""Checks that the built program, $PROGRAM, reaches known costs, for short exponents and for those in real use."""
from helpers import check_report


def shortest_lengths(most_steps):
    """Finds the shortest chains by brute force. At this size, each step can use the one before."""
    lengths, chains = {1: 0}, [(1,)]
    for steps in range(1, most_steps + 1):
        chains = [chain + (chain[-1] + entry,) for chain in chains for entry in chain]
        for chain in chains:
            lengths.setdefault(chain[-1], steps)
    return lengths


for exponent, length in shortest_lengths(8).items():
    assert check_report(exponent, effort=3) == length, exponent

# Exponents for inversion on well-known curves, and the lengths that the default search reaches.
for exponent, length in [
    (2**255 - 19 - 2, 265),
    (2**256 - 2**224 + 2**192 + 2**96 - 1 - 3, 266),
    (2**384 - 2**128 - 2**96 + 2**32 - 1 - 3, 396),
    (2**256 - 2**32 - 977 - 3, 268),
    (2**252 + 27742317777372353535851937790883648493 - 2, 279),
    (0xFFFFFFFF00000000FFFFFFFFFFFFFFFFBCE6FAADA7179E84F3B9CAC2FC632551 - 2, 286),
    (0xFFFFFFFFFFFFFFFFFFFFFFFFFFFFFFFEBAAEDCE6AF48A03BBFD25E8CD0364141 - 2, 287),
]:
    assert check_report(exponent) <= length, hex(exponent)

# With free squarings, as in a binary field, this is the Itoh-Tsujii inversion.
assert check_report(2**163 - 2, square="0") == 9

# These are the costs of the textbook recipes.
assert check_report(5 * 2**248 - 3, method="runs") <= 291
assert check_report(2**251 + 17 * 2**192 - 1, slots=3, apart=True, method="runs", code=True) <= 283
assert check_report(2**12730 - 2**279 - 1, slots=2, square="0") <= 88
assert check_report(2**521 - 3, slots=100, method="windows") <= 633
