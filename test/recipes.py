#!/usr/bin/env python3
"""Follows the recipes that the built program, $PROGRAM, prints, with Python's own integers."""
import random

from reports import checked_cost


def shortest_lengths(most_steps):
    """Finds the shortest chains by brute force. At this size, each step can use the one before."""
    lengths, chains = {1: 0}, [(1,)]
    for steps in range(1, most_steps + 1):
        chains = [chain + (chain[-1] + entry,) for chain in chains for entry in chain]
        for chain in chains:
            lengths.setdefault(chain[-1], steps)
    return lengths


for exponent, length in shortest_lengths(8).items():
    assert checked_cost(exponent, effort=3) == length, exponent

# Exponents for inversion on well-known curves, and the lengths that the default search reaches.
for exponent, length in [
    (2**255 - 19 - 2, 265),
    (2**256 - 2**224 + 2**192 + 2**96 - 1 - 3, 266),
    (2**384 - 2**128 - 2**96 + 2**32 - 1 - 3, 396),
    (2**256 - 2**32 - 977 - 3, 268),
    (2**252 + 27742317777372353535851937790883648493 - 2, 279),
    (0xFFFFFFFF00000000FFFFFFFFFFFFFFFFBCE6FAADA7179E84F3B9CAC2FC632551 - 2, 286),
    (0xFFFFFFFFFFFFFFFFFFFFFFFFFFFFFFFEBAAEDCE6AF48A03BBFD25E8CD0364141 - 2, 287),
]:
    assert checked_cost(exponent) <= length, hex(exponent)

# With free squarings, as in a binary field, this is the Itoh-Tsujii inversion.
assert checked_cost(2**163 - 2, square="0") == 9

# These are the costs of the textbook recipes.
assert checked_cost(5 * 2**248 - 3, method="runs") <= 291
assert checked_cost(2**251 + 17 * 2**192 - 1, slots=3, apart=True, method="runs", code=True) <= 283
assert checked_cost(2**12730 - 2**279 - 1, slots=2, square="0") <= 88
assert checked_cost(2**521 - 3, slots=100, method="windows") <= 633

rng = random.Random(1)
for _ in range(150):
    pieces = [rng.choice(["1", "0", "10", "110"]) * rng.choice([1, 1, 2, 5, 70]) for _ in range(rng.randrange(60))]
    exponent, slots = int("1" + "".join(pieces), 2), rng.choice([1, 2, 3, 4, 6, 50])
    options = dict(
        square=rng.choice(["0", "0.001", "0.8", "1", "3", "1000000"]),
        multiply=rng.choice(["0", "1", "1", "2.5", "1000000"]),
        effort=2,
        code=True,
    )
    in_place = checked_cost(exponent, slots, **options)
    assert checked_cost(exponent, slots + 1, apart=True, **options) <= in_place, hex(exponent)
