#!/usr/bin/env python3
"""Follows the recipes of the built program, $PROGRAM, for exponents far longer than any in use."""
import random

from reports import checked_cost

rng = random.Random(1)
checked_cost(rng.getrandbits(65536), slots=1000)
checked_cost(rng.getrandbits(262144))
assert checked_cost(2**1048576 - 3, slots=100000) < 1048576 + 40
assert checked_cost(2**1000003 - 21, slots=2) < 1000003 + 40
checked_cost(rng.getrandbits(65536), slots=1000, effort=0, apart=True, code=True)

# The textbook recipes are tried at any length, even with no effort. Here a run of 256 takes 255
# squarings and 8 multiplications, and leaves 258 pieces. Windows of 11 bits leave 5,958.
assert checked_cost(5 * 2**65538 - 3, slots=2, effort=0, method="runs") <= 255 + 8 + 65540 + 257
assert checked_cost(2**65536 - 3, slots=1024, effort=0, method="windows") <= 1024 + 65525 + 5957
