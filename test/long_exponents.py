#!/usr/bin/env python3
"""Follows the recipes of the built program, $PROGRAM, for exponents far longer than any in use."""
import random

from helpers import check_report

rng = random.Random(1)
check_report(rng.getrandbits(65536), slots=1000)
check_report(rng.getrandbits(262144))
assert check_report(2**1048576 - 3, slots=100000) < 1048576 + 40
assert check_report(2**1000003 - 21, slots=2) < 1000003 + 40
check_report(rng.getrandbits(65536), slots=1000, effort=0, apart=True, code=True)

# The textbook recipes are tried at any length, even with no effort. Here a run of 256 takes 255
# squarings and 8 multiplications, and leaves 258 pieces. Windows of 11 bits leave 5,958.
assert check_report(5 * 2**65538 - 3, slots=2, effort=0, method="runs") <= 255 + 8 + 65540 + 257
assert check_report(2**65536 - 3, slots=1024, effort=0, method="windows") <= 1024 + 65525 + 5957
