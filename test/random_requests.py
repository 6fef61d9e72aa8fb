#!/usr/bin/env python3
"""Checks the reports and the code of the built program, $PROGRAM, for random requests, in place and with --apart."""
import random

from helpers import check_report, draw_costs, draw_exponent

rng = random.Random(1)
for _ in range(150):
    exponent, slots = draw_exponent(rng, 60), rng.choice([1, 2, 3, 4, 6, 50])
    options = dict(draw_costs(rng), effort=2, code=True)
    cost_in_place = check_report(exponent, slots, **options)
    cost_apart = check_report(exponent, slots + 1, apart=True, **options)
    assert cost_apart <= cost_in_place, hex(exponent)
