#!/usr/bin/env python3
"""Draws small days of each kind in helpers/kinds.py. Every one has to get the right answer in good time."""
import sys

sys.dont_write_bytecode = True
from helpers import days, kinds, program


def expect_answers(kind, seeds, within):
    for seed in seeds:
        lots, orders, is_possible = kinds.draw(kind, seed)
        code, output, _ = program.run((lots, orders), "30s", within)
        assert code == (0 if is_possible else 1), (kind.__name__, seed, output)
        if is_possible:
            days.check(lots, orders, output)


# One order's plan has to be proven the cheapest. For more orders, any plan will do.
for kind in kinds.ONE_ORDER:
    expect_answers(kind, range(200 if kind is kinds.held_origins else 40), within="0")
for kind in kinds.MANY_ORDERS:
    expect_answers(kind, range(20 if kind is kinds.many_held_origins else 12), within="100")

# Here a solution's cost is just past the hunt's goal, and the exact floor is just short of it.
expect_answers(kinds.last_chest_of_two, [50, 68], within="100")
