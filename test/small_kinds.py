#!/usr/bin/env python3
"""Draws small days of each kind in kinds.py. Every one has to get the right answer in good time."""
import os
import sys

sys.dont_write_bytecode = True
import days
import kinds


def expect_answers(kind, seeds, within):
    for seed in seeds:
        lots, orders, is_possible = kinds.draw(kind, seed)
        days.write(lots, orders)
        process = days.start(os.environ["PROGRAM"], "30s", within=within)
        output, _ = process.communicate()
        assert process.returncode == (0 if is_possible else 1), (kind.__name__, seed, output)
        if is_possible:
            days.check(lots, orders, output)


# One order's plan has to be proven the cheapest. For more orders, any plan will do.
expect_answers(kinds.held_origins, range(200), within="0")
expect_answers(kinds.even_picks, range(20), within="0")
expect_answers(kinds.even_shares, range(20), within="0")
expect_answers(kinds.many_origins, range(40), within="0")
expect_answers(kinds.many_held_origins, range(20), within="100")
for kind in [
    kinds.last_chest,
    kinds.last_chest_of_two,
    kinds.last_strong_chest,
    kinds.shared_lots,
    kinds.split_picks,
    kinds.fixed_picks,
    kinds.several_lots,
    kinds.single_lots,
    kinds.perfect_fit,
    kinds.two_lots,
]:
    expect_answers(kind, range(12), within="100")

# Here a solution's cost is just past the hunt's goal, and the exact floor is just short of it.
expect_answers(kinds.last_chest_of_two, [50, 68], within="100")
