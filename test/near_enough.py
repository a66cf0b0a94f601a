#!/usr/bin/env python3
"""Runs the built program with --within, and checks every plan and how near it is."""
import sys
from fractions import Fraction

sys.dont_write_bytecode = True
from helpers import days, program


def near_enough(day, within):
    """Returns the plan's cost, and the floor that's quoted."""
    code, output, _ = program.run(day, "1m", within)
    assert code == 0, (code, output)
    cost, floor = days.check(*day, output)
    assert 100 * (cost - floor) <= Fraction(within) * floor, output
    assert ("proven to be the cheapest" in output) == (cost == floor), output
    return cost, floor


# These would take the whole minute without the option, and take a second or two with it.
for day, within in [
    (days.make(seed=1, lot_count=60, order_count=10), "1"),
    (days.make_picky(seed=1, lot_count=60, order_count=10), "1"),
    (days.make_picky(seed=1), "3"),
    (days.make(seed=1, lot_count=5_000, order_count=20), "20"),
]:
    cost, floor = near_enough(day, within)
    assert floor < cost

# On days that can be proven, the floor that's quoted is no higher than the cheapest plan.
for day in [days.make(seed=4, lot_count=30, order_count=6), days.make_picky(seed=2, lot_count=20, order_count=3)]:
    exact, plain = program.run(day, "1m", within="0"), program.run(day, "1m")
    assert (exact.code, exact.output) == (plain.code, plain.output)
    cheapest, _ = near_enough(day, "0")
    for within in ["0.05", "0.5", "5", "100"]:
        cost, floor = near_enough(day, within)
        assert floor <= cheapest <= cost, within

# A search that's stopped before its plan is near enough is cut short.
day = days.make(seed=14, lot_count=100, order_count=12)
code, output, _ = program.run(day, "3s", within="0.001")
assert code == 3 and "The search was cut short." in output, (code, output)
days.check(*day, output)

# The total is beyond 64 bits when it's counted in cents. All the orders want the cheapest lots.
largest = {"origin": "Assam", "kg": Fraction(1), "chests": 10**6, **dict.fromkeys(days.QUALITIES, 1)}
lots = {f"L{at}": dict(largest, price=Fraction(10**9 - at)) for at in range(100)}
orders = {f"O{at}": {"kg": (10**7, 10**9)} for at in range(10)}
cost, floor = near_enough((lots, orders), "100")
assert 100 * cost > 2**63 and floor < cost
