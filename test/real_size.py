#!/usr/bin/env python3
"""Runs the built program on days of a realistic size and beyond, and checks every plan."""
import sys
from fractions import Fraction

sys.dont_write_bytecode = True
from helpers import days, program


def proven_cost(lots, orders):
    code, output, _ = program.run((lots, orders), "2m")
    assert code == 0, (code, output)
    return days.check(lots, orders, output)[0]


def backward(table):
    return dict(reversed(table.items()))


# Ordinary days are proven, at a cost that doesn't depend on the order of the rows.
for lots, orders in [
    days.make(seed=2, lot_count=20, order_count=5),
    days.make(seed=4, lot_count=30, order_count=6),
    days.make(seed=8, lot_count=40, order_count=6, sizes=[50]),
    days.make(seed=12, lot_count=30, order_count=4, kg_slack=0),
    days.make(seed=19, lot_count=25, order_count=12, chests=10),
]:
    assert proven_cost(lots, orders) == proven_cost(backward(lots), backward(orders))

# A day that's a little short of tea is proven impossible.
lots, orders = days.make(seed=2, lot_count=30, order_count=6, spare=0.5)
for lot in lots.values():
    lot["chests"] = lot["chests"] * 7 // 10
code, output, _ = program.run((lots, orders), "2m")
assert code == 1, (code, output)

# A very large day still gets a valid plan.
lots, orders = days.make(seed=16, lot_count=300, order_count=40)
code, output, _ = program.run((lots, orders), "10s")
assert code == 3, (code, output)
days.check(lots, orders, output)

# Every number is at its limit.
largest = {"origin": "Assam", "kg": Fraction(10_000), "price": Fraction(10**9), "chests": 10**6}
largest.update({quality: Fraction(10_000) for quality in days.QUALITIES})
lots = {f"L{at}": largest for at in range(2)}
orders = {f"O{at}": {"kg": (10**9, 10**9), "strength": (10_000, 10_000)} for at in range(20)}
assert proven_cost(lots, orders) == 2 * 10**15

# The total is beyond 64 bits when it's counted in cents.
lots = {f"L{at}": dict(largest, kg=Fraction(1)) for at in range(100)}
assert proven_cost(lots, {"O": {"kg": (10**8, 10**9)}}) == 10**17
