#!/usr/bin/env python3
"""Runs the built program on days with picking rules, and checks every plan."""
import sys

sys.dont_write_bytecode = True
from helpers import days, program


def solve(lots, orders, time_limit):
    code, output, _ = program.run((lots, orders), time_limit)
    assert code in (0, 3), (code, output)
    return code, *days.check(lots, orders, output)


# 150 lots and 15 orders may take the default minute to get a plan. These take under a second.
for day in [
    days.make_picky(seed=1),
    days.make_picky(seed=2, spare=0.5, reach=2),
    days.make_picky(seed=3, spare=0.3, kg_slack=0, fewest_lots=6),
]:
    solve(*day, "5s")

# A small day is proven, at a cost that doesn't depend on the order of the rows.
day = days.make_picky(seed=2, lot_count=20, order_count=3)
answer = solve(*day, "2m")
assert answer[0] == 0 and answer == solve(*[dict(reversed(table.items())) for table in day], "2m"), answer

# A very large day with every kind of rule still gets a valid plan.
lots, orders = days.make_picky(seed=4, lot_count=400, order_count=40)
for at, ranges in enumerate(orders.values()):
    lots[f"L{at}"]["chests"] += 3
    ranges.update({f"lot L{at}": (1, 5), f"lot L{at + 1}": (0, 0)})
solve(lots, orders, "10s")
