#!/usr/bin/env python3
"""Measures how near the cheapest the plans with picking rules come, for the table in README.md.

Each day takes the default minute, and four run at once. Run it as `slow/picking_gaps.py ./blend`.
"""
import os
import statistics
import sys
from concurrent.futures import ThreadPoolExecutor

sys.dont_write_bytecode = True
sys.path.insert(0, os.path.join(os.path.dirname(__file__), "..", "test"))
from helpers import days, program


def gap(day):
    code, output, _ = program.run(day, "1m")
    assert code in (0, 3), (code, output)
    cost, floor = days.check(*day, output)
    return float(100 * (cost - floor) / floor)


for kind in [{}, {"spare": 0.5}, {"kg_slack": 0}, {"lot_count": 60, "order_count": 10}]:
    with ThreadPoolExecutor(4) as pool:
        gaps = list(pool.map(gap, [days.make_picky(seed, **kind) for seed in range(8)]))
    print(kind, f"median {statistics.median(gaps):.2f}%, worst {max(gaps):.2f}%", flush=True)
