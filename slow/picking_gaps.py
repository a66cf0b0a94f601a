#!/usr/bin/env python3
"""Measures how near the cheapest the plans with picking rules come, for the table in README.md.

Each day takes the default minute, and four run at once. Run it as `slow/picking_gaps.py ./blend`.
"""
import os
import statistics
import sys
import tempfile
from concurrent.futures import ThreadPoolExecutor

sys.dont_write_bytecode = True
sys.path.insert(0, os.path.join(os.path.dirname(__file__), "..", "test"))
from helpers import days


def gap(day):
    with tempfile.TemporaryDirectory() as folder:
        days.write(*day, folder)
        process = days.start(os.path.abspath(sys.argv[1]), "1m", folder)
        output, _ = process.communicate()
    assert process.returncode in (0, 3), (process.returncode, output)
    cost, floor = days.check(*day, output)
    return float(100 * (cost - floor) / floor)


for kind in [{}, {"spare": 0.5}, {"kg_slack": 0}, {"lot_count": 60, "order_count": 10}]:
    with ThreadPoolExecutor(4) as pool:
        gaps = list(pool.map(gap, [days.make_picky(seed, **kind) for seed in range(8)]))
    print(kind, f"median {statistics.median(gaps):.2f}%, worst {max(gaps):.2f}%", flush=True)
