#!/usr/bin/env python3
"""Measures how long `--within 1` takes on ordinary days of 60 lots and 10 orders, for README.md.

The days run one at a time. Run it as `slow/within_times.py ./blend`.
"""
import os
import statistics
import sys

sys.dont_write_bytecode = True
sys.path.insert(0, os.path.join(os.path.dirname(__file__), "..", "test"))
from helpers import days, program


def seconds(day):
    code, output, taken = program.run(day, "1m", within="1")
    assert code == 0, (code, output)
    cost, floor = days.check(*day, output)
    assert 100 * cost <= 101 * floor
    return taken


for label, make in [("no picking rules", days.make), ("picking rules", days.make_picky)]:
    times = [seconds(make(seed, lot_count=60, order_count=10)) for seed in range(20)]
    print(f"{label}: median {statistics.median(times):.1f} s, worst {max(times):.1f} s", flush=True)
