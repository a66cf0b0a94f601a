#!/usr/bin/env python3
"""Measures how soon small days get a plan or a verdict, and which get neither, for README.md.

Four days run at once, and the hard ones take the default minute each, so all this takes about a
quarter of an hour. Run it as `slow/small_day_times.py ./blend`.
"""
import os
import statistics
import sys
from concurrent.futures import ProcessPoolExecutor
from fractions import Fraction

sys.dont_write_bytecode = True
sys.path.insert(0, os.path.join(os.path.dirname(__file__), "..", "test"))
from helpers import days, kinds, program


def exact_share(rng):
    """One order for exactly 30% Assam, from chests in half kilos. It may or may not be possible."""
    lots, _ = days.make(rng.random(), 30, 1, spare=10)
    return lots, {"O0": {"kg": (1000, 1040), "Assam %": (30, 30)}}, None


def exact_scores(rng):
    lots, _ = days.make(rng.random(), 60, 1, spare=10)
    exact = (Fraction(13, 2), Fraction(13, 2))
    return lots, {"O0": {"kg": (1000, 1040), "strength": exact, "body": exact}}, None


def whole_stock(rng):
    return *days.make(rng.random(), 60, 10, spare=0.05), True


def whole_stock_picky(rng):
    return *days.make_picky(rng.random(), spare=0.05), True


def run(job):
    """With --within 100, a run ends at its first plan unless that's very dear."""
    lots, orders, is_possible = kinds.draw(*job)
    code, output, seconds = program.run((lots, orders), "1m", within="100")
    assert code in {True: (0, 3, 4), False: (1, 4), None: (0, 1, 3, 4)}[is_possible], job
    if code in (0, 3):
        days.check(lots, orders, output)
    return seconds, code


def measure(kind, count):
    with ProcessPoolExecutor(4) as pool:
        times, codes = zip(*pool.map(run, [(kind, seed) for seed in range(count)]))
    print(
        f"{kind.__name__}: {codes.count(4)} of {count} with no answer, {codes.count(3)} more cut short,",
        f"median {statistics.median(times):.1f} s, worst {max(times):.1f} s",
        flush=True,
    )


if __name__ == "__main__":
    for kind in kinds.ONE_ORDER + kinds.MANY_ORDERS:
        measure(kind, 200)
    for kind in [exact_share, exact_scores, whole_stock, whole_stock_picky]:
        measure(kind, 8)
