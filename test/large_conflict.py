#!/usr/bin/env python3
"""Explaining a large impossible day gets a fixed amount of work, and not all the time that's left."""
import os
import sys
import time

sys.dont_write_bytecode = True
import days

lots, orders = days.make(seed=14, lot_count=3_000, order_count=40)
orders["O39"]["strength"] = (9.5, 10)  # No lot scores above 9.
days.write(lots, orders)

# This takes about 7 s. With as many steps as a small stock gets, it took over three minutes.
started = time.monotonic()
process = days.start(os.environ["PROGRAM"], "100s")
output, _ = process.communicate()
assert process.returncode == 1, process.returncode
assert time.monotonic() - started < 100
