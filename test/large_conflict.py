#!/usr/bin/env python3
"""Explaining a large impossible day gets a fixed amount of work, and not all the time that's left."""
import os
import sys

sys.dont_write_bytecode = True
from helpers import days, program

lots, orders = days.make(seed=14, lot_count=3_000, order_count=40)
orders["O39"]["strength"] = (9.5, 10)  # No lot scores above 9.

code, output, _ = program.run((lots, orders), "100s")
assert code == 1, code
ranges = [line.split() for line in output.splitlines()[3:]]
assert [row[:2] for row in ranges] == [["O39", "kg"], ["O39", "strength"]], f"{len(ranges)} ranges"
assert ranges[1][2:] == ["9.5", "to", "10"], ranges

# This takes about 2 s. With as many steps as a small stock gets, it took over three minutes. It's
# the processor's time that's counted, since a busy machine doesn't add much to that.
seconds = os.times().children_user + os.times().children_system
assert seconds < 25, seconds
