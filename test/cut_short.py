#!/usr/bin/env python3
"""Stops the built program on a day that's too hard to prove, by the time limit and by Ctrl-C."""
import os
import signal
import sys
import time

sys.dont_write_bytecode = True
import days

program = os.environ["PROGRAM"]
lots, orders = days.make(seed=14, lot_count=100, order_count=12)
days.write(lots, orders)


def expect_best_so_far(process):
    output, _ = process.communicate(timeout=30)
    assert process.returncode == 3, process.returncode
    assert "The search was cut short." in output and "proven" not in output
    cost, floor = days.check(lots, orders, output)
    assert floor < cost


expect_best_so_far(days.start(program, "3s"))

process = days.start(program, "10m")
try:
    time.sleep(3)
    process.send_signal(signal.SIGINT)
    expect_best_so_far(process)
finally:
    process.kill()

process = days.start(program, "1us")
output, _ = process.communicate(timeout=30)
assert process.returncode == 4, process.returncode
assert output == "The search was cut short before it found a plan. The orders may still be possible.\n"
