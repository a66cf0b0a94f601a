#!/usr/bin/env python3
"""Stops the built program on days that are too hard to prove, by the time limit and by Ctrl-C."""
import sys

sys.dont_write_bytecode = True
from helpers import days, program

NO_PLAN = "The search was cut short before it found a plan. The orders may still be possible.\n"


def stopped(day, time_limit, stop_at, grace, by_ctrl_c=False):
    """The run has to last until `stop_at` seconds, and end within `grace` seconds of that."""
    ctrl_c_at = stop_at if by_ctrl_c else None
    code, output, seconds = program.run(day, time_limit, ctrl_c_at=ctrl_c_at, must_end_by=stop_at + grace)
    assert seconds >= stop_at, "it stopped before its limit"
    return code, output


def expect_best_so_far(day, code, output):
    assert code == 3, code
    assert "The search was cut short." in output and "proven" not in output
    cost, floor = days.check(*day, output)
    assert floor < cost


# These stop within 0.05 s. The rest of the grace is for a busy machine.
day = days.make(seed=14, lot_count=100, order_count=12)
expect_best_so_far(day, *stopped(day, "3s", stop_at=3, grace=1))
expect_best_so_far(day, *stopped(day, "10m", stop_at=3, grace=1, by_ctrl_c=True))
assert stopped(day, "1us", stop_at=0, grace=1) == (4, NO_PLAN)

# This stops within 0.4 s. It once ran for 5 s more, since every order still took a step.
day = days.make(seed=14, lot_count=2_000, order_count=1_000)
assert stopped(day, "1s", stop_at=1, grace=3) == (4, NO_PLAN)
