#!/usr/bin/env python3
"""Stops the built program on days that are too hard to prove, by the time limit and by Ctrl-C."""
import os
import signal
import subprocess
import sys
import time

sys.dont_write_bytecode = True
from helpers import days

NO_PLAN = "The search was cut short before it found a plan. The orders may still be possible.\n"


def run(time_limit, stop_at, grace, by_ctrl_c=False):
    """The run has to last until `stop_at` seconds, and end within `grace` seconds of that."""
    started = time.monotonic()
    process = days.start(os.environ["PROGRAM"], time_limit)
    try:
        if by_ctrl_c:
            time.sleep(stop_at)
            assert process.poll() is None, "it stopped before Ctrl-C"
            process.send_signal(signal.SIGINT)
        output, _ = process.communicate(timeout=started + stop_at + grace - time.monotonic())
    except subprocess.TimeoutExpired:
        sys.exit(f"it was still running {grace} s after it should have stopped, at {stop_at} s")
    finally:
        process.kill()

    assert time.monotonic() - started >= stop_at, "it stopped before its limit"
    return process.returncode, output


def expect_best_so_far(code, output):
    assert code == 3, code
    assert "The search was cut short." in output and "proven" not in output
    cost, floor = days.check(lots, orders, output)
    assert floor < cost


# These stop within 0.05 s. The rest of the grace is for a busy machine.
lots, orders = days.make(seed=14, lot_count=100, order_count=12)
days.write(lots, orders)
expect_best_so_far(*run("3s", stop_at=3, grace=1))
expect_best_so_far(*run("10m", stop_at=3, grace=1, by_ctrl_c=True))
assert run("1us", stop_at=0, grace=1) == (4, NO_PLAN)

# This stops within 0.4 s. It once ran for 5 s more, since every order still took a step.
days.write(*days.make(seed=14, lot_count=2_000, order_count=1_000))
assert run("1s", stop_at=1, grace=3) == (4, NO_PLAN)
