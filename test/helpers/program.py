"""Runs the built program on a day. A script in slow/ names it as its argument, and `stet test` names
it in $PROGRAM."""
import os
import signal
import subprocess
import sys
import tempfile
import time
from typing import NamedTuple

from .days import QUALITIES


class Run(NamedTuple):
    code: int
    output: str
    seconds: float


def write(lots, orders, folder):
    with open(f"{folder}/stock.csv", "w") as file:
        print("lot,origin,chest_kg,chest_price,chests", *QUALITIES, sep=",", file=file)
        for name, lot in lots.items():
            numbers = [lot[key] for key in ["kg", "price", "chests"] + QUALITIES]
            print(name, lot["origin"], *map(float, numbers), sep=",", file=file)

    with open(f"{folder}/orders.csv", "w") as file:
        print("order,item,min,max", file=file)
        for name, ranges in orders.items():
            for item, (low, high) in ranges.items():
                print(name, item, float(low), float(high), sep=",", file=file)


def run(day, time_limit, within=None, ctrl_c_at=None, must_end_by=None):
    """A day is a pair of its lots and its orders. The last two arguments are seconds from the start."""
    path = os.path.abspath(sys.argv[1] if len(sys.argv) > 1 else os.environ["PROGRAM"])
    command = [path, "stock.csv", "orders.csv", "--time-limit", time_limit]
    if within is not None:
        command += ["--within", within]

    with tempfile.TemporaryDirectory() as folder:
        write(*day, folder)
        started = time.monotonic()
        process = subprocess.Popen(command, cwd=folder, stdout=subprocess.PIPE, text=True)
        try:
            if ctrl_c_at is not None:
                time.sleep(ctrl_c_at)
                assert process.poll() is None, "it stopped before Ctrl-C"
                process.send_signal(signal.SIGINT)
            timeout = None if must_end_by is None else started + must_end_by - time.monotonic()
            output, _ = process.communicate(timeout=timeout)
        except subprocess.TimeoutExpired:
            sys.exit(f"it was still running after {must_end_by} s")
        finally:
            process.kill()

        return Run(process.returncode, output, time.monotonic() - started)
