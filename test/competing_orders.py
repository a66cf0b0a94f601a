#!/usr/bin/env python3
"""When a few orders of a large day compete for a tea, only their ranges are listed."""
import os
import sys
from fractions import Fraction

sys.dont_write_bytecode = True
import days

HEADING = """\
The orders are proven to be impossible with this stock.
Even by themselves, these ranges can't be met from it:
"""


def conflict(lots, orders):
    days.write(lots, orders)
    process = days.start(os.environ["PROGRAM"], "1m")
    output, _ = process.communicate()
    assert process.returncode == 1 and output.startswith(HEADING), (process.returncode, output)
    return output[len(HEADING):]


def regular_day(places, ranges):
    """300 lots with 37,470 kg of Assam, and 30 orders. Those in `places` have these ranges."""
    lots = {
        f"L{at}": {
            "origin": ["Assam", "Kenya", "Ceylon", "Malawi"][at % 4],
            "kg": 40 + at % 21,
            "price": 100 + at % 97,
            "chests": 10,
            "strength": Fraction(40 + at % 51, 10),
            "brightness": Fraction(40 + at % 47, 10),
            "body": 0,
            "aroma": 0,
        }
        for at in range(300)
    }

    orders = {}
    for at in range(30):
        low = Fraction(55 + at % 20, 10)
        usual = {"kg": (1000, 1040), "strength": (low, low + Fraction(1, 2)), "brightness": (6, 7)}
        orders[f"B{at}"] = ranges if at in places else usual
    return lots, orders


listed = conflict(*regular_day([1, 29], {"kg": (22_400, 22_500), "Assam %": (100, 100)}))
assert listed == """\
  order  item     wanted
  B1     kg       22400 to 22500
  B1     Assam %  at least 100
  B29    kg       22400 to 22500
  B29    Assam %  at least 100
""", listed

listed = conflict(*regular_day([0, 14, 27], {"kg": (15_000, 15_100), "Assam %": (100, 100)}))
assert listed == """\
  order  item     wanted
  B0     kg       15000 to 15100
  B0     Assam %  at least 100
  B14    kg       15000 to 15100
  B14    Assam %  at least 100
  B27    kg       15000 to 15100
  B27    Assam %  at least 100
""", listed

listed = conflict(*regular_day([0, 14, 27], {"kg": (11_000, 11_100), "strength": (8.5, 10_000)}))
assert listed == """\
  order  item      wanted
  B0     kg        11000 to 11100
  B0     strength  at least 8.5
  B14    kg        11000 to 11100
  B14    strength  at least 8.5
  B27    kg        11000 to 11100
  B27    strength  at least 8.5
""", listed
