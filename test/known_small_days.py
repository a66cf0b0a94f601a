#!/usr/bin/env python3
"""Small days on which the search once got lost. Each has to give its exact answer in ten seconds."""
import sys

sys.dont_write_bytecode = True
from helpers import days, program


def stock(prefix, origins, first_price, counts):
    """Lots in chests of 50 kg, each a little dearer than the last, which take turns at the origins."""
    scores = dict.fromkeys(days.QUALITIES, 0)
    return {
        f"{prefix}{at + 1}": dict(scores, origin=origins[at % len(origins)], kg=50, price=first_price + at, chests=chests)
        for at, chests in enumerate(counts)
    }


def expect_conflict(lots, orders, heading, rows):
    """Every order has to be listed, with these rows."""
    expected = f"""\
The orders are proven to be impossible with this stock.
Even by themselves, these ranges can't be met from it:
  order  {heading}
""" + "".join(f"  {name:5}  {row}\n" for name in orders for row in rows)
    code, output, _ = program.run((lots, orders), "10s")
    assert (code, output) == (1, expected), (code, output)


# An ordinary order, with three origins that are each held to two points either way.
lots, _ = days.make(60, 60, 1, 3, 30, [50, 60])
for lot in lots.values():
    lot["chests"] += 10
ranges = {"kg": (1960, 2040), "strength": (6.7, 7.3), "brightness": (6.2, 6.8)}
ranges.update({"Ceylon %": (28, 32), "Assam %": (32, 36), "Java %": (34, 38)})
code, output, _ = program.run((lots, {"A": ranges}), "10s")
assert (code, output) == (0, """\
A
  lot    origin   chests    kg     cost
  L1     Assam         2   100   307.72
  L7     Java          3   150   390.45
  L10    Nilgiri       1    60   170.04
  L13    Ceylon        4   200   776.96
  L20    Ceylon        1    50   166.04
  L24    Assam        11   550  1574.76
  L30    Ceylon        5   300   768.90
  L50    Java         11   550  1642.63
  total               38  1960  5797.50

  item         blend  wanted
  kg            1960  1960 to 2040
  strength     6.704  6.7 to 7.3
  brightness   6.209  6.2 to 6.8
  Ceylon %    28.061  28 to 32
  Assam %     33.163  32 to 36
  Java %      35.714  34 to 38

Total cost: 5797.50
This plan is proven to be the cheapest.
"""), (code, output)

# Each order is 20 chests, so together they need 100 of Assam.
expect_conflict(
    stock("A", ["Assam"], 181, [11] * 9) | stock("K", ["Kenya"], 141, [30] * 51),
    {f"O{at + 1}": {"kg": (980, 1020), "Assam %": (50, 100)} for at in range(10)},
    "item     wanted",
    ["kg       980 to 1020", "Assam %  at least 50"],
)

# No multiple of 200 kg is in the range.
expect_conflict(
    stock("L", ["Assam"], 151, [20] * 60),
    {"A": {"kg": (1050, 1100), "chests per lot": (4, 4)}},
    "item            wanted",
    ["kg              1050 to 1100", "chests per lot  4 to 4, or all of a smaller lot"],
)

# Each order needs 3 chests from a lot of 5, so no lot can serve two.
expect_conflict(
    stock("A", ["Assam"], 181, [5] * 4) | stock("K", ["Kenya"], 141, [30] * 5),
    {name: {"kg": (1000, 1040), "Assam %": (10, 100), "chests per lot": (3, 10**6)} for name in "ABCDE"},
    "item            wanted",
    [
        "kg              1000 to 1040",
        "Assam %         at least 10",
        "chests per lot  at least 3, or all of a smaller lot",
    ],
)

# Only nine lots are large enough for one of the ten orders.
expect_conflict(
    stock("L", ["Assam"], 151, [15] * 9 + [8] * 21),
    {f"O{at + 1}": {"kg": (500, 550), "lots": (0, 1)} for at in range(10)},
    "item  wanted",
    ["kg    500 to 550", "lots  at most 1"],
)

# Five origins can't come from four lots.
five = ["Assam", "Kenya", "Ceylon", "Java", "Malawi"]
expect_conflict(
    stock("L", five[1:] + ["Nilgiri", "Assam"], 151, [20] * 150),
    {"A": {"kg": (1960, 2040), "lots": (0, 4)} | {f"{origin} %": (5, 100) for origin in five}},
    "item      wanted",
    ["kg        1960 to 2040", "lots      at most 4"] + [f"{origin + ' %':8}  at least 5" for origin in five],
)
