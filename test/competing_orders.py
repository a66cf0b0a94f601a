#!/usr/bin/env python3
"""When a few orders of a large day compete for a tea, only their ranges are listed."""
import math
import random
import sys
from fractions import Fraction

sys.dont_write_bytecode = True
from helpers import days, program

HEADING = """\
The orders are proven to be impossible with this stock.
Even by themselves, these ranges can't be met from it:
"""


def conflict(lots, orders):
    code, output, _ = program.run((lots, orders), "1m")
    assert code == 1 and output.startswith(HEADING), (code, output)
    return output[len(HEADING):]


def regular_day(places, ranges):
    """300 lots with 37,470 kg of Assam, and 30 orders. Those in `places` have these ranges."""
    lots = {
        f"L{at}": {
            "origin": ["Assam", "Kenya", "Ceylon", "Malawi"][at % 4],
            "kg": 40 + at % 21,
            "price": 100 + at % 97,
            "chests": 10,
            "strength": Fraction(40 + at % 51, 10),
            "brightness": Fraction(40 + at % 47, 10),
            "body": 0,
            "aroma": 0,
        }
        for at in range(300)
    }

    orders = {}
    for at in range(30):
        low = Fraction(55 + at % 20, 10)
        usual = {"kg": (1000, 1040), "strength": (low, low + Fraction(1, 2)), "brightness": (6, 7)}
        orders[f"B{at}"] = ranges if at in places else usual
    return lots, orders


def most_kg(lots, item, level, sign):
    """The most of a blend that split chests can make, if it's at least (1) or at most (-1) `level`."""
    margins = {name: sign * (days.average(lots, {name: 1}, item) - level) for name in lots}
    kg = credit = 0
    for name in sorted(lots, key=margins.get, reverse=True):
        used = lots[name]["kg"] * lots[name]["chests"]
        if margins[name] < 0:
            used = min(used, credit / -margins[name])
        kg, credit = kg + used, credit + used * margins[name]
    return kg


def drawn_day(seed):
    """A possible day, and some rare lots that it doesn't need. Then a few orders, anywhere in the
    file, ask for more than those can give. Returns the ranges that take part too."""
    rng = random.Random(seed)
    rare_count = rng.choice([3, 10, 40])
    lots, orders = days.make(seed, 400 - rare_count, 40, kg_slack=rng.choice([0, 0.03, 0.03]))
    for at in range(rare_count):
        scores = {"strength": Fraction(rng.randint(95, 100), 10), "body": Fraction(rng.randint(5, 20), 10)}
        lots[f"R{at}"] = dict(lots[f"L{at}"], origin="Nepal", chests=rng.randint(5, 10), **scores)

    item, level, sign = [
        ("Nepal %", 100, 1),
        ("Nepal %", 60, 1),
        ("strength", Fraction(94, 10), 1),
        ("body", Fraction(22, 10), -1),
    ][seed % 4]

    # They're short by anything from a gram to a twentieth, so each of them is needed.
    rivals = [f"O{at}" for at in sorted(rng.sample(range(40), rng.randint(2, 5)))]
    wanted = most_kg(lots, item, level, sign) * rng.choice([1, Fraction(21, 20)])
    kg = Fraction(math.floor(1000 * wanted / len(rivals)) + 1, 1000)
    for name in rivals:
        orders[name] = {"kg": (kg, kg + 100), "aroma": (3.1, 8.9), "Java %": (0, 90)}
        orders[name][item] = (level, 100) if sign > 0 else (0, level)
    return lots, orders, [[name, first] for name in rivals for first in ["kg", item.split()[0]]]


def picky_day(seed):
    """A day on which barred or required lots make a rare tea run short, by so little that each of
    them is needed. Every order has picking rules that play no part. Returns the ranges that take part
    too."""
    rng = random.Random(seed)
    rare = [f"R{at}" for at in range(rng.choice([4, 12, 60]))]
    lots, orders = days.make_picky(seed, 400 - len(rare), 40)
    for ranges in orders.values():
        ranges.update({f"lot {name}": (0, 0) for name in rng.sample(sorted(lots), 5)})
    for at, name in enumerate(rare):
        lots[name] = dict(lots[f"L{at}"], origin="Nepal", chests=rng.randint(10, 20))

    rivals = [f"O{at}" for at in sorted(rng.sample(range(40), rng.randint(2, 5)))]
    some, rest = rare[:len(rare) // 2], rare[len(rare) // 2:]

    def nepal(names, order_count):
        kg = sum(lots[name]["kg"] * lots[name]["chests"] for name in names)
        kg = Fraction(math.floor(1000 * kg / order_count) + 1, 1000)
        return {"kg": (kg, kg + 100), "Nepal %": (100, 100)}

    if seed % 3 == 0:
        chests = lots["R0"]["chests"] // len(rivals) + 1
        lots["R0"]["chests"] = chests * len(rivals) - 1
        at_fault = [{"kg": orders[name]["kg"], "lot R0": (chests, 99)} for name in rivals]
    elif seed % 3 == 1:
        at_fault = [{**nepal(rest, len(rivals)), **{f"lot {name}": (0, 0) for name in some}}] * len(rivals)
    else:
        taker = {"kg": (60_000, 60_100), **{f"lot {name}": (lots[name]["chests"], 99) for name in some}}
        lots["L0"]["chests"] += 2_000
        at_fault = [taker] + [nepal(rest, len(rivals) - 1)] * (len(rivals) - 1)

    for name, ranges in zip(rivals, at_fault):
        orders[name] = {**ranges, "aroma": (3.1, 8.9), "lot L1": (0, 0), "lots": (0, 200)}
    return lots, orders, [[name, *item.split()] for name, ranges in zip(rivals, at_fault) for item in ranges]


listed = conflict(*regular_day([1, 29], {"kg": (22_400, 22_500), "Assam %": (100, 100)}))
assert listed == """\
  order  item     wanted
  B1     kg       22400 to 22500
  B1     Assam %  at least 100
  B29    kg       22400 to 22500
  B29    Assam %  at least 100
""", listed

listed = conflict(*regular_day([0, 14, 27], {"kg": (15_000, 15_100), "Assam %": (100, 100)}))
assert listed == """\
  order  item     wanted
  B0     kg       15000 to 15100
  B0     Assam %  at least 100
  B14    kg       15000 to 15100
  B14    Assam %  at least 100
  B27    kg       15000 to 15100
  B27    Assam %  at least 100
""", listed

listed = conflict(*regular_day([0, 14, 27], {"kg": (11_000, 11_100), "strength": (8.5, 10_000)}))
assert listed == """\
  order  item      wanted
  B0     kg        11000 to 11100
  B0     strength  at least 8.5
  B14    kg        11000 to 11100
  B14    strength  at least 8.5
  B27    kg        11000 to 11100
  B27    strength  at least 8.5
""", listed

for seed in range(12):
    lots, orders, expected = drawn_day(seed)
    ranges = [line.split()[:2] for line in conflict(lots, orders).splitlines()[1:]]
    assert ranges == expected, f"seed {seed}: {len(ranges)} ranges, and not {len(expected)}"

for seed in range(9):
    lots, orders, expected = picky_day(seed)
    ranges = [line.split() for line in conflict(lots, orders).splitlines()[1:]]
    assert len(ranges) == len(expected), f"seed {seed}: {len(ranges)} ranges, and not {len(expected)}"
    assert all(row[:len(start)] == start for row, start in zip(ranges, expected)), f"seed {seed}: {ranges}"
