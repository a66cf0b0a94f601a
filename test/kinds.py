"""Makes up small days that are easy to reason about, but have a great many plans that nearly work.

Each kind takes a random generator, and returns the lots, the orders and whether they can be filled.
"""
import random
from fractions import Fraction

import days


def add_lot(rng, lots, origin, kg, chests):
    lot = {quality: Fraction(rng.randint(30, 90), 10) for quality in days.QUALITIES}
    price = Fraction(round(kg * sum(lot.values()) * rng.uniform(11, 17)), 100)
    lots[f"L{len(lots)}"] = {**lot, "origin": origin, "kg": Fraction(kg), "price": price, "chests": chests}


def held_origins(rng, order_count=1):
    """Ample lots, and orders that hold most of their origins to a point or two."""
    lots, orders, sizes = {}, {}, rng.choice([[50, 60]] * 4 + [[50], [45, 50, 60], range(40, 66)])
    for _ in range(rng.choice([60, 150])):
        add_lot(rng, lots, rng.choice(days.ORIGINS), rng.choice(sizes), rng.randint(10, 18))

    for at in range(order_count):
        origins = rng.sample(days.ORIGINS, rng.randint(2, 5))
        names = rng.sample([name for name in lots if lots[name]["origin"] in origins], 6)
        recipe = {name: rng.randint(2, 10) for name in names}
        if order_count > 1:
            for name in names:
                lots[name]["chests"] += recipe[name]

        kg, points = days.average(lots, recipe, "kg"), rng.choice([1, 2])
        least = kg - 10 * rng.randint(0, 8)
        ranges = orders[f"O{at}"] = {"kg": (least, least + 80)}
        for quality in days.QUALITIES[:2]:
            tenths = round(10 * days.average(lots, recipe, quality))
            ranges[quality] = (Fraction(tenths - 3, 10), Fraction(tenths + 3, 10))
        for origin in sorted({lots[name]["origin"] for name in names}):
            percent = round(days.average(lots, recipe, f"{origin} %"))
            ranges[f"{origin} %"] = (max(percent - points, 0), min(percent + points, 100))

    return lots, orders, True


def many_held_origins(rng):
    return held_origins(rng, rng.randint(2, 15))


def draw(kind, seed):
    """A day of that kind, with its rows in any order. Some have prices that tie, or are far apart."""
    rng = random.Random(seed)
    lots, orders, is_possible = kind(rng)
    price = rng.choice([None, None, None, lambda _: 150, lambda lot: 3 * lot["kg"], lambda _: rng.randint(0, 9_000)])
    if price:
        for lot in lots.values():
            lot["price"] = Fraction(price(lot))

    def shuffled(table):
        return dict(rng.sample(list(table.items()), len(table)))

    return shuffled(lots), shuffled({name: shuffled(ranges) for name, ranges in orders.items()}), is_possible
