"""Makes up small days that are easy to reason about, but have a great many plans that nearly work.

Each kind takes a random generator, and returns the lots, the orders and whether they can be filled.
"""
import functools
import itertools
import math
import random
from fractions import Fraction

from . import days


def add_lot(rng, lots, origin, kg, chests, **scores):
    lot = {quality: Fraction(rng.randint(30, 90), 10) for quality in days.QUALITIES} | scores
    price = Fraction(round(kg * sum(lot.values()) * rng.uniform(11, 17)), 100)
    lots[f"L{len(lots)}"] = {**lot, "origin": origin, "kg": Fraction(kg), "price": price, "chests": chests}


def held_origins(rng, order_count=1):
    """Ample lots, and orders that hold most of their origins to a point or two."""
    lots, orders, sizes = {}, {}, rng.choice([[50, 60]] * 4 + [[50], [45, 50, 60], range(40, 66)])
    for _ in range(rng.choice([60, 150])):
        add_lot(rng, lots, rng.choice(days.ORIGINS), rng.choice(sizes), rng.randint(10, 18))

    for at in range(order_count):
        origins = rng.sample(days.ORIGINS, rng.randint(2, 5))
        names = rng.sample([name for name in lots if lots[name]["origin"] in origins], 6)
        recipe = {name: rng.randint(2, 10) for name in names}
        if order_count > 1:
            for name in names:
                lots[name]["chests"] += recipe[name]

        kg, points = days.average(lots, recipe, "kg"), rng.choice([1, 2])
        least = kg - 10 * rng.randint(0, 8)
        ranges = orders[f"O{at}"] = {"kg": (least, least + 80)}
        for quality in days.QUALITIES[:2]:
            tenths = round(10 * days.average(lots, recipe, quality))
            ranges[quality] = (Fraction(tenths - 3, 10), Fraction(tenths + 3, 10))
        for origin in sorted({lots[name]["origin"] for name in names}):
            percent = round(days.average(lots, recipe, f"{origin} %"))
            ranges[f"{origin} %"] = (max(percent - points, 0), min(percent + points, 100))

    return lots, orders, True


def many_held_origins(rng):
    return held_origins(rng, rng.randint(2, 15))


def around(rng, chests):
    """A range of weights that only this many chests of 50 kg would meet."""
    return 50 * chests - rng.randint(0, 45), 50 * chests + rng.randint(0, 45)


def add_scarce_tea(rng, lots, origin, chests, **scores):
    """Shares out that many chests of 50 kg among a few lots, or many."""
    cuts = sorted(rng.sample(range(1, chests), min(rng.choice([3, 8, 30]), chests - 1)))
    for start, end in zip([0] + cuts, cuts + [chests]):
        add_lot(rng, lots, origin, 50, end - start, **scores)


def add_plenty(rng, lots, sizes, **scores):
    """Fills the stock with plenty of anything but Assam and Ceylon."""
    for _ in range(max(rng.choice([30, 60, 150]) - len(lots), 25)):
        add_lot(rng, lots, rng.choice(days.ORIGINS[2:]), rng.choice(sizes), rng.randint(30, 45), **scores)


def fewest_chests(weights, percent, sizes):
    """The fewest chests of 50 kg that make up a percentage of an order, beside chests of these sizes."""
    (least, most), others = weights, {0}
    for kg in range(most):
        if kg in others:
            others.update(kg + size for size in sizes)
    for chests in itertools.count():
        if any(least <= 50 * chests + kg <= min(most, 5_000 * chests // percent) for kg in others):
            return chests


def last_chest(rng):
    """Orders for a share of Assam, with just enough of it or one chest too few."""
    lots, sizes, is_possible = {}, rng.choice([[50], [50], [50, 60]]), rng.random() < 0.4
    wants = [(around(rng, rng.randint(10, 40)), rng.randint(15, 70)) for _ in range(rng.randint(3, 15))]
    add_scarce_tea(rng, lots, "Assam", sum(fewest_chests(*want, sizes) for want in wants) - (not is_possible))
    add_plenty(rng, lots, sizes)
    return lots, {f"O{at}": {"kg": kg, "Assam %": (low, 100)} for at, (kg, low) in enumerate(wants)}, is_possible


def last_chest_of_two(rng):
    """Orders for shares of Assam and Ceylon. There's just enough of each, or one chest too few of Assam."""
    lots, is_possible = {}, rng.random() < 0.4
    sizes = {f"O{at}": rng.randint(10, 40) for at in range(rng.randint(3, 15))}
    orders = {name: {"kg": around(rng, chests)} for name, chests in sizes.items()}
    for origin, lacking in [("Assam", not is_possible), ("Ceylon", 0)]:
        needed = 0
        for name, chests in sizes.items():
            low = rng.randint(10, 40)
            orders[name][f"{origin} %"] = (low, rng.choice([100, low + 12]))
            needed += math.ceil(chests * low / 100)
        add_scarce_tea(rng, lots, origin, needed - lacking)
    add_plenty(rng, lots, [50])
    return lots, orders, is_possible


def last_strong_chest(rng):
    """Orders for a strength that takes a tea which scores 9, where the rest score 5. There's just enough
    of it, or one chest too few."""
    lots, orders, needed, is_possible = {}, {}, 0, rng.random() < 0.4
    for at in range(rng.randint(3, 15)):
        chests, low = rng.randint(10, 40), Fraction(rng.randint(55, 75), 10)
        orders[f"O{at}"] = {"kg": around(rng, chests), "strength": (low, 10)}
        needed += math.ceil(chests * (low - 5) / 4)
    add_scarce_tea(rng, lots, "Kenya", needed - (not is_possible), strength=9)
    add_plenty(rng, lots, [50], strength=5)
    return lots, orders, is_possible


def even_picks(rng):
    """The chests per lot are so narrowly limited that few weights can be made, even with remnants."""
    lots, sizes, low = {}, rng.choice([[50], [50], [50, 60], [48, 50, 52]]), rng.randint(3, 8)
    high = low + rng.choice([0, 0, 1])
    remnants = rng.choice([[], [], [1], [2, 2], [2] * 20])
    for at in range(rng.choice([60, 150])):
        chests = remnants[at] if at < len(remnants) else rng.randint(10, 30)
        add_lot(rng, lots, rng.choice(days.ORIGINS), sizes[at % len(sizes)], chests)

    weights = {0}
    for lot in lots.values():
        picks = range(low, high + 1) if lot["chests"] >= low else [lot["chests"]]
        weights |= {kg + pick * int(lot["kg"]) for kg in weights for pick in picks if kg < 2_500}

    is_possible = rng.random() < 0.4
    spans = [(kg, kg + reach) for kg in range(405, 2_400, 5) for reach in [0, 20, 50]]
    spans = [(least, most) for least, most in spans if weights.isdisjoint(range(least, most + 1)) != is_possible]
    return lots, {"O0": {"kg": rng.choice(spans), "chests per lot": (low, high)}}, is_possible


def even_shares(rng):
    """So many picks of one size can only make a few shares of Assam."""
    lots, pick, count, is_possible = {}, rng.randint(3, 6), rng.randint(4, 8), rng.random() < 0.4
    for at in range(rng.choice([60, 150])):
        add_lot(rng, lots, days.ORIGINS[at % 6], 50, rng.randint(10, 30))

    assam = rng.randint(1, 3)
    share = (100 * assam // count + (not is_possible), math.ceil(100 * (assam + 1) / count) - 1)
    ranges = {"kg": around(rng, pick * count), "chests per lot": (pick, pick), "Assam %": share, "body": (5.5, 6.5)}
    return lots, {"O0": ranges}, is_possible


def can_cover(needs, counts):
    """Whether lots with these counts can give each order its chests, in picks of at least its min.
    This tries every way. A need is a pair of those two numbers."""
    needs = sorted(needs, reverse=True)
    smallest = min(low for _, low in needs)

    @functools.cache
    def can_finish(at, lacking, left):
        if lacking <= 0:
            return at + 1 == len(needs) or can_finish(at + 1, needs[at + 1][0], left)
        if sum(left) < lacking + sum(max(need) for need in needs[at + 1:]):
            return False
        return any(
            can_finish(at, lacking - pick, tuple(sorted(rest for rest in left[:lot] + (chests - pick,) + left[lot + 1:] if rest >= smallest)))
            for lot, chests in enumerate(left)
            for pick in range(min(chests, max(lacking, needs[at][1])), needs[at][1] - 1, -1)
        )

    return can_finish(-1, 0, tuple(sorted(counts)))


def add_lots_for(rng, lots, needs, smallest, largest):
    """Draws lots of Assam until they cover the needs. It may leave out the last, and says if not."""
    counts, is_possible = [], rng.random() < 0.4
    while not can_cover(needs, counts):
        counts.append(rng.randint(smallest, largest))
    for chests in counts if is_possible else counts[:-1]:
        add_lot(rng, lots, "Assam", 50, chests)
    return is_possible


def shared_lots(rng):
    """Each order needs some Assam, and its min per lot leaves room for few orders in a lot."""
    lots, orders, smallest, spread = {}, {}, rng.randint(2, 6), rng.choice([0, 1, 2])
    picks = [smallest + rng.randint(0, spread) for _ in range(rng.randint(4, 15))]
    for at, pick in enumerate(picks):
        chests = rng.randint(20, 30)
        share = (rng.randint(1, 100 * pick // chests), 100)
        orders[f"O{at}"] = {"kg": around(rng, chests), "Assam %": share, "chests per lot": (pick, 10**6)}

    largest = max(rng.choice([2, 2, 3]) * smallest - 1, max(picks))
    is_possible = add_lots_for(rng, lots, list(zip(picks, picks)), max(picks), largest)
    add_plenty(rng, lots, rng.choice([[50], [50, 60]]))
    return lots, orders, is_possible


def split_picks(rng):
    """Each order has a min per lot, and may need more Assam than that, from more than one lot. There are
    just enough lots of it, or one too few."""
    lots, smallest = {}, rng.randint(3, 5)
    needs = [(rng.randint(2, 2 * smallest + 1), smallest + rng.randint(0, 1)) for _ in range(rng.randint(4, 10))]
    is_possible = add_lots_for(rng, lots, needs, smallest + 1, 2 * smallest + rng.choice([-1, 2]))
    add_plenty(rng, lots, [50])
    orders = {
        f"O{at}": {"kg": around(rng, 50), "Assam %": (2 * chests, 100), "chests per lot": (low, 10**6)}
        for at, (chests, low) in enumerate(needs)
    }

    return lots, orders, is_possible


def fixed_picks(rng):
    """Every pick is the same size, so what's left over in each lot of Assam is no use."""
    lots, pick, is_possible = {}, rng.randint(3, 5), rng.random() < 0.4
    counts = [rng.randint(1, 3) for _ in range(rng.randint(4, 15))]
    lacking = sum(counts) - (not is_possible)
    while lacking:
        count = min(lacking, rng.randint(1, 3))
        add_lot(rng, lots, "Assam", 50, count * pick + rng.randrange(pick))
        lacking -= count
    for _ in range(60):
        add_lot(rng, lots, "Kenya", 50, 40)

    shares = [(100 * count // 8 - rng.randint(0, 10), 100) for count in counts]
    ranges = [{"kg": around(rng, 8 * pick), "Assam %": share, "chests per lot": (pick, pick)} for share in shares]
    return lots, {f"O{at}": order for at, order in enumerate(ranges)}, is_possible


def several_lots(rng):
    """Each order is pure Assam from at least so many lots, and no lot can serve two."""
    lots, pick, is_possible = {}, rng.randint(2, 4), rng.random() < 0.4
    counts = [rng.randint(2, 4) for _ in range(rng.randint(4, 15))]
    for _ in range(sum(counts) - (not is_possible)):
        add_lot(rng, lots, "Assam", 50, 2 * pick - 1)
    add_plenty(rng, lots, [50])

    rules = {"Assam %": (100, 100), "chests per lot": (pick, 10**6)}
    ranges = [{"kg": (50 * count * pick, 50 * count * pick + 200), "lots": (count, 10**6), **rules} for count in counts]
    return lots, {f"O{at}": order for at, order in enumerate(ranges)}, is_possible


def one_lot_orders(rng, lots, picks):
    """Returns an order for each pick, and fills the stock with lots that are too small for any."""
    for _ in range(rng.choice([30, 60, 150]) - len(lots)):
        add_lot(rng, lots, rng.choice(days.ORIGINS), 50, rng.randrange(min(picks)))
    return {f"O{at}": {"kg": around(rng, pick), "lots": (0, 1)} for at, pick in enumerate(picks)}


def single_lots(rng):
    """Each order has to come from one lot, and few lots are large enough. Some are very large."""
    lots, scale, smallest, spread = {}, rng.choice([1, 1, 1, 10, 100]), rng.randint(6, 20), rng.choice([0, 2, 6])
    picks = [smallest + rng.randint(0, spread) for _ in range(rng.randint(4, 15))]
    largest = max(rng.choice([2, 2, 3]) * smallest - 1, max(picks))
    is_possible = add_lots_for(rng, lots, list(zip(picks, picks)), smallest, largest)
    for lot in lots.values():
        lot["chests"] *= scale
    return lots, one_lot_orders(rng, lots, [scale * pick for pick in picks]), is_possible


def perfect_fit(rng):
    """Fifteen one-lot orders, which use up every chest of the lots that are large enough."""
    lots, picks, at = {}, [rng.randint(8, 30) for _ in range(15)], 0
    while at < len(picks):
        count = rng.randint(1, 4)
        add_lot(rng, lots, "Assam", 50, sum(picks[at:at + count]))
        at += count
    return lots, one_lot_orders(rng, lots, picks), True


def two_lots(rng):
    """Each order has to come from two lots, so it needs most of a large one."""
    lots, count, is_possible = {}, rng.randint(4, 15), rng.random() < 0.4
    for at in range(rng.choice([40, 60, 150])):
        chests = rng.randint(14, 17) if at < count - (not is_possible) else 8
        add_lot(rng, lots, rng.choice(days.ORIGINS), 50, chests)
    return lots, {f"O{at}": {"kg": around(rng, rng.randint(19, 22)), "lots": (0, 2)} for at in range(count)}, is_possible


def many_origins(rng):
    """An order wants as many origins as it may have lots, or one more. It asks for a share of each,
    or allows too little of every origin to do with fewer."""
    lots, sizes = {}, rng.choice([[50], [50, 60], range(45, 66)])
    for at in range(rng.choice([60, 150])):
        add_lot(rng, lots, days.ORIGINS[at % 6], rng.choice(sizes), rng.randint(15, 30))

    count, is_possible = rng.randint(4, 6), rng.random() < 0.4
    ranges = {"kg": (1960, 2040), "lots": (0, count - (not is_possible))}
    if rng.random() < 0.7:
        ranges |= {f"{origin} %": (rng.randint(1, 12), 100) for origin in rng.sample(days.ORIGINS, count)}
    else:
        ranges |= {f"{origin} %": (0, 94 // (count - 1)) for origin in days.ORIGINS}
    if rng.random() < 0.5:
        ranges |= {"strength": (5.5, 6.5), "body": (6, 7)}
    return lots, {"O0": ranges}, is_possible


def draw(kind, seed):
    """A day of that kind, with its rows in any order. Some have prices that tie, or are far apart."""
    rng = random.Random(seed)
    lots, orders, is_possible = kind(rng)
    price = rng.choice([None, None, None, lambda _: 150, lambda lot: 3 * lot["kg"], lambda _: rng.randint(0, 9_000)])
    if price:
        for lot in lots.values():
            lot["price"] = Fraction(price(lot))

    def shuffled(table):
        return dict(rng.sample(list(table.items()), len(table)))

    return shuffled(lots), shuffled({name: shuffled(ranges) for name, ranges in orders.items()}), is_possible


ONE_ORDER = [held_origins, even_picks, even_shares, many_origins]
MANY_ORDERS = [
    many_held_origins,
    last_chest,
    last_chest_of_two,
    last_strong_chest,
    shared_lots,
    split_picks,
    fixed_picks,
    several_lots,
    single_lots,
    perfect_fit,
    two_lots,
]
