"""Makes up realistic days, and checks the program's answers without using any of its code."""
import random
from fractions import Fraction

ORIGINS = ["Assam", "Ceylon", "Kenya", "Malawi", "Java", "Nilgiri"]
QUALITIES = ["strength", "brightness", "body", "aroma"]


def figures(lots, recipe, item, low):
    """What the item's range has to hold."""
    if item == "lots":
        return [len(recipe)]
    if item == "chests per lot":
        return [chests for name, chests in recipe.items() if not chests == lots[name]["chests"] < low]
    if item.startswith("lot "):
        return [recipe.get(item[4:], 0)]
    return [average(lots, recipe, item)]


def average(lots, recipe, item):
    kg = sum(lots[name]["kg"] * chests for name, chests in recipe.items())
    if item == "kg":
        return kg

    def level(lot):
        return 100 * (lot["origin"] + " %" == item) if item.endswith("%") else lot[item]

    return sum(lots[name]["kg"] * chests * level(lots[name]) for name, chests in recipe.items()) / kg


def make(seed, lot_count, order_count, spare=3.0, chests=25, sizes=None, kg_slack=0.03):
    """Builds the orders around a hidden plan, so they're possible. The stock is that plan's chests,
    and about `spare` times as many again."""
    rng = random.Random(seed)
    lots = {}
    for at in range(lot_count):
        lot = {quality: Fraction(rng.randint(30, 90), 10) for quality in QUALITIES}
        lot["origin"] = rng.choice(ORIGINS)
        lot["kg"] = Fraction(rng.choice(sizes)) if sizes else Fraction(rng.randint(80, 130), 2)
        per_kg = sum(lot[quality] for quality in QUALITIES) / 7 * rng.uniform(0.8, 1.2)
        lot["price"] = Fraction(round(per_kg * lot["kg"] * 100), 100)
        lot["chests"] = round(rng.uniform(0, 2) * spare * order_count * chests / lot_count)
        lots[f"L{at}"] = lot

    orders = {}
    for at in range(order_count):
        names = rng.sample(sorted(lots), 5)
        recipe = {name: rng.randint(1, 2 * chests // 5) for name in names}
        for name in names:
            lots[name]["chests"] += recipe[name]

        kg = average(lots, recipe, "kg")
        ranges = {"kg": (kg - int(kg * kg_slack / 2), kg + int(kg * kg_slack / 2))}
        for quality in QUALITIES:
            tenths = round(average(lots, recipe, quality) * 10)
            ranges[quality] = (Fraction(tenths - 2, 10), Fraction(tenths + 4, 10))
        for name in names[:2]:
            item = lots[name]["origin"] + " %"
            percent = round(average(lots, recipe, item))
            ranges[item] = (max(percent - 10, 0), min(percent + 10, 100))
        orders[f"O{at}"] = ranges

    return lots, orders


def make_picky(seed, lot_count=150, order_count=15, spare=2.0, kg_slack=0.03, fewest_lots=0, reach=0):
    """Orders of about 40 chests with four taste ranges a point wide, held to 6 lots of at least 3
    chests. They're built around a hidden plan too. With more `reach`, they want rarer teas."""
    rng = random.Random(seed)
    lots, _ = make(seed, lot_count, order_count, spare, chests=40)
    for lot in lots.values():
        lot["chests"] = round(rng.uniform(0, 2) * spare * order_count * 40 / lot_count)

    orders = {}
    for at in range(order_count):
        taste = {quality: rng.uniform(-1, 1) for quality in QUALITIES}
        appeal = {name: reach * sum(lot[q] * taste[q] for q in QUALITIES) + rng.gauss(0, 1) for name, lot in lots.items()}
        recipe = {name: rng.randint(3, 10) for name in sorted(lots, key=appeal.get)[:6]}
        for name in recipe:
            lots[name]["chests"] += recipe[name]

        kg = average(lots, recipe, "kg")
        ranges = {"kg": (kg - int(kg * kg_slack / 2), kg + int(kg * kg_slack / 2))}
        for quality in QUALITIES:
            low = Fraction(int(average(lots, recipe, quality) * 10) - rng.randint(0, 9), 10)
            ranges[quality] = (low, low + 1)
        orders[f"O{at}"] = {**ranges, "lots": (fewest_lots, 6), "chests per lot": (3, 10**6)}

    return lots, orders


def check(lots, orders, output):
    """Checks a printed plan against every rule. Returns its cost, and the floor that's quoted."""
    plan, total, floor = {}, None, None
    for line in output.splitlines():
        words = line.split()
        if line in orders:
            recipe = plan[line] = {}
        elif words and words[0] in lots:
            recipe[words[0]] = int(words[2])
            assert Fraction(words[4]) == int(words[2]) * lots[words[0]]["price"], line
        elif words and words[0] == "total":
            assert Fraction(words[3]) == sum(lots[name]["price"] * n for name, n in recipe.items()), line
        elif line.startswith("Total cost:"):
            total = floor = Fraction(words[2])
        elif line.startswith("No plan costs less than"):
            floor = Fraction(words[5].rstrip(","))

    assert plan.keys() == orders.keys(), output
    for name, ranges in orders.items():
        for item, (low, high) in ranges.items():
            assert all(low <= figure <= high for figure in figures(lots, plan[name], item, low)), (name, item)

    used = {name: sum(recipe.get(name, 0) for recipe in plan.values()) for name in lots}
    assert all(used[name] <= lot["chests"] for name, lot in lots.items())
    assert floor <= total == sum(used[name] * lot["price"] for name, lot in lots.items())
    return total, floor
