import ./samples

const lots: List<Lot> = [
  Lot { name: "A", origin: "Assam", grams: 60_000, cents: 300, chests: 2, scores: [8_000] },
  Lot { name: "K", origin: "Kenya", grams: 20_000, cents: 50, chests: 3, scores: [4_000] },
]

fn order_with(take targets: List<Target>) -> Order {
  Order { name: "Blend", least: 80_000, most: 100_000, targets }
}

fn accepts(target: Target, recipe: Recipe) -> Bool {
  check_plan(lots, [order_with([target])], [recipe])
}

test "a weight range includes both ends" {
  order = order_with([])
  expect check_plan(lots, [order], [[1, 1]]) and check_plan(lots, [order], [[1, 2]])
  expect not check_plan(lots, [order], [[1, 0]]) and not check_plan(lots, [order], [[1, 3]])
}

test "a score is averaged by weight, and not by chest" {
  expect accepts(samples.strength(7_000, 7_000), [1, 1])
  expect not accepts(samples.strength(7_001, 9_000), [1, 1])
  expect not accepts(samples.strength(0, 6_999), [1, 1])
}

test "an origin's percentage is by weight" {
  expect accepts(samples.share("Kenya", 25_000, 25_000), [1, 1])
  expect not accepts(samples.share("Kenya", 25_001, 100_000), [1, 1])
  expect not accepts(samples.share("Assam", 0, 74_999), [1, 1])
}

test "orders share the stock" {
  orders = [order_with([]), order_with([])]
  expect check_plan(lots, orders, [[1, 1], [1, 2]])
  expect not check_plan(lots, orders, [[1, 2], [1, 2]])
  expect cents_of_plan(lots, [[1, 1], [1, 2]]) == 750
}

test "a missing recipe, a short one and a negative count are refused" {
  orders = [order_with([])]
  expect not check_plan(lots, orders, [])
  expect not check_plan(lots, orders, [[1]])
  expect not check_plan(lots, orders, [[2, -1]])
}

test "lots are counted, however many chests each gives" {
  two = Target { item: :lots, low: 2, high: 2 }
  expect accepts(two, [1, 1]) and accepts(two, [1, 2])
  expect not accepts(Target { item: :lots, low: 0, high: 1 }, [1, 1])
  expect not accepts(Target { item: :lots, low: 3, high: 9 }, [1, 2])
}

test "a lot that's smaller than the min per lot is taken whole or not at all" {
  pallets = Target { item: :chests_per_lot, low: 3, high: 3 }
  orders = [Order { ..order_with([pallets]), least: 1, most: 200_000 }]
  allowed = samples.all_recipes(lots).filter(recipe => check_plan(lots, orders, [recipe]))
  expect allowed == [[0, 3], [2, 0], [2, 3]]
}

test "what another order leaves of a lot isn't a remnant" {
  anything = Order { ..order_with([]), least: 1 }
  pallets = Order { ..anything, targets: [Target { item: :chests_per_lot, low: 3, high: 9 }] }
  expect not check_plan(lots, [anything, pallets], [[0, 1], [0, 2]])
}

test "a recipe is accepted exactly when it keeps every range and picking rule" (seed: u64) {
  day = samples.picky_day(seed, 1)
  for recipe in samples.all_recipes(day.lots) {
    expect check_plan(day.lots, day.orders, [recipe])
      == samples.suits(day.lots, day.orders[0], recipe)
  }
}
