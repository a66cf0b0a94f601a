const lots: List<Lot> = [
  Lot { name: "A", origin: "Assam", grams: 60_000, cents: 300, chests: 2, scores: [8_000] },
  Lot { name: "K", origin: "Kenya", grams: 20_000, cents: 50, chests: 3, scores: [4_000] },
]

fn order_with(take targets: List<Target>) -> Order {
  Order { name: "Blend", least: 80_000, most: 100_000, targets }
}

fn accepts(target: Target, recipe: Recipe) -> Bool {
  check_plan(lots, [order_with([target])], [recipe])
}

test "a weight range includes both ends" {
  order = order_with([])
  expect check_plan(lots, [order], [[1, 1]]) and check_plan(lots, [order], [[1, 2]])
  expect not check_plan(lots, [order], [[1, 0]]) and not check_plan(lots, [order], [[1, 3]])
}

test "a score is averaged by weight, and not by chest" {
  expect accepts(Target { item: :average(:score(0)), low: 7_000, high: 7_000 }, [1, 1])
  expect not accepts(Target { item: :average(:score(0)), low: 7_001, high: 9_000 }, [1, 1])
  expect not accepts(Target { item: :average(:score(0)), low: 0, high: 6_999 }, [1, 1])
}

test "an origin's percentage is by weight" {
  expect accepts(Target { item: :average(:share("Kenya")), low: 25_000, high: 25_000 }, [1, 1])
  expect not accepts(Target { item: :average(:share("Kenya")), low: 25_001, high: 100_000 }, [1, 1])
  expect not accepts(Target { item: :average(:share("Assam")), low: 0, high: 74_999 }, [1, 1])
}

test "orders share the stock" {
  orders = [order_with([]), order_with([])]
  expect check_plan(lots, orders, [[1, 1], [1, 2]])
  expect not check_plan(lots, orders, [[1, 2], [1, 2]])
  expect cents_of_plan(lots, [[1, 1], [1, 2]]) == 750
}

test "a missing recipe, a short one and a negative count are refused" {
  orders = [order_with([])]
  expect not check_plan(lots, orders, [])
  expect not check_plan(lots, orders, [[1]])
  expect not check_plan(lots, orders, [[2, -1]])
}
