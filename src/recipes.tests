import ./meter { Alarm }
import ./samples
import ./tea { Lot, Order }

with Alarm = samples.never_ring()

fn hunt_for(lots: [Lot], order: Order, steps: Int) -> (Floor, Hunt) {
  var hunt = Hunt { steps_left: steps }, meter = Meter()
  costs = lots.map(lot => Int(lot.cents))
  box = samples.whole_stock(lots)
  floor = search(blend.of_order(lots, order), costs, box, edit hunt, edit meter)
  (floor, hunt)
}

fn true_floor(lots: [Lot], order: Order) -> Floor {
  suitable = samples.all_recipes(lots).filter(recipe => samples.suits(lots, order, recipe))
  cents = suitable.map(recipe => samples.price(lots, recipe)).min() else return :unreachable
  :at_least(cents)
}

test "finds the cheapest recipe, or that there's none" (seed: u64) {
  samples.Sample { lots, orders } = samples.small_day(seed, 1)
  (floor, hunt) = hunt_for(lots, orders[0], 10_000)
  expect floor == true_floor(lots, orders[0])
  expect hunt.found.all(recipe => samples.suits(lots, orders[0], recipe))
  expect floor
    == (hunt.found.last().map(best => Floor.at_least(samples.price(lots, best))) else :unreachable)
}

test "a search that runs out of steps still gives a true floor" (seed: u64) {
  samples.Sample { lots, orders } = samples.small_day(seed, 1)
  for steps in 1..6 {
    expect not true_floor(lots, orders[0]).is_below(hunt_for(lots, orders[0], steps).0)
  }
}

test "an odd weight from even chests is ruled out in a few steps" {
  lot = samples.assam(chests: 50)
  lots = List.filled_by(30, at => Lot {
    ..lot,
    name: "L{at}",
    grams: 40_000 + 2_000 * at,
    cents: 1_000 + at,
  })

  order = Order { name: "Odd", least: 1_001_000, most: 1_001_000, targets: [] }
  expect hunt_for(lots, order, 10).0 == :unreachable
}

// Only the heaviest chest has an odd weight, and it's too heavy, so a dive goes on fixing lots
// until half of them are taken. Without the cap, such dives took 20 GB on a stock of 5,000 lots.
test "a hunt through a large stock goes no more than 400 levels deep" {
  lot = Lot { name: "", origin: "Assam", grams: 9_999_999, cents: 1_000, chests: 1, scores: [] }
  lots = List.filled_by(1_200, at => Lot { ..lot, grams: 1_000 + 2 * at }) + [lot]
  order = Order { name: "Odd", least: 1_300_001, most: 1_300_001, targets: [] }
  expect hunt_for(lots, order, 600).1.deepest == 400
}

test "finds the cheapest recipe that keeps the picking rules" (seed: u64) {
  samples.Sample { lots, orders } = samples.picky_day(seed, 1)
  lowest = true_floor(lots, orders[0])
  (floor, hunt) = hunt_for(lots, orders[0], 10_000)
  expect floor == lowest and hunt.found.all(recipe => samples.suits(lots, orders[0], recipe))
  expect hunt.found.is_empty() == (lowest is :unreachable)
  for steps in 1..6 {
    expect not lowest.is_below(hunt_for(lots, orders[0], steps).0)
  }
}

// Without rows that count the lots, each way of choosing them would be tried.
test "a weight that the number of lots rules out is ruled out in one step" {
  lot = samples.assam(chests: 6, cents: 1_000)
  lots = List.filled_by(100, at => Lot { ..lot, cents: 1_000 + at })
  too_few = [tea.Target { item: :lots, low: 0, high: 6 }]
  too_many = [
    tea.Target { item: :lots, low: 10, high: 99 },
    tea.Target { item: :chests_per_lot, low: 4, high: 99 },
  ]

  order = Order {
    name: "37 chests",
    least: 1_850_000,
    most: 1_850_000,
    targets: each(too_few, too_many),
  }

  expect hunt_for(lots, order, 1).0 == :unreachable
}

// Leaving out a lot with a split chest only brings in another, which once went on for 400 levels.
test "a picking rule doesn't hold up the first recipe from a large stock" {
  mild = samples.assam(chests: 40, cents: 100, scores: [5_000])
  strong = List.filled_by(300, at => Lot { ..mild, cents: 900 + at, scores: [9_000] })
  strength = samples.strength(5_050, 9_000)
  rule = each(
    tea.Target { item: :lot(0), low: 0, high: 0 },
    tea.Target { item: :chests_per_lot, low: 3, high: 99 },
  )

  order = Order { name: "", least: 1_000_000, most: 1_000_000, targets: [strength, rule] }
  expect not hunt_for(strong + [mild], order, 10).1.found.is_empty()
}

test "going by tallies finds the same cheapest recipe" (seed: u64) {
  samples.Sample { lots, orders } = each(samples.small_day(seed, 1), samples.picky_day(seed, 1))
  var hunt = Hunt { steps_left: 1_000 }, meter = Meter()
  costs = lots.map(lot => Int(lot.cents))
  box = samples.whole_stock(lots)
  tallied = second_try.by_tallies(blend.of_order(lots, orders[0]), box)
  expect search(tallied, costs, box, edit hunt, edit meter) == true_floor(lots, orders[0])
}
