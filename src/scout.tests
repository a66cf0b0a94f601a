import ./meter { Alarm }
import ./rules { check_plan }
import ./samples

with Alarm = samples.never_ring()

test "takes a scarce tea back from an order that can do without it" {
  sample = samples.contested_day()
  day = Day(sample.lots, sample.orders)
  var scout = Scout(2), book = Book(2), meter = Meter()
  wasteful: Plan = [[1, 0, 0], [0, 0, 1]]
  var found = List<Plan>()
  for _ in 0..20 {
    if scout.refill(day, wasteful, [0.0, 0.0, 0.0], edit book, edit meter) is some(plan) {
      found.push(plan)
    }
  }

  expect not found.is_empty() and found.all(plan => plan == [[0, 1, 0], [1, 0, 0]])
}

test "every plan that it finds is valid" (seed: u64) {
  sample = each(samples.small_day(seed, 2), samples.picky_day(seed, 2))
  day = Day(sample.lots, sample.orders)
  premiums = List.filled(day.lots.size, 0.0)
  var scout = Scout(2), book = Book(2), meter = Meter()
  var best = scout.start_afresh(day, premiums, edit book, edit meter)
  for _ in 0..4 {
    if best is some(plan) { expect check_plan(day.lots, day.orders, plan) }
    best = scout.refill(day, best, premiums, edit book, edit meter) else best
  }
}

// The steps that are spent first stand for a large day whose orders are slow to fill.
test "a slow first plan isn't held up by rationing, unless it's in danger of taking the minute" {
  sample = samples.contested_day()
  day = Day(copy sample.lots[1..], sample.orders)
  steps = each(300_000, 500_000)
  var scout = Scout(2), book = Book(2), meter = Meter()
  meter.spend(steps)
  expect scout.start_afresh(day, [0.0, 0.0], edit book, edit meter) is not none
  expect scout.has_rationed == (steps == 500_000)
}

test "a first plan leaves a cheap lot to the order that requires it" {
  sample = samples.contested_day()
  lots = sample.lots.map(lot => tea.Lot { ..lot, chests: 3 * lot.chests })
  approved = [
    tea.Target { item: :lot(0), low: 1, high: 9 },
    tea.Target { item: :chests_per_lot, low: 2, high: 9 },
  ]

  var orders = List.filled(9, sample.orders[0])
  orders[each(0..9)] = tea.Order { ..orders[0], most: 100_000, targets: approved }
  var scout = Scout(9), book = Book(9), meter = Meter()
  expect scout.start_afresh(Day(lots, orders), [0.0, 0.0, 0.0], edit book, edit meter) is some(plan)
    and check_plan(lots, orders, plan)
}

// The mild orders take the scarce tea before the strong one gets its turn.
test "a first plan that fails is mended by jostling, but only on a day with picking rules" {
  sample = samples.contested_day()
  lots = [sample.lots[0], tea.Lot { ..sample.lots[1], chests: 50 }]
  var orders = List.filled(20, sample.orders[0]) + [sample.orders[1]]
  has_rules = each(false, true)
  if has_rules {
    orders[0].targets.push(tea.Target { item: :lots, low: 0, high: 1 })
  }

  var scout = Scout(21), book = Book(21), meter = Meter()
  plan = scout.start_afresh(Day(lots, orders), [0.0, 0.0], edit book, edit meter)
  expect (plan is some(found) and check_plan(lots, orders, found)) == has_rules
}
