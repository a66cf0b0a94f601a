import ./branches { Cut }
import ./meter { Alarm }
import ./rules { check_plan }
import ./samples

with Alarm = samples.never_ring()

fn Schedule.first_plan(
  edit self,
  day: Day,
  premiums: Premiums,
  edit book: Book,
  edit meter: Meter,
) -> Plan? {
  :plan(plan) = @start_afresh(day, premiums, edit book, edit meter) else return none
  plan
}

test "every plan that filling, refilling or jostling finds is valid" (seed: u64) {
  sample = each(samples.small_day(seed, 2), samples.picky_day(seed, 2))
  day = Day(sample.lots, sample.orders)
  premiums = List.filled(day.lots.size, 0.0)
  var schedule = Schedule(2), book = Book(2), meter = Meter()
  var best = schedule.first_plan(day, premiums, edit book, edit meter)
  for _ in 0..4 {
    if best is some(plan) { expect check_plan(day.lots, day.orders, plan) }
    best = schedule.refill_or_jostle(day, best, premiums, edit book, edit meter) else best
  }
}

// The steps that are spent first stand for a large day whose orders are slow to fill.
test "a slow first plan isn't held up by rationing, unless it's in danger of taking the minute" {
  sample = samples.contested_day()
  day = Day(copy sample.lots[1..], sample.orders)
  steps = each(300_000, 500_000)
  var schedule = Schedule(2), book = Book(2), meter = Meter()
  meter.spend(steps)
  expect schedule.first_plan(day, [0.0, 0.0], edit book, edit meter) is not none
  expect schedule.has_rationed == (steps == 500_000)
}

test "a first plan leaves a cheap lot to the order that requires it" {
  sample = samples.contested_day()
  lots = sample.lots.map(lot => tea.Lot { ..lot, chests: 3 * lot.chests })
  approved = [
    tea.Target { item: :lot(0), low: 1, high: 9 },
    tea.Target { item: :chests_per_lot, low: 2, high: 9 },
  ]

  var orders = List.filled(9, sample.orders[0])
  orders[each(0..9)] = tea.Order { ..orders[0], most: 100_000, targets: approved }
  var schedule = Schedule(9), book = Book(9), meter = Meter()
  expect schedule.first_plan(Day(lots, orders), [0.0, 0.0, 0.0], edit book, edit meter)
      is some(plan)
    and check_plan(lots, orders, plan)
}

// The mild orders take the scarce tea before the strong one gets its turn.
test "a first plan that fails is mended by jostling, but only on a day with picking rules" {
  sample = samples.contested_day()
  lots = [sample.lots[0], tea.Lot { ..sample.lots[1], chests: 50 }]
  var orders = List.filled(20, sample.orders[0]) + [sample.orders[1]]
  has_rules = each(false, true)
  if has_rules {
    orders[0].targets.push(tea.Target { item: :lots, low: 0, high: 1 })
  }

  var schedule = Schedule(21), book = Book(21), meter = Meter()
  plan = schedule.first_plan(Day(lots, orders), [0.0, 0.0], edit book, edit meter)
  expect (plan is some(found) and check_plan(lots, orders, found)) == has_rules
}

test "the scout stops at a plan that's near enough, however much patience it has left" {
  sample = samples.contested_day()
  day = Day(sample.lots, sample.orders)
  cuts: List<Cut> = [Cut { order: 0, lot: 2, at: 0 }]
  effort = bargain.Effort { rounds: 60, quick: 100, thorough: 1_000 }
  branch = Branch { cuts, floor: :at_least(200), premiums: [0.0, 0.0, 0.0], effort }
  var best = Best { plan: [[1, 0, 0], [0, 0, 1]], goal: :at_least(1_000) }
  var schedule = Schedule(2), book = Book(2), meter = Meter()
  margin = Margin { thousandths: 25_000 }
  expect schedule.take_turn(day, branch, margin, 20_000, edit best, edit book, edit meter)
    == :near_enough
  expect best.goal == :at_least(250) and schedule.scout.idle_steps == 0
}

// Each order takes 4 chests from one lot, so a lot of 6 can serve only one of them.
test "picks are counted in the first turn that has no plan, and then only once the count is due" {
  one_lot = tea.Target { item: :lots, low: 0, high: 1 }
  order = tea.Order { name: "", least: 200_000, most: 200_000, targets: [one_lot] }
  day = Day(List.filled(4, samples.assam(chests: 6)), List.filled(5, order))
  effort = bargain.Effort { rounds: 1, quick: 1, thorough: 1 }
  branch = Branch { cuts: [], floor: :at_least(0), premiums: List.filled(4, 0.0), effort }
  var schedule = Schedule(5), best = Best {}, book = Book(5), meter = Meter()
  is_due = each(true, false)
  if not is_due { schedule.next_count = 1_000_000 }
  expect schedule.take_turn(day, branch, Margin {}, 0, edit best, edit book, edit meter)
    == if is_due { :impossible } else { :undecided }
}
