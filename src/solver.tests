import random
import ./meter { Alarm }
import ./samples

with Alarm = samples.never_ring()

fn solved(day: samples.Sample, margin: Margin = Margin {}) -> Outcome {
  var meter = Meter()
  solve(day.lots, day.orders, margin, edit meter)
}

// Checks the plan without the program's own rules, and returns its cost.
fn checked_cost(day: samples.Sample, plan: Plan) -> Int {
  expect plan.size == day.orders.size
  for at, order in day.orders { expect samples.suits(day.lots, order, plan[at]) }
  for at, lot in day.lots {
    expect plan.all(recipe => recipe[at] >= 0) and plan.sum(recipe => recipe[at]) <= lot.chests
  }

  plan.sum(recipe => samples.price(day.lots, recipe))
}

fn is_within(cents: Int, lowest: i128, margin: Margin) -> Bool {
  cents <= lowest + lowest * margin.thousandths / 100_000
}

fn expect_near_enough(day: samples.Sample, margin: Margin, plan: Plan, floor: i128, lowest: Int?) {
  cents = checked_cost(day, plan)
  expect floor < cents and is_within(cents, floor, margin)
  expect lowest is some(cheapest) and floor <= cheapest and is_within(cents, cheapest, margin)
}

fn expect_right_answer(day: samples.Sample, margin: Margin = Margin {}) {
  lowest = samples.lowest_cost(day.lots, day.orders)
  match solved(day, margin) {
    :cheapest(plan) => expect lowest == checked_cost(day, plan)
    :near_enough(plan, floor) => expect_near_enough(day, margin, plan, floor, lowest)
    :impossible => expect lowest is none
    :cut_short(_, _) => panic("the alarm never rang")
  }
}

test "an order leaves a scarce tea to the one that needs it" {
  expect solved(samples.contested_day()) == :cheapest([[0, 1, 0], [1, 0, 0]])
}

test "agrees with trying every plan" (seed: u64) {
  for order_count in 1..=3 { expect_right_answer(samples.small_day(seed, order_count)) }
}

test "agrees with trying every plan, when there are picking rules" (seed: u64) {
  for order_count in 1..=3 { expect_right_answer(samples.picky_day(seed, order_count)) }
}

test "stays within the margin of trying every plan" (seed: u64, margin: Margin) {
  for order_count in 1..=3 {
    expect_right_answer(samples.small_day(seed, order_count), margin)
    expect_right_answer(samples.picky_day(seed, order_count), margin)
  }
}

test "a day with no orders costs nothing, and one with no stock is impossible" {
  day = samples.contested_day()
  expect solved(samples.Sample { ..day, orders: [] }) == :cheapest([])
  expect solved(samples.Sample { ..day, lots: [] }) == :impossible
}

// An order takes 3 small chests or 2 large ones, so there is enough for 1 2/3 + 1 1/2 orders.
test "orders that only fit in fractions are impossible" {
  lot = Lot { name: "A", origin: "X", grams: 30_000, cents: 1, chests: 3, scores: [] }
  order = Order { name: "O", least: 60_000, most: 60_000, targets: [] }
  lots: List<Lot> = [Lot { ..lot, grams: 20_000, chests: 5 }, Lot { ..lot, chests: 3 }]
  expect solved(samples.Sample { lots, orders: [order, order, order] }) == :impossible
}

test "wherever the search is cut short, all that it says is true" (seed: u64) {
  day = each(samples.small_day(seed, 2), samples.picky_day(seed, 2))
  margin = Margin { thousandths: each(0, 25_000) }
  lowest = samples.lowest_cost(day.lots, day.orders)
  for steps in [0, 1, 2, 3, 5, 8, 13, 21, 34, 55] {
    // This puts the meter's second check, which rings, that many steps into the search.
    outcome = with Alarm = samples.ring_after(1) {
      var meter = Meter()
      meter.spend(0)
      meter.spend(255 - steps)
      solve(day.lots, day.orders, margin, edit meter)
    }

    match outcome {
      :cheapest(plan) => expect lowest == checked_cost(day, plan)
      :near_enough(plan, floor) => expect_near_enough(day, margin, plan, floor, lowest)
      :impossible => expect lowest is none
      :cut_short(best, floor) => {
        if lowest is some(cents) { expect floor <= cents }
        if best is some(plan) { expect not is_within(checked_cost(day, plan), floor, margin) }
      }
    }
  }
}

test "a search that's stopped at once doesn't call a possible day impossible"
    with Alarm = samples.ring_after(0) {
  expect solved(samples.contested_day()) is :cut_short(_, _)
}

// The meter asks the alarm every 256 steps. A search that went on to each of the other orders took
// 7.6 s to stop at a limit of 3 s, on a day with 2,000 lots and 1,000 orders.
test "once the alarm has rung, the search takes no more steps" {
  day = samples.contested_day()
  lots = day.lots.map(lot => Lot { ..lot, chests: 25 * lot.chests })
  orders = List.filled_by(60, at => day.orders[at % 2])
  ring_step = each(1, 30, 100, 200, 250)
  with Alarm = samples.ring_after(1) {
    var meter = Meter()
    meter.spend(0)
    meter.spend(256 - ring_step)
    expect solve(lots, orders, Margin {}, edit meter) is :cut_short(_, _)
    expect meter.steps == 256
  }
}

// Half of the weight from each of two origins takes 473 chests of one and 501 of the other.
test "an exact blend is found in a stock that's mostly of no use to it" {
  assam = Lot { ..samples.assam(chests: 900, cents: 100), grams: 50_100 }
  ceylon = Lot { ..assam, origin: "Ceylon", grams: 47_300, cents: 190 }
  others = List.filled(40, Lot { ..assam, origin: "Kenya", chests: 900 })
  targets = ["Assam", "Ceylon"].map(origin => samples.share(origin, 50_000, 50_000))

  order = Order { name: "Half and half", least: 20_000_000, most: 50_000_000, targets }
  expect solved(samples.Sample { lots: [assam, ceylon] + others, orders: [order] })
    == :cheapest([[473, 501] + List.filled(40, 0)])
}

// Hundreds of chests have to add up to an exact weight, which makes for the deepest hunts.
test "lots that an order rules out don't change its cheapest recipe" (seed: u64) {
  var rng = random.new(seed)
  lot = Lot { ..samples.assam(chests: 2_000, cents: 100), origin: "Kenya" }
  light = Lot { ..lot, origin: "Assam", grams: rng.between(25_000, 35_000) }
  heavy = Lot { ..light, grams: rng.between(55_000, 65_000), cents: rng.between(150, 250) }
  grams = light.grams * rng.between(0, 900) + heavy.grams * rng.between(1, 900)
  no_kenya = samples.share("Kenya", 0, 0)
  order = Order { name: "Exact", least: grams, most: grams, targets: [no_kenya] }

  lowest = List
    .filled_by(light.chests + 1, chests => [chests, (grams - chests * light.grams) / heavy.grams])
    .filter(recipe => recipe[1] >= 0 and samples.suits([light, heavy], order, recipe))
    .map(recipe => samples.price([light, heavy], recipe))
    .min()

  var lots = List.filled(rng.between(0, 60), lot) + [light, heavy]
  rng.shuffle(edit lots)
  day = samples.Sample { lots, orders: [order] }
  expect solved(day) is :cheapest(plan) and lowest == checked_cost(day, plan)
}

// Half a chest of the cheap tea would fit, but not a whole one. So each level rules out one lot,
// and the hunt reaches its cap on depth with steps to spare.
test "a recipe that's too deep for one hunt is still found" {
  mild = samples.assam(chests: 1, cents: 900, scores: [5_000])
  harsh = List.filled(410, Lot { ..mild, cents: 100, scores: [9_000] })
  strength = samples.strength(0, 6_000)
  order = Order { name: "Two chests", least: 100_000, most: 100_000, targets: [strength] }
  expect solved(samples.Sample { lots: harsh + [mild, mild], orders: [order] })
    == :cheapest([List.filled(410, 0) + [1, 1]])
}

test "1010.00 is within 1% of a floor of 1000.00, and 1010.01 isn't" {
  one_percent = Margin { thousandths: 1_000 }
  at_edge = Best { plan: [[1]], goal: :at_least(101_000) }
  expect settle(at_edge, 100_000, one_percent) == :near_enough([[1]], 100_000)
  expect settle(Best { ..at_edge, goal: :at_least(101_001) }, 100_000, one_percent) is none
}

test "a plan with nothing left to save is the cheapest, whatever the margin" (margin: Margin) {
  best = Best { plan: [[1]], goal: :at_least(500) }
  expect settle(best, each(500, 501), margin) == :cheapest([[1]])
  expect solved(samples.Sample { ..samples.contested_day(), orders: [] }, margin) == :cheapest([])
}
