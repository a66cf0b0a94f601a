import random
import ./meter { Alarm }
import ./samples

with Alarm = samples.never_ring()

fn suspects_in(lots: [Lot], orders: [Order]) -> List<Order>? {
  var meter = Meter()
  find_shortage(lots, orders, edit meter).map(shortage => shortage.suspects)
}

// The 300 kg of strength 8 can be stretched to 400 kg of strength 7. The other orders use weak tea.
fn crowded_day(rival_grams: Int, bystander_grams: Int) -> samples.Sample {
  day = samples.contested_day()
  lots = day.lots.map(lot => if lot.name == "Weak" { Lot { ..lot, chests: 1_000 } } else { lot })
  mild = Order { ..day.orders[0], least: bystander_grams, most: bystander_grams }
  var orders = List.filled_by(max_orders, at => Order { ..mild, name: "O{at}" })
  orders[3] = Order { ..day.orders[1], name: "First", least: 200_000, most: 300_000 }
  orders[38] = Order { ..orders[3], name: "Second", least: rival_grams }
  samples.Sample { lots, orders }
}

test "one gram too many is a shortage, whether or not its orders are the heaviest" {
  bystander_grams = each(50_000, 500_000)
  enough = crowded_day(200_000, bystander_grams)
  expect suspects_in(enough.lots, enough.orders) is none

  samples.Sample { lots, orders } = crowded_day(200_001, bystander_grams)
  expect suspects_in(lots, orders) == [orders[3], orders[38]]
}

test "the suspects can't be filled together" (seed: u64) {
  samples.Sample { lots, orders } = each(samples.small_day(seed, 3), samples.picky_day(seed, 3))
  suspects = suspects_in(lots, orders) else return
  expect samples.lowest_cost(lots, suspects) is none
}

test "too little tea is always found, whatever the orders' targets" (seed: u64) {
  samples.Sample { lots, orders } = samples.small_day(seed, random.new(seed).between(1, max_orders))
  if orders.sum(order => order.least) <= lots.sum(lot => lot.grams * lot.chests) { return }
  expect suspects_in(lots, orders) is not none
}

test "once the alarm has rung, it gives up" with Alarm = samples.ring_after(0) {
  samples.Sample { lots, orders } = crowded_day(200_001, 50_000)
  var meter = Meter()
  expect find_shortage(lots, orders, edit meter) is none and meter.steps == 1
}

// The first and second order have these ranges. Every other one bars the dear lot, to no effect.
fn suspects_with(first: [Target], second: [Target]) -> List<List<Target>>? {
  var day = crowded_day(200_000, 50_000)
  for edit order in day.orders { order.targets = [Target { item: :lot(2), low: 0, high: 0 }] }
  (day.orders[3].targets, day.orders[38].targets) = (copy first, copy second)
  suspects_in(day.lots, day.orders).map(suspects => suspects.map(order => order.targets))
}

fn of_lot(lot: Size, low: tea.Level, high: tea.Level) -> Target {
  Target { item: :lot(lot), low, high }
}

test "required lots cause a shortage, and count the min per lot" {
  pallets = Target { item: :chests_per_lot, low: 3, high: 9 }
  few = Target { item: :lots, low: 0, high: 3 }
  expect suspects_with([of_lot(2, 3, 9)], [of_lot(2, 2, 9)]) is none
  expect suspects_with([of_lot(2, 3, 9), few], [of_lot(2, 2, 9), pallets])
    == [[of_lot(2, 3, 9)], [of_lot(2, 2, 9), pallets]]
}

test "barred and capped lots cause a shortage" {
  barred = [of_lot(1, 0, 0)]
  expect suspects_with(barred, [of_lot(1, 0, 2)]) is none
  expect suspects_with(barred, barred) == [barred, barred]
  expect suspects_with(barred, [of_lot(1, 0, 1)]) == [barred, [of_lot(1, 0, 1)]]
}

// A chest of weak tea takes three strong ones to make up for it, and an order has room for six
// chests.
test "a required lot may need more diluting than the order has room for" {
  strong = samples.strength(7_000, 9_000)
  expect suspects_with([strong, of_lot(1, 1, 9)], [strong, of_lot(1, 1, 9)]) is none
  expect suspects_with([], [strong, of_lot(1, 2, 9)]) == [[strong, of_lot(1, 2, 9)]]
}
