import random
import ./meter { Alarm }
import ./samples

with Alarm = samples.never_ring()

fn suspects_in(lots: [Lot], orders: [Order]) -> List<Order>? {
  var meter = Meter()
  find_shortage(lots, orders, edit meter).map(shortage => shortage.suspects)
}

// The 300 kg of strength 8 can be stretched to 400 kg of strength 7. The other orders use weak tea.
fn crowded_day(rival_grams: Int, bystander_grams: Int) -> samples.Day {
  day = samples.contested_day()
  lots = day.lots.map(lot => if lot.name == "Weak" { Lot { ..lot, chests: 1_000 } } else { lot })
  mild = Order { ..day.orders[0], least: bystander_grams, most: bystander_grams }
  var orders = List.filled_by(max_orders, at => Order { ..mild, name: "O{at}" })
  orders[3] = Order { ..day.orders[1], name: "First", least: 200_000, most: 300_000 }
  orders[38] = Order { ..orders[3], name: "Second", least: rival_grams }
  samples.Day { lots, orders }
}

test "one gram too many is a shortage, whether or not its orders are the heaviest" {
  bystander_grams = each(50_000, 500_000)
  enough = crowded_day(200_000, bystander_grams)
  expect suspects_in(enough.lots, enough.orders) is none

  samples.Day { lots, orders } = crowded_day(200_001, bystander_grams)
  expect suspects_in(lots, orders) == [orders[3], orders[38]]
}

test "the suspects can't be filled together" (seed: u64) {
  samples.Day { lots, orders } = samples.small_day(seed, 3)
  suspects = suspects_in(lots, orders) else return
  expect samples.lowest_cost(lots, suspects) is none
}

test "too little tea is always found, whatever the orders' targets" (seed: u64) {
  samples.Day { lots, orders } = samples.small_day(seed, random.new(seed).between(1, max_orders))
  if orders.sum(order => order.least) <= lots.sum(lot => lot.grams * lot.chests) { return }
  expect suspects_in(lots, orders) is not none
}

test "once the alarm has rung, it gives up" with Alarm = samples.ring_after(0) {
  samples.Day { lots, orders } = crowded_day(200_001, 50_000)
  var meter = Meter()
  expect find_shortage(lots, orders, edit meter) is none and meter.steps == 1
}
