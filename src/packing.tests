import ./meter { Alarm }
import ./rules { check_plan }
import ./samples
import ./tea { Lot, Order, Target }

with Alarm = samples.never_ring()

fn packed(sample: samples.Sample, steps: Size) -> Plan? {
  day = Day(sample.lots, sample.orders)
  var meter = Meter()
  find_plan(day, crowding.needs_of(day, 100, edit meter), steps, edit meter)
}

test "one-lot orders that use up every chest are filled" {
  lot = Lot { name: "", origin: "Assam", grams: 1_000, cents: 1, chests: 0, scores: [] }
  lots = [41, 50, 56].map(chests => Lot { ..lot, chests })
  orders = [8, 9, 11, 13, 16, 17, 20, 23, 30].map(chests => Order {
    name: "",
    least: 1_000 * chests,
    most: 1_000 * chests,
    targets: [Target { item: :lots, low: 0, high: 1 }],
  })

  expect packed(samples.Sample { lots, orders }, 20_000) is some(plan)
    and check_plan(lots, orders, plan)
}

test "every plan that it finds is valid" (seed: u64) {
  day = samples.picky_day(seed, 3)
  plan = packed(day, 200) else return
  expect check_plan(day.lots, day.orders, plan)
}
