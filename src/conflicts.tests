import random
import ./meter { Alarm }
import ./samples

with Alarm = samples.never_ring()

test "keeps only the orders and ranges that compete" {
  samples.Sample { lots, orders } = samples.contested_day()
  strong = orders[1]
  assam = samples.share("Assam", 1, 100_000)
  picky = Order { ..strong, name: "Picky", targets: strong.targets + [assam] }
  expect narrow_down(lots[..2], [strong, orders[0], picky])
    == [strong, Order { ..strong, name: "Picky" }]
}

test "the conflict is impossible, and needs each of its orders" (seed: u64) {
  samples.Sample { lots, orders } = each(samples.small_day(seed, 3), samples.picky_day(seed, 3))
  if samples.lowest_cost(lots, orders) is not none { return }

  conflict = narrow_down(lots, orders)
  expect samples.lowest_cost(lots, conflict) is none
  for spared in conflict {
    others = conflict.filter(order => order.name != spared.name)
    expect samples.lowest_cost(lots, others) is not none
  }
}

test "the conflict needs each of its ranges, and they're all the user's own" (seed: u64) {
  samples.Sample { lots, orders } = each(samples.small_day(seed, 2), samples.picky_day(seed, 2))
  if samples.lowest_cost(lots, orders) is not none { return }

  conflict = narrow_down(lots, orders)
  for at, excerpt in conflict {
    given = orders.first_where(order => order.name == excerpt.name) else panic("a made-up order")
    expect excerpt
      == Order { ..given, targets: given.targets.filter(target => excerpt.targets.has(target)) }
    for target in 0..excerpt.targets.size {
      var looser = copy conflict
      _ = looser[at].targets.remove(target)
      expect samples.lowest_cost(lots, looser) is not none
    }
  }
}

test "an order that's impossible by itself is found in a few trials"
    with Alarm = samples.ring_after(5) {
  samples.Sample { lots, orders } = samples.contested_day()
  fussy = Order { ..orders[1], name: "Fussy", targets: [samples.strength(9_000, 9_000)] }

  expect narrow_down(lots, [fussy] + List.filled(9, orders[0])) == [fussy]
}

test "when time is up, nothing is left out" with Alarm = samples.ring_after(0) {
  orders = samples.contested_day().orders
  expect narrow_down([], orders) == orders
}

// Each trial copies the whole day, so 3,000 orders once took 9.7 s to stop at a limit of 3 s.
test "once the alarm has rung, no more trials are set up" {
  samples.Sample { lots, orders } = samples.contested_day()
  quiet_checks = each(0..9)
  with Alarm = samples.ring_after(quiet_checks) {
    _ = narrow_down(lots[..2], [orders[1], orders[0], Order { ..orders[1], name: "Picky" }])
    expect Alarm.check.calls.size == quiet_checks + 1
  }
}

test "too little tea is blamed on the weights alone" {
  samples.Sample { lots, orders } = samples.contested_day()
  expect narrow_down(lots[..1], orders) == orders.map(order => Order { ..order, targets: [] })
}

// The alarm stands for a large day's small budget, which doesn't allow a search for every order.
test "a range that no tea could meet is named alone, however many orders there are" (seed: u64)
    with Alarm = samples.ring_after(10) {
  var rng = random.new(seed)
  day = samples.contested_day()
  lots = day.lots.map(lot => Lot { ..lot, chests: 200 })
  slip = Order { ..day.orders[0], name: "Slip" }
  at_fault = match rng.below(4) {
    0 => Order { ..slip, least: 40_000_000, most: 50_000_000 }
    1 => Order { ..slip, targets: [samples.strength(8_001, 9_000)] }
    2 => Order { ..slip, targets: [samples.strength(0, 3_999)] }
    else => Order { ..slip, targets: [samples.share("Assam", 0, 99_000)] }
  }

  var orders = List.filled_by(rng.below(200), at => Order { ..day.orders[at % 2], name: "O{at}" })
  orders.insert(rng.between(0, orders.size), at_fault)
  expect narrow_down(lots, orders) == [at_fault]
}
