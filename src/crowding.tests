import ./meter { Alarm }
import ./samples
import ./tea { Lot, Order, Target }

with Alarm = samples.never_ring()

fn scarce_lots(sample: samples.Sample) -> List<Size>? {
  var meter = Meter()
  needs = needs_of(Day(sample.lots, sample.orders), 100, edit meter)
  find_crowding(needs, sample.lots.map(lot => Size(lot.chests)), 10_000, edit meter)
}

test "a day that has a plan is never crowded" (seed: u64) {
  day = each(samples.small_day(seed, 3), samples.picky_day(seed, 3))
  if scarce_lots(day) is not none { expect samples.lowest_cost(day.lots, day.orders) is none }
}

// Each order needs 4 chests of Assam, or else 3 from each of two lots.
test "four lots of 6 chests can serve four orders for 4 chests, but not five" {
  assam = samples.assam(chests: 6)
  lots = List.filled(4, assam) + [Lot { ..assam, origin: "Kenya", chests: 999 }]
  targets = [
    samples.share("Assam", 20_000, 100_000),
    Target { item: :chests_per_lot, low: 3, high: 99 },
  ]

  order = Order { name: "", least: 980_000, most: 1_020_000, targets }
  expect scarce_lots(samples.Sample { lots, orders: List.filled(4, order) }) is none
  expect scarce_lots(samples.Sample { lots, orders: List.filled(5, order) }) == [0, 1, 2, 3]
}

test "once the alarm has rung, it takes no more steps" with Alarm = samples.ring_after(0) {
  day = samples.contested_day()
  expect scarce_lots(samples.Sample { ..day, lots: copy day.lots[..1] }) is none
  expect Alarm.check.calls.size == 1
}
