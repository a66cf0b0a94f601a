import ./meter { Alarm }
import ./samples

fn contested(copies: Int, margin: Margin = Margin {}) -> (u8, Text) {
  day = samples.contested_day()
  lots = day.lots.map(lot => Lot { ..lot, chests: copies * lot.chests })
  answer(
    Stock { qualities: ["strength"], lots },
    List.filled(copies, day.orders).flat_map(pair => pair),
    margin,
  )
}

test "a search that's stopped at once has no plan, and exits with 4"
    with Alarm = samples.ring_after(0) {
  expect contested(1)
    == (4, "The search was cut short before it found a plan. The orders may still be possible.\n")
}

test "a search that's stopped later prints its best plan, and exits with 3"
    with Alarm = samples.ring_after(1) {
  (code, out) = contested(50)
  expect code == 3 and out.ends_with(" could be saved.\n") and not out.contains("proven")
}

test "a search that's left alone is proven" with Alarm = samples.never_ring() {
  (code, out) = contested(50)
  expect code == 0
    and out.ends_with("Total cost: 125.00\nThis plan is proven to be the cheapest.\n")
}

// Both orders would like the scarce chest, so the first floor is twice its price.
test "a plan that's near enough exits with 0, and isn't called the cheapest"
    with Alarm = samples.never_ring() {
  day = samples.contested_day()
  stock = day.stock()
  (code, out) = answer(stock, [day.orders[0], day.orders[0]], Margin { thousandths: 25_000 })
  expect code == 0 and out.contains("is within 25% of it.\n") and not out.contains("proven")
  expect out.ends_with("No plan costs less than 2.00, so at most 0.50 could be saved.\n")
}

test "a search that's stopped before its plan is near enough ends as it does with no margin" {
  checks = each(0, 1)
  plain = with Alarm = samples.ring_after(checks) { contested(50) }
  with Alarm = samples.ring_after(checks) {
    expect contested(50, Margin { thousandths: 1 }) == plain
  }
}
