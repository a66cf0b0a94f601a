import ./meter { Alarm }
import ./samples

fn contested(copies: Int) -> (u8, Text) {
  day = samples.contested_day()
  lots = day.lots.map(lot => Lot { ..lot, chests: copies * lot.chests })
  answer(
    Stock { qualities: ["strength"], lots },
    List.filled(copies, day.orders).flat_map(pair => pair),
  )
}

test "a search that's stopped at once has no plan, and exits with 4"
    with Alarm = samples.ring_after(0) {
  expect contested(1)
    == (4, "The search was cut short before it found a plan. The orders may still be possible.\n")
}

test "a search that's stopped later prints its best plan, and exits with 3"
    with Alarm = samples.ring_after(1) {
  (code, out) = contested(50)
  expect code == 3 and out.ends_with(" could be saved.\n") and not out.contains("proven")
}

test "a search that's left alone is proven" with Alarm = samples.never_ring() {
  (code, out) = contested(50)
  expect code == 0
    and out.ends_with("Total cost: 125.00\nThis plan is proven to be the cheapest.\n")
}
