import ./meter { Alarm }
import ./samples

with Alarm = samples.never_ring()

fn floor_at(sample: samples.Sample, premiums: [F64], counts_prices: Bool = true) -> Floor {
  day = Day(sample.lots, sample.orders)
  var hunts = List.filled(day.orders.size, Hunt { steps_left: 1_000 }), meter = Meter()
  quote(day, day.whole_region(), Tariff(day.lots, premiums, counts_prices), edit hunts, edit meter)
}

test "a premium on the scarce lot raises the floor to the true cost" {
  expect floor_at(samples.contested_day(), [0.0, 0.0, 0.0]) == :at_least(200)
  expect floor_at(samples.contested_day(), [60.0, 0.0, 0.0]) == :at_least(250)
}

test "premiums alone show a shortage" {
  var day = samples.contested_day()
  day.lots.truncate(1)
  expect floor_at(day, [1.0], counts_prices: false) == :unreachable
}

test "no premiums give a floor above the cheapest plan" (
  seed: u64,
  premiums: [u16; 5],
  counts_prices: Bool,
) {
  day = samples.small_day(seed, 2)
  cents = samples.lowest_cost(day.lots, day.orders) else return
  floor = floor_at(day, premiums[..day.lots.size].map(premium => F64(premium) / 7.0), counts_prices)
  expect not Floor.at_least(cents).is_below(floor)
}

// A row's multiplier that doesn't fit beside the cost's pushes the cost's down to 0, and then no
// branch below is ever pruned. Ordinary days have multipliers of over 1,000 times the dearest
// chest.
test "a tariff leaves room for large multipliers" {
  lots = samples.contested_day().lots
  expect Tariff(lots, [0.0, 0.0, 0.0]).costs(lots).all(cost => cost <= Int.max_value() / 1_000_000)
}
