import ./meter { Alarm }
import ./samples

with Alarm = samples.never_ring()

fn floor_at(sample: samples.Day, premiums: [F64], counts_prices: Bool = true) -> Floor {
  day = Day(sample.lots, sample.orders)
  var hunts = List.filled(day.orders.size, Hunt { steps_left: 1_000 }), meter = Meter()
  quote(day, day.whole_region(), Tariff(day.lots, premiums, counts_prices), edit hunts, edit meter)
}

test "a premium on the scarce lot raises the floor to the true cost" {
  expect floor_at(samples.contested_day(), [0.0, 0.0, 0.0]) == :at_least(200)
  expect floor_at(samples.contested_day(), [60.0, 0.0, 0.0]) == :at_least(250)
}

test "premiums alone show a shortage" {
  var day = samples.contested_day()
  day.lots.truncate(1)
  expect floor_at(day, [1.0], counts_prices: false) == :unreachable
}

test "no premiums give a floor above the cheapest plan" (
  seed: u64,
  premiums: [u16; 5],
  counts_prices: Bool,
) {
  day = samples.small_day(seed, 2)
  cents = samples.lowest_cost(day.lots, day.orders) else return
  floor = floor_at(day, premiums[..day.lots.size].map(premium => F64(premium) / 7.0), counts_prices)
  expect not Floor.at_least(cents).is_below(floor)
}
