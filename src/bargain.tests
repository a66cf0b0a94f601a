import ./meter { Alarm }
import ./samples

with Alarm = samples.never_ring()

fn deal_for(sample: samples.Sample) -> Deal {
  day = Day(sample.lots, sample.orders)
  var book = Book(day.orders.size), meter = Meter()
  start = List.filled(day.lots.size, 0.0)
  effort = Effort { rounds: 100, quick: 5, thorough: 1_000 }
  bargain(day, day.whole_region(), start, :unreachable, effort, edit book, edit meter)
}

test "the first order gives up the scarce tea that the second needs" {
  deal = deal_for(samples.contested_day())
  expect deal.floor == :at_least(250) and not deal.needs_more_effort
  expect deal.mix.map(mix => main_recipes(mix)) == [[0, 1, 0], [1, 0, 0]]
}

test "two orders that need the same single chest are unreachable" {
  var day = samples.contested_day()
  day.lots.truncate(1)
  expect deal_for(day).floor == :unreachable
}

test "the floor is true, and reaches the cost of the mix" (seed: u64) {
  day = samples.small_day(seed, 2)
  cents = samples.lowest_cost(day.lots, day.orders) else return
  deal = deal_for(day)
  expect deal.estimate - 0.5 <= deal.floor.to_float() <= F64(cents)
}

// Truncating the cost's multiplier once left this day's floor at 6006.
test "the floor rises when a tally of chests is at its limit" {
  expect deal_for(samples.small_day(1734535287868727466, 2)).floor == :at_least(6339)
}
