import ./meter { Alarm }
import ./samples

with Alarm = samples.never_ring()

test "takes a scarce tea back from an order that can do without it" {
  sample = samples.contested_day()
  day = Day(sample.lots, sample.orders)
  var scout = Scout(2), book = Book(2), meter = Meter()
  wasteful: Plan = [[1, 0, 0], [0, 0, 1]]
  var found = List<Plan>()
  for _ in 0..20 {
    if scout.refill(day, wasteful, [0.0, 0.0, 0.0], edit book, edit meter) is some(plan) {
      found.push(plan)
    }
  }

  expect not found.is_empty() and found.all(plan => plan == [[0, 1, 0], [1, 0, 0]])
}
