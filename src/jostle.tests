import ./meter { Alarm }
import ./rules { check_plan }
import ./samples

with Alarm = samples.never_ring()

fn jostled(sample: samples.Sample, take draft: Draft) -> Plan? {
  day = Day(sample.lots, sample.orders)
  var jostle = Jostle(draft), meter = Meter()
  for _ in 0..20 {
    if jostle.advance(day, edit meter) is some(plan) { return plan }
  }

  none
}

test "an order takes back the only tea that suits it" {
  var day = samples.contested_day()
  day.lots.truncate(2)
  expect jostled(day, [some([1, 0]), none]) == [[0, 1], [1, 0]]
}

test "every plan that it finds is valid" (seed: u64) {
  day = samples.picky_day(seed, 3)
  plan = jostled(day, [none, none, none]) else return
  expect check_plan(day.lots, day.orders, plan)
}
