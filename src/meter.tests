import ./samples

test "the alarm is asked at the first step, and then every 256" with Alarm = samples.ring_after(3) {
  var meter = Meter()
  while not meter.is_stopped { meter.spend(1) }
  expect meter.steps == 1 + 3 * 256
}

test "a limit on steps stops the meter at the next check" with Alarm = samples.never_ring() {
  var meter = Meter(300)
  while not meter.is_stopped { meter.spend(1) }
  expect meter.steps == 1 + 2 * 256
}

test "a pass over a table costs a step, and another for each 500 entries" {
  expect steps_for_table(0, 9) == 1 and steps_for_table(1, 499) == 1
  expect steps_for_table(20, 50) == 3
}
