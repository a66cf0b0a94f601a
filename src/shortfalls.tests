import ./meter { Alarm }
import ./samples

with Alarm = samples.never_ring()

// The stock is worth 1 for each unit of the first column, and the orders `wanted` for the second.
fn is_short(wanted: F64, passes: Int) -> Bool {
  var simplex = Simplex([1.0, -wanted], [0.0, 0.0], [1.0, 1.0])
  var passes_left = passes, meter = Meter()
  simplex.add_row([-1.0, 1.0], -F64.infinity(), 0.0)
  has_shortfall(edit simplex, 0.5, edit passes_left, edit meter)
}

test "only a shortfall of at least the smallest counts" {
  expect is_short(2.0, 1) and not is_short(each(1.25, 1.0, 0.5), 1)
}

test "it gives up when there are no passes left" { expect not is_short(2.0, 0) }
