// The step that rationing and the auction share. Each has a simplex whose cost is what the stock is
// worth less what the orders are, so a cost below 0 suggests that the stock falls short. Each adds
// rows as it goes, and the cost only rises, so it can give up as soon as the shortfall is gone.
//
// Everything here is in floating point, and is only advice.
import ./meter { Meter, steps_for_table }
import ./simplex { Simplex }

// The meter is charged before each pass, so this keeps the alarm from going long unheard.
const pivots_per_pass = 100

// Returns true if the simplex reaches an optimum that still falls short by at least `smallest`.
// Ties can make the simplex method cycle, so there's a limit on the passes.
pub fn has_shortfall(
  edit simplex: Simplex,
  smallest: F64,
  edit passes_left: Int,
  edit meter: Meter,
) -> Bool {
  while passes_left > 0 and not meter.is_stopped {
    passes_left -= 1
    meter.spend(steps_for_table(simplex.row_count(), simplex.column_count))
    status = simplex.solve(pivots_per_pass, -smallest)
    if simplex.cost() > -smallest or status is :infeasible(_) { return false }
    if status is :optimal { return true }
  }

  false
}
