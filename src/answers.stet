// Solves a day and words the outcome. The claim here is about the text itself, so it holds the
// solver, the explanation and the report to one another.
import ./conflicts { is_impossible }
import ./margins { Margin }
import ./meter { Meter }
import ./report
import ./rules { is_drawn_from, is_near, is_valid, plan_cost }
import ./solver
import ./tea { Lot, Order, Plan, Stock }

spec fn none_costs_less(lots: [Lot], orders: [Order], cents: Int) -> Bool {
  every plan: Plan {
    if is_valid(lots, orders, plan) { cents <= plan_cost(lots, plan) }
  }
}

spec fn is_near_all(lots: [Lot], orders: [Order], cents: Int, margin: Margin) -> Bool {
  every plan: Plan {
    if is_valid(lots, orders, plan) { is_near(cents, plan_cost(lots, plan), margin.thousandths) }
  }
}

// The output is the report that goes with the exit code, and all that it says is so.
pub spec fn is_true(code: u8, out: [u8], stock: Stock, orders: [Order], margin: Margin) -> Bool {
  opaque
  lots = stock.lots
  match code {
    0 => (any plan: Plan {
      report.says_cheapest(out, stock, orders, plan)
        and is_valid(lots, orders, plan)
        and none_costs_less(lots, orders, plan_cost(lots, plan))
    })
      or any plan: Plan, floor: i128 {
        report.says_near_enough(out, stock, orders, plan, floor, margin)
          and margin.thousandths > 0
          and is_valid(lots, orders, plan)
          and is_near_all(lots, orders, plan_cost(lots, plan), margin)
          and none_costs_less(lots, orders, floor)
          and floor < plan_cost(lots, plan)
      }
    1 => is_impossible(lots, orders) and any conflict: List<Order> {
      report.says_impossible(out, stock, conflict)
        and is_drawn_from(conflict, orders)
        and is_impossible(lots, conflict)
    }
    3 => any plan: Plan, floor: i128 {
      report.says_cut_short(out, stock, orders, plan, floor)
        and is_valid(lots, orders, plan)
        and none_costs_less(lots, orders, floor)
        and not is_near(plan_cost(lots, plan), floor, margin.thousandths)
    }
    4 => report.says_no_plan_yet(out)
    else => false
  }
}

// Returns the exit code and the output.
pub fn answer(stock: Stock, orders: [Order], margin: Margin) -> (u8, Text) {
  claim is_true(result.0, result.1, stock, orders, margin)

  // Giving up would be a true answer to any day, so it's only allowed if the search was stopped.
  claim if result.0 == 3 { solver.solve returned :cut_short(some(_), _) }
  claim if result.0 == 4 { solver.solve returned :cut_short(none, _) }

  var meter = Meter()
  match solver.solve(stock.lots, orders, margin, edit meter) {
    :cheapest(plan) => (0, report.cheapest(stock, orders, plan))
    :near_enough(plan, floor) => (0, report.near_enough(stock, orders, plan, floor, margin))
    :impossible => (1, report.impossible(stock, conflicts.narrow_down(stock.lots, orders)))
    :cut_short(some(plan), floor) => (3, report.cut_short(stock, orders, plan, floor))
    :cut_short(none, _) => (4, report.no_plan_yet())
  }
}
