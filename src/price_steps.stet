// If every price is a multiple of 50.00, so is every plan's cost, and a floor of 1,140.00 is really
// one of 1,150.00. Round prices make many plans tie, and this saves searching through them all.
import ./floors { Floor }
import ./rules { cost, plan_cost }
import ./tea { Lot, Plan, Recipe }
import ./vectors { dot_up_to, item }

pub spec fn divides_prices(step: Int, lots: [Lot]) -> Bool {
  step >= 1 and every lot in lots { lot.cents % step == 0 }
}

pub fn largest(lots: [Lot]) -> Int {
  claim divides_prices(result, lots)

  var step = 0
  for lot in lots { step = step.gcd(lot.cents) }
  if step >= 1 and lots.all(lot => lot.cents % step == 0) { step } else { 1 }
}

pub fn round_up(floor: Floor, step: Int, lots: ProofOnly<List<Lot>>) -> Floor {
  proved require divides_prices(step, lots)
  claim every plan: Plan {
    if floor.allows(plan_cost(lots, plan)) { result.allows(plan_cost(lots, plan)) }
  } by {
    plan_cost_in_steps(lots, step, plan)
  }

  :at_least(cents) = floor else return floor
  :at_least(((cents - 1).floor_div(step) + 1) * step)
}

spec fn in_steps(lots: [Lot], step: Int) -> [Int] {
  lots.map(lot => if step >= 1 { lot.cents / step } else { 0 })
}

proof fn plan_cost_in_steps(lots: [Lot], step: Int, plan: [Recipe]) {
  require divides_prices(step, lots)
  claim plan_cost(lots, plan)
    == step * plan.sum(recipe => vectors.dot(in_steps(lots, step), recipe))
  decreases plan.size

  if plan.last() is some(recipe) {
    plan_cost_in_steps(lots, step, plan[..plan.size - 1])
    steps = in_steps(lots, step)
    vectors.dot_is_linear(lots.map(lot => lot.cents), step, steps, 0, steps, recipe)
  }
}

test "a floor is rounded up to a cost that a plan could have" {
  lot = Lot { name: "", origin: "", grams: 1, cents: 15_000, chests: 1, scores: [] }
  lots: List<Lot> = [lot, Lot { ..lot, cents: 0 }, Lot { ..lot, cents: 10_000 }]
  expect largest(lots) == 5_000 and largest([]) == 1
  expect round_up(:at_least(each(110_001, 115_000)), largest(lots), proof_only(lots))
    == :at_least(115_000)
}
