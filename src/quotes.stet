// Exact lower bounds on the cost of a whole plan.
//
// Charge a premium on each chest that's used, and refund it on every chest in stock. No valid plan
// gets dearer by that, since it uses no more than the stock. And the orders are now independent, so
// the sum of their cheapest recipes, less the refund, is a floor for every plan.
import ./days { Day, Region, in_region }
import ./floors { Floor }
import ./meter { Meter }
import ./price_steps
import ./recipes { Hunt }
import ./rules { chests_used, plan_cost }
import ./tea { Lot, Plan, Recipe }
import ./vectors { dot, dot_up_to, none_negative, total }

// A tariff's costs are scaled up to about this, so that premiums can be fractions of a cent. It has
// to be far below the largest Int, since a row's multiplier can be many times a chest's cost.
const full_scale = 1e12

pub type Premium = Int where it >= 0

// A chest costs `weight` times its price, plus its lot's premium. With a weight of 0, prices don't
// count, and a floor above 0 shows that the stock can't cover the orders.
pub data Tariff { weight: Int, premiums: List<Premium> } where weight >= 0

// Takes premiums in cents.
pub fn Tariff.new(lots: [Lot], premiums: [F64], counts_prices: Bool = true) -> Tariff {
  var dearest = 1.0
  for at, lot in lots { dearest = max(dearest, F64(lot.cents) + premiums[at]) }

  scale = max((full_scale / dearest).floor(), 1.0)
  weight = scale.to_int(low: 0) else panic("prices and premiums are finite")
  Tariff {
    weight: if counts_prices { weight } else { 0 },
    premiums: premiums.map(premium => {
      (premium * scale).to_int(low: 0) else panic("a premium is finite and not negative")
    }),
  }
}

pub fn Tariff.costs(self, lots: [Lot]) -> List<Int> {
  claim none_negative(result) and result.size == lots.size
  claim every at in 0..lots.size {
    at < @premiums.size and result[at] == @weight * lots[at].cents + @premiums[at]
  }

  List.filled_by(lots.size, at => @weight * lots[at].cents + @premiums[at])
}

// Runs each order's hunt at the tariff, and returns a floor for the valid plans in the region.
pub fn quote(
  day: Day,
  region: Region,
  tariff: Tariff,
  edit hunts: [Hunt],
  edit meter: Meter,
) -> Floor {
  claim day.is_floor(region, result)

  costs = tariff.costs(day.lots)
  premiums = tariff.premiums.map(premium => Int(premium))
  refund = total(premiums, day.lots.map(lot => Int(lot.chests)))
  var least = -refund
  for order, blend in day.blends {
    invariant every plan: Plan {
      if day.accepts(plan) and in_region(region, plan) {
        least + refund <= charge(costs, plan[..order])
      }
    }

    floor = recipes.search(blend, costs, region[order], edit hunts[order], edit meter)
    prove every plan: Plan {
      if day.accepts(plan) and in_region(region, plan) { floor.allows(dot(costs, plan[order])) }
    }

    :at_least(cheapest) = floor else return :unreachable
    least += cheapest
  }

  floor = floors.from_scaled(least, tariff.weight)
  prove every plan: Plan {
    if day.accepts(plan) and in_region(region, plan) { floor.allows(plan_cost(day.lots, plan)) }
  } by {
    charge_splits(day.lots, tariff.weight, premiums, costs, plan)
    refund_covers_premiums(day.lots, premiums, plan, premiums.size)
    rules.costs_are_not_negative(day.lots, day.orders, plan)
    floors.scaled_floor_is_true(least, tariff.weight, plan_cost(day.lots, plan))
  }

  price_steps.round_up(floor, day.price_step, proof_only(day.lots))
}

spec fn charge(rates: [Int], plan: [Recipe]) -> Int { plan.sum(recipe => dot(rates, recipe)) }

proof fn charge_splits(lots: [Lot], weight: Int, premiums: [Int], costs: [Int], plan: [Recipe]) {
  require costs.size == lots.size, premiums.size == lots.size
  require every at in 0..lots.size { costs[at] == weight * lots[at].cents + premiums[at] }
  claim charge(costs, plan) == weight * plan_cost(lots, plan) + charge(premiums, plan)
  decreases plan.size

  if plan.last() is some(recipe) {
    charge_splits(lots, weight, premiums, costs, plan[..plan.size - 1])
    vectors.dot_is_linear(costs, weight, lots.map(lot => lot.cents), 1, premiums, recipe)
  }
}

// This is about the first `size` lots.
proof fn refund_covers_premiums(lots: [Lot], premiums: [Int], plan: [Recipe], size: Int) {
  require premiums.size == lots.size, none_negative(premiums), 0 <= size <= lots.size
  require every lot in 0..lots.size { chests_used(plan, lot) <= lots[lot].chests }
  claim plan.sum(recipe => dot_up_to(premiums, recipe, size))
    <= dot_up_to(premiums, lots.map(lot => lot.chests), size)
  decreases size

  if size > 0 {
    refund_covers_premiums(lots, premiums, plan, size - 1)
    one_more_lot(premiums, plan, size - 1)
  }
}

proof fn one_more_lot(rates: [Int], plan: [Recipe], lot: Int) {
  require 0 <= lot < rates.size
  claim plan.sum(recipe => dot_up_to(rates, recipe, lot + 1))
    == plan.sum(recipe => dot_up_to(rates, recipe, lot)) + rates[lot] * chests_used(plan, lot)
  decreases plan.size

  if plan.size > 0 { one_more_lot(rates, plan[..plan.size - 1], lot) }
}
