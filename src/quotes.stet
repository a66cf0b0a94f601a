// Exact lower bounds on the cost of a whole plan.
//
// Charge a premium on each chest that's used, and refund it on every chest in stock. No valid plan
// gets dearer by that, since it uses no more than the stock. And the orders are now independent, so
// the sum of their cheapest recipes, less the refund, is a floor for every plan.
import ./blend { Blend, admits_every_recipe }
import ./bounds { Range, in_box }
import ./floors { Floor }
import ./meter { Meter }
import ./price_steps
import ./recipes { Hunt }
import ./rules { chests_used, cost, is_valid, plan_cost }
import ./tea { Lot, Order, Plan, Recipe }
import ./vectors { dot, dot_up_to, item, none_negative, total }

// A tariff's costs are scaled up to about this, so that premiums can be fractions of a cent. It has
// to be far below the largest Int, since a row's multiplier can be many times a chest's cost.
const full_scale = 1e12

pub type Day {
  pub readonly lots: List<Lot>,
  pub readonly orders: List<Order>,
  pub readonly blends: List<Blend>,
  price_step: Int,
}
  claim price_steps.divides_prices(@price_step, @lots)
  claim @blends.size == @orders.size
  claim every at, order in @orders { admits_every_recipe(@lots, order, @blends[at]) }

pub fn Day.new(take lots: List<Lot>, take orders: List<Order>) -> Day {
  claim result.lots == old lots and result.orders == old orders

  blends = orders.map(order => blend.of_order(lots, order))
  price_step = price_steps.largest(lots)
  Day { lots, orders, blends, price_step }
}

pub fn Day.has_picking_rules(self) -> Bool { @blends.any(blend => blend.picking is not none) }

// A set of plans: for each order, the range of chests that it may take from each lot.
pub type Region = List<List<Range>>

pub spec fn in_region(region: Region, plan: [Recipe]) -> Bool {
  plan.size == region.size and every order in 0..region.size { in_box(region[order], plan[order]) }
}

pub spec fn Day.accepts(self, plan: [Recipe]) -> Bool { is_valid(@lots, @orders, plan) }

// No valid plan in the region costs less than the floor.
pub spec fn Day.is_floor(self, region: Region, floor: Floor) -> Bool {
  every plan: Plan {
    if @accepts(plan) and in_region(region, plan) { floor.allows(plan_cost(@lots, plan)) }
  }
}

pub type Premium = Int where it >= 0

// A chest costs `weight` times its price, plus its lot's premium. With a weight of 0, prices don't
// count, and a floor above 0 shows that the stock can't cover the orders.
pub data Tariff { weight: Int, premiums: List<Premium> } where weight >= 0

// Takes premiums in cents.
pub fn Tariff.new(lots: [Lot], premiums: [F64], counts_prices: Bool = true) -> Tariff {
  var dearest = 1.0
  for at, lot in lots { dearest = max(dearest, F64(lot.cents) + premiums[at]) }

  scale = max((full_scale / dearest).floor(), 1.0)
  weight = scale.to_int(low: 0) else panic("prices and premiums are finite")
  Tariff {
    weight: if counts_prices { weight } else { 0 },
    premiums: premiums.map(premium => {
      (premium * scale).to_int(low: 0) else panic("a premium is finite and not negative")
    }),
  }
}

pub fn Tariff.costs(self, lots: [Lot]) -> List<Int> {
  claim none_negative(result) and result.size == lots.size
  claim every at in 0..lots.size {
    at < @premiums.size and result[at] == @weight * lots[at].cents + @premiums[at]
  }

  List.filled_by(lots.size, at => @weight * lots[at].cents + @premiums[at])
}

// Runs each order's hunt at the tariff, and returns a floor for the valid plans in the region.
pub fn quote(
  day: Day,
  region: Region,
  tariff: Tariff,
  edit hunts: [Hunt],
  edit meter: Meter,
) -> Floor {
  claim day.is_floor(region, result)

  costs = tariff.costs(day.lots)
  premiums = tariff.premiums.map(premium => Int(premium))
  refund = total(premiums, day.lots.map(lot => Int(lot.chests)))
  var least = -refund
  for order, blend in day.blends {
    invariant every plan: Plan {
      if day.accepts(plan) and in_region(region, plan) {
        least + refund <= charge(costs, plan[..order])
      }
    }

    floor = recipes.search(blend, costs, region[order], edit hunts[order], edit meter)
    prove every plan: Plan {
      if day.accepts(plan) and in_region(region, plan) { floor.allows(dot(costs, plan[order])) }
    }

    :at_least(cheapest) = floor else return :unreachable
    least += cheapest
  }

  floor = floors.from_scaled(least, tariff.weight)
  prove every plan: Plan {
    if day.accepts(plan) and in_region(region, plan) { floor.allows(plan_cost(day.lots, plan)) }
  } by {
    charge_splits(day.lots, tariff.weight, premiums, costs, plan)
    refund_covers_premiums(day.lots, premiums, plan, premiums.size)
    rules.costs_are_not_negative(day.lots, day.orders, plan)
    floors.scaled_floor_is_true(least, tariff.weight, plan_cost(day.lots, plan))
  }

  price_steps.round_up(floor, day.price_step, proof_only(day.lots))
}

pub fn Day.whole_region(self) -> Region {
  claim every plan: Plan {
    if @accepts(plan) { in_region(result, plan) }
  } by {
    prove every order in 0..plan.size {
      every lot in 0..@lots.size { plan[order][lot] <= @lots[lot].chests }
    } by {
      one_uses_no_more_than_all(plan, order, lot)
    }
  }

  List.filled(@orders.size, @lots.map(lot => Range { low: 0, high: lot.chests }))
}

spec fn charge(rates: [Int], plan: [Recipe]) -> Int { plan.sum(recipe => dot(rates, recipe)) }

proof fn charge_splits(lots: [Lot], weight: Int, premiums: [Int], costs: [Int], plan: [Recipe]) {
  require costs.size == lots.size, premiums.size == lots.size
  require every at in 0..lots.size { costs[at] == weight * lots[at].cents + premiums[at] }
  claim charge(costs, plan) == weight * plan_cost(lots, plan) + charge(premiums, plan)
  decreases plan.size

  if plan.last() is some(recipe) {
    charge_splits(lots, weight, premiums, costs, plan[..plan.size - 1])
    vectors.dot_is_linear(costs, weight, lots.map(lot => lot.cents), 1, premiums, recipe)
  }
}

// This is about the first `size` lots.
proof fn refund_covers_premiums(lots: [Lot], premiums: [Int], plan: [Recipe], size: Int) {
  require premiums.size == lots.size, none_negative(premiums), 0 <= size <= lots.size
  require every lot in 0..lots.size { chests_used(plan, lot) <= lots[lot].chests }
  claim plan.sum(recipe => dot_up_to(premiums, recipe, size))
    <= dot_up_to(premiums, lots.map(lot => lot.chests), size)
  decreases size

  if size > 0 {
    refund_covers_premiums(lots, premiums, plan, size - 1)
    one_more_lot(premiums, plan, size - 1)
  }
}

proof fn one_more_lot(rates: [Int], plan: [Recipe], lot: Int) {
  require 0 <= lot < rates.size
  claim plan.sum(recipe => dot_up_to(rates, recipe, lot + 1))
    == plan.sum(recipe => dot_up_to(rates, recipe, lot)) + rates[lot] * chests_used(plan, lot)
  decreases plan.size

  if plan.size > 0 { one_more_lot(rates, plan[..plan.size - 1], lot) }
}

proof fn one_uses_no_more_than_all(plan: [Recipe], order: Int, lot: Int) {
  require 0 <= order < plan.size, every recipe in plan { none_negative(recipe) }
  claim item(plan[order], lot) <= chests_used(plan, lot)
}
