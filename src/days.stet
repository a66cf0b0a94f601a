// The day that the whole search works on: the lots and the orders, with each order restated as a
// blend.
import ./blend { Blend, admits_every_recipe }
import ./bounds { Range, in_box }
import ./floors { Floor }
import ./price_steps
import ./rules { chests_used, is_valid, plan_cost }
import ./tea { Lot, Order, Plan, Recipe }
import ./vectors { item, none_negative }

pub type Day {
  pub readonly lots: List<Lot>,
  pub readonly orders: List<Order>,
  pub readonly blends: List<Blend>,
  pub readonly price_step: Int,
}
  claim price_steps.divides_prices(@price_step, @lots)
  claim @blends.size == @orders.size
  claim every at, order in @orders { admits_every_recipe(@lots, order, @blends[at]) }

pub fn Day.new(take lots: List<Lot>, take orders: List<Order>) -> Day {
  claim result.lots == old lots and result.orders == old orders

  blends = orders.map(order => blend.of_order(lots, order))
  price_step = price_steps.largest(lots)
  Day { lots, orders, blends, price_step }
}

pub fn Day.has_picking_rules(self) -> Bool { @blends.any(blend => blend.picking is not none) }

// A set of plans: for each order, the range of chests that it may take from each lot.
pub type Region = List<List<Range>>

pub spec fn in_region(region: Region, plan: [Recipe]) -> Bool {
  plan.size == region.size and every order in 0..region.size { in_box(region[order], plan[order]) }
}

pub spec fn Day.accepts(self, plan: [Recipe]) -> Bool { is_valid(@lots, @orders, plan) }

// No valid plan in the region costs less than the floor.
pub spec fn Day.is_floor(self, region: Region, floor: Floor) -> Bool {
  every plan: Plan {
    if @accepts(plan) and in_region(region, plan) { floor.allows(plan_cost(@lots, plan)) }
  }
}

pub fn Day.whole_region(self) -> Region {
  claim every plan: Plan {
    if @accepts(plan) { in_region(result, plan) }
  } by {
    prove every order in 0..plan.size {
      every lot in 0..@lots.size { plan[order][lot] <= @lots[lot].chests }
    } by {
      one_uses_no_more_than_all(plan, order, lot)
    }
  }

  List.filled(@orders.size, @lots.map(lot => Range { low: 0, high: lot.chests }))
}

proof fn one_uses_no_more_than_all(plan: [Recipe], order: Int, lot: Int) {
  require 0 <= order < plan.size, every recipe in plan { none_negative(recipe) }
  claim item(plan[order], lot) <= chests_used(plan, lot)
}
