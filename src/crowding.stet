// Shows that the lots can't go round, though there may be chests to spare.
//
// Put a weight on each of the orders' needs. A valid plan meets them all, so its picks are worth at
// least the needs are. If the lots can't be worth that much, even when each is shared out in the
// best way, there's no such plan. This doesn't depend on which of two like lots an order has.
import ./auction { Auction }
import ./days { Day }
import ./meter { Meter, steps_for_table }
import ./needs { Need, meets }
import ./sharing { Bid, Sharing, best_sharing, lot_worth, pick_worth, shares }
import ./tea { Plan, Recipe }
import ./vectors { item }

// The plan meets each order's needs, and takes no more than these chests from each lot.
pub spec fn goes_round(needs: [List<Need>], stock: [Size], plan: [Recipe]) -> Bool {
  plan.size == needs.size
    and (every order, recipe in plan { recipe.size == stock.size and meets(needs[order], recipe) })
    and every lot, chests in stock { shares(plan, lot, chests) }
}

// Returns each order's needs, from hunts of this many steps.
pub fn needs_of(day: Day, steps: Int, edit meter: Meter) -> List<List<Need>> {
  claim every plan: Plan {
    if day.accepts(plan) { goes_round(result, day.lots.map(lot => lot.chests), plan) }
  }

  region = day.whole_region()
  var all = List<List<Need>>()
  for order, blend in day.blends {
    invariant all.size == order and every plan: Plan {
      if day.accepts(plan) {
        every earlier, own in all { meets(own, plan[earlier]) }
      }
    }

    all.push(needs.of_order(day.lots, blend, region[order], steps, edit meter))
  }

  all
}

// If it shows within this many steps that the lots can't go round, it returns the scarce ones.
pub fn find_crowding(
  needs: [List<Need>],
  stock: [Size],
  steps: Int,
  edit meter: Meter,
) -> List<Size>? {
  claim every plan: Plan {
    if goes_round(needs, stock, plan) { result is none }
  }

  var auction = Auction(copy needs, stock.size)
  last_step = meter.steps + steps
  while meter.steps < last_step {
    bids = bids_at(needs, try auction.propose(edit meter))
    sharings = try share_all(bids, stock, edit meter)
    if falls_short(bids, sharings) {
      return List.filled_by(stock.size, lot => Size(lot)).filter(lot => sharings[lot].worth > 0)
    }

    if not auction.learn(sharings) { break }
  }

  none
}

spec fn are_met(bids: [List<Bid>], plan: [Recipe], lot_count: Int) -> Bool {
  plan.size == bids.size and every order, own in bids {
    every bid in own {
      bid.need.credit_up_to(plan[order], lot_count) >= bid.need.amount
    }
  }
}

spec fn are_best(sharings: [Sharing], bids: [List<Bid>], plan: [Recipe]) -> Bool {
  every lot, sharing in sharings { lot_worth(bids, plan, lot, bids.size) <= sharing.worth }
}

// What the order's picks from the first `size` lots are worth.
spec fn order_worth(bids: [Bid], recipe: [Int], size: Int) -> Int {
  bids.sum(bid => bid.weight * bid.need.credit_up_to(recipe, size))
}

// The same, for the first `orders` together.
spec fn plan_worth(bids: [List<Bid>], plan: [Recipe], size: Int, orders: Int) -> Int {
  if orders <= 0 or orders > bids.size or orders > plan.size { return 0 }
  plan_worth(bids, plan, size, orders - 1) + order_worth(bids[orders - 1], plan[orders - 1], size)
}

// Most needs have no weight, and are left out.
fn bids_at(needs: [List<Need>], weights: [List<Int>]) -> List<List<Bid>> {
  claim result.size == needs.size
  claim every order, own in result {
    every bid in own { needs[order].has(bid.need) }
  }

  List.filled_by(needs.size, order => {
    var bids = List<Bid>()
    for at, need in needs[order] {
      if weights[order][at] > 0 { bids.push(Bid { need, weight: weights[order][at] }) }
    }

    bids
  })
}

// Returns none if the meter stops it.
fn share_all(bids: [List<Bid>], stock: [Size], edit meter: Meter) -> List<Sharing>? {
  claim if result is some(sharings) {
    sharings.size == stock.size and every plan: Plan {
      if plan.size == bids.size and (every lot, chests in stock { shares(plan, lot, chests) }) {
        are_best(sharings, bids, plan)
      }
    }
  }

  var sharings = List<Sharing>()
  for lot, chests in stock {
    invariant sharings.size == lot and every plan: Plan {
      if plan.size == bids.size and (every at, count in stock { shares(plan, at, count) }) {
        are_best(sharings, bids, plan)
      }
    }

    if meter.is_stopped { return none }
    meter.spend(steps_for_table(min(chests, sharing.max_bundles), bids.size))
    sharings.push(best_sharing(bids, lot, chests))
  }

  sharings
}

// Whether the lots are worth less than the needs.
fn falls_short(bids: [List<Bid>], sharings: [Sharing]) -> Bool {
  claim every plan: Plan {
    if are_met(bids, plan, sharings.size) and are_best(sharings, bids, plan) { not result }
  } by {
    lots_add_up(bids, plan, sharings, sharings.size)
  }

  var needed: i128 = 0, offered: i128 = 0
  for order, own in bids {
    invariant every plan: Plan {
      if are_met(bids, plan, sharings.size) {
        needed <= plan_worth(bids, plan, sharings.size, order)
      }
    }

    needed += worth_needed(own)
  }

  for sharing in sharings { offered += sharing.worth }

  offered < needed
}

fn worth_needed(bids: [Bid]) -> i128 {
  claim every recipe: Recipe, size: Int {
    if (every bid in bids { bid.need.credit_up_to(recipe, size) >= bid.need.amount }) {
      result <= order_worth(bids, recipe, size)
    }
  }

  var worth: i128 = 0
  for bid in bids { worth += i128(bid.weight) * bid.need.amount }

  worth
}

// A plan's picks are worth the same, whether they're added up by order or by lot.
proof fn lots_add_up(bids: [List<Bid>], plan: [Recipe], sharings: [Sharing], size: Int) {
  require plan.size == bids.size, are_best(sharings, bids, plan), 0 <= size <= sharings.size
  claim plan_worth(bids, plan, size, bids.size) <= sharings[..size].sum(sharing => sharing.worth)
  decreases size

  if size > 0 {
    lots_add_up(bids, plan, sharings, size - 1)
    one_more_lot(bids, plan, size - 1, bids.size)
  } else {
    no_lots(bids, plan, bids.size)
  }
}

proof fn no_lots(bids: [List<Bid>], plan: [Recipe], orders: Int) {
  claim plan_worth(bids, plan, 0, orders) == 0
  decreases orders

  if orders > 0 { no_lots(bids, plan, orders - 1) }
}

proof fn one_more_lot(bids: [List<Bid>], plan: [Recipe], lot: Int, orders: Int) {
  require plan.size == bids.size, lot >= 0, 0 <= orders <= bids.size
  claim plan_worth(bids, plan, lot + 1, orders)
    == plan_worth(bids, plan, lot, orders) + lot_worth(bids, plan, lot, orders)
  decreases orders

  if orders > 0 {
    one_more_lot(bids, plan, lot, orders - 1)
    one_more_pick(bids[orders - 1], plan[orders - 1], lot)
  }
}

proof fn one_more_pick(bids: [Bid], recipe: [Int], lot: Int) {
  require lot >= 0
  claim order_worth(bids, recipe, lot + 1)
    == order_worth(bids, recipe, lot) + pick_worth(bids, lot, item(recipe, lot))
  decreases bids.size

  if bids.size > 0 { one_more_pick(bids[..bids.size - 1], recipe, lot) }
}
