// Explains an impossible day, by leaving out the orders and ranges that aren't needed to make it
// so.
import ./meter { Meter }
import ./quotes { Day, Tariff, quote }
import ./recipes { Hunt }
import ./rules { fills, is_on_target, is_valid, level_of }
import ./solver
import ./tea { Lot, Order, Plan }

// The answer is already known, so explaining it is only worth a few seconds of the blender's time.
// A step takes longer the more lots there are, so a stock of more than `usual_lots` gets fewer.
const max_steps = 1_000_000
const usual_lots = 60
const max_trial_steps = 100_000

pub spec fn is_impossible(lots: [Lot], orders: [Order]) -> Bool {
  every plan: Plan { not is_valid(lots, orders, plan) }
}

// An order as it was given, except that some of its targets may be left out.
pub spec fn is_excerpt(excerpt: Order, order: Order) -> Bool {
  excerpt.name == order.name
    and excerpt.least == order.least
    and excerpt.most == order.most
    and every target in excerpt.targets { order.targets.has(target) }
}

// The conflict makes up no order or range, and doesn't count an order twice.
pub spec fn is_drawn_from(conflict: [Order], orders: [Order]) -> Bool {
  (every excerpt in conflict {
    any order in orders { is_excerpt(excerpt, order) }
  })
    and every name: Text {
      conflict.count(order => order.name == name) <= orders.count(order => order.name == name)
    }
}

// Something is only left out when the rest is proven impossible, so more may remain than has to.
pub fn narrow_down(lots: [Lot], orders: [Order]) -> List<Order> {
  proved require is_impossible(lots, orders)
  claim is_impossible(lots, result) and is_drawn_from(result, orders)

  var conflict = copy orders, steps_left = max_steps * usual_lots / max(lots.size, usual_lots)

  // This comes first, since a single trial of a large day can use up all the steps.
  if find_beyond_stock(lots, orders, edit steps_left) is some(at) { conflict = [orders[at]] }

  // There may simply be too little tea, and then one trial clears all the other ranges.
  weights_only = conflict.map(order => Order { ..order, targets: [] })
  if is_proven_impossible(lots, weights_only, edit steps_left) { conflict = weights_only }

  // An order that can't be filled even alone takes far fewer steps to find than to whittle down to.
  for order in copy conflict {
    if is_proven_impossible(lots, [order], edit steps_left) {
      conflict = [order]
      break
    }
  }

  // Each of these trials begins with a copy of every order, which is too slow to make in vain.
  for order in reverse 0..conflict.size {
    if steps_left <= 0 { return conflict }
    var fewer = copy conflict
    _ = fewer.remove(order)
    if is_proven_impossible(lots, fewer, edit steps_left) { conflict = fewer }
  }

  for order in 0..conflict.size {
    for target in reverse 0..conflict[order].targets.size {
      if steps_left <= 0 { return conflict }
      var looser = copy conflict
      _ = looser[order].targets.remove(target)
      if is_proven_impossible(lots, looser, edit steps_left) { conflict = looser }
    }
  }

  conflict
}

// Finds an order that the whole stock couldn't fill even with split chests. That takes just one
// step for each order, so it isn't charged to `steps_left`, but the alarm gives all of those up.
fn find_beyond_stock(lots: [Lot], orders: [Order], edit steps_left: Int) -> Size? {
  claim if result is some(at) { at < orders.size and is_impossible(lots, [orders[at]]) }

  free = Tariff { weight: 0, premiums: List.filled(lots.size, 0) }
  var meter = Meter()
  for at, order in orders {
    day = Day(copy lots, [order])
    var hunts = [Hunt { steps_left: 1 }]
    floor = quote(day, day.whole_region(), free, edit hunts, edit meter)
    if meter.is_stopped {
      steps_left = 0
      return none
    }

    if floor is :unreachable { return at }
  }

  none
}

// If the alarm has already rung, this gives up all the steps that are left.
fn is_proven_impossible(lots: [Lot], orders: [Order], edit steps_left: Int) -> Bool {
  claim if result { is_impossible(lots, orders) }

  if steps_left <= 0 { return false }

  var meter = Meter(min(max_trial_steps, steps_left))
  meter.spend(0)
  if meter.is_stopped {
    steps_left = 0
    return false
  }

  // When tea is free, the first plan that's found is the cheapest, and ends the search.
  free_lots = lots.map(lot => Lot { ..lot, cents: 0 })
  prove every plan: Plan {
    if is_valid(lots, orders, plan) { is_valid(free_lots, orders, plan) }
  } by {
    prove free_lots.map(lot => lot.grams) == lots.map(lot => lot.grams)
    prove every measure: tea.Measure {
      free_lots.map(lot => lot.grams * level_of(lot, measure))
        == lots.map(lot => lot.grams * level_of(lot, measure))
    }
  }

  outcome = solver.solve(free_lots, orders, edit meter)
  steps_left -= meter.steps
  outcome is :impossible
}
