// Explains an impossible day, by leaving out the orders and ranges that aren't needed to make it
// so.
import ./bargain { proves_shortage }
import ./days { Day }
import ./margins { Margin }
import ./meter { Meter }
import ./quotes { Tariff, quote }
import ./rationing { find_shortage }
import ./recipes { Hunt }
import ./rules { fills, is_drawn_from, is_on_target, is_valid, level_of }
import ./solver
import ./tea { Lot, Order, Plan }

// The answer is already known, so trials with whole chests are only worth a few seconds.
// A step takes longer the more lots there are, so a stock of more than `usual_lots` gets fewer.
const max_steps = 1_000_000
const usual_lots = 60
const max_trial_steps = 100_000

// Trials with split chests come first. They seldom need many steps, but may use this many.
const max_split_steps = 1_000_000

// What's impossible with split chests is impossible with whole ones too.
type Trial = split_chests | whole_chests

pub spec fn is_impossible(lots: [Lot], orders: [Order]) -> Bool {
  every plan: Plan { not is_valid(lots, orders, plan) }
}

// Something is only left out when the rest is proven impossible, so more may remain than has to.
pub fn narrow_down(lots: [Lot], orders: [Order]) -> List<Order> {
  proved require is_impossible(lots, orders)
  claim is_impossible(lots, result) and is_drawn_from(result, orders)

  var conflict = copy orders, steps_left = max_split_steps

  // This comes first, since a single trial of a large day can use up all the steps.
  if find_beyond_stock(lots, orders, edit steps_left) is some(at) { conflict = [orders[at]] }

  if find_suspects(lots, conflict, edit steps_left) is some(suspects) {
    conflict = whittle(lots, suspects, :split_chests, edit steps_left)
  }

  steps_left = min(steps_left, max_steps * usual_lots / max(lots.size, usual_lots))
  whittle(lots, conflict, :whole_chests, edit steps_left)
}

// Leaves out whatever these trials show that the conflict can do without.
fn whittle(lots: [Lot], orders: [Order], trial: Trial, edit steps_left: Int) -> List<Order> {
  proved require is_impossible(lots, orders)
  claim is_impossible(lots, result) and is_drawn_from(result, orders)

  var conflict = copy orders

  // There may simply be too little tea, and then one trial clears all the other ranges.
  weights_only = conflict.map(order => Order { ..order, targets: [] })
  if is_proven_impossible(lots, weights_only, trial, edit steps_left) { conflict = weights_only }

  // An order that can't be filled even alone takes far fewer steps to find than to whittle down to.
  for order in copy conflict {
    if is_proven_impossible(lots, [order], trial, edit steps_left) {
      conflict = [order]
      break
    }
  }

  // Each of these trials begins with a copy of every order, which is too slow to make in vain.
  for order in reverse 0..conflict.size {
    if steps_left <= 0 { return conflict }
    var fewer = copy conflict
    _ = fewer.remove(order)
    if is_proven_impossible(lots, fewer, trial, edit steps_left) { conflict = fewer }
  }

  for order in 0..conflict.size {
    for target in reverse 0..conflict[order].targets.size {
      if steps_left <= 0 { return conflict }
      var looser = copy conflict
      _ = looser[order].targets.remove(target)
      if is_proven_impossible(lots, looser, trial, edit steps_left) { conflict = looser }
    }
  }

  conflict
}

// Finds an order that the whole stock couldn't fill even with split chests. That takes just one
// step for each order, so it isn't charged to `steps_left`, but the alarm gives all of those up.
fn find_beyond_stock(lots: [Lot], orders: [Order], edit steps_left: Int) -> Size? {
  claim if result is some(at) { at < orders.size and is_impossible(lots, [orders[at]]) }

  free = Tariff { weight: 0, premiums: List.filled(lots.size, 0) }
  var meter = Meter()
  for at, order in orders {
    day = Day(copy lots, [order])
    var hunts = [Hunt { steps_left: 1 }]
    floor = quote(day, day.whole_region(), free, edit hunts, edit meter)
    if meter.is_stopped {
      steps_left = 0
      return none
    }

    if floor is :unreachable { return at }
  }

  none
}

// If the orders want more of some tea than there is, this leaves out at once most of what has no
// part in that. A trial for each order and target of a large day would take minutes.
fn find_suspects(lots: [Lot], orders: [Order], edit steps_left: Int) -> List<Order>? {
  claim if result is some(suspects) {
    is_impossible(lots, suspects) and is_drawn_from(suspects, orders)
  }

  var meter = try start_trial(max_split_steps, edit steps_left)
  shortage = find_shortage(lots, orders, edit meter)
  steps_left -= meter.steps
  suspects = (try shortage).suspects
  if is_proven_impossible(lots, suspects, :split_chests, edit steps_left) { suspects } else { none }
}

// If the alarm has already rung, this gives up all the steps that are left.
fn start_trial(most_steps: Int, edit steps_left: Int) -> Meter? {
  if steps_left <= 0 { return none }

  var meter = Meter(min(most_steps, steps_left))
  meter.spend(0)
  if not meter.is_stopped { return meter }

  steps_left = 0
  none
}

fn is_proven_impossible(lots: [Lot], orders: [Order], trial: Trial, edit steps_left: Int) -> Bool {
  claim if result { is_impossible(lots, orders) }

  most_steps = if trial is :split_chests { max_split_steps } else { max_trial_steps }
  var meter = start_trial(most_steps, edit steps_left) else return false
  is_proven = match trial {
    :split_chests => is_short_of_tea(lots, orders, edit meter)
    :whole_chests => has_no_plan(lots, orders, edit meter)
  }

  steps_left -= meter.steps
  is_proven
}

fn is_short_of_tea(lots: [Lot], orders: [Order], edit meter: Meter) -> Bool {
  claim if result { is_impossible(lots, orders) }

  shortage = find_shortage(lots, orders, edit meter) else return false
  proves_shortage(Day(copy lots, copy orders), shortage.premiums, edit meter)
}

fn has_no_plan(lots: [Lot], orders: [Order], edit meter: Meter) -> Bool {
  claim if result { is_impossible(lots, orders) }

  // When tea is free, the first plan that's found is the cheapest, and ends the search.
  free_lots = lots.map(lot => Lot { ..lot, cents: 0 })
  prove every plan: Plan {
    if is_valid(lots, orders, plan) { is_valid(free_lots, orders, plan) }
  } by {
    prove every measure: tea.Measure {
      free_lots.map(lot => lot.grams * level_of(lot, measure))
        == lots.map(lot => lot.grams * level_of(lot, measure))
    }
  }

  solver.solve(free_lots, orders, Margin {}, edit meter) is :impossible
}
