// The most that one lot can do for the orders' needs, however its chests are shared out among them.
import ./bounds { Range }
import ./needs { Need }
import ./rules { chests_used }
import ./tea { Plan, Recipe }
import ./vectors { item }

// A larger lot is shared out in bundles of several chests, and every pick gets the benefit of the
// doubt. That keeps the work down.
pub const max_bundles = 256

// What each credit toward a need is worth.
pub data Bid { need: Need, weight: Int } where weight >= 0

// A pick for each order, and what they're worth together.
pub data Sharing { picks: List<Range>, worth: i128 }

// Picks that take at least this many bundles, and are worth at most this much.
type Helping { pick: Range, bundles: Size, worth: i128 }

const no_helping = Helping { pick: Range { low: 0, high: 0 }, bundles: 0, worth: 0 }

pub spec fn pick_worth(bids: [Bid], lot: Int, chests: Int) -> Int {
  bids.sum(bid => bid.weight * bid.need.credit(lot, chests))
}

// What the first `orders` of the plan get from the lot.
pub spec fn lot_worth(bids: [List<Bid>], plan: [Recipe], lot: Int, orders: Int) -> Int {
  if orders <= 0 or orders > bids.size or orders > plan.size { return 0 }
  lot_worth(bids, plan, lot, orders - 1)
    + pick_worth(bids[orders - 1], lot, item(plan[orders - 1], lot))
}

pub spec fn shares(plan: [Recipe], lot: Int, chests: Int) -> Bool {
  (every recipe in plan { item(recipe, lot) >= 0 }) and chests_used(plan, lot) <= chests
}

// Takes each order's bids, and the chests that the lot has.
pub fn best_sharing(bids: [List<Bid>], lot: Size, chests: Size) -> Sharing {
  claim every plan: Plan {
    if plan.size == bids.size and shares(plan, lot, chests) {
      lot_worth(bids, plan, lot, bids.size) <= result.worth
    }
  }

  size = chests / max_bundles + 1
  count = chests / size + 1

  // For each number of bundles, the most that the orders so far can get from that many, and the
  // last one's part in it.
  var best = List.filled(count, no_helping), history = List<List<Helping>>()
  for order, own in bids {
    invariant every plan: Plan {
      if plan.size == bids.size { is_bound(best, size, bids, plan, lot, order) }
    }

    choices = helpings(own, lot, size, count)
    next = List.filled_by(count, room => best_helping(choices, best, room))
    prove every plan: Plan {
      if plan.size == bids.size { is_bound(next, size, bids, plan, lot, order + 1) }
    } by {
      one_more_order(choices, best, next, size, bids, plan, lot, order)
    }

    history.push(next)
    best = next
  }

  Sharing { picks: picks_behind(history, count - 1), worth: best[count - 1].worth }
}

spec fn is_bound(
  best: [Helping],
  size: Int,
  bids: [List<Bid>],
  plan: [Recipe],
  lot: Int,
  orders: Int,
) -> Bool {
  0 <= orders <= plan.size and every room, helping in best {
    if shares(plan[..orders], lot, (room + 1) * size - 1) {
      lot_worth(bids, plan, lot, orders) <= helping.worth
    }
  }
}

// Any pick that fits in `count` bundles is matched by a choice that's no larger.
spec fn covers(choices: [Helping], bids: [Bid], lot: Int, size: Int, count: Int) -> Bool {
  every chests in 0..count * size {
    any choice in choices {
      choice.bundles * size <= chests and pick_worth(bids, lot, chests) <= choice.worth
    }
  }
}

spec fn is_best(worth: Int, choices: [Helping], before: [Helping], room: Int) -> Bool {
  room < before.size and every choice in choices {
    if choice.bundles <= room { choice.worth + before[room - choice.bundles].worth <= worth }
  }
}

proof fn one_more_order(
  choices: [Helping],
  before: [Helping],
  after: [Helping],
  size: Int,
  bids: [List<Bid>],
  plan: [Recipe],
  lot: Int,
  order: Int,
) {
  require size >= 1, 0 <= order < bids.size, plan.size == bids.size, after.size == before.size
  require is_bound(before, size, bids, plan, lot, order)
  require covers(choices, bids[order], lot, size, before.size)
  require every room, helping in after { is_best(helping.worth, choices, before, room) }
  claim is_bound(after, size, bids, plan, lot, order + 1)

  spec chests = item(plan[order], lot)
  prove chests_used(plan[..order + 1], lot) == chests_used(plan[..order], lot) + chests
}

// An order's choices, leaving out those that are worth no more than a smaller one.
fn helpings(bids: [Bid], lot: Size, size: Int, count: Size) -> List<Helping> {
  proved require size >= 1
  claim covers(result, bids, lot, size, count)

  var choices: List<Helping> = [no_helping]
  for bundles in 0..count {
    invariant choices[choices.size - 1].bundles <= bundles

    pick = Range { low: max(bundles * size, 1), high: (bundles + 1) * size - 1 }
    worth = most_worth(bids, lot, pick)
    if worth > choices[choices.size - 1].worth { choices.push(Helping { pick, bundles, worth }) }
  }

  choices
}

fn most_worth(bids: [Bid], lot: Size, pick: Range) -> i128 {
  claim every chests: Int {
    if pick.low <= chests <= pick.high { pick_worth(bids, lot, chests) <= result }
  }

  var worth: i128 = 0
  for bid in bids { worth += i128(bid.weight) * bid.need.most_for(lot, pick) }

  worth
}

// Returns the best choice within `room` bundles, with what the earlier orders get from the rest.
fn best_helping(choices: [Helping], before: [Helping], room: Size) -> Helping {
  require room < before.size
  claim is_best(result.worth, choices, before, room)

  var best = Helping { ..no_helping, worth: before[room].worth }
  for choice in choices {
    if choice.bundles > room { continue }

    worth = choice.worth + before[room - choice.bundles].worth
    if worth > best.worth { best = Helping { ..choice, worth } }
  }

  best
}

fn picks_behind(history: [List<Helping>], bundles: Size) -> List<Range> {
  var picks = List<Range>(), room = bundles
  for best in reverse history {
    picks.push(best[room].pick)
    room -= best[room].bundles
  }

  picks.reversed()
}
