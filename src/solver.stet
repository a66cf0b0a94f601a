// Finds the cheapest plan for all the orders together, by branch and price. Every plan that's
// cheaper than the best one so far is in some open branch, and the search ends when none is left.
import ./bargain { Effort, bargain, main_recipes }
import ./book { Book }
import ./branches { Cut, choose_cut, region_of }
import ./floors { Floor, higher }
import ./market { Premiums }
import ./meter { Meter }
import ./quotes { Day }
import ./rules { cents_of_plan, check_plan }
import ./scout { Scout }
import ./tea { Lot, Order, Plan }

const first_effort = Effort { rounds: 60, quick: 100, thorough: 1_000 }

pub type Outcome =
  | cheapest(Plan)
  | impossible
  | cut_short(best: Plan?, floor: i128)  // No plan costs less than `floor` cents.

type Branch { cuts: List<Cut>, floor: Floor, premiums: Premiums, effort: Effort }

// The best plan so far, and its cost, which is the goal to beat.
type Best { plan: Plan? = none, goal: Floor = :unreachable }

pub fn solve(lots: [Lot], orders: [Order], edit meter: Meter) -> Outcome {
  day = Day(copy lots, copy orders)
  var best = Best {}, book = Book(orders.size), open = Heap<Branch>()
  premiums = List.filled(lots.size, 0.0)
  open.push(Branch { cuts: [], floor: :at_least(0), premiums, effort: first_effort }, is_lower)

  var scout = Scout(orders.size), proof_steps = 0
  while open.pop(is_lower) is some(branch) {
    :at_least(floor) = branch.floor else continue
    if branch.cuts.is_empty()
        and scout.start_afresh(day, branch.premiums, edit book, edit meter) is some(plan) {
      best.offer(day, plan)
    }

    // The scout works until it has gone for half as long as the proof has without a find.
    while scout.idle_steps < proof_steps / 2
        and branch.floor.is_below(best.goal)
        and not meter.is_stopped {
      if scout.refill(day, best.plan, branch.premiums, edit book, edit meter) is some(plan) {
        best.offer(day, plan)
      }
    }

    if not branch.floor.is_below(best.goal) { continue }
    if meter.is_stopped { return :cut_short(best.plan, floor) }

    steps_before = meter.steps
    for next in work_on(day, branch, edit best, edit book, edit meter) { open.push(next, is_lower) }
    proof_steps += meter.steps - steps_before
  }

  if best.plan is some(plan) { :cheapest(plan) } else { :impossible }
}

fn is_lower(a: Branch, b: Branch) -> Bool { a.floor.is_below(b.floor) }

// Returns the branches that replace this one.
fn work_on(
  day: Day,
  branch: Branch,
  edit best: Best,
  edit book: Book,
  edit meter: Meter,
) -> List<Branch> {
  region = region_of(day, branch.cuts)
  deal = bargain(day, region, branch.premiums, best.goal, branch.effort, edit book, edit meter)
  if deal.mix is some(mix) { best.offer(day, main_recipes(mix)) }

  floor = higher(branch.floor, deal.floor)
  if not floor.is_below(best.goal) { return [] }

  next = Branch { ..branch, floor, premiums: deal.premiums }
  if deal.needs_more_effort {
    return [Branch { ..next, effort: branch.effort.increased() }]
  }

  if choose_cut(region, deal) is some(cut) {
    return [
      Branch { ..next, cuts: branch.cuts + [cut] },
      Branch { ..next, cuts: branch.cuts + [cut.opposite()] },
    ]
  }

  best.offer(day, region.map(box => box.map(range => range.low)))
  []
}

// Keeps the plan if it's valid and cheaper.
fn Best.offer(edit self, day: Day, take plan: Plan) {
  if not check_plan(day.lots, day.orders, plan) { return }

  cost = Floor.at_least(cents_of_plan(day.lots, plan))
  if cost.is_below(@goal) { self = Best { plan, goal: cost } }
}
