// Finds the cheapest plan for all the orders together, by branch and price. Every plan that's
// cheaper than the best one so far is in some open branch, and the search ends when none is left,
// or when none could save more than the margin. schedule.stet has all that's tried besides
// branching.
import ./bargain { Effort, bargain, main_recipes }
import ./best { Best }
import ./book { Book }
import ./branches { Branch, choose_cut, region_of }
import ./days { Day, in_region }
import ./floors { Floor, higher }
import ./margins { Margin }
import ./meter { Meter }
import ./rules { is_near, is_valid, plan_cost }
import ./schedule { Schedule }
import ./tea { Lot, Order, Plan, Recipe }

const first_effort = Effort { rounds: 60, quick: 100, thorough: 1_000 }

// No plan costs less than `floor` cents.
pub type Outcome =
  | cheapest(Plan)
  | near_enough(plan: Plan, floor: i128)
  | impossible
  | cut_short(best: Plan?, floor: i128)

spec fn any_covers(branches: [Branch], day: Day, plan: [Recipe]) -> Bool {
  any branch in branches { branch.covers(day, plan) }
}

pub fn solve(lots: [Lot], orders: [Order], margin: Margin, edit meter: Meter) -> Outcome {
  // Any plan that's returned meets every range, within the stock.
  claim if result is :cheapest(plan) { is_valid(lots, orders, plan) }
  claim if result is :near_enough(plan, _) { is_valid(lots, orders, plan) }
  claim if result is :cut_short(some(plan), _) { is_valid(lots, orders, plan) }

  // A plan is called the cheapest only if no valid plan costs less.
  claim if result is :cheapest(plan) {
    every other: Plan {
      if is_valid(lots, orders, other) { plan_cost(lots, plan) <= plan_cost(lots, other) }
    }
  }

  // A plan is near enough only if it's within the margin of a true floor, with something to save.
  claim if result is :near_enough(plan, floor) {
    floor < plan_cost(lots, plan)
      and is_near(plan_cost(lots, plan), floor, margin.thousandths)
      and every other: Plan {
        if is_valid(lots, orders, other) { floor <= plan_cost(lots, other) }
      }
  }

  // Orders are called impossible only if no plan is valid.
  claim if result is :impossible {
    every plan: Plan { not is_valid(lots, orders, plan) }
  }

  // The search only gives up when it's told to, and then no valid plan costs less than its floor.
  claim if result is :cut_short(_, floor) {
    meter.is_stopped and every plan: Plan {
      if is_valid(lots, orders, plan) { floor <= plan_cost(lots, plan) }
    }
  }

  // Being told to stop doesn't spoil a plan that's already near enough.
  claim if result is :cut_short(some(plan), floor) {
    not is_near(plan_cost(lots, plan), floor, margin.thousandths)
  }

  day = Day(copy lots, copy orders)
  var best = Best {}, book = Book(orders.size), open = Heap<Branch>()
  premiums = List.filled(lots.size, 0.0)
  open.push(Branch { cuts: [], floor: :at_least(0), premiums, effort: first_effort }, is_lower)

  prove every plan: Plan {
    if day.accepts(plan) { any_covers(open.items(), day, plan) }
  } by {
    rules.costs_are_not_negative(day.lots, day.orders, plan)
  }

  var schedule = Schedule(orders.size), branching_steps = 0
  loop {
    invariant best.is_true(day) and is_heap(open.items(), is_lower)
    invariant every plan: Plan {
      if best.is_beaten_by(day, plan) { any_covers(open.items(), day, plan) }
    }

    // The branch that's taken has the lowest floor, so that floor holds for the others' plans too.
    spec before = open.items()
    branch = open.pop(is_lower) else break

    // No plan is lost: it's in this branch, or in one that's still open.
    prove every plan: Plan {
      if any_covers(before, day, plan) {
        branch.floor.allows(plan_cost(day.lots, plan))
          and (branch.covers(day, plan) or any_covers(open.items(), day, plan))
      }
    }

    :at_least(floor) = branch.floor else break

    // This step keeps the proofs about the floor that's quoted quick.
    prove every plan: Plan {
      if best.is_beaten_by(day, plan) { floor <= plan_cost(day.lots, plan) }
    }

    if settle(best, floor, margin) is some(outcome) { return outcome }
    if meter.is_stopped { return :cut_short(best.plan, floor) }

    finding =
      schedule.take_turn(day, branch, margin, branching_steps, edit best, edit book, edit meter)
    if finding is :impossible { return :impossible }

    // The schedule can only make the best plan cheaper, so the floor still holds after its turn.
    prove every plan: Plan {
      if best.is_beaten_by(day, plan) { floor <= plan_cost(day.lots, plan) }
    }

    if finding is :near_enough and settle(best, floor, margin) is some(outcome) { return outcome }

    steps_before = meter.steps
    push_all(edit open, work_on(day, branch, margin, edit best, edit book, edit meter))
    branching_steps += meter.steps - steps_before
  }

  if best.plan is some(plan) { :cheapest(plan) } else { :impossible }
}

fn push_all(edit open: Heap<Branch>, branches: [Branch]) {
  proved require is_heap(open.items(), is_lower)
  claim is_heap(open.items(), is_lower)
  claim is_permutation(open.items(), old open.items() + branches)

  for branch in branches { open.push(branch, is_lower) }
}

fn is_lower(a: Branch, b: Branch) -> Bool { a.floor.is_below(b.floor) }

// Returns the branches that replace this one.
fn work_on(
  day: Day,
  branch: Branch,
  margin: Margin,
  edit best: Best,
  edit book: Book,
  edit meter: Meter,
) -> List<Branch> {
  proved require best.is_true(day)
  claim best.is_true(day) and not (old best).goal.is_below(best.goal)
  claim every plan: Plan {
    if best.is_beaten_by(day, plan) and branch.covers(day, plan) { any_covers(result, day, plan) }
  }

  region = region_of(day, branch.cuts)
  enough = margin.floor_needed(best.goal)
  deal = bargain(day, region, branch.premiums, enough, branch.effort, edit book, edit meter)
  if deal.mix is some(mix) { best.offer(day, main_recipes(mix)) }

  // A branch that's only within the margin is kept, since it still limits the floor that's quoted.
  floor = higher(branch.floor, deal.floor)
  if not floor.is_below(best.goal) { return [] }

  next = Branch { ..branch, floor, premiums: deal.premiums }
  if deal.needs_more_effort {
    return [Branch { ..next, effort: branch.effort.increased() }]
  }

  if choose_cut(region, deal) is some(cut) {
    return [
      Branch { ..next, cuts: branch.cuts + [cut] },
      Branch { ..next, cuts: branch.cuts + [cut.opposite()] },
    ]
  }

  only_plan = region.map(box => box.map(range => range.low))
  prove every plan: Plan {
    if in_region(region, plan) { plan == only_plan }
  }

  best.offer(day, only_plan)
  []
}

// How the search ends, if it can, given that no plan which beats the best costs less than `floor`.
fn settle(best: Best, floor: i128, margin: Margin) -> Outcome? {
  claim if best.plan is not none and best.goal is :at_least(cents) and cents >= 0 {
    (result is not none) == is_near(cents, floor, margin.thousandths)
  }

  claim if result is some(:near_enough(plan, quoted)) {
    best.plan == plan and quoted == floor and best.goal is :at_least(cents) and floor < cents
  }

  plan = try best.plan
  if Floor.at_least(floor).is_below(margin.floor_needed(best.goal)) { return none }
  if Floor.at_least(floor).is_below(best.goal) {
    :near_enough(plan, floor)
  } else {
    :cheapest(plan)
  }
}
