// The best plan that the search has found. Any attempt may offer one, and none is taken on trust.
import ./days { Day }
import ./floors { Floor }
import ./rules { cents_of_plan, check_plan, plan_cost }
import ./tea { Plan, Recipe }

// The best plan so far, and its cost, which is the goal to beat.
pub data Best { plan: Plan? = none, goal: Floor = :unreachable }

pub spec fn Best.is_true(self, day: Day) -> Bool {
  match @plan {
    some(plan) =>
      day.accepts(plan) and @goal is :at_least(cents) and cents == plan_cost(day.lots, plan)
    none => @goal is :unreachable
  }
}

pub spec fn Best.is_beaten_by(self, day: Day, plan: [Recipe]) -> Bool {
  day.accepts(plan) and not @goal.allows(plan_cost(day.lots, plan))
}

// Keeps the plan if it's valid and cheaper.
pub fn Best.offer(edit self, day: Day, take plan: Plan) {
  proved require @is_true(day)
  claim @is_true(day) and not (old self).goal.is_below(@goal)
  claim not @is_beaten_by(day, old plan)

  if not check_plan(day.lots, day.orders, plan) { return }

  cost = Floor.at_least(cents_of_plan(day.lots, plan))
  if cost.is_below(@goal) { self = Best { plan, goal: cost } }
}
