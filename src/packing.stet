// Looks for any plan at all on a day with only just enough lots, and proves nothing. It fills the
// orders one at a time, and only keeps a recipe if what's left can still go round the others.
import random
import ./crowding { find_crowding }
import ./days { Day }
import ./drafts { Draft, box_for, box_left, completed, unfilled }
import ./meter { Meter }
import ./needs { Need }
import ./recipes { Hunt }
import ./tea { Plan, Recipe }

// A chest's cost is made up. A scarce lot's is from one to two times this, and any other's is
// small.
const scarce_cost = 100
const hunt_steps = 1_000

// After this many recipes in a row have failed, it empties some of the orders that it has filled.
const max_failures = 20
const chance_of_emptying = 0.3

pub fn find_plan(day: Day, needs: [List<Need>], steps: Size, edit meter: Meter) -> Plan? {
  var rng = random.new(u64(steps)), scarce = Set<Size>(), failures = 0
  var draft: Draft = List.filled(day.orders.size, none)
  last_step = meter.steps + steps
  while meter.steps < last_step and not meter.is_stopped {
    order = rng.choice(unfilled(draft)) else break
    draft[order] = draw_recipe(day, draft, order, scarce, edit rng, edit meter)
    if draft[order] is not none {
      fought_over = crowding_after(day, needs, draft, last_step - meter.steps, edit meter) else {
        failures = 0
        continue
      }

      scarce.extend(fought_over)
      draft[order] = none
    }

    failures += 1
    if failures % max_failures != 0 { continue }

    // If counting picks has never turned a recipe down, this is only a slower way of jostling.
    if scarce.is_empty() { break }

    for edit entry in draft {
      if rng.chance(chance_of_emptying) { entry = none }
    }
  }

  completed(draft)
}

// Takes little from the scarce lots, and chooses among them at random.
fn draw_recipe(
  day: Day,
  draft: Draft,
  order: Size,
  scarce: Set<Size>,
  edit rng: random.Rng,
  edit meter: Meter,
) -> Recipe? {
  var costs = List<Int>()
  for lot in 0..day.lots.size {
    noise = rng.below(scarce_cost)
    costs.push(if scarce.has(lot) { scarce_cost + noise } else { noise / 10 })
  }

  var hunt = Hunt { steps_left: hunt_steps, tolerance: scarce_cost }
  _ = recipes.search(day.blends[order], costs, box_for(day, draft, order), edit hunt, edit meter)
  hunt.found.pop()
}

// Returns the scarce lots, if the draft leaves too few for its unfilled orders.
fn crowding_after(
  day: Day,
  needs: [List<Need>],
  draft: Draft,
  steps: Int,
  edit meter: Meter,
) -> List<Size>? {
  unmet = unfilled(draft).map(order => needs[order])
  find_crowding(unmet, box_left(day, draft).map(range => Size(range.high)), steps, edit meter)
}
