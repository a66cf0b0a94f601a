// Finds the cheapest recipe for one order, by branch and bound.
import ./blend { Blend }
import ./bounds { Range, Row, Space, in_box, in_spans }
import ./floors { Floor, higher, lower }
import ./meter { Meter }
import ./relaxation { Relaxation, Split }
import ./second_try
import ./tea { Recipe }
import ./tolls
import ./vectors { dot, none_negative, total }

// Each level keeps a copy of the tableau, so this limits memory. A space that's left here keeps its
// floor, and the search over whole plans divides it further if it has to.
const max_depth = 400

// What a search looks for, and what it has found.
pub data Hunt {
  steps_left: Int,
  tolerance: i128 = 0,         // A saving of this much or less isn't worth looking for.
  goal: Floor = :unreachable,  // Only recipes that cost less than this are of interest.
  found: List<Recipe> = [],    // Each is cheaper than the one before.
  deepest: Int = 0,            // The most levels that it has held at once, for tests.
}

pub fn Hunt.aim_below(edit self, cost: i128) { @goal = lower(@goal, :at_least(cost - @tolerance)) }

pub fn Hunt.is_exhausted(self) -> Bool { @steps_left <= 0 }

// Returns a floor for the blend's recipes in the box, at these costs per chest. Unless the hunt
// runs out of steps or depth, that floor reaches its goal.
pub fn search(
  blend: Blend,
  costs: [Int],
  box: [Range],
  edit hunt: Hunt,
  edit meter: Meter,
) -> Floor {
  proved require none_negative(costs)
  claim every recipe: Recipe {
    if blend.admits(box, recipe) { result.allows(dot(costs, recipe)) }
  }

  // Even the first step is slow on a large stock, and each of the other orders would take one.
  if meter.is_stopped {
    hunt.steps_left = 0
    prove every recipe: Recipe {
      if none_negative(recipe) { dot(costs, recipe) >= 0 }
    } by {
      vectors.no_term_exceeds_the_sum(costs, recipe, costs.size)
    }

    return :at_least(0)
  }

  budget = hunt.steps_left
  floor = explore_box(blend, costs, box, edit hunt, edit meter)
  if not hunt.is_exhausted() or meter.is_stopped { return floor }

  hunt.steps_left = second_try.budget_after(budget, hunt.goal) else return floor
  higher(floor, explore_box(second_try.by_tallies(blend, box), costs, box, edit hunt, edit meter))
}

// One try, by the blend's strategy.
fn explore_box(
  blend: Blend,
  costs: [Int],
  box: [Range],
  edit hunt: Hunt,
  edit meter: Meter,
) -> Floor {
  proved require none_negative(costs), not meter.is_stopped
  claim every recipe: Recipe {
    if blend.admits(box, recipe) { result.allows(dot(costs, recipe)) }
  }

  space = Space { box: copy box, spans: blend.spans }
  explore(blend, costs, space, Relaxation(blend, costs, box), 0, edit hunt, edit meter)
}

fn explore(
  blend: Blend,
  costs: [Int],
  take space: Space,
  take relaxation: Relaxation,
  depth: Int,
  edit hunt: Hunt,
  edit meter: Meter,
) -> Floor {
  proved require none_negative(costs), depth <= max_depth, not meter.is_stopped
  claim if meter.is_stopped { hunt.is_exhausted() }
  claim every recipe: Recipe {
    if (old space).holds(blend.rows, recipe) and blend.fits_picking_and_gaps(recipe) {
      result.allows(dot(costs, recipe))
    }
  }

  meter.spend(1)
  hunt.deepest = max(hunt.deepest, depth)
  hunt.steps_left = if meter.is_stopped { 0 } else { hunt.steps_left - 1 }

  if blend.picking is some(picking) and not picking.tighten(edit space.box) { return :unreachable }

  // The recipes that `narrow` cuts away cost at least this.
  goal = hunt.goal
  multipliers = relaxation.solve(blend, space, goal)
  wide_box = copy space.box
  floor = match blend.picking {
    some(picking) => tolls.narrow(picking, edit space, blend.rows, costs, multipliers, goal)
    none => space.narrow(blend.rows, costs, multipliers, goal)
  }

  if not floor.is_below(goal) { return floor }

  if relaxation.whole_recipe(costs.size) is some(recipe) {
    _ = try_recipe(blend, costs, space, recipe, edit hunt)
  }

  if not floor.is_below(hunt.goal) or hunt.is_exhausted() { return floor }

  if depth >= max_depth { return floor }

  relaxation.follow_narrowing(space, wide_box)
  split = relaxation.choose_split(blend, space, depth, hunt.goal) else {
    only_recipe = space.box.map(range => range.low)
    return lower(goal, try_recipe(blend, costs, space, only_recipe, edit hunt))
  }

  (first, second) = divide(blend, space, split)
  var first_relaxation = copy relaxation
  first_relaxation.follow(first, split.axis)
  first_floor = explore(blend, costs, first, first_relaxation, depth + 1, edit hunt, edit meter)
  if not floor.is_below(hunt.goal) or hunt.is_exhausted() { return floor }

  relaxation.follow(second, split.axis)
  second_floor = explore(blend, costs, second, relaxation, depth + 1, edit hunt, edit meter)
  higher(floor, lower(goal, lower(first_floor, second_floor)))
}

// Returns the floor for just this recipe, and keeps the recipe if it's the best so far.
fn try_recipe(blend: Blend, costs: [Int], space: Space, recipe: Recipe, edit hunt: Hunt) -> Floor {
  claim if space.holds(blend.rows, recipe) and blend.fits_picking_and_gaps(recipe) {
    result.allows(dot(costs, recipe))
  }

  if not space.has(blend.rows, recipe) { return :unreachable }
  if blend.picking is some(picking) and not picking.has(recipe) { return :unreachable }

  // Even a saving that's within the tolerance is kept. Otherwise the goal could stay just below
  // this cost, where a floor with any rounding error in it would never reach it.
  cost = total(costs, recipe)
  if Floor.at_least(cost - hunt.tolerance).is_below(hunt.goal) {
    hunt.found.push(recipe)
    hunt.aim_below(cost)
  }

  :at_least(cost)
}

// Returns the two sides of the split, in the order that they should be searched.
fn divide(blend: Blend, take space: Space, split: Split) -> (Space, Space) {
  claim every recipe: Recipe {
    if (old space).holds(blend.rows, recipe) and blend.fits_picking_and_gaps(recipe) {
      result.0.holds(blend.rows, recipe) or result.1.holds(blend.rows, recipe)
    }
  }

  var down = copy space, up = space
  match split.axis {
    :lot(lot) => (down.box[lot].high, up.box[lot].low) = (split.at, split.at + 1)
    :row(row) => {
      (below, above) = blend.around(row, split.at)
      (down.spans[row].high, up.spans[row].low) = (below, above)
    }
  }

  if split.is_up_first { (up, down) } else { (down, up) }
}
