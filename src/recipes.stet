// Finds the cheapest recipe for one order, by branch and bound.
import ./blend { Blend }
import ./bounds { Range, Space, Span }
import ./floors { Floor, higher, lower }
import ./meter { Meter }
import ./relaxation { Relaxation, Split }
import ./tea { Recipe }
import ./vectors { total }

// What a search looks for, and what it has found.
pub data Hunt {
  steps_left: Int,
  tolerance: Int = 0,          // A saving of this much or less isn't worth looking for.
  goal: Floor = :unreachable,  // Only recipes that cost less than this are of interest.
  found: List<Recipe> = [],    // Each is cheaper than the one before.
}

pub fn Hunt.aim_below(edit self, cost: i128) { @goal = lower(@goal, :at_least(cost - @tolerance)) }

pub fn Hunt.is_exhausted(self) -> Bool { @steps_left <= 0 }

// Returns a floor for the blend's recipes in the box, at these costs per chest. Unless the hunt
// runs out of steps, that floor reaches its goal.
pub fn search(
  blend: Blend,
  costs: [Int],
  box: [Range],
  edit hunt: Hunt,
  edit meter: Meter,
) -> Floor {
  space = Space { box: copy box, spans: blend.spans }
  explore(blend, costs, space, Relaxation(blend, costs, box), 0, edit hunt, edit meter)
}

fn explore(
  blend: Blend,
  costs: [Int],
  take space: Space,
  take relaxation: Relaxation,
  depth: Int,
  edit hunt: Hunt,
  edit meter: Meter,
) -> Floor {
  meter.spend(1)
  hunt.steps_left = if meter.is_stopped { 0 } else { hunt.steps_left - 1 }

  // The recipes that `narrow` cuts away cost at least this.
  goal = hunt.goal
  multipliers = relaxation.solve(space, goal)
  wide_box = copy space.box
  floor = space.narrow(blend.rows, costs, multipliers, goal)
  if not floor.is_below(goal) { return floor }

  if relaxation.whole_recipe(costs.size) is some(recipe) {
    _ = try_recipe(blend, costs, space, recipe, edit hunt)
  }

  if not floor.is_below(hunt.goal) or hunt.is_exhausted() { return floor }

  relaxation.follow_narrowing(space, wide_box)
  split = relaxation.choose_split(blend, space, depth, hunt.goal) else {
    only_recipe = space.box.map(range => range.low)
    return lower(goal, try_recipe(blend, costs, space, only_recipe, edit hunt))
  }

  first = side_of(space, split, split.is_up_first)
  var first_relaxation = copy relaxation
  first_relaxation.follow(first, split.axis)
  first_floor = explore(blend, costs, first, first_relaxation, depth + 1, edit hunt, edit meter)
  if not floor.is_below(hunt.goal) or hunt.is_exhausted() { return floor }

  second = side_of(space, split, not split.is_up_first)
  relaxation.follow(second, split.axis)
  second_floor = explore(blend, costs, second, relaxation, depth + 1, edit hunt, edit meter)
  higher(floor, lower(goal, lower(first_floor, second_floor)))
}

// Returns the floor for just this recipe, and keeps the recipe if it's the best so far.
fn try_recipe(blend: Blend, costs: [Int], space: Space, recipe: Recipe, edit hunt: Hunt) -> Floor {
  if not space.has(blend.rows, recipe) { return :unreachable }

  cost = total(costs, recipe)
  if Floor.at_least(cost).is_below(hunt.goal) {
    hunt.found.push(recipe)
    hunt.aim_below(cost)
  }

  :at_least(cost)
}

fn side_of(take space: Space, split: Split, is_up: Bool) -> Space {
  match split.axis {
    :lot(lot) if is_up => space.box[lot].low = split.at + 1
    :lot(lot) => space.box[lot].high = split.at
    :row(row) if is_up => space.spans[row].low = split.at + 1
    :row(row) => space.spans[row].high = split.at
  }

  space
}
