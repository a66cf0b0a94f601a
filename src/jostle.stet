// Looks for any plan at all, whatever it costs, and proves nothing. Picking rules can leave an
// order so few recipes that the others are sure to have taken some of its tea. So it takes that tea
// back, they're filled again, and they all learn to spare the lots that are fought over.
import random
import ./blend { Blend }
import ./bounds { Range }
import ./days { Day }
import ./drafts { Draft, box_for, completed, unfilled }
import ./meter { Meter }
import ./recipes { Hunt }
import ./tea { Plan, Recipe }
import ./vectors { none_negative }

// A chest's cost is made up. It's some noise, a share for each quarrel over its lot, and a share
// for how much of the lot other orders hold.
const noise = 100
const cost_per_quarrel = 100
const cost_if_all_held = 1_000

const quick_steps = 200
const steps_per_miss = 2_000

pub type Jostle {
  rng: random.Rng = random.new(1),
  draft: Draft,
  quarrels: Map<Size, Size> = Map(),
  misses: Int = 0,  // The more hunts have found nothing, the longer each one gets.
  fewest_unfilled: Size,
  pub readonly idle_steps: Int = 0,  // Since the draft was nearer to a plan than ever before.
}

pub fn Jostle.new(take draft: Draft) -> Jostle {
  Jostle { fewest_unfilled: unfilled(draft).size, draft }
}

// Tries to fill one more order, and returns the plan if that completes it.
pub fn Jostle.advance(edit self, day: Day, edit meter: Meter) -> Plan? {
  steps_before = meter.steps
  if @rng.choice(unfilled(@draft)) is some(order) {
    if @find_recipe(day, order, edit meter) is some(recipe) {
      @make_room(day, order, recipe)
      @draft[order] = recipe
    } else {
      @misses += 1
    }
  }

  @idle_steps += 1 + meter.steps - steps_before
  if unfilled(@draft).size < @fewest_unfilled {
    (@fewest_unfilled, @idle_steps) = (unfilled(@draft).size, 0)
  }

  completed(@draft)
}

// Only looks among the other orders' tea if what's left won't do.
fn Jostle.find_recipe(edit self, day: Day, order: Size, edit meter: Meter) -> Recipe? {
  left = box_for(day, @draft, order)
  var costs = List<Int>()
  for lot in 0..left.size {
    costs.push(@rng.below(noise) + cost_per_quarrel * (@quarrels.get(lot) else 0))
  }

  if @hunt(day.blends[order], costs, left, edit meter) is some(recipe) { return recipe }

  whole = box_for(day, List.filled(@draft.size, none), order)
  for lot, range in whole {
    held = range.high - left[lot].high
    if 0 < held <= range.high { costs[lot] += cost_if_all_held * held / range.high }
  }

  @hunt(day.blends[order], costs, whole, edit meter)
}

// Tries briefly for a cheap recipe, and then for longer for any.
fn Jostle.hunt(self, blend: Blend, costs: [Int], box: [Range], edit meter: Meter) -> Recipe? {
  proved require none_negative(costs)

  var hunt = Hunt { steps_left: quick_steps }
  _ = recipes.search(blend, costs, box, edit hunt, edit meter)
  if hunt.found.is_empty() and hunt.is_exhausted() {
    hunt = Hunt { steps_left: steps_per_miss * (@misses + 2), tolerance: Int.max_value() }
    _ = recipes.search(blend, costs, box, edit hunt, edit meter)
  }

  hunt.found.pop()
}

// Empties other orders, at random, until there's enough of each lot for this recipe.
fn Jostle.make_room(edit self, day: Day, order: Size, recipe: Recipe) {
  for lot, chests in recipe {
    while chests > 0 and chests > box_for(day, @draft, order)[lot].high {
      holders = List
        .filled_by(@draft.size, other => Size(other))
        .filter(other => @draft[other] is some(held) and held[lot] > 0)
      loser = @rng.choice(holders) else panic("the recipe fits in the whole stock")
      @draft[loser] = none
      @quarrels.get_or_insert(lot, 0) += 1
    }
  }
}
