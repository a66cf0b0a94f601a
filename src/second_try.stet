// A hunt that gets stuck is given a second try, which settles how many chests there are of each
// origin and size before it chooses among the lots. If no such counts suit the order's weight and
// percentages, the first try finds that out again for every choice of lots.
import ./blend { Blend }
import ./bounds { Range, Row, Span }
import ./floors { Floor }
import ./gaps
import ./tea { Recipe }

// Small budgets run out on ordinary orders too, so running out only means that a hunt is stuck if
// its budget was at least this many steps. Less will do if it hasn't even a recipe to beat.
const stuck_budget = 10_000
const stuck_budget_with_no_recipe = 1_000

// With more groups of lots than this, tallying each one slows the search more than it helps.
const max_groups = 64

// Takes a budget of steps that a first try used up, and the goal that it was left with. Returns the
// second try's budget, if it gets one. That's smaller, since most orders are slower to fill this
// way.
pub fn budget_after(first_budget: Int, goal: Floor) -> Int? {
  needed = if goal is :unreachable { stuck_budget_with_no_recipe } else { stuck_budget }
  if first_budget >= needed { first_budget / 4 } else { none }
}

// The same recipes, with more tallies, and the strategy that settles them first.
pub fn by_tallies(blend: Blend, box: [Range]) -> Blend {
  claim every recipe: Recipe {
    if blend.admits(box, recipe) { result.admits(box, recipe) }
  }

  var extra = List<Row>()
  for group in groups_to_tally(blend) + blend.groups_on_target() {
    if not blend.rows.has(group) { extra.push_unique(group) }
  }

  rows = blend.rows + extra
  contributions = rows.map(row => gaps.contribution_to(row, try blend.picking, box))
  spans = blend.spans + List.filled(extra.size, Span {})
  Blend { ..blend, rows, spans, strategy: :tallies_first(contributions) }
}

// The groups of lots whose chests are worth tallying, and then what those have in common. Each has
// a 1 for the lots that are in it, and a 0 for the rest.
fn groups_to_tally(blend: Blend) -> List<Row> {
  var broad = blend.rows[blend.rule_count..].filter(row => row.all(rate => rate <= 1))

  // Remnants are set apart, since they fill the gaps that the other lots' picks leave.
  if blend.picking is some(picking) {
    for smallest in Set.of(picking.limits.map(limit => limit.smallest)) {
      if broad.size >= max_groups { break }
      broad.push_unique(picking.limits.map(limit => Int(limit.smallest == smallest)))
    }
  }

  var groups = copy broad
  for first in broad {
    for at in 0..groups.size {
      if groups.size >= max_groups { return groups }

      common = List.filled_by(first.size, lot => first[lot] * groups[at][lot])
      if common.has(1) { groups.push_unique(common) }
    }
  }

  groups
}

expect budget_after(999, :unreachable) is none and budget_after(1_000, :unreachable) == 250
expect budget_after(9_999, :at_least(1)) is none and budget_after(10_000, :at_least(1)) == 2_500
