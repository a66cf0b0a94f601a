// Restates an order's ranges as linear rows, and its picking rules beside them.
import ./bounds { Range, Row, Span, in_box, in_spans }
import ./gaps { Contribution }
import ./picking { Picking }
import ./rules { fills, is_on_target, level_of, points, weight }
import ./tea { Level, Lot, Measure, Order, Recipe }
import ./vectors { dot, none_negative }

// With more chest sizes than this, counting each one slows the search more than it helps.
const max_sizes_to_count = 8

// Likewise for groups of lots, when it comes to counting what two of them have in common.
const max_groups = 64

// The rows before `rule_count` are the order's rules. The rest are tallies, such as the number of
// chests. They limit nothing, but they're whole numbers, and splitting the search on one settles
// at once what would take many splits on single lots.
pub data Blend {
  rows: List<Row>,
  spans: List<Span>,
  rule_count: Size,
  picking: Picking?,
  tallies_come_first: Bool = false,  // Whether every tally is made whole before any one lot is.
  // If so, what the picking rules let one lot add to each row.
  contributions: List<Contribution?> = [],
}

pub spec fn Blend.can_pick(self, recipe: [Int]) -> Bool {
  (if @picking is some(picking) { picking.admits(recipe) }) and every at, row in @rows {
    if at < @contributions.size and @contributions[at] is some(contribution) {
      contribution.can_make(dot(row, recipe))
    }
  }
}

pub spec fn Blend.admits(self, box: [Range], recipe: [Int]) -> Bool {
  none_negative(recipe)
    and in_box(box, recipe)
    and in_spans(@rows, @spans, recipe)
    and @can_pick(recipe)
}

pub spec fn admits_every_recipe(lots: [Lot], order: Order, blend: Blend) -> Bool {
  blend.rows.size == blend.spans.size and every recipe: Recipe {
    if fills(lots, order, recipe) {
      in_spans(blend.rows, blend.spans, recipe) and blend.can_pick(recipe)
    }
  }
}

pub fn of_order(lots: [Lot], order: Order) -> Blend {
  claim admits_every_recipe(lots, order, result)

  var rows: List<Row> = [lots.map(lot => Int(lot.grams))]
  var spans: List<Span> = [Span { low: order.least, high: order.most }]
  for target in order.targets {
    :average(measure) = target.item else continue
    if lots.any(lot => lot.level(measure) < target.low) {
      rows.push(excess_over(lots, measure, target.low))
      spans.push(Span { low: 0 })
    }

    if lots.any(lot => lot.level(measure) > target.high) {
      rows.push(excess_over(lots, measure, target.high))
      spans.push(Span { high: 0 })
    }
  }

  rule_count = rows.size
  for tally in tallies(lots, order) {
    rows.push(tally)
    spans.push(Span {})
  }

  Blend { rows, spans, rule_count, picking: picking.of_order(lots, order) }
}

// The same recipes, for a search that has got stuck. It settles how many chests there are of each
// origin and size before it chooses among the lots. Otherwise, if no such counts suit the order's
// weight and percentages, it finds that out again for every choice of lots.
pub fn Blend.by_tallies(self, box: [Range]) -> Blend {
  claim every recipe: Recipe {
    if @admits(box, recipe) { result.admits(box, recipe) }
  }

  var extra = List<Row>()
  for group in @groups_to_tally() + @groups_on_target() {
    if not @rows.has(group) { extra.push_unique(group) }
  }

  rows = @rows + extra
  contributions = rows.map(row => gaps.contribution_to(row, try @picking, box))
  spans = @spans + List.filled(extra.size, Span {})
  Blend { ..self, rows, spans, tallies_come_first: true, contributions }
}

// Returns the nearest totals that a row might have on each side: at most `at`, and above it.
pub fn Blend.around(self, row: Size, at: Int) -> (Int, Int) {
  claim every recipe: Recipe {
    if @can_pick(recipe) and row < @rows.size {
      dot(@rows[row], recipe) <= result.0 or dot(@rows[row], recipe) >= result.1
    }
  }

  if row < @contributions.size and @contributions[row] is some(contribution) {
    contribution.around(at)
  } else {
    (at, at + 1)
  }
}

// The groups of lots whose chests are worth tallying, and then what those have in common. Each has
// a 1 for the lots that are in it, and a 0 for the rest.
fn Blend.groups_to_tally(self) -> List<Row> {
  var broad = @rows[@rule_count..].filter(row => row.all(rate => rate <= 1))

  // Remnants are set apart, since they fill the gaps that the other lots' picks leave.
  if @picking is some(picking) {
    for smallest in Set.of(picking.limits.map(limit => limit.smallest)) {
      if broad.size >= max_groups { break }
      broad.push_unique(picking.limits.map(limit => Int(limit.smallest == smallest)))
    }
  }

  var groups = copy broad
  for first in broad {
    for at in 0..groups.size {
      if groups.size >= max_groups { return groups }

      common = List.filled_by(first.size, lot => first[lot] * groups[at][lot])
      if common.has(1) { groups.push_unique(common) }
    }
  }

  groups
}

// For each end of an average, the group of lots that meet it. Every recipe has some of each group.
pub fn Blend.groups_on_target(self) -> List<Row> {
  var groups = List<Row>()
  for at in 1..@rule_count {
    sign = if @spans[at].low is none { -1 } else { 1 }
    groups.push_unique(@rows[at].map(rate => Int(sign * rate >= 0)))
  }

  groups
}

// A blend's average is above a level exactly when this row adds up to more than 0.
fn excess_over(lots: [Lot], measure: Measure, level: Level) -> Row {
  claim every recipe: Recipe {
    dot(result, recipe) == points(lots, measure, recipe) - level * weight(lots, recipe)
  } by {
    spec all_points = lots.map(lot => lot.grams * level_of(lot, measure))
    vectors.dot_is_linear(result, 1, all_points, -level, lots.map(lot => lot.grams), recipe)
  }

  lots.map(lot => lot.grams * (lot.level(measure) - level))
}

fn tallies(lots: [Lot], order: Order) -> List<Row> {
  var rows: List<Row> = [List.filled(lots.size, 1)]
  for target in order.targets {
    if target.item is :average(:share(origin)) {
      rows.push_unique(lots.map(lot => Int(lot.origin == origin)))
    }
  }

  sizes = Set.of(lots.filter(lot => lot.chests > 0).map(lot => Int(lot.grams)))
  if sizes.size <= max_sizes_to_count {
    for size in sizes { rows.push_unique(lots.map(lot => Int(lot.grams == size))) }
  }

  // If every chest weighs a multiple of 2 kg, this shows at once that no recipe weighs 101 kg.
  var step = 0
  for size in sizes { step = step.gcd(size) }
  if step > 1 and (order.least % step != 0 or order.most % step != 0) {
    rows.push_unique(lots.map(lot => lot.grams / step))
  }

  rows
}
