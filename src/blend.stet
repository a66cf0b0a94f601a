// Restates an order's ranges as linear rows, and its picking rules beside them.
import ./bounds { Range, Row, Span, in_box, in_spans }
import ./gaps { Contribution }
import ./picking { Picking }
import ./rules { fills, is_on_target, level_of, points, weight }
import ./tea { Level, Lot, Measure, Order, Recipe }
import ./vectors { dot, none_negative }

// With more chest sizes than this, counting each one slows the search more than it helps.
const max_sizes_to_count = 8

// The rows before `rule_count` are the order's rules. The rest are tallies, such as the number of
// chests. They limit nothing, but they're whole numbers, and splitting the search on one settles
// at once what would take many splits on single lots.
pub data Blend {
  rows: List<Row>,
  spans: List<Span>,
  rule_count: Size,
  picking: Picking?,
  strategy: Strategy = :costliest_first,
}

// Where a hunt splits its search. A first try goes wherever that raises the cost most. A second try
// makes every tally whole before any one lot, and skips the gaps in the tallies' totals. For that,
// it knows what the picking rules let one lot add to each row.
pub type Strategy = costliest_first | tallies_first(List<Contribution?>)

// What the rows can't say: the recipe keeps the picking rules, and no row's total is in a gap.
pub spec fn Blend.fits_picking_and_gaps(self, recipe: [Int]) -> Bool {
  (if @picking is some(picking) { picking.admits(recipe) }) and every at, row in @rows {
    if @contribution(at) is some(contribution) { contribution.can_make(dot(row, recipe)) }
  }
}

pub spec fn Blend.admits(self, box: [Range], recipe: [Int]) -> Bool {
  none_negative(recipe)
    and in_box(box, recipe)
    and in_spans(@rows, @spans, recipe)
    and @fits_picking_and_gaps(recipe)
}

pub spec fn admits_every_recipe(lots: [Lot], order: Order, blend: Blend) -> Bool {
  blend.rows.size == blend.spans.size and every recipe: Recipe {
    if fills(lots, order, recipe) {
      in_spans(blend.rows, blend.spans, recipe) and blend.fits_picking_and_gaps(recipe)
    }
  }
}

pub fn of_order(lots: [Lot], order: Order) -> Blend {
  claim admits_every_recipe(lots, order, result)

  var rows: List<Row> = [lots.map(lot => Int(lot.grams))]
  var spans: List<Span> = [Span { low: order.least, high: order.most }]
  for target in order.targets {
    :average(measure) = target.item else continue
    if lots.any(lot => lot.level(measure) < target.low) {
      rows.push(excess_over(lots, measure, target.low))
      spans.push(Span { low: 0 })
    }

    if lots.any(lot => lot.level(measure) > target.high) {
      rows.push(excess_over(lots, measure, target.high))
      spans.push(Span { high: 0 })
    }
  }

  rule_count = rows.size
  for tally in tallies(lots, order) {
    rows.push(tally)
    spans.push(Span {})
  }

  Blend { rows, spans, rule_count, picking: picking.of_order(lots, order) }
}

// Returns the nearest totals that a row might have on each side: at most `at`, and above it.
pub fn Blend.around(self, row: Size, at: Int) -> (Int, Int) {
  claim every recipe: Recipe {
    if @fits_picking_and_gaps(recipe) and row < @rows.size {
      dot(@rows[row], recipe) <= result.0 or dot(@rows[row], recipe) >= result.1
    }
  }

  if @contribution(row) is some(contribution) { contribution.around(at) } else { (at, at + 1) }
}

// Returns none unless the hunt skips this row's gaps.
fn Blend.contribution(self, row: Size) -> Contribution? {
  :tallies_first(contributions) = @strategy else return none
  if row < contributions.size { contributions[row] } else { none }
}

// For each end of an average, the group of lots that meet it. Every recipe has some of each group.
pub fn Blend.groups_on_target(self) -> List<Row> {
  var groups = List<Row>()
  for at in 1..@rule_count {
    sign = if @spans[at].low is none { -1 } else { 1 }
    groups.push_unique(@rows[at].map(rate => Int(sign * rate >= 0)))
  }

  groups
}

// A blend's average is above a level exactly when this row adds up to more than 0.
fn excess_over(lots: [Lot], measure: Measure, level: Level) -> Row {
  claim every recipe: Recipe {
    dot(result, recipe) == points(lots, measure, recipe) - level * weight(lots, recipe)
  } by {
    spec all_points = lots.map(lot => lot.grams * level_of(lot, measure))
    vectors.dot_is_linear(result, 1, all_points, -level, lots.map(lot => lot.grams), recipe)
  }

  lots.map(lot => lot.grams * (lot.level(measure) - level))
}

fn tallies(lots: [Lot], order: Order) -> List<Row> {
  var rows: List<Row> = [List.filled(lots.size, 1)]
  for target in order.targets {
    if target.item is :average(:share(origin)) {
      rows.push_unique(lots.map(lot => Int(lot.origin == origin)))
    }
  }

  sizes = Set.of(lots.filter(lot => lot.chests > 0).map(lot => Int(lot.grams)))
  if sizes.size <= max_sizes_to_count {
    for size in sizes { rows.push_unique(lots.map(lot => Int(lot.grams == size))) }
  }

  // If every chest weighs a multiple of 2 kg, this shows at once that no recipe weighs 101 kg.
  var step = 0
  for size in sizes { step = step.gcd(size) }
  if step > 1 and (order.least % step != 0 or order.most % step != 0) {
    rows.push_unique(lots.map(lot => lot.grams / step))
  }

  rows
}
