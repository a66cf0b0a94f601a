// The search for one recipe, with chests allowed to be split. It advises the exact search on which
// multipliers to use, which recipe to try and where to branch, and nothing here has to be right.
import ./blend { Blend }
import ./bounds { Multipliers, Range, Space, Span }
import ./floors { Floor }
import ./pick_advice { Follower, lot_to_decide }
import ./simplex { Simplex }
import ./tea { Recipe }

const whole_tolerance = 1e-6

// Below this depth a lot's range is halved, so that a search can't creep along a chest at a time.
const max_guided_depth = 200

// Multipliers stay below the first, and their products with a rate below the second, which leaves
// room in an i128 to multiply by a number of chests and add up.
const max_multiplier = 1e18
const max_product = 1e23

// How far an exact floor may fall short of the solution's cost, once its multipliers are whole.
const max_rounding_error = 1e-6

pub type Relaxation {
  simplex: Simplex,
  largest_rates: Frozen<List<F64>>,
  largest_cost: F64,
  follower: Follower?,  // With picking rules, this copies the whole box before each solution.
}

pub type Axis = lot(Size) | row(Size)

// Divides a space into the recipes with at most `at` on an axis, and those with more.
pub data Split { axis: Axis, at: Int, is_up_first: Bool }

pub fn Relaxation.new(blend: Blend, costs: [Int], box: [Range]) -> Relaxation {
  var simplex = Simplex(
    costs.map(cost => F64(cost)),
    box.map(range => F64(range.low)),
    box.map(range => F64(range.high)),
  )

  for at, row in blend.rows {
    (low, high) = ends(blend.spans[at])
    simplex.add_row(row.map(rate => F64(rate)), low, high)
  }

  largest_rates = Frozen.of(blend.rows.map(row => largest(row)))
  follower = blend.picking.map(picking => Follower(picking, box, edit simplex))
  Relaxation { simplex, largest_rates, largest_cost: largest(costs), follower }
}

// Copies an axis's limits from the space.
pub fn Relaxation.follow(edit self, space: Space, axis: Axis) {
  match axis {
    :lot(lot) => @simplex.set_range(lot, F64(space.box[lot].low), F64(space.box[lot].high))
    :row(row) => {
      (low, high) = ends(space.spans[row])
      @simplex.set_range(space.box.size + row, low, high)
    }
  }
}

// Copies the ranges that differ from those in `wide_box`.
pub fn Relaxation.follow_narrowing(edit self, space: Space, wide_box: [Range]) {
  if @follower is not none { return }

  for lot, range in space.box {
    if range != wide_box[lot] { @follow(space, :lot(lot)) }
  }

  @simplex.retire_fixed_columns()
}

// Stops early once the cost is so far past `goal` that the exact floor will be too.
pub fn Relaxation.solve(edit self, blend: Blend, space: Space, goal: Floor) -> Multipliers {
  if blend.picking is some(picking) and edit @follower is some(follower) {
    follower.follow(picking, space.box, edit @simplex)
  }

  max_pivots = 50 + 2 * (space.box.size + space.spans.size)

  // The follower's rows are left out, since the exact bound has a toll in their place.
  row_count = blend.rows.size
  match @simplex.solve(max_pivots, goal.to_float() * (1.0 + max_rounding_error)) {
    :infeasible(multipliers) => @to_whole_numbers(0.0, multipliers[..row_count])
    :optimal | :unfinished => @to_whole_numbers(1.0, @simplex.multipliers()[..row_count])
  }
}

// Returns the solution, if it splits no chest.
pub fn Relaxation.whole_recipe(self, lot_count: Size) -> Recipe? {
  for lot in 0..lot_count {
    if not is_whole(@simplex.value(lot)) { return none }
  }

  List.filled_by(lot_count, lot => @simplex.value(lot).round().to_int_clamped(0, tea.max_chests))
}

// Returns none if the space has only one point. Otherwise both sides of the split are smaller.
pub fn Relaxation.choose_split(
  self,
  blend: Blend,
  space: Space,
  depth: Int,
  goal: Floor,
) -> Split? {
  claim if result is none {
    every range in space.box { range.low >= range.high }
  }

  if blend.strategy is :tallies_first(_)
      and depth <= max_guided_depth
      and @broadest_split(blend, space) is some(split) {
    return split
  }

  if blend.picking is some(picking)
      and lot_to_decide(picking, space.box, @simplex) is some((lot, is_up_first)) {
    return Split { axis: :lot(lot), at: 0, is_up_first: is_up_first or goal is :unreachable }
  }

  if depth <= max_guided_depth and @costliest_split(blend, space) is some(split) {
    // Taking a chest reaches a first recipe sooner than leaving one, which only brings in another
    // lot.
    return if goal is :unreachable and split.axis is :lot(_) {
      Split { ..split, is_up_first: true }
    } else {
      split
    }
  }

  lot = try (@widest_split_lot(space) else space.box.find_max_by(range => range.high - range.low))
  Range { low, high } = space.box[lot]
  if low >= high { return none }
  at = low + (high - low) / 2
  Split { axis: :lot(lot), at, is_up_first: @simplex.value(lot) > F64(at) + 0.5 }
}

// Of the lots that have a chest split, picks the one with the widest range. Halving any other lot
// would leave the solution as it is, and use up a level.
fn Relaxation.widest_split_lot(self, space: Space) -> Size? {
  var widest: Size? = none, widest_width = 0
  for lot, range in space.box {
    width = range.high - range.low
    if width > widest_width and not is_whole(@simplex.value(lot)) {
      (widest, widest_width) = (lot, width)
    }
  }

  widest
}

// Picks the first tally whose value no recipe could have. The broadest ones are listed first.
fn Relaxation.broadest_split(self, blend: Blend, space: Space) -> Split? {
  for row in blend.rule_count..blend.rows.size {
    id = space.box.size + row
    value = @simplex.value(id)
    at = (value + whole_tolerance).floor().to_int(0, tea.max_order_grams) else continue
    (below, above) = blend.around(row, at)
    if value <= F64(below) + whole_tolerance or not can_split(space, :row(row), at) { continue }

    down = @cost_of_moving(id, F64(below) - value)
    up = @cost_of_moving(id, F64(above) - value)
    return Split { axis: :row(row), at, is_up_first: up < down }
  }

  none
}

// Of the axes whose value isn't whole, picks the one that raises the cost most on both sides.
fn Relaxation.costliest_split(self, blend: Blend, space: Space) -> Split? {
  var best: Split? = none, best_score = -1.0
  lot_count = space.box.size
  for id in 0..lot_count + space.spans.size {
    value = @simplex.value(id)
    if is_whole(value) or lot_count <= id < lot_count + blend.rule_count { continue }

    axis = if id < lot_count { Axis.lot(id) } else { Axis.row(id - lot_count) }
    at = value.floor().to_int(0, tea.max_order_grams) else continue
    if not can_split(space, axis, at) { continue }

    down = @cost_of_moving(id, F64(at) - value)
    up = @cost_of_moving(id, F64(at + 1) - value)
    if down * up > best_score {
      (best, best_score) = (Split { axis, at, is_up_first: up < down }, down * up)
    }
  }

  best
}

// This is kept above 0 and finite, so that a product of two still depends on both.
fn Relaxation.cost_of_moving(self, id: Size, distance: F64) -> F64 {
  share = @simplex.cost_of_moving(id, distance) / @largest_cost
  min(share, 1e3) + 1e-4 * distance.abs()
}

fn Relaxation.to_whole_numbers(self, cost: F64, rows: [F64]) -> Multipliers {
  var fullness = cost * max(1.0 / max_multiplier, @largest_cost / max_product)
  for at, multiplier in rows {
    share = max(1.0 / max_multiplier, @largest_rates[at] / max_product)
    fullness = max(fullness, multiplier.abs() * share)
  }

  // The cost's multiplier has to be exact, since an error in it would be an error in every row's.
  scale = if fullness < 1.0 { (1.0 / fullness).floor() } else { 1.0 / fullness }

  // Any multiplier is sound, so 0 will do for one that isn't a number.
  Multipliers {
    cost: (cost * scale).to_int(low: 0) else 0,
    rows: rows.map(multiplier => (multiplier * scale).to_int() else 0),
  }
}

fn can_split(space: Space, axis: Axis, at: Int) -> Bool {
  match axis {
    :lot(lot) => space.box[lot].low <= at < space.box[lot].high
    :row(row) => (space.spans[row].low else at) <= at < (space.spans[row].high else at + 1)
  }
}

fn is_whole(value: F64) -> Bool { (value - (value + 0.5).floor()).abs() <= whole_tolerance }

fn ends(span: Span) -> (F64, F64) {
  (
    span.low.map(low => F64(low)) else -F64.infinity(),
    span.high.map(high => F64(high)) else F64.infinity(),
  )
}

fn largest(numbers: [Int]) -> F64 {
  var most = 1
  for number in numbers { most = max(most, number.abs()) }
  F64(most)
}
