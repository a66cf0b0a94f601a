// Exact lower bounds on the cost of a recipe that's limited by linear rows.
//
// Adding up multiples of the rows gives an inequality that every such recipe obeys, whatever the
// multipliers are. So the simplex method proposes them, and its rounding errors can make a bound
// weaker, but never wrong.
import ./floors { Floor }
import ./tea { Recipe }
import ./vectors { dot, dot_up_to, item, none_negative, total }

// How many chests a recipe may take from a lot.
pub data Range { low: Int, high: Int }

// What a row may add up to. An end that's none is open.
pub data Span { low: Int? = none, high: Int? = none }

// A rate for each lot.
pub type Row = List<Int>

// A set of recipes: those with every lot in its range, and every row in its span.
pub data Space { box: List<Range>, spans: List<Span> }

// How much of the cost, and of each row, to add up. With no cost, they can show that a space is
// empty.
pub data Multipliers { cost: Int, rows: List<Int> } where cost >= 0

// Says that `weight * cost >= constant + dot(slopes, recipe)`.
pub data Inequality { weight: Int, constant: i128, slopes: List<i128> }

pub spec fn in_box(box: [Range], recipe: [Int]) -> Bool {
  recipe.size == box.size
    and every lot in 0..box.size { box[lot].low <= recipe[lot] <= box[lot].high }
}

pub spec fn Span.covers(self, sum: Int) -> Bool { (@low else sum) <= sum <= (@high else sum) }

pub spec fn in_spans(rows: [Row], spans: [Span], recipe: [Int]) -> Bool {
  rows.size == spans.size and every at in 0..spans.size { spans[at].covers(dot(rows[at], recipe)) }
}

pub spec fn Space.holds(self, rows: [Row], recipe: [Int]) -> Bool {
  none_negative(recipe) and in_box(@box, recipe) and in_spans(rows, @spans, recipe)
}

pub spec fn exact(slopes: [i128]) -> [Int] { slopes.map(slope => Int(slope)) }

// The least that a lot can add to `dot(slopes, recipe)`.
spec fn least_term(slope: Int, range: Range) -> Int {
  slope * if slope >= 0 { range.low } else { range.high }
}

spec fn least_up_to(slopes: [Int], box: [Range], size: Int) -> Int {
  if size <= 0 or size > slopes.size or size > box.size { return 0 }
  least_up_to(slopes, box, size - 1) + least_term(slopes[size - 1], box[size - 1])
}

pub fn is_in_box(box: [Range], recipe: [Int]) -> Bool {
  claim result == in_box(box, recipe)

  if recipe.size != box.size { return false }
  for lot, range in box {
    if not (range.low <= recipe[lot] <= range.high) { return false }
  }

  true
}

pub fn Space.has(self, rows: [Row], recipe: Recipe) -> Bool {
  claim if @holds(rows, recipe) { result }

  if not is_in_box(@box, recipe) { return false }
  for at, span in @spans {
    sum = total(rows[at], recipe)
    if span.low is some(low) and sum < low { return false }
    if span.high is some(high) and sum > high { return false }
  }

  true
}

// Returns a floor for the space, and shrinks its box to the recipes that might cost less than
// `goal`.
pub fn Space.narrow(
  edit self,
  rows: [Row],
  costs: [Int],
  multipliers: Multipliers,
  goal: Floor,
) -> Floor {
  proved require none_negative(costs)
  claim @spans == old @spans
  claim every recipe: Recipe {
    if (old self).holds(rows, recipe) {
      result.allows(dot(costs, recipe))
        and (goal.allows(dot(costs, recipe)) or in_box(@box, recipe))
    }
  }

  inequality = combine(rows, @spans, costs, multipliers)
  least = inequality.constant + least_in_box(inequality.slopes, @box)
  floor = floors.from_scaled(least, inequality.weight)
  prove every recipe: Recipe {
    if @holds(rows, recipe) { floor.allows(dot(costs, recipe)) }
  } by {
    terms_add_up(exact(inequality.slopes), @box, recipe, @box.size)
  }

  if goal is :at_least(too_dear) and floor.is_below(goal) {
    slack = (too_dear - 1) * inequality.weight - least
    if slack >= 0 { shrink(edit @box, inequality.slopes, slack) }
  }

  floor
}

pub fn combine(rows: [Row], spans: [Span], costs: [Int], multipliers: Multipliers) -> Inequality {
  claim result.weight == multipliers.cost
  claim every recipe: Recipe {
    if in_spans(rows, spans, recipe) {
      result.weight * dot(costs, recipe) >= result.constant + dot(exact(result.slopes), recipe)
    }
  }

  var slopes = costs.map(cost => i128(cost) * multipliers.cost), constant: i128 = 0
  prove every recipe: Recipe {
    dot(exact(slopes), recipe) == multipliers.cost * dot(costs, recipe)
  } by {
    vectors.dot_is_linear(exact(slopes), multipliers.cost, costs, 0, costs, recipe)
  }

  for at, span in spans {
    // Each row's part moves from the slopes to the constant, where its limit can only be smaller.
    invariant every recipe: Recipe {
      if in_spans(rows, spans, recipe) {
        multipliers.cost * dot(costs, recipe) >= constant + dot(exact(slopes), recipe)
      }
    }

    multiplier = multipliers.rows[at]
    if multiplier == 0 { continue }

    limit = (if multiplier > 0 { span.low } else { span.high }) else continue
    constant += i128(multiplier) * limit
    subtract_multiple(edit slopes, multiplier, rows[at])
  }

  Inequality { weight: multipliers.cost, constant, slopes }
}

fn subtract_multiple(edit slopes: [i128], multiplier: Int, row: [Int]) {
  require slopes.size == row.size

  claim every recipe: Recipe {
    dot(exact(slopes), recipe) == dot(exact(old slopes), recipe) - multiplier * dot(row, recipe)
  } by {
    vectors.dot_is_linear(exact(slopes), 1, exact(old slopes), -multiplier, row, recipe)
  }

  for lot in 0..slopes.size { slopes[lot] -= i128(multiplier) * row[lot] }
}

fn least_in_box(slopes: [i128], box: [Range]) -> i128 {
  require slopes.size == box.size
  claim result == least_up_to(exact(slopes), box, box.size)

  var least: i128 = 0
  for lot, slope in slopes {
    least += slope * if slope >= 0 { box[lot].low } else { box[lot].high }
  }

  least
}

spec fn is_within_slack(slopes: [Int], box: [Range], slack: Int, recipe: [Int]) -> Bool {
  in_box(box, recipe) and dot(slopes, recipe) <= least_up_to(slopes, box, box.size) + slack
}

// No lot adds less than its least, so none is further above that than the whole sum is.
proof fn terms_add_up(slopes: [Int], box: [Range], recipe: [Int], size: Int) {
  require in_box(box, recipe), slopes.size == box.size, 0 <= size <= box.size
  claim dot_up_to(slopes, recipe, size) >= least_up_to(slopes, box, size)
  claim every lot in 0..size {
    slopes[lot] * recipe[lot] - least_term(slopes[lot], box[lot])
      <= dot_up_to(slopes, recipe, size) - least_up_to(slopes, box, size)
  }

  decreases size

  if size > 0 { terms_add_up(slopes, box, recipe, size - 1) }
}

// Each chest that a lot moves from its best end uses up `slope` of the slack.
fn shrink(edit box: [Range], slopes: [i128], slack: i128) {
  require slopes.size == box.size, slack >= 0
  claim every recipe: Recipe {
    if is_within_slack(exact(slopes), old box, slack, recipe) { in_box(box, recipe) }
  }

  for lot, slope in slopes {
    Range { low, high } = box[lot]
    if low >= high or slope.abs() * (high - low) <= slack { continue }

    reach = Int(slack / slope.abs())
    prove every recipe: Recipe {
      if is_within_slack(exact(slopes), old box, slack, recipe) {
        if slope > 0 { recipe[lot] - low <= reach } else { high - recipe[lot] <= reach }
      }
    } by {
      terms_add_up(exact(slopes), old box, recipe, box.size)
    }

    box[lot] = if slope > 0 {
      Range { low, high: low + reach }
    } else {
      Range { low: high - reach, high }
    }
  }
}
