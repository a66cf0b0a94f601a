// Exact lower bounds on the cost of a recipe that's limited by linear rows.
//
// Adding up multiples of the rows gives an inequality that every such recipe obeys, whatever the
// multipliers are. So the simplex method proposes them, and its rounding errors can make a bound
// weaker, but never wrong.
import ./floors { Floor }
import ./tea { Recipe }
import ./vectors { total }

// How many chests a recipe may take from a lot.
pub data Range { low: Int, high: Int }

// What a row may add up to. An end that's none is open.
pub data Span { low: Int? = none, high: Int? = none }

// A rate for each lot.
pub type Row = List<Int>

// A set of recipes: those with every lot in its range, and every row in its span.
pub data Space { box: List<Range>, spans: List<Span> }

// How much of the cost, and of each row, to add up. With no cost, they can show that a space is
// empty.
pub data Multipliers { cost: Int, rows: List<Int> } where cost >= 0

// Says that `weight * cost >= constant + dot(slopes, recipe)`.
type Inequality { weight: Int, constant: i128, slopes: List<i128> }

pub fn is_in_box(box: [Range], recipe: [Int]) -> Bool {
  if recipe.size != box.size { return false }
  for lot, range in box {
    if not (range.low <= recipe[lot] <= range.high) { return false }
  }

  true
}

pub fn Space.has(self, rows: [Row], recipe: Recipe) -> Bool {
  if not is_in_box(@box, recipe) { return false }
  for at, span in @spans {
    sum = total(rows[at], recipe)
    if span.low is some(low) and sum < low { return false }
    if span.high is some(high) and sum > high { return false }
  }

  true
}

// Returns a floor for the space, and shrinks its box to the recipes that might cost less than
// `goal`.
pub fn Space.narrow(
  edit self,
  rows: [Row],
  costs: [Int],
  multipliers: Multipliers,
  goal: Floor,
) -> Floor {
  inequality = combine(rows, @spans, costs, multipliers)
  least = inequality.constant + least_in_box(inequality.slopes, @box)
  floor = floors.from_scaled(least, inequality.weight)
  if goal is :at_least(too_dear) and floor.is_below(goal) {
    slack = (too_dear - 1) * inequality.weight - least
    if slack >= 0 { shrink(edit @box, inequality.slopes, slack) }
  }

  floor
}

fn combine(rows: [Row], spans: [Span], costs: [Int], multipliers: Multipliers) -> Inequality {
  var slopes = costs.map(cost => i128(cost) * multipliers.cost), constant: i128 = 0
  for at, span in spans {
    multiplier = multipliers.rows[at]
    if multiplier == 0 { continue }

    limit = (if multiplier > 0 { span.low } else { span.high }) else continue
    constant += i128(multiplier) * limit
    subtract_multiple(edit slopes, multiplier, rows[at])
  }

  Inequality { weight: multipliers.cost, constant, slopes }
}

fn subtract_multiple(edit slopes: [i128], multiplier: Int, row: [Int]) {
  require slopes.size == row.size

  for lot in 0..slopes.size { slopes[lot] -= i128(multiplier) * row[lot] }
}

fn least_in_box(slopes: [i128], box: [Range]) -> i128 {
  require slopes.size == box.size

  var least: i128 = 0
  for lot, slope in slopes {
    least += slope * if slope >= 0 { box[lot].low } else { box[lot].high }
  }

  least
}

// Each chest that a lot moves from its best end uses up `slope` of the slack.
fn shrink(edit box: [Range], slopes: [i128], slack: i128) {
  require slopes.size == box.size, slack >= 0

  for lot, slope in slopes {
    Range { low, high } = box[lot]
    if low >= high or slope.abs() * (high - low) <= slack { continue }

    reach = Int(slack / slope.abs())
    box[lot] = if slope > 0 {
      Range { low, high: low + reach }
    } else {
      Range { low: high - reach, high }
    }
  }
}
