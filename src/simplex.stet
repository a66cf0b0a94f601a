// Minimizes a linear cost by the dual simplex method, in floating point. Its answers are only ever
// advice: anything that the program states as a fact is worked out again in whole numbers.
//
// Each column and each row is a variable with a range, and the columns are numbered first. As many
// variables as there are columns are "resting" at an end of their range. The others are "basic",
// and the tableau gives each of them as a combination of the resting ones. A column that can no
// longer move may be "retired" from the tableau.
import math

const range_tolerance = 1e-9
const cost_tolerance = 1e-12
const smallest_pivot = 1e-9

// A variable's true value is `value * scale`, which keeps the tableau's entries near 1.
type Variable { low: F64, high: F64, value: F64, scale: F64, place: Place }

type Place = resting(Size) | basic(Size) | retired

pub type Simplex {
  variables: List<Variable>,
  resting: List<Size>,
  basic: List<Size> = [],
  tableau: List<F64> = [],  // A row for each basic variable, with an entry for each resting one.
  slopes: List<F64>,        // How the cost changes with each resting variable.
  headings: List<F64>,      // Which way each resting variable is free to move: 1, -1 or 0.
  scaled_cost: F64,
  cost_scale: F64,
  pub readonly column_count: Size,
}

pub type Status =
  | optimal
  | infeasible(List<F64>)  // Multipliers that combine the rows into a contradiction.
  | unfinished

// Takes each column's cost and its range, which has to be finite.
pub fn Simplex.new(costs: [F64], lows: [F64], highs: [F64]) -> Simplex {
  cost_scale = scale_of(costs)
  headings = List.filled_by(costs.size, at => heading(lows[at], highs[at], costs[at] < 0.0))
  variables = List.filled_by(costs.size, at => {
    value = if costs[at] < 0.0 { highs[at] } else { lows[at] }
    Variable { low: lows[at], high: highs[at], value, scale: 1.0, place: :resting(at) }
  })

  Simplex {
    variables,
    resting: List.filled_by(costs.size, at => at),
    slopes: costs.map(cost => cost / cost_scale),
    headings,
    scaled_cost: math.dot(costs, variables.map(variable => variable.value)) / cost_scale,
    cost_scale,
    column_count: costs.size,
  }
}

// Adds a row, which has a rate for each column. Either end of its range may be infinite.
pub fn Simplex.add_row(edit self, rates: [F64], low: F64, high: F64) {
  scale = scale_of(rates)
  var entries = List.filled(@resting.size, 0.0), value = 0.0
  for column, rate in rates {
    if rate == 0.0 { continue }
    value += rate / scale * @variables[column].value
    match @variables[column].place {
      :resting(at) => entries[at] += rate / scale
      :basic(row) => add_multiple(edit entries, rate / scale, @entries(row))
      :retired => {}
    }
  }

  place = Place.basic(@basic.size)
  @basic.push(@variables.size)
  @variables.push(Variable { low: low / scale, high: high / scale, value, scale, place })
  @tableau.append(entries)
}

// A resting variable stays at the same end of its range, so that end has to stay finite.
pub fn Simplex.set_range(edit self, id: Size, low: F64, high: F64) {
  edit variable = @variables[id]
  variable.low = low / variable.scale
  variable.high = high / variable.scale
  :resting(at) = variable.place else return

  is_at_top = if @headings[at] == 0.0 { @slopes[at] < 0.0 } else { @headings[at] < 0.0 }
  @headings[at] = heading(low, high, is_at_top)
  @move(at, if is_at_top { variable.high } else { variable.low })
}

// Adds to a column's rate in the row that's numbered `id`. The column mustn't be retired.
pub fn Simplex.change_rate(edit self, id: Size, column: Size, change: F64) {
  factor = change / @variables[id].scale
  if @variables[id].place is :resting(_) and @variables[column].place is :basic(row) { @rest(row) }

  Variable { low, high, value, place, .. } = @variables[column]
  limit = @variables[id].value
  @variables[id].value += factor * value
  width = @resting.size
  match (@variables[id].place, place) {
    (:basic(row), :resting(at)) => @tableau[row * width + at] += factor
    (:basic(row), :basic(other)) => {
      entries = copy @entries(other)
      add_multiple(edit @tableau[row * width..(row + 1) * width], factor, entries)
    }
    (:resting(other), :resting(at)) => {
      for row in 0..@basic.size {
        @tableau[row * width + at] -= factor * @tableau[row * width + other]
      }

      // The row goes back to its limit, and the column to whichever end is now the cheaper.
      @slopes[at] -= factor * @slopes[other]
      @move(other, limit)
      @headings[at] = heading(low, high, @slopes[at] < 0.0)
      @move(at, if @slopes[at] < 0.0 { high } else { low })
    }
    else => panic("a retired column's rates can't change")
  }
}

// Takes a row's basic column to an end of its range.
fn Simplex.rest(edit self, row: Size) {
  for direction in [-1.0, 1.0] {
    at = @cheapest_lever(row, direction) else continue
    return @pivot(row, at, direction)
  }

  // It only depends on variables that can't move, and so no slope that matters will change.
  at = @entries(row).find_max_by(entry => entry.abs()) else panic("a row is resting")
  @pivot(row, at, 1.0)
}

// Drops the resting columns that have no room to move, once there are enough to be worth it. Their
// ranges mustn't be changed afterward.
pub fn Simplex.retire_fixed_columns(edit self) {
  width = @resting.size
  if @headings.count(way => way == 0.0) <= width / 4 { return }

  var kept = List<Size>()
  for at, id in @resting {
    if @headings[at] == 0.0 and id < @column_count {
      @variables[id].place = :retired
    } else {
      @variables[id].place = :resting(kept.size)
      kept.push(at)
    }
  }

  var tableau = List<F64>()
  tableau.reserve(@basic.size * kept.size)
  for row in 0..@basic.size {
    for at in kept { tableau.push(@tableau[row * width + at]) }
  }

  @tableau = tableau
  @resting = kept.map(at => @resting[at])
  @slopes = kept.map(at => @slopes[at])
  @headings = kept.map(at => @headings[at])
}

// The cost only rises with each pivot, so it's a lower bound even when the work is unfinished.
pub fn Simplex.solve(edit self, max_pivots: Int, enough_cost: F64 = F64.infinity()) -> Status {
  for _ in 0..max_pivots {
    row = @most_violated_row() else return :optimal
    if @cost() > enough_cost { break }

    leaving = @variables[@basic[row]]
    direction = if leaving.value < leaving.low { 1.0 } else { -1.0 }
    at = @cheapest_lever(row, direction) else return :infeasible(@contradiction(row, direction))
    @pivot(row, at, direction)
  }

  :unfinished
}

pub fn Simplex.variable_count(self) -> Size { @variables.size }

pub fn Simplex.row_count(self) -> Size { @basic.size }

pub fn Simplex.value(self, id: Size) -> F64 { @variables[id].value * @variables[id].scale }

pub fn Simplex.cost(self) -> F64 { @scaled_cost * @cost_scale }

// Returns how fast the cost rises with each row's limit, which is 0 unless the row is at a limit.
pub fn Simplex.multipliers(self) -> List<F64> { @by_row(@slopes, @cost_scale) }

// Estimates what it costs to move a basic variable by `distance`, from the first pivot alone.
pub fn Simplex.cost_of_moving(self, id: Size, distance: F64) -> F64 {
  :basic(row) = @variables[id].place else return F64.infinity()
  at = @cheapest_lever(row, if distance > 0.0 { 1.0 } else { -1.0 }) else return F64.infinity()
  (@slopes[at] / @entries(row)[at] * distance).abs() / @variables[id].scale * @cost_scale
}

fn Simplex.entries(self, row: Size) -> [F64] {
  @tableau[row * @resting.size..(row + 1) * @resting.size]
}

// Weighs each violation by the length of its row, which is the steepest-edge rule.
fn Simplex.most_violated_row(self) -> Size? {
  var worst: Size? = none, worst_score = 0.0
  for row, id in @basic {
    variable = @variables[id]
    excess = max(variable.low - variable.value, variable.value - variable.high)
    if excess <= range_tolerance { continue }

    score = excess * excess / (1.0 + math.dot(@entries(row), @entries(row)))
    if score > worst_score { (worst, worst_score) = (row, score) }
  }

  worst
}

// Finds the resting variable that moves a basic one in `direction` at the lowest cost. Of those
// that are nearly tied, it takes the largest pivot, which loses the least precision.
fn Simplex.cheapest_lever(self, row: Size, direction: F64) -> Size? {
  entries = @entries(row)
  var lowest = F64.infinity()
  for at, entry in entries {
    effect = entry * direction * @headings[at]
    price = max(@slopes[at] * @headings[at], 0.0) + cost_tolerance
    if (effect > smallest_pivot) & (price < lowest * effect) { lowest = price / effect }
  }

  var best: Size? = none, best_effect = smallest_pivot
  for at, entry in entries {
    effect = entry * direction * @headings[at]
    if (effect > best_effect) & (@slopes[at] * @headings[at] <= lowest * effect) {
      (best, best_effect) = (at, effect)
    }
  }

  best
}

// Brings a row's basic variable to the end of its range, where it changes places with a resting
// one.
fn Simplex.pivot(edit self, row: Size, at: Size, direction: F64) {
  (leaving, entering) = (@basic[row], @resting[at])
  Variable { low, high, value, .. } = @variables[leaving]
  limit = if direction > 0.0 { low } else { high }
  pivot = @entries(row)[at]
  @move(at, @variables[entering].value + (limit - value) / pivot)
  @variables[leaving].value = limit

  // This gives the entering variable in terms of the leaving one and the others.
  var solved = @entries(row).map(entry => -entry / pivot)
  solved[at] = 1.0 / pivot
  width = @resting.size
  for other in 0..@basic.size {
    substitute(edit @tableau[other * width..(other + 1) * width], at, solved)
  }

  @tableau[row * width..(row + 1) * width].copy_from(solved)
  substitute(edit @slopes, at, solved)

  (@basic[row], @resting[at]) = (entering, leaving)
  @variables[entering].place = :basic(row)
  @variables[leaving].place = :resting(at)
  @headings[at] = heading(low, high, direction < 0.0)
}

fn Simplex.move(edit self, at: Size, value: F64) {
  distance = value - @variables[@resting[at]].value
  if distance == 0.0 { return }

  @variables[@resting[at]].value = value
  @scaled_cost += @slopes[at] * distance
  for row in 0..@basic.size {
    @variables[@basic[row]].value += @tableau[row * @resting.size + at] * distance
  }
}

fn Simplex.contradiction(self, row: Size, direction: F64) -> List<F64> {
  var multipliers = @by_row(@entries(row), -direction)
  id = @basic[row]
  if id >= @column_count {
    multipliers[id - @column_count] = direction / @variables[id].scale
  }

  multipliers
}

// Takes a number for each resting variable, and picks out those that belong to rows.
fn Simplex.by_row(self, numbers: [F64], factor: F64) -> List<F64> {
  var picked = List.filled(@basic.size, 0.0)
  for at, id in @resting {
    if id >= @column_count {
      picked[id - @column_count] = numbers[at] * factor / @variables[id].scale
    }
  }

  picked
}

fn heading(low: F64, high: F64, is_at_top: Bool) -> F64 {
  if low == high { 0.0 } else if is_at_top { -1.0 } else { 1.0 }
}

fn scale_of(numbers: [F64]) -> F64 {
  var largest = 0.0
  for number in numbers { largest = max(largest, number.abs()) }
  if largest > 0.0 { largest } else { 1.0 }
}

fn substitute(edit entries: [F64], at: Size, solved: [F64]) {
  factor = replace(edit entries[at], 0.0)
  if factor != 0.0 { add_multiple(edit entries, factor, solved) }
}

simd fn add_multiple(edit entries: [F64], factor: F64, others: [F64]) {
  require entries.size == others.size

  for at in 0..entries.size { entries[at] += factor * others[at] }
}
