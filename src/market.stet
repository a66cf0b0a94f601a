// Puts a premium on each scarce lot, so that orders which can do without it leave it to those which
// can't. It looks for the premiums that make the known recipes dearest, net of the premiums on the
// whole stock. That's the dual of mixing those recipes at the lowest cost within the stock.
//
// Everything here is in floating point, and is only advice.
import ./meter { steps_for_table }
import ./simplex { Simplex }
import ./tea { Lot, Recipe }

// These are in units of the dearest chest's price.
const first_radius = 0.01
const max_premium = 1e4
const tolerance = 1e-8

const pivots_per_pass = 100

// An amount in cents for each lot, which is added to the price of a chest.
pub type Premiums = List<F64>

// A recipe, and how much of its order it fills in a mix, from 0 to 1.
pub data Portion { recipe: Recipe, share: F64 }

// For each order, portions whose shares add up to 1.
pub type Mix = List<List<Portion>>

// The simplex's columns are a premium for each lot, and then a worth for each order. Each row says
// that an order is worth no more than one of its recipes costs. Premiums stay within `radius` of
// the best ones so far, since otherwise they swing wildly while few recipes are known.
pub type Market {
  unit: F64,
  prices: List<F64>,
  stock: List<Int>,
  known: List<List<Recipe>>,
  rows: List<(Size, Size)> = [],  // The order and the position in `known` of each row's recipe.
  simplex: Simplex,
  center: List<F64>,
  radius: F64 = first_radius,
}

// Every order needs at least one known recipe.
pub fn Market.new(lots: [Lot], take known: List<List<Recipe>>, start: Premiums) -> Market {
  unit = F64(max(lots.map(lot => Int(lot.cents)).max() else 1, 1))
  stock = lots.map(lot => Int(lot.chests))
  costs = stock.map(chests => F64(chests)) + List.filled(known.size, -1.0)
  highest_worths = known.map(recipes => F64(recipes[0].sum()) * (max_premium + 2.0))
  lows = List.filled(lots.size, 0.0) + List.filled(known.size, -1.0)
  Market {
    unit,
    prices: lots.map(lot => F64(lot.cents) / unit),
    stock,
    known,
    simplex: Simplex(costs, lows, List.filled(lots.size, max_premium) + highest_worths),
    center: start.map(premium => premium / unit),
  }
}

pub fn Market.learn(edit self, order: Size, recipes: [Recipe]) { @known[order].extend(recipes) }

// Returns a recipe for each order.
pub fn Market.cheapest_known(self, premiums: Premiums) -> List<Recipe> {
  in_units = premiums.map(premium => premium / @unit)
  List.filled_by(@known.size, order => @known[order][@cheapest(order, in_units).0])
}

// Moves the center to the last proposal, if that still looks better now that orders have answered.
pub fn Market.recenter(edit self) {
  proposal = @proposed()
  if @value_at(proposal) <= @value_at(@center) { return }

  is_at_edge = List
    .filled_by(proposal.size, lot => (proposal[lot] - @center[lot]).abs())
    .any(distance => distance > 0.99 * @radius)
  if is_at_edge { @radius = min(1.5 * @radius, max_premium) }
  @center = proposal
}

// Finds the best premiums near the center. `may_continue` is given each pass's work, in steps.
pub fn Market.propose(edit self, may_continue: fn(Int) -> Bool) {
  for lot, premium in @center {
    @simplex.set_range(lot, max(premium - @radius, 0.0), min(premium + @radius, max_premium))
  }

  // Ties can make the simplex method cycle, so there's a limit on the passes.
  for _ in 0..100 + @stock.size {
    is_optimal = @simplex.solve(pivots_per_pass) is :optimal
    if not may_continue(steps_for_table(@rows.size, @stock.size)) { return }
    if is_optimal and not @add_broken_rows() { return }
  }
}

pub fn Market.proposal(self) -> Premiums { @proposed().map(premium => premium * @unit) }

pub fn Market.best_premiums(self) -> Premiums { @center.map(premium => premium * @unit) }

// What the orders cost together, as far as the known recipes show.
pub fn Market.estimate(self) -> F64 { @value_at(@center) * @unit }

pub fn Market.is_settled(self) -> Bool {
  value = @value_at(@center)
  @value_at(@proposed()) - value <= tolerance + 1e-12 * value.abs()
}

pub fn Market.has_steep_premium(self) -> Bool { @center.any(premium => premium > 1.0) }

// A premium that no saving could explain suggests that the stock can't cover the orders at all.
pub fn Market.is_short_of_stock(self) -> Bool {
  @center.any(premium => premium > max_premium / 2.0)
}

pub fn Market.mix(self) -> Mix {
  var mix = List.filled(@known.size, List<Portion>())
  for row, multiplier in @simplex.multipliers() {
    (order, at) = @rows[row]
    if -multiplier > 1e-7 {
      mix[order].push(Portion { recipe: @known[order][at], share: -multiplier })
    }
  }

  mix
}

fn Market.proposed(self) -> List<F64> {
  List.filled_by(@stock.size, lot => @simplex.value(lot).clamp(0.0, max_premium))
}

// Most known recipes never matter, so one only gets a row when the solution contradicts it.
fn Market.add_broken_rows(edit self) -> Bool {
  premiums = @proposed()
  row_count = @rows.size
  for order in 0..@known.size {
    (at, cost) = @cheapest(order, premiums)
    if @simplex.value(@stock.size + order) <= cost + 1e-10 or @rows.has((order, at)) { continue }

    recipe = @known[order][at]
    worths = List.filled_by(@known.size, other => if other == order { 1.0 } else { 0.0 })
    rates = recipe.map(chests => -F64(chests)) + worths
    @simplex.add_row(rates, -F64.infinity(), weigh(recipe, @prices))
    @rows.push((order, at))
  }

  @rows.size > row_count
}

fn Market.value_at(self, premiums: [F64]) -> F64 {
  var value = -weigh(@stock, premiums)
  for order in 0..@known.size { value += @cheapest(order, premiums).1 }
  value
}

// Returns the position and the cost of an order's cheapest known recipe.
fn Market.cheapest(self, order: Size, premiums: [F64]) -> (Size, F64) {
  prices = List.filled_by(@prices.size, lot => @prices[lot] + premiums[lot])
  var best: (Size, F64) = (0, F64.infinity())
  for at, recipe in @known[order] {
    cost = weigh(recipe, prices)
    if cost < best.1 { best = (at, cost) }
  }

  best
}

fn weigh(counts: [Int], rates: [F64]) -> F64 {
  var sum = 0.0
  for lot, count in counts {
    if count != 0 { sum += F64(count) * rates[lot] }
  }

  sum
}
