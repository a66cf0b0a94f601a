// Shares out the stock among all the orders, with chests allowed to be split, to see if it falls
// short. It looks for a premium on each lot at which the orders are worth more than the whole
// stock.
//
// Everything here is in floating point, and is only advice.
import ./bounds { Range }
import ./meter { Meter }
import ./picking
import ./rules { is_drawn_from }
import ./shortfalls { has_shortfall }
import ./simplex { Simplex }
import ./tea { Lot, Order, Target }

// The tableau grows with the square of the day, so a larger one would hold up the search for a
// plan.
const max_lots = 400
const max_orders = 40

// For the same reason, a cap on a lot is overlooked once there are this many columns.
const max_columns_for_caps = 1_500

const max_passes = 1_000  // For all the rounds of adding rows together.
const rows_per_order = 10

// In cents for a gram. A tariff rounds its premiums, so they shouldn't be small beside any price.
const top_premium = 1e5

const few_orders = 8
const max_multiplier = 1e4
const tolerance = 1e-9
const smallest_shortfall = 1e-3  // In grams.

pub data Shortage {
  premiums: List<F64>,    // For a chest of each lot, in cents.
  suspects: List<Order>,  // The orders and targets that seem to be enough to cause it.
}

// One end of a target, and how far each lot is on the right side of it, from -1 to 1. With no
// target, it's the top of the order's weight.
type RangeEnd { target: Target?, column: Size, leeways: List<F64> }

// What an order may take of a lot that it names. A cap that leaves it a choice has a multiplier.
type Quota { required_grams: F64, is_fixed: Bool, cap_column: Size? }

// An order's part in the simplex.
type Demand { worth_column: Size, quotas: Map<Size, Quota> = Map(), ends: List<RangeEnd> = [] }

// Each of the simplex's columns has a cost, and runs from 0 up to its high.
type Layout { costs: List<F64> = [], highs: List<F64> = [] }

// The simplex's columns are a premium on a gram of each lot, a worth for a gram of each order, and
// a multiplier for each cap and each end of a range. Each row says that an order is worth no more
// than one lot's premium, less what that lot does for its ranges. Its cost is the stock's premiums
// less the orders' worth.
//
// Required chests are handed out first, so that all this is about the rest of the stock and of each
// order. An order has no row for a lot that it can't take any more of.
type Rationing {
  simplex: Simplex,
  costs: List<F64>,
  premium_columns: List<Size>,  // One for each lot.
  demands: List<Demand>,
  rows: Set<(Size, Size)> = Set(),  // The order and the lot of each row.
}

// Returns none if there's enough tea, if the day is too large, or if the meter stops it.
//
// The heaviest orders are the slowest to ration, and the likeliest to be at fault, so they're first
// tried without the rest.
pub fn find_shortage(lots: [Lot], orders: [Order], edit meter: Meter) -> Shortage? {
  claim if result is some(shortage) { is_drawn_from(shortage.suspects, orders) }

  if lots.size > max_lots or orders.size > max_orders { return none }

  if orders.size > few_orders {
    heaviest = orders.sorted_by(order => -order.least)[..few_orders]
    few = orders.filter(order => heaviest.has(order))
    if ration(lots, few, edit meter) is some(shortage) { return shortage }
  }

  ration(lots, orders, edit meter)
}

fn ration(lots: [Lot], orders: [Order], edit meter: Meter) -> Shortage? {
  claim if result is some(shortage) { is_drawn_from(shortage.suspects, orders) }

  var rationing = Rationing(lots, orders), passes_left = max_passes
  while has_shortfall(edit rationing.simplex, smallest_shortfall, edit passes_left, edit meter) {
    if not rationing.add_broken_rows() {
      premiums = List.filled_by(lots.size, at => {
        max(rationing.premium(at), 0.0) * F64(lots[at].grams) * top_premium
      })

      return Shortage { premiums, suspects: rationing.suspects(orders) }
    }
  }

  none
}

// Returns the new column's position.
fn Layout.add_column(edit self, cost: F64, high: F64) -> Size {
  column = @costs.size
  @costs.push(cost)
  @highs.push(high)
  column
}

// The simplex breaks ties by position, so reordering the columns can change which conflict is
// listed.
fn Rationing.new(lots: [Lot], orders: [Order]) -> Rationing {
  var layout = Layout {}
  premium_columns = lots.map(lot => layout.add_column(F64(lot.grams * lot.chests), 1.0))
  var demands =
    orders.map(order => Demand { worth_column: layout.add_column(-F64(order.least), 1.0) })
  for at, order in orders { demands[at].add_quotas(lots, order, edit layout) }
  for at, order in orders { demands[at].add_ends(lots, order, edit layout) }
  for demand in demands { demand.hand_out_required(premium_columns, edit layout.costs) }

  simplex = Simplex(layout.costs, List.filled(layout.costs.size, 0.0), layout.highs)
  Rationing { simplex, costs: layout.costs, premium_columns, demands }
}

// Adds a quota for each lot that the order names, and a column for each cap that needs one.
fn Demand.add_quotas(edit self, lots: [Lot], order: Order, edit layout: Layout) {
  picking = picking.of_order(lots, order) else return
  for target in order.targets {
    :lot(at) = target.item else continue
    Lot { grams, chests, .. } = lots[at]
    Range { low, high } = picking.limits[at].fit(Range { low: 0, high: chests })
    is_capped = low != high and high < chests and layout.costs.size < max_columns_for_caps
    @quotas[at] = Quota {
      required_grams: F64(low * grams),
      is_fixed: low == high,
      cap_column: if is_capped {
        layout.add_column(F64((high - low) * grams), max_multiplier)
      } else {
        none
      },
    }
  }
}

// Adds a column for each end of a range that a blend could miss.
fn Demand.add_ends(edit self, lots: [Lot], order: Order, edit layout: Layout) {
  for target in order.targets {
    :average(measure) = target.item else continue
    levels = lots.map(lot => Int(lot.level(measure)))
    for leeways in [
      levels.map(level => level - target.low),
      levels.map(level => target.high - level),
    ] {
      if leeways.all(leeway => leeway >= 0) { continue }

      widest = F64(leeways.map(leeway => leeway.abs()).max() else panic("a leeway is negative"))
      column = layout.add_column(0.0, max_multiplier)
      @ends.push(RangeEnd { target, column, leeways: leeways.map(leeway => F64(leeway) / widest) })
    }
  }

  // Averages alone can always be met at the least weight, but a required lot may need diluting.
  if @quotas.any((_, quota) => quota.required_grams > 0.0) {
    column = layout.add_column(F64(order.most), max_multiplier)
    @ends.push(RangeEnd { target: none, column, leeways: List.filled(lots.size, -1.0) })
  }
}

// Takes the required chests out of the stock, and counts them toward the order's weight and ranges.
fn Demand.hand_out_required(self, premium_columns: [Size], edit costs: [F64]) {
  for lot, quota in @quotas {
    costs[premium_columns[lot]] -= quota.required_grams
    costs[@worth_column] += quota.required_grams
    for end in @ends { costs[end.column] += quota.required_grams * end.leeways[lot] }
  }
}

fn Rationing.premium(self, lot: Size) -> F64 { @simplex.value(@premium_columns[lot]) }

// An order has no use for most lots, so one only gets a row when the solution contradicts it.
fn Rationing.add_broken_rows(edit self) -> Bool {
  (row_count, lot_count) = (@rows.size, @premium_columns.size)
  for order in 0..@demands.size {
    // Each order breaks ties from another place in the stock, so that they don't all want one lot.
    start = order * lot_count / @demands.size
    demand = @demands[order]
    excesses = List.filled_by(lot_count, lot => @excess(demand, lot))
    broken = List
      .filled_by(lot_count, lot => Size(lot))
      .filter(lot => excesses[lot] > tolerance and not @rows.has((order, lot)))
      .filter(lot => not (demand.quotas.get(lot) is some(quota) and quota.is_fixed))
      .sorted_by(lot => (-excesses[lot], (start + lot) % lot_count))
    for lot in broken.first_items(rows_per_order) { @add_row(order, lot) }
  }

  @rows.size > row_count
}

fn Rationing.excess(self, demand: Demand, lot: Size) -> F64 {
  var excess = @simplex.value(demand.worth_column) - @premium(lot)
  for end in demand.ends { excess += @simplex.value(end.column) * end.leeways[lot] }
  excess
}

fn Rationing.add_row(edit self, order: Size, lot: Size) {
  demand = @demands[order]
  var rates = List.filled(@costs.size, 0.0)
  (rates[demand.worth_column], rates[@premium_columns[lot]]) = (1.0, -1.0)
  for end in demand.ends { rates[end.column] = end.leeways[lot] }
  if demand.quotas.get(lot)?.cap_column is some(column) { rates[column] = -1.0 }
  @simplex.add_row(rates, -F64.infinity(), 0.0)
  _ = @rows.add((order, lot))
}

// What the order adds to the shortfall.
fn Rationing.worth(self, demand: Demand) -> F64 {
  var columns = [demand.worth_column] + demand.ends.map(end => end.column), worth = 0.0
  for lot, quota in demand.quotas {
    worth += quota.required_grams * @premium(lot)
    if quota.cap_column is some(column) { columns.push(column) }
  }

  for column in columns { worth -= @costs[column] * @simplex.value(column) }

  worth
}

// Whether it makes the order take tea that it would rather not, or keeps it from tea that it wants.
fn Rationing.is_binding(self, demand: Demand, target: Target) -> Bool {
  match target.item {
    :average(_) => demand.ends.any(end => end.target == target and @simplex.value(end.column) > 0.0)
    :lots => false
    :chests_per_lot => demand.quotas.any((lot, quota) => @is_felt(demand, lot, quota))
    :lot(lot) => demand.quotas.get(lot) is some(quota) and @is_felt(demand, lot, quota)
  }
}

fn Rationing.is_felt(self, demand: Demand, lot: Size, quota: Quota) -> Bool {
  excess = @excess(demand, lot)
  excess > tolerance
    or (excess < -tolerance and quota.required_grams > 0.0)
    or (quota.cap_column is some(column) and @simplex.value(column) > 0.0)
}

// Spares the orders that are worth least, for as long as the rest are worth more than the stock,
// and every target that isn't binding.
fn Rationing.suspects(self, orders: [Order]) -> List<Order> {
  claim is_drawn_from(result, orders)

  worths = @demands.map(demand => @worth(demand))
  var shortfall = -@simplex.cost(), is_spared = List.filled(orders.size, false)
  for at in List.filled_by(orders.size, at => at).sorted_by(at => (worths[at], -at)) {
    shortfall -= worths[at]
    is_spared[at] = shortfall > smallest_shortfall
  }

  var suspects = List<Order>()
  for at, order in orders {
    invariant is_drawn_from(suspects, orders[..at])

    if is_spared[at] { continue }
    targets = order.targets.filter(target => @is_binding(@demands[at], target))
    suspects.push(Order { ..order, targets })
  }

  suspects
}
