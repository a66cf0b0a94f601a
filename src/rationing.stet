// Shares out the stock among all the orders, with chests allowed to be split, to see if it falls
// short. It looks for a premium on each lot at which the orders are worth more than the whole
// stock.
//
// Everything here is in floating point, and is only advice.
import ./bounds { Range }
import ./meter { Meter }
import ./picking
import ./rules { is_drawn_from }
import ./shortfalls { has_shortfall }
import ./simplex { Simplex }
import ./tea { Lot, Order, Target }

// The tableau grows with the square of the day, so a larger one would hold up the search for a
// plan.
const max_lots = 400
const max_orders = 40

// For the same reason, a cap on a lot is overlooked once there are this many columns.
const max_columns_for_caps = 1_500

const max_passes = 1_000  // For all the rounds of adding rows together.
const rows_per_order = 10

// In cents for a gram. A tariff rounds its premiums, so they shouldn't be small beside any price.
const top_premium = 1e5

const few_orders = 8
const max_multiplier = 1e4
const tolerance = 1e-9
const smallest_shortfall = 1e-3  // In grams.

pub data Shortage {
  premiums: List<F64>,    // For a chest of each lot, in cents.
  suspects: List<Order>,  // The orders and targets that seem to be enough to cause it.
}

// One end of a target, and how far each lot is on the right side of it, from -1 to 1. With no
// target, it's the top of the order's weight.
type RangeEnd { target: Target?, column: Size, leeways: List<F64> }

// What an order may take of a lot that it names. A cap that leaves it a choice has a multiplier.
type Quota { required_grams: F64, is_fixed: Bool, cap_column: Size? }

// The simplex's columns are a premium on a gram of each lot, a worth for a gram of each order, and
// a multiplier for each end. Each row says that an order is worth no more than one lot's premium,
// less what that lot does for its ends. Its cost is the stock's premiums less the orders' worth.
//
// Required chests are handed out first, so that all this is about the rest of the stock and of each
// order. An order has no row for a lot that it can't take any more of.
type Rationing {
  simplex: Simplex,
  costs: List<F64>,
  lot_count: Size,
  ends: List<List<RangeEnd>>,
  quotas: List<Map<Size, Quota>>,
  rows: Set<(Size, Size)> = Set(),  // The order and the lot of each row.
}

// Returns none if there's enough tea, if the day is too large, or if the meter stops it.
//
// The heaviest orders are the slowest to ration, and the likeliest to be at fault, so they're first
// tried without the rest.
pub fn find_shortage(lots: [Lot], orders: [Order], edit meter: Meter) -> Shortage? {
  claim if result is some(shortage) { is_drawn_from(shortage.suspects, orders) }

  if lots.size > max_lots or orders.size > max_orders { return none }

  if orders.size > few_orders {
    heaviest = orders.sorted_by(order => -order.least)[..few_orders]
    few = orders.filter(order => heaviest.has(order))
    if ration(lots, few, edit meter) is some(shortage) { return shortage }
  }

  ration(lots, orders, edit meter)
}

fn ration(lots: [Lot], orders: [Order], edit meter: Meter) -> Shortage? {
  claim if result is some(shortage) { is_drawn_from(shortage.suspects, orders) }

  var rationing = Rationing(lots, orders), passes_left = max_passes
  while has_shortfall(edit rationing.simplex, smallest_shortfall, edit passes_left, edit meter) {
    if not rationing.add_broken_rows() {
      premiums = List.filled_by(lots.size, at => {
        max(rationing.simplex.value(at), 0.0) * F64(lots[at].grams) * top_premium
      })

      return Shortage { premiums, suspects: rationing.suspects(orders) }
    }
  }

  none
}

fn Rationing.new(lots: [Lot], orders: [Order]) -> Rationing {
  var costs = lots.map(lot => F64(lot.grams * lot.chests)) + orders.map(order => -F64(order.least))
  var ends = List.filled(orders.size, List<RangeEnd>()), quotas = List<Map<Size, Quota>>()
  for order in orders { quotas.push(quotas_of(lots, order, edit costs)) }

  for at, order in orders {
    for target in order.targets {
      :average(measure) = target.item else continue
      levels = lots.map(lot => Int(lot.level(measure)))
      for leeways in [
        levels.map(level => level - target.low),
        levels.map(level => target.high - level),
      ] {
        if leeways.all(leeway => leeway >= 0) { continue }

        widest = F64(leeways.map(leeway => leeway.abs()).max() else panic("a leeway is negative"))
        ends[at].push(RangeEnd {
          target,
          column: costs.size,
          leeways: leeways.map(leeway => F64(leeway) / widest),
        })

        costs.push(0.0)
      }
    }

    // Averages alone can always be met at the least weight, but a required lot may need diluting.
    if quotas[at].any((_, quota) => quota.required_grams > 0.0) {
      leeways = List.filled(lots.size, -1.0)
      ends[at].push(RangeEnd { target: none, column: costs.size, leeways })
      costs.push(F64(order.most))
    }

    for lot, quota in quotas[at] {
      costs[lot] -= quota.required_grams
      costs[lots.size + at] += quota.required_grams
      for end in ends[at] { costs[end.column] += quota.required_grams * end.leeways[lot] }
    }
  }

  highs = List.filled_by(costs.size, at => if at < lots.size + orders.size {
    1.0
  } else {
    max_multiplier
  })

  simplex = Simplex(costs, List.filled(costs.size, 0.0), highs)
  Rationing { simplex, costs, lot_count: lots.size, ends, quotas }
}

// Adds a column to `costs` for each cap that needs one.
fn quotas_of(lots: [Lot], order: Order, edit costs: List<F64>) -> Map<Size, Quota> {
  var quotas = Map<Size, Quota>()
  picking = picking.of_order(lots, order) else return quotas
  for target in order.targets {
    :lot(at) = target.item else continue
    Lot { grams, chests, .. } = lots[at]
    Range { low, high } = picking.limits[at].fit(Range { low: 0, high: chests })
    is_capped = low != high and high < chests and costs.size < max_columns_for_caps
    quotas[at] = Quota {
      required_grams: F64(low * grams),
      is_fixed: low == high,
      cap_column: if is_capped { costs.size } else { none },
    }

    if is_capped { costs.push(F64((high - low) * grams)) }
  }

  quotas
}

// An order has no use for most lots, so one only gets a row when the solution contradicts it.
fn Rationing.add_broken_rows(edit self) -> Bool {
  row_count = @rows.size
  for order in 0..@ends.size {
    // Each order breaks ties from another place in the stock, so that they don't all want one lot.
    start = order * @lot_count / @ends.size
    excesses = List.filled_by(@lot_count, lot => @excess(order, lot))
    broken = List
      .filled_by(@lot_count, lot => Size(lot))
      .filter(lot => excesses[lot] > tolerance and not @rows.has((order, lot)))
      .filter(lot => not (@quotas[order].get(lot) is some(quota) and quota.is_fixed))
      .sorted_by(lot => (-excesses[lot], (start + lot) % @lot_count))
    for lot in broken.first_items(rows_per_order) { @add_row(order, lot) }
  }

  @rows.size > row_count
}

fn Rationing.excess(self, order: Size, lot: Size) -> F64 {
  var excess = @simplex.value(@lot_count + order) - @simplex.value(lot)
  for end in @ends[order] { excess += @simplex.value(end.column) * end.leeways[lot] }
  excess
}

fn Rationing.add_row(edit self, order: Size, lot: Size) {
  var rates = List.filled(@costs.size, 0.0)
  (rates[@lot_count + order], rates[lot]) = (1.0, -1.0)
  for end in @ends[order] { rates[end.column] = end.leeways[lot] }
  if @quotas[order].get(lot)?.cap_column is some(column) { rates[column] = -1.0 }
  @simplex.add_row(rates, -F64.infinity(), 0.0)
  _ = @rows.add((order, lot))
}

// What the order adds to the shortfall.
fn Rationing.worth(self, order: Size) -> F64 {
  var columns = [@lot_count + order] + @ends[order].map(end => end.column), worth = 0.0
  for lot, quota in @quotas[order] {
    worth += quota.required_grams * @simplex.value(lot)
    if quota.cap_column is some(column) { columns.push(column) }
  }

  for column in columns { worth -= @costs[column] * @simplex.value(column) }

  worth
}

// Whether it makes the order take tea that it would rather not, or keeps it from tea that it wants.
fn Rationing.is_binding(self, order: Size, target: Target) -> Bool {
  match target.item {
    :average(_) =>
      @ends[order].any(end => end.target == target and @simplex.value(end.column) > 0.0)
    :lots => false
    :chests_per_lot => @quotas[order].any((lot, quota) => @is_felt(order, lot, quota))
    :lot(lot) => @quotas[order].get(lot) is some(quota) and @is_felt(order, lot, quota)
  }
}

fn Rationing.is_felt(self, order: Size, lot: Size, quota: Quota) -> Bool {
  excess = @excess(order, lot)
  excess > tolerance
    or (excess < -tolerance and quota.required_grams > 0.0)
    or (quota.cap_column is some(column) and @simplex.value(column) > 0.0)
}

// Spares the orders that are worth least, for as long as the rest are worth more than the stock,
// and every target that isn't binding.
fn Rationing.suspects(self, orders: [Order]) -> List<Order> {
  claim is_drawn_from(result, orders)

  worths = List.filled_by(orders.size, at => @worth(at))
  var shortfall = -@simplex.cost(), is_spared = List.filled(orders.size, false)
  for at in List.filled_by(orders.size, at => at).sorted_by(at => (worths[at], -at)) {
    shortfall -= worths[at]
    is_spared[at] = shortfall > smallest_shortfall
  }

  var suspects = List<Order>()
  for at, order in orders {
    invariant is_drawn_from(suspects, orders[..at])

    if is_spared[at] { continue }
    targets = order.targets.filter(target => @is_binding(at, target))
    suspects.push(Order { ..order, targets })
  }

  suspects
}
