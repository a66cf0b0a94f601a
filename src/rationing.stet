// Shares out the stock among all the orders, with chests allowed to be split, to see if it falls
// short. It looks for a premium on each lot at which the orders are worth more than the whole
// stock.
//
// Everything here is in floating point, and is only advice.
import ./meter { Meter }
import ./rules { is_drawn_from }
import ./simplex { Simplex }
import ./tea { Lot, Order, Target }

// The tableau grows with the square of the day, so a larger one would hold up the search for a
// plan.
const max_lots = 400
const max_orders = 40

// Ties can make the simplex method cycle, so there's a limit on the passes.
const max_passes = 1_000
const pivots_per_pass = 100
const rows_per_order = 10

// In cents for a gram. A tariff rounds its premiums, so they shouldn't be small beside any price.
const top_premium = 1e5

const few_orders = 8
const max_multiplier = 1e4
const tolerance = 1e-9
const smallest_shortfall = 1e-3  // In grams.

pub data Shortage {
  premiums: List<F64>,    // For a chest of each lot, in cents.
  suspects: List<Order>,  // The orders and targets that seem to be enough to cause it.
}

// One end of a target, and how far each lot is on the right side of it, from -1 to 1.
type Limit { target: Target, column: Size, margins: List<F64> }

// The simplex's columns are a premium on a gram of each lot, a worth for a gram of each order, and
// a multiplier for each limit. Each row says that an order is worth no more than one lot's premium,
// less what that lot does for its limits. Its cost is the stock's premiums less the orders' worth.
type Rationing {
  simplex: Simplex,
  column_count: Size,
  lot_count: Size,
  limits: List<List<Limit>>,
  rows: Set<(Size, Size)> = Set(),  // The order and the lot of each row.
}

// Returns none if there's enough tea, if the day is too large, or if the meter stops it.
//
// The heaviest orders are the slowest to ration, and the likeliest to be at fault, so they're first
// tried without the rest.
pub fn find_shortage(lots: [Lot], orders: [Order], edit meter: Meter) -> Shortage? {
  claim if result is some(shortage) { is_drawn_from(shortage.suspects, orders) }

  if lots.size > max_lots or orders.size > max_orders { return none }

  if orders.size > few_orders {
    heaviest = orders.sorted_by(order => -order.least)[..few_orders]
    few = orders.filter(order => heaviest.has(order))
    if ration(lots, few, edit meter) is some(shortage) { return shortage }
  }

  ration(lots, orders, edit meter)
}

fn ration(lots: [Lot], orders: [Order], edit meter: Meter) -> Shortage? {
  claim if result is some(shortage) { is_drawn_from(shortage.suspects, orders) }

  var rationing = Rationing(lots, orders)
  for _ in 0..max_passes {
    if meter.is_stopped { break }
    meter.spend(1 + rationing.rows.size * rationing.column_count / 500)
    outcome = rationing.simplex.solve(pivots_per_pass, -smallest_shortfall)
    if rationing.simplex.cost() > -smallest_shortfall or outcome is :infeasible(_) { break }
    if outcome is :optimal and not rationing.add_broken_rows() {
      premiums = List.filled_by(lots.size, at => {
        max(rationing.simplex.value(at), 0.0) * F64(lots[at].grams) * top_premium
      })

      return Shortage { premiums, suspects: rationing.suspects(orders) }
    }
  }

  none
}

// An order's targets are averages, so if it can be filled at all, it can be at its least weight.
fn Rationing.new(lots: [Lot], orders: [Order]) -> Rationing {
  var costs = lots.map(lot => F64(lot.grams * lot.chests)) + orders.map(order => -F64(order.least))
  var highs = List.filled(costs.size, 1.0), limits = List.filled(orders.size, List<Limit>())
  for at, order in orders {
    for target in order.targets {
      :average(measure) = target.item else continue
      levels = lots.map(lot => Int(lot.level(measure)))
      for margins in [
        levels.map(level => level - target.low),
        levels.map(level => target.high - level),
      ] {
        if margins.all(margin => margin >= 0) { continue }

        widest = F64(margins.map(margin => margin.abs()).max() else panic("a margin is negative"))
        limits[at].push(Limit {
          target,
          column: costs.size,
          margins: margins.map(margin => F64(margin) / widest),
        })

        costs.push(0.0)
        highs.push(max_multiplier)
      }
    }
  }

  simplex = Simplex(costs, List.filled(costs.size, 0.0), highs)
  Rationing { simplex, column_count: costs.size, lot_count: lots.size, limits }
}

// An order has no use for most lots, so one only gets a row when the solution contradicts it.
fn Rationing.add_broken_rows(edit self) -> Bool {
  row_count = @rows.size
  for order in 0..@limits.size {
    // Each order breaks ties from another place in the stock, so that they don't all want one lot.
    start = order * @lot_count / @limits.size
    excesses = List.filled_by(@lot_count, lot => @excess(order, lot))
    broken = List
      .filled_by(@lot_count, lot => Size(lot))
      .filter(lot => excesses[lot] > tolerance and not @rows.has((order, lot)))
      .sorted_by(lot => (-excesses[lot], (start + lot) % @lot_count))
    for lot in broken.first_items(rows_per_order) { @add_row(order, lot) }
  }

  @rows.size > row_count
}

fn Rationing.excess(self, order: Size, lot: Size) -> F64 {
  var excess = @simplex.value(@lot_count + order) - @simplex.value(lot)
  for limit in @limits[order] { excess += @simplex.value(limit.column) * limit.margins[lot] }
  excess
}

fn Rationing.add_row(edit self, order: Size, lot: Size) {
  var rates = List.filled(@column_count, 0.0)
  (rates[@lot_count + order], rates[lot]) = (1.0, -1.0)
  for limit in @limits[order] { rates[limit.column] = limit.margins[lot] }
  @simplex.add_row(rates, -F64.infinity(), 0.0)
  _ = @rows.add((order, lot))
}

// Spares the orders that are worth least, for as long as the rest are worth more than the stock,
// and every target that has no multiplier.
fn Rationing.suspects(self, orders: [Order]) -> List<Order> {
  claim is_drawn_from(result, orders)

  worths =
    List.filled_by(orders.size, at => @simplex.value(@lot_count + at) * F64(orders[at].least))
  var shortfall = -@simplex.cost(), is_spared = List.filled(orders.size, false)
  for at in List.filled_by(orders.size, at => at).sorted_by(at => (worths[at], -at)) {
    shortfall -= worths[at]
    is_spared[at] = shortfall > smallest_shortfall
  }

  var suspects = List<Order>()
  for at, order in orders {
    invariant is_drawn_from(suspects, orders[..at])

    if is_spared[at] { continue }
    binding =
      @limits[at].filter(limit => @simplex.value(limit.column) > 0.0).map(limit => limit.target)
    suspects.push(Order { ..order, targets: order.targets.filter(target => binding.has(target)) })
  }

  suspects
}
