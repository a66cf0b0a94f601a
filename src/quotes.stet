// Exact lower bounds on the cost of a whole plan.
//
// Charge a premium on each chest that's used, and refund it on every chest in stock. No valid plan
// gets dearer by that, since it uses no more than the stock. And the orders are now independent, so
// the sum of their cheapest recipes, less the refund, is a floor for every plan.
import ./blend { Blend }
import ./bounds { Range }
import ./floors { Floor }
import ./meter { Meter }
import ./recipes { Hunt }
import ./tea { Lot, Order }
import ./vectors { total }

// A tariff's costs are scaled up to about this, so that premiums can be fractions of a cent.
const full_scale = 1e15

pub type Day {
  pub readonly lots: List<Lot>,
  pub readonly orders: List<Order>,
  pub readonly blends: List<Blend>,
}

pub fn Day.new(take lots: List<Lot>, take orders: List<Order>) -> Day {
  blends = orders.map(order => blend.of_order(lots, order))
  Day { lots, orders, blends }
}

// A set of plans: for each order, the range of chests that it may take from each lot.
pub type Region = List<List<Range>>

pub type Premium = Int where it >= 0

// A chest costs `weight` times its price, plus its lot's premium. With a weight of 0, prices don't
// count, and a floor above 0 shows that the stock can't cover the orders.
pub data Tariff { weight: Int, premiums: List<Premium> } where weight >= 0

// Takes premiums in cents.
pub fn Tariff.new(lots: [Lot], premiums: [F64], counts_prices: Bool = true) -> Tariff {
  var dearest = 1.0
  for at, lot in lots { dearest = max(dearest, F64(lot.cents) + premiums[at]) }

  scale = (full_scale / dearest).floor()
  weight = scale.to_int(low: 0) else panic("prices and premiums are finite")
  Tariff {
    weight: if counts_prices { weight } else { 0 },
    premiums: premiums.map(premium => {
      (premium * scale).to_int(low: 0) else panic("a premium is finite and not negative")
    }),
  }
}

pub fn Tariff.costs(self, lots: [Lot]) -> List<Int> {
  List.filled_by(lots.size, at => @weight * lots[at].cents + @premiums[at])
}

// Runs each order's hunt at the tariff, and returns a floor for the valid plans in the region.
pub fn quote(
  day: Day,
  region: Region,
  tariff: Tariff,
  edit hunts: [Hunt],
  edit meter: Meter,
) -> Floor {
  costs = tariff.costs(day.lots)
  var least =
    -total(tariff.premiums.map(premium => Int(premium)), day.lots.map(lot => Int(lot.chests)))
  for order, blend in day.blends {
    floor = recipes.search(blend, costs, region[order], edit hunts[order], edit meter)
    :at_least(cost) = floor else return :unreachable
    least += cost
  }

  floors.from_scaled(least, tariff.weight)
}

pub fn Day.whole_region(self) -> Region {
  List.filled(@orders.size, @lots.map(lot => Range { low: 0, high: lot.chests }))
}
