// Lets the market and the orders answer each other until the premiums settle. The market proposes
// premiums, and each order looks for its cheapest recipe at those. This is column generation.
import ./book { Book }
import ./days { Day, Region }
import ./floors { Floor, higher }
import ./market { Market, Mix, Premiums }
import ./meter { Meter }
import ./quotes { Tariff, quote }
import ./recipes { Hunt }
import ./tea { Plan, Recipe }
import ./vectors { total }

// How many rounds there may be, and how many steps each order's hunt may take in one. Most rounds
// are quick, and a thorough one confirms that the premiums have settled.
pub data Effort { rounds: Int, quick: Int, thorough: Int }

pub fn Effort.increased(self) -> Effort {
  Effort { rounds: @rounds * 3 / 2, quick: @quick * 3 / 2, thorough: @thorough * 4 }
}

pub data Deal {
  floor: Floor,
  premiums: Premiums,
  mix: Mix? = none,
  estimate: F64 = F64.infinity(),  // What the mix costs, in cents.
  needs_more_effort: Bool,         // Whether longer hunts might raise the floor.
}

// Stops as soon as the floor reaches `goal`.
pub fn bargain(
  day: Day,
  region: Region,
  start: Premiums,
  goal: Floor,
  effort: Effort,
  edit book: Book,
  edit meter: Meter,
) -> Deal {
  claim day.is_floor(region, result.floor)

  var known = List.filled_by(day.orders.size, order => book.recipes_in(order, region[order]))
  var tariff = Tariff(day.lots, start)
  var hunts =
    known.map(recipes => Hunt { steps_left: if recipes.is_empty() { effort.thorough } else { 1 } })
  var floor = quote(day, region, tariff, edit hunts, edit meter)
  for order, hunt in hunts {
    for recipe in hunt.found { book.note(order, recipe) }
    known[order].extend(hunt.found)
  }

  // A hunt that stopped at its cap on depth, with steps to spare, would do no better with more.
  lacking = List.filled_by(known.size, order => order).filter(order => known[order].is_empty())
  if not lacking.is_empty() {
    needs_more_effort = lacking.any(order => hunts[order].is_exhausted())
    return Deal { floor, premiums: start, needs_more_effort }
  }

  var market = Market(day.lots, known, start), was_thorough = false
  for _ in 0..effort.rounds {
    if meter.is_stopped { break }
    market.propose(steps => {
      meter.spend(steps)
      not meter.is_stopped
    })

    is_settled = market.is_settled()
    if meter.is_stopped or not floor.is_below(goal) or is_settled and was_thorough { break }

    premiums = if is_settled { market.best_premiums() } else { market.proposal() }
    tariff =
      Tariff(day.lots, premiums, counts_prices: not (is_settled and market.is_short_of_stock()))
    steps = if is_settled { effort.thorough } else { effort.quick }
    is_rough = tariff.weight == 0 or (goal is :unreachable and market.has_steep_premium())
    hunts = hunts_to_beat(day, market.cheapest_known(premiums), tariff, steps, is_rough)
    floor = higher(floor, quote(day, region, tariff, edit hunts, edit meter))
    for order, hunt in hunts {
      for recipe in hunt.found { book.note(order, recipe) }
      market.learn(order, hunt.found)
    }

    if market.has_steep_premium() {
      floor = higher(floor, glance_for_shortage(day, region, premiums, edit meter))
    }

    if not is_settled { market.recenter() }
    was_thorough = is_settled
  }

  mix = market.mix()
  for order, portions in mix {
    for portion in portions { book.note(order, portion.recipe) }
  }

  Deal {
    floor,
    premiums: market.best_premiums(),
    mix: if mix.all(portions => not portions.is_empty()) { mix } else { none },
    estimate: market.estimate(),
    needs_more_effort: hunts.any(hunt => hunt.is_exhausted()),
  }
}

// A plain shortage shows up with split chests, long before the premiums have finished climbing.
fn glance_for_shortage(day: Day, region: Region, premiums: Premiums, edit meter: Meter) -> Floor {
  claim day.is_floor(region, result)

  var hunts = List.filled(day.orders.size, Hunt { steps_left: 1 })
  quote(day, region, Tariff(day.lots, premiums, counts_prices: false), edit hunts, edit meter)
}

// Whether these premiums show that the orders want more of some tea than the stock could give.
pub fn proves_shortage(day: Day, premiums: Premiums, edit meter: Meter) -> Bool {
  claim if result {
    every plan: Plan { not day.accepts(plan) }
  }

  glance_for_shortage(day, day.whole_region(), premiums, edit meter) is :unreachable
}

// The tolerances add up to a quarter of a cent, so a floor can still round up to the true cost.
//
// But under steep premiums that's less than the rounding error in a hunt's floors, and it would try
// every recipe that ties. A rough hunt only looks for a shortage, and can overlook a millionth.
fn hunts_to_beat(
  day: Day,
  best: [Recipe],
  tariff: Tariff,
  steps: Int,
  is_rough: Bool,
) -> List<Hunt> {
  costs = tariff.costs(day.lots)
  best.map(recipe => {
    cost = total(costs, recipe)
    tolerance = if is_rough { cost / 1_000_000 } else { tariff.weight / (4 * best.size) }
    var hunt = Hunt { steps_left: steps, tolerance }
    hunt.aim_below(cost)
    hunt
  })
}

// Takes the recipe with the largest share of each order. Together they may overdraw the stock.
pub fn main_recipes(mix: Mix) -> Plan {
  mix.map(portions => {
    largest = portions.max_by(portion => portion.share) else panic("a deal's mix has every order")
    largest.recipe
  })
}
