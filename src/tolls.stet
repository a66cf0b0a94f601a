// Exact lower bounds on the cost of a recipe that has picking rules.
//
// Charge a toll for each lot that's used, and refund it for as many lots as the order allows. No
// recipe that keeps the rules gets dearer by that. Each lot can then be judged by itself: it's left
// out, or it pays the toll and gives at least its smallest pick. A toll below 0 is a reward, for an
// order that has to use more lots than it would like.
import ./bounds { Inequality, Multipliers, Range, Row, Space, combine, exact, in_box }
import ./floors { Floor }
import ./picking { Picking, is_undecided }
import ./rules { lot_count }
import ./tea { Recipe }
import ./vectors { dot, dot_up_to, item, none_negative }

// What one lot is charged, and the chests that it may give.
type Offer { slope: i128, toll: i128, range: Range, smallest: Int }

spec fn Offer.admits(self, chests: Int) -> Bool {
  @range.low <= chests <= @range.high and (chests == 0 or chests >= max(@smallest, 1))
}

spec fn Offer.charge(self, chests: Int) -> Int {
  @slope * chests + if chests > 0 { @toll } else { 0 }
}

spec fn Offer.lowest_if_used(self) -> Int {
  @toll + @slope * if @slope >= 0 { max(@range.low, max(@smallest, 1)) } else { @range.high }
}

spec fn Offer.lowest(self) -> Int {
  if @range.high <= 0 { return 0 }
  if @range.low > 0 { @lowest_if_used() } else { min(@lowest_if_used(), 0) }
}

spec fn are_admitted(offers: [Offer], recipe: [Int]) -> Bool {
  recipe.size == offers.size and every lot, offer in offers { offer.admits(recipe[lot]) }
}

spec fn lowest_up_to(offers: [Offer], size: Int) -> Int {
  if size <= 0 or size > offers.size { return 0 }
  lowest_up_to(offers, size - 1) + offers[size - 1].lowest()
}

// How much more than the lowest the first `size` lots are charged.
spec fn excess_up_to(offers: [Offer], recipe: [Int], size: Int) -> Int {
  if size <= 0 or size > offers.size { return 0 }
  offer = offers[size - 1]
  excess_up_to(offers, recipe, size - 1) + offer.charge(item(recipe, size - 1)) - offer.lowest()
}

// Returns a floor for the recipes in the space that keep the picking rules, and shrinks its box to
// those that might cost less than `goal`.
pub fn narrow(
  picking: Picking,
  edit space: Space,
  rows: [Row],
  costs: [Int],
  multipliers: Multipliers,
  goal: Floor,
) -> Floor {
  proved require none_negative(costs)
  claim space.spans == old space.spans
  claim every recipe: Recipe {
    if (old space).holds(rows, recipe) and picking.admits(recipe) {
      result.allows(dot(costs, recipe))
        and (goal.allows(dot(costs, recipe)) or in_box(space.box, recipe))
    }
  }

  inequality = combine(rows, space.spans, costs, multipliers)
  (offers, least) = offers_at_toll(picking, space.box, inequality)
  floor = floors.from_scaled(least, inequality.weight)
  prove every recipe: Recipe {
    if space.holds(rows, recipe) and picking.admits(recipe) {
      floor.allows(dot(costs, recipe))
        and least + excess_up_to(offers, recipe, offers.size)
          <= inequality.weight * dot(costs, recipe)
    }
  } by {
    no_lot_exceeds_the_sum(offers, recipe, offers.size)
  }

  if goal is :at_least(too_dear) and floor.is_below(goal) {
    slack = (too_dear - 1) * inequality.weight - least
    if slack >= 0 { space.box = box_within(offers, slack) }
  }

  floor
}

// Returns an offer for each lot, and the least that the inequality's right side can come to.
fn offers_at_toll(picking: Picking, box: [Range], inequality: Inequality) -> (List<Offer>, i128) {
  require inequality.slopes.size == box.size, picking.limits.size == box.size
  claim every recipe: Recipe {
    if in_box(box, recipe) and picking.admits(recipe) {
      are_admitted(result.0, recipe)
        and result.1 + excess_up_to(result.0, recipe, box.size)
          <= inequality.constant + dot(exact(inequality.slopes), recipe)
    }
  }

  toll = best_toll(picking, inequality.slopes, box)
  offers = List.filled_by(box.size, lot => Offer {
    slope: inequality.slopes[lot],
    toll,
    range: box[lot],
    smallest: picking.limits[lot].smallest,
  })

  refund = toll * if toll > 0 { picking.lots.high } else { picking.lots.low }
  least = inequality.constant - refund + least_charge(offers)
  prove every recipe: Recipe {
    if in_box(box, recipe) and picking.admits(recipe) {
      least + excess_up_to(offers, recipe, box.size)
        <= inequality.constant + dot(exact(inequality.slopes), recipe)
    }
  } by {
    prove toll * lot_count(recipe) <= refund
    charges_add_up(offers, exact(inequality.slopes), toll, recipe, box.size)
  }

  (offers, least)
}

fn least_charge(offers: [Offer]) -> i128 {
  claim result == lowest_up_to(offers, offers.size)

  var least: i128 = 0
  for offer in offers { least += offer.least() }

  least
}

fn box_within(offers: [Offer], slack: i128) -> List<Range> {
  claim every recipe: Recipe {
    if are_admitted(offers, recipe) and excess_up_to(offers, recipe, offers.size) <= slack {
      in_box(result, recipe)
    }
  } by {
    no_lot_exceeds_the_sum(offers, recipe, offers.size)
  }

  offers.map(offer => offer.within(slack))
}

proof fn charges_add_up(offers: [Offer], slopes: [Int], toll: Int, recipe: [Int], size: Int) {
  require slopes.size == offers.size, recipe.size == offers.size, 0 <= size <= offers.size
  require every lot, offer in offers { offer.slope == slopes[lot] and offer.toll == toll }
  claim lowest_up_to(offers, size) + excess_up_to(offers, recipe, size)
    == dot_up_to(slopes, recipe, size) + toll * lot_count(recipe[..size])
  decreases size

  if size > 0 { charges_add_up(offers, slopes, toll, recipe, size - 1) }
}

// No lot is charged less than its lowest, so none is further above that than all of them are.
proof fn no_lot_exceeds_the_sum(offers: [Offer], recipe: [Int], size: Int) {
  require are_admitted(offers, recipe), 0 <= size <= offers.size
  claim excess_up_to(offers, recipe, size) >= 0
  claim every lot in 0..size {
    offers[lot].charge(recipe[lot]) - offers[lot].lowest() <= excess_up_to(offers, recipe, size)
  }

  decreases size

  if size > 0 { no_lot_exceeds_the_sum(offers, recipe, size - 1) }
}

fn Offer.least_if_used(self) -> i128 {
  @toll + @slope * if @slope >= 0 { max(@range.low, max(@smallest, 1)) } else { @range.high }
}

fn Offer.least(self) -> i128 {
  claim result == @lowest()

  if @range.high <= 0 { return 0 }
  if @range.low > 0 { @least_if_used() } else { min(@least_if_used(), 0) }
}

// The chests whose charge is no more than `slack` above the least.
fn Offer.within(self, slack: i128) -> Range {
  claim every chests: Int {
    if @admits(chests) and @charge(chests) <= @lowest() + slack {
      result.low <= chests <= result.high
    }
  }

  var Range { low, high } = @range
  if low >= high { return @range }

  most = @least() + slack
  room = most - @least_if_used()
  if room < 0 { return Range { low, high: min(high, 0) } }

  start = max(low, max(@smallest, 1))
  if most < 0 { low = start }
  if @slope.abs() * (high - start) <= room { return Range { low, high } }

  reach = Int(room / @slope.abs())
  if @slope > 0 { high = start + reach } else if low > 0 { low = high - reach }
  Range { low, high }
}

// Any toll gives a true floor. The highest comes from one at which the last lot that's wanted just
// pays its way.
fn best_toll(picking: Picking, slopes: [i128], box: [Range]) -> i128 {
  var used = 0, bargains = List<i128>(), others = List<i128>()
  for lot, range in box {
    if range.low > 0 { used += 1 }
    if not is_undecided(range) { continue }

    slope = slopes[lot]
    if slope < 0 {
      bargains.push(slope * range.high)
    } else if picking.lots.low > used {
      others.push(slope * picking.limits[lot].smallest)
    }
  }

  room = picking.lots.high - used
  if 0 < room <= bargains.size { return -bargains.sorted()[room - 1] }

  lacking = picking.lots.low - used - bargains.size
  if 0 < lacking <= others.size { -others.sorted()[lacking - 1] } else { 0 }
}
