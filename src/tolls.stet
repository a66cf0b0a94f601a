// Exact lower bounds on the cost of a recipe that has picking rules.
//
// Charge a toll for each lot that's used, and refund it for as many lots as the order allows. No
// recipe that keeps the rules gets dearer by that. Each lot can then be judged by itself: it's left
// out, or it pays the toll and gives at least its smallest pick. A toll below 0 is a reward, for an
// order that has to use more lots than it would like.
import ./bounds { Multipliers, Range, Row, Space, combine, in_box }
import ./floors { Floor }
import ./picking { Picking, is_undecided }
import ./tea { Recipe }
import ./vectors { dot, none_negative }

// What one lot is charged, and the chests that it may give.
type Offer { slope: i128, toll: i128, range: Range, smallest: Int }

// Returns a floor for the recipes in the space that keep the picking rules, and shrinks its box to
// those that might cost less than `goal`.
pub fn narrow(
  picking: Picking,
  edit space: Space,
  rows: [Row],
  costs: [Int],
  multipliers: Multipliers,
  goal: Floor,
) -> Floor {
  proved require none_negative(costs)
  claim space.spans == old space.spans
  claim every recipe: Recipe {
    if (old space).holds(rows, recipe) and picking.admits(recipe) {
      result.allows(dot(costs, recipe))
        and (goal.allows(dot(costs, recipe)) or in_box(space.box, recipe))
    }
  }

  inequality = combine(rows, space.spans, costs, multipliers)
  toll = best_toll(picking, inequality.slopes, space.box)
  offers = List.filled_by(space.box.size, lot => Offer {
    slope: inequality.slopes[lot],
    toll,
    range: space.box[lot],
    smallest: picking.limits[lot].smallest,
  })

  refund = toll * if toll > 0 { picking.lots.high } else { picking.lots.low }
  var least = inequality.constant - refund
  for offer in offers { least += offer.least() }

  floor = floors.from_scaled(least, inequality.weight)
  if goal is :at_least(too_dear) and floor.is_below(goal) {
    slack = (too_dear - 1) * inequality.weight - least
    if slack >= 0 { space.box = offers.map(offer => offer.within(slack)) }
  }

  floor
}

fn Offer.least_if_used(self) -> i128 {
  @toll + @slope * if @slope >= 0 { max(@range.low, max(@smallest, 1)) } else { @range.high }
}

fn Offer.least(self) -> i128 {
  if @range.high <= 0 { return 0 }
  if @range.low > 0 { @least_if_used() } else { min(@least_if_used(), 0) }
}

// The chests whose charge is no more than `slack` above the least.
fn Offer.within(self, slack: i128) -> Range {
  var Range { low, high } = @range
  if low >= high { return @range }

  most = @least() + slack
  room = most - @least_if_used()
  if room < 0 { return Range { low, high: min(high, 0) } }

  start = max(low, max(@smallest, 1))
  if most < 0 { low = start }
  if @slope.abs() * (high - start) <= room { return Range { low, high } }

  reach = Int(room / @slope.abs())
  if @slope > 0 { high = start + reach } else if low > 0 { low = high - reach }
  Range { low, high }
}

// Any toll gives a true floor. The highest comes from one at which the last lot that's wanted just
// pays its way.
fn best_toll(picking: Picking, slopes: [i128], box: [Range]) -> i128 {
  var used = 0, bargains = List<i128>(), others = List<i128>()
  for lot, range in box {
    if range.low > 0 { used += 1 }
    if not is_undecided(range) { continue }

    slope = slopes[lot]
    if slope < 0 {
      bargains.push(slope * range.high)
    } else if picking.lots.low > used {
      others.push(slope * picking.limits[lot].smallest)
    }
  }

  room = picking.lots.high - used
  if 0 < room <= bargains.size { return -bargains.sorted()[room - 1] }

  lacking = picking.lots.low - used - bargains.size
  if 0 < lacking <= others.size { -others.sorted()[lacking - 1] } else { 0 }
}
