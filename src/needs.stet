// What an order needs of the stock, counted pick by pick.
//
// Say that every recipe has at least 7 chests of Assam. Then it has at least two picks of Assam, if
// one of 7 or more counts twice. That sees what a count of chests doesn't: if picks are at least 5,
// then two lots of 11 have the chests for three such orders, but can only serve two.
import ./blend { Blend }
import ./bounds { Range, Row, Space }
import ./meter { Meter }
import ./picking { Picking }
import ./recipes { Hunt }
import ./rules { lot_count }
import ./tea { Lot, Recipe }
import ./vectors { dot, dot_up_to, item, none_negative }

// More needs would only slow the search for a shortage.
const max_teas = 24
const max_parts = 4

// A recipe meets a need if the credits for its picks add up to `amount`. A pick is measured at its
// lot's rate, up to `enough`, and earns a credit for each `unit` of that, or part of one.
pub type Need {
  rates: List<Int>,
  picks: List<Range>,  // What the order may take from each lot, if it takes any.
  enough: Int,
  unit: Int,
  is_debit: Bool = false,  // Whether picks count against the order, which makes it a limit.
  pub readonly amount: Int,
} where enough >= 1 and unit >= 1
  claim none_negative(@rates)

pub spec fn Need.credit(self, lot: Int, chests: Int) -> Int {
  pick = @picks.get(lot) else return 0
  taken = min(chests, pick.high)
  if taken < max(pick.low, 1) { return 0 }
  earned = min(item(@rates, lot) * taken, @enough).ceil_div(@unit)
  if @is_debit { -earned } else { earned }
}

pub spec fn Need.credit_up_to(self, recipe: [Int], size: Int) -> Int {
  if size <= 0 { return 0 }
  @credit_up_to(recipe, size - 1) + @credit(size - 1, item(recipe, size - 1))
}

pub spec fn meets(needs: [Need], recipe: [Int]) -> Bool {
  every need in needs { need.credit_up_to(recipe, recipe.size) >= need.amount }
}

spec fn keeps_to(picks: [Range], recipe: [Int]) -> Bool {
  recipe.size == picks.size and every lot, pick in picks {
    recipe[lot] == 0 or max(pick.low, 1) <= recipe[lot] <= pick.high
  }
}

// The highest credit for any pick in the range.
pub fn Need.most_for(self, lot: Size, pick: Range) -> Int {
  claim every chests: Int {
    if pick.low <= chests <= pick.high { @credit(lot, chests) <= result }
  }

  taken = min(if @is_debit { pick.low } else { pick.high }, @picks[lot].high)
  if taken < max(@picks[lot].low, 1) { return 0 }
  earned = min(@rates[lot] * taken, @enough).ceil_div(@unit)
  if @is_debit { -earned } else { earned }
}

// Each tea gets a hunt of this many steps, for the least of it that a recipe could have.
pub fn of_order(
  lots: [Lot],
  blend: Blend,
  box: [Range],
  steps: Int,
  edit meter: Meter,
) -> List<Need> {
  require box.size == lots.size
  claim every recipe: Recipe {
    if blend.admits(box, recipe) { meets(result, recipe) }
  }

  picks = allowed_picks(blend, box, edit meter)
  var needs = if blend.picking is some(picking) { lot_counts(picking, picks) } else { List<Need>() }
  for rates in teas_to_count(lots, blend, picks) {
    var hunt = Hunt { steps_left: steps }
    :at_least(least) = recipes.search(blend, rates, box, edit hunt, edit meter) else continue
    if not (1 <= least <= tea.max_order_grams) { continue }

    needs.append(tea_counts(rates, picks, Int(least), units(Int(least), rates, picks)))
  }

  needs
}

fn allowed_picks(blend: Blend, box: [Range], edit meter: Meter) -> List<Range> {
  claim result.size == box.size
  claim every recipe: Recipe {
    if blend.admits(box, recipe) { keeps_to(result, recipe) }
  }

  picking = blend.picking else return copy box
  var picks = List.filled_by(box.size, lot => picking.limits[lot].fit(Range { ..box[lot], low: 1 }))

  // A lot that the order's other ranges rule out mustn't count toward the lots that it has to use.
  if picking.lots.low <= 1 { return picks }

  for lot in 0..box.size {
    var with_lot = copy box, hunt = Hunt { steps_left: 1 }
    with_lot[lot].low = max(with_lot[lot].low, 1)
    floor = recipes.search(blend, List.filled(box.size, 0), with_lot, edit hunt, edit meter)
    if floor is :unreachable { picks[lot].high = 0 }
  }

  picks
}

// The two ends of the order's range of lots.
fn lot_counts(picking: Picking, picks: [Range]) -> List<Need> {
  claim every recipe: Recipe {
    if picking.admits(recipe) and keeps_to(picks, recipe) { meets(result, recipe) }
  }

  Range { low, high } = picking.lots
  rates = List.filled(picking.limits.size, 1)
  fewest = Need { rates, picks: copy picks, enough: 1, unit: 1, amount: low }
  most = Need { ..fewest, is_debit: true, amount: -high }
  prove every recipe: Recipe {
    if picking.admits(recipe) and keeps_to(picks, recipe) { meets([fewest, most], recipe) }
  }

  var needs = List<Need>()
  if low > 1 { needs.push(fewest) }
  if high < rates.size { needs.push(most) }
  needs
}

// At least `enough` of a tea, counted in each of these units.
fn tea_counts(rates: [Int], picks: [Range], enough: Int, units: [Unit]) -> List<Need> {
  proved require none_negative(rates), enough >= 1
  claim every recipe: Recipe {
    if keeps_to(picks, recipe) and recipe.size == rates.size and dot(rates, recipe) >= enough {
      meets(result, recipe)
    }
  } by {
    prove every need in result { need.credit_up_to(recipe, recipe.size) >= need.amount } by {
      credits_cover_the_tea(need, recipe, recipe.size)
    }
  }

  units.map(unit => Need {
    rates: copy rates,
    picks: copy picks,
    enough,
    unit,
    amount: enough.ceil_div(unit),
  })
}

// Rounding each pick up loses nothing, and nor does stopping at enough.
proof fn credits_cover_the_tea(need: Need, recipe: [Int], size: Int) {
  require not need.is_debit, keeps_to(need.picks, recipe), 0 <= size <= recipe.size
  claim need.credit_up_to(recipe, size) >= 0
  claim need.credit_up_to(recipe, size) * need.unit
    >= min(dot_up_to(need.rates, recipe, size), need.enough)
  decreases size

  if size > 0 { credits_cover_the_tea(need, recipe, size - 1) }
}

// The rest of this module only chooses what to count, and any choice gives true needs.

type Unit = Int where it >= 1

// A tea is a vital group, measured by weight. It has the weights of its lots' chests, in the
// largest unit that divides them, and a 0 for every other lot.
fn teas_to_count(lots: [Lot], blend: Blend, picks: [Range]) -> List<Row> {
  claim every rates in result { none_negative(rates) and rates.size == lots.size }

  var teas = List<Row>()
  for group in vital_groups(lots, blend, picks).first_items(max_teas) {
    is_in = List.filled_by(lots.size, lot => group[lot] > 0 and picks[lot].high > 0)
    var step = 0
    for at, lot in lots {
      if is_in[at] { step = step.gcd(lot.grams) }
    }

    if step > 0 {
      teas.push_unique(List.filled_by(lots.size, at => if is_in[at] {
        lots[at].grams / step
      } else {
        0
      }))
    }
  }

  teas
}

// The groups of lots that every recipe takes something from.
fn vital_groups(lots: [Lot], blend: Blend, picks: [Range]) -> List<Row> {
  var groups: List<Row> = [List.filled(lots.size, 1)] + blend.groups_on_target()
  picking = blend.picking else return groups
  if picking.lots.high == 1 {
    return [List.filled_by(lots.size, lot => Int(fills_alone(lots, blend, picks[lot], lot)))]
  }

  for required, limit in picking.limits {
    if limit.low > 0 {
      groups.push(List.filled_by(lots.size, lot => Int(lot == required)))
    }
  }

  groups
}

// Whether the lot could make up the order's weight by itself, and meet its averages.
fn fills_alone(lots: [Lot], blend: Blend, pick: Range, lot: Size) -> Bool {
  least = blend.spans[0].low else panic("the first row is the weight")
  var recipe = List.filled(lots.size, 0)
  recipe[lot] = max(pick.low, least.ceil_div(lots[lot].grams))
  box = List.filled(lots.size, Range { low: 0, high: pick.high })
  Space { box, spans: blend.spans }.has(blend.rows, recipe)
}

// These count the tea itself, and then its picks: as large as they come, or just short of all of
// it, of half of it, and so on.
fn units(enough: Int, rates: [Int], picks: [Range]) -> List<Unit> {
  var largest = 1
  for lot, rate in rates { largest = max(largest, rate * picks[lot].high) }

  var units: List<Unit> = [1]
  units.push_unique(min(largest, enough))
  for parts in 1..=max_parts {
    unit = (enough - 1) / parts
    if 1 <= unit < largest { units.push_unique(unit) }
  }

  units
}
