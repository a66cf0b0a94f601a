// Divides the plans into branches, by how many chests one order takes from one lot.
import ./bargain { Deal, Effort }
import ./bounds { Range }
import ./days { Day, Region, in_region }
import ./floors { Floor }
import ./market { Portion, Premiums }
import ./rules { plan_cost }
import ./tea { Plan, Recipe }
import ./vectors { item }

// Keeps the plans in which an order takes at most `at` chests of a lot, or those where it takes
// more.
pub data Cut { order: Size, lot: Size, at: Int, is_up: Bool = false }

// The plans that survive some cuts. It has a floor for them, and what its next bargain starts from.
pub data Branch { cuts: List<Cut>, floor: Floor, premiums: Premiums, effort: Effort }

pub spec fn Cut.keeps(self, plan: [Recipe]) -> Bool {
  (item(plan.get(@order) else [], @lot) > @at) == @is_up
}

pub spec fn survives(cuts: [Cut], plan: [Recipe]) -> Bool {
  every cut in cuts { cut.keeps(plan) }
}

pub spec fn Branch.covers(self, day: Day, plan: [Recipe]) -> Bool {
  survives(@cuts, plan) and @floor.allows(plan_cost(day.lots, plan))
}

pub fn Cut.opposite(self) -> Cut { Cut { ..self, is_up: not @is_up } }

pub fn region_of(day: Day, cuts: [Cut]) -> Region {
  claim every plan: Plan {
    if day.accepts(plan) and survives(cuts, plan) { in_region(result, plan) }
  }

  var region = day.whole_region()
  for cut in cuts {
    edit range = region[cut.order][cut.lot]
    if cut.is_up {
      range.low = max(range.low, cut.at + 1)
    } else {
      range.high = min(range.high, cut.at)
    }
  }

  region
}

// Cuts where the deal's recipes disagree most about a scarce lot. Both sides of the cut are smaller
// than the region, and it's none only if the region has a single plan.
pub fn choose_cut(region: Region, deal: Deal) -> Cut? {
  claim if result is none {
    every box in region {
      every range in box { range.low >= range.high }
    }
  }

  var best: Cut? = none, best_score = 0.0
  for order, box in region {
    portions = deal.mix.map(mix => mix[order]) else []
    for lot, range in box {
      if range.low >= range.high { continue }

      (at, disagreement) = dividing_line(portions, lot, range)
      score = (deal.premiums[lot] + 1.0) * (disagreement + 1e-9)
      if best is none or score > best_score { (best, best_score) = (Cut { order, lot, at }, score) }
    }
  }

  best
}

// Returns where to cut, and how many chests the mix would have to move to be on one side of it.
fn dividing_line(portions: [Portion], lot: Size, range: Range) -> (Int, F64) {
  var average = 0.0
  for portion in portions { average += portion.share * F64(portion.recipe[lot]) }
  at = average.floor().to_int_clamped(range.low, range.high - 1)

  var above = 0.0, below = 0.0
  for portion in portions {
    chests = portion.recipe[lot]
    if chests > at {
      above += portion.share * F64(chests - at)
    } else {
      below += portion.share * F64(at + 1 - chests)
    }
  }

  (at, min(above, below))
}
