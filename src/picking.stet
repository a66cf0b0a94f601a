// Restates an order's picking rules for the search. Linear rows can't say how many lots a recipe
// uses, or that it takes either none of a lot or several chests.
import ./bounds { Range, in_box }
import ./musts { Musts }
import ./rules { fills, is_on_target, level_of, lot_count, weight }
import ./tea { Lot, Order, Recipe, Target, hundred_percent }
import ./vectors

pub data Picking {
  lots: Range,  // How many lots a recipe may use.
  limits: List<Limit>,
  musts: Musts = Musts {},  // The origins that each need one of those lots.
}

// What a recipe may take from a lot. If it takes any chests, it takes at least `smallest`.
pub data Limit { low: Int, high: Int, smallest: Int }

pub spec fn Limit.admits(self, chests: Int) -> Bool {
  @low <= chests <= @high and (chests == 0 or chests >= max(@smallest, 1))
}

pub spec fn Picking.admits(self, recipe: [Int]) -> Bool {
  recipe.size == @limits.size
    and (every lot, limit in @limits { limit.admits(recipe[lot]) })
    and @lots.low <= lot_count(recipe) <= @lots.high
    and @musts.are_in(recipe)
}

// Returns none for an order that has no picking rules.
pub fn of_order(lots: [Lot], order: Order) -> Picking? {
  claim if result is some(picking) {
    every recipe: Recipe {
      if fills(lots, order, recipe) { picking.admits(recipe) }
    }
  }

  if order.targets.all(target => target.item is :average(_)) { return none }

  var picking = Picking {
    lots: Range { low: 0, high: lots.size },
    limits: lots.map(lot => Limit { low: 0, high: order.most / lot.grams, smallest: 1 }),
  }

  prove every recipe: Recipe {
    if fills(lots, order, recipe) { picking.admits(recipe) }
  } by {
    prove every at, lot in lots { recipe[at] <= order.most / lot.grams } by {
      vectors.no_term_exceeds_the_sum(lots.map(each => each.grams), recipe, lots.size)
    }
  }

  for target in order.targets {
    // Adding a rule never shuts out a recipe that fills the order.
    invariant every recipe: Recipe {
      if fills(lots, order, recipe) { picking.admits(recipe) }
    }

    picking.add(lots, target)
  }

  // With more lots to spare than this, the origins hardly limit the choice of them.
  origin_count = order.targets.count(target => target.item is :average(:share(_)))
  if picking.lots.high <= origin_count + 1 { picking.add_origins(lots, order) }

  picking
}

fn Picking.add(edit self, lots: [Lot], target: Target) {
  claim every recipe: Recipe {
    if recipe.size == lots.size
        and (old self).admits(recipe)
        and is_on_target(lots, target, recipe) {
      @admits(recipe)
    }
  }

  Target { low, high, .. } = target
  match target.item {
    :average(_) => {}
    :lots => @lots = Range { low: max(@lots.low, low), high: min(@lots.high, high) }
    :chests_per_lot => for at, lot in lots {
      edit limit = @limits[at]
      limit.smallest = max(limit.smallest, min(low, lot.chests))
      limit.high = min(limit.high, high)
    }
    :lot(at) => {
      edit limit = @limits[at]
      (limit.low, limit.high) = (max(limit.low, low), min(limit.high, high))
    }
  }
}

// An order takes many lots if it must have many origins, or allows little of any one.
fn Picking.add_origins(edit self, lots: [Lot], order: Order) {
  proved require every recipe: Recipe {
    if fills(lots, order, recipe) { @admits(recipe) }
  }

  claim every recipe: Recipe {
    if fills(lots, order, recipe) { @admits(recipe) }
  }

  @musts = musts.of_order(lots, order)
  for target in order.targets {
    :average(:share(origin)) = target.item else continue
    for at, lot in lots {
      if lot.origin == origin {
        @limits[at].high = min(@limits[at].high, most_chests(lots, at, order, target))
      }
    }
  }
}

// The chests of a lot that would make up all of the share that the target allows its origin.
fn most_chests(lots: [Lot], at: Size, order: Order, target: Target) -> Int {
  proved require at < lots.size, target.item == :average(:share(lots[at].origin))
  claim every recipe: Recipe {
    if fills(lots, order, recipe) and is_on_target(lots, target, recipe) { recipe[at] <= result }
  } by {
    spec points = lots.map(each => each.grams * level_of(each, :share(lots[at].origin)))
    vectors.no_term_exceeds_the_sum(points, recipe, lots.size)
    prove target.high * weight(lots, recipe) <= target.high * order.most
  }

  Int(i128(target.high) * order.most / (lots[at].grams * hundred_percent))
}

pub fn Picking.has(self, recipe: [Int]) -> Bool {
  claim if @admits(recipe) { result }

  for lot, limit in @limits {
    chests = recipe[lot]
    if not (limit.low <= chests <= limit.high) or 0 < chests < limit.smallest { return false }
  }

  @lots.low <= recipe.count(chests => chests > 0) <= @lots.high and @musts.has(recipe)
}

// Shrinks the box to what the rules leave of it. Returns false if they leave nothing.
pub fn Picking.tighten(self, edit box: [Range]) -> Bool {
  claim every recipe: Recipe {
    if @admits(recipe) and in_box(old box, recipe) { result and in_box(box, recipe) }
  }

  for lot, limit in @limits {
    box[lot] = limit.fit(box[lot])
    if box[lot].low > box[lot].high { return false }
  }

  if not @musts.make_room(@lots.high, edit box) { return false }

  used = box.count(range => range.low > 0)
  usable = box.count(range => range.high > 0)
  if max(used, @lots.low) > min(usable, @lots.high) { return false }
  if used < @lots.high and usable > @lots.low { return true }

  // Either there's no room for another lot, or every lot is needed.
  for lot, limit in @limits {
    if not is_undecided(box[lot]) { continue }
    if used == @lots.high { box[lot].high = 0 } else { box[lot].low = limit.smallest }
  }

  true
}

// Whether some recipes in the range use the lot, and some don't.
pub fn is_undecided(range: Range) -> Bool { range.low <= 0 < range.high }

// The chests that every recipe has to take.
pub fn Limit.required(self) -> Int {
  if @low > 0 { max(@low, @smallest) } else { 0 }
}

pub fn Limit.fit(self, range: Range) -> Range {
  (low, high) = (max(range.low, @low), min(range.high, @high))
  Range {
    low: if low > 0 { max(low, @smallest) } else { low },
    high: if high < @smallest { min(high, 0) } else { high },
  }
}
