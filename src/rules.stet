// What makes a plan valid, what it costs, and what a conflict may list. The spec functions are the
// rules in SPEC.md's terms, and every claim about the search is stated with them. They call none of
// the program's code, so a slip in that can't change them too.
import ./tea { Lot, Measure, Order, Plan, Recipe, Target }
import ./vectors { dot, item, total }

pub spec fn weight(lots: [Lot], recipe: [Int]) -> Int { dot(lots.map(lot => lot.grams), recipe) }

pub spec fn cost(lots: [Lot], recipe: [Int]) -> Int { dot(lots.map(lot => lot.cents), recipe) }

// What a lot brings to a blend, in thousandths. A tea is 100% from its own origin and 0% from any
// other, so a blend's percentage from an origin is an average by weight, just as its scores are. A
// missing score is 0 only so that the rules are defined for any value in a proof.
pub spec fn level_of(lot: Lot, measure: Measure) -> Int {
  match measure {
    :score(quality) => if quality < lot.scores.size { lot.scores[quality] } else { 0 }
    :share(origin) => if origin == lot.origin { 100 * 1_000 } else { 0 }
  }
}

// A blend's average for a measure is its points divided by its weight.
pub spec fn points(lots: [Lot], measure: Measure, recipe: [Int]) -> Int {
  dot(lots.map(lot => lot.grams * level_of(lot, measure)), recipe)
}

pub spec fn lot_count(recipe: [Int]) -> Int { recipe.count(chests => chests > 0) }

// A lot that's smaller than the min may be used if all of it is, so that remnants aren't stranded.
pub spec fn is_fair_pick(lot: Lot, target: Target, chests: Int) -> Bool {
  chests == 0 or (chests <= target.high and (chests >= target.low or chests == lot.chests))
}

pub spec fn is_on_target(lots: [Lot], target: Target, recipe: [Int]) -> Bool {
  grams = weight(lots, recipe)
  match target.item {
    :average(measure) => target.low * grams <= points(lots, measure, recipe) <= target.high * grams
    :lots => target.low <= lot_count(recipe) <= target.high
    :chests_per_lot => every at, lot in lots { is_fair_pick(lot, target, item(recipe, at)) }
    :lot(at) => target.low <= item(recipe, at) <= target.high
  }
}

pub spec fn fills(lots: [Lot], order: Order, recipe: [Int]) -> Bool {
  recipe.size == lots.size
    and (every chests in recipe { chests >= 0 })
    and order.least <= weight(lots, recipe) <= order.most
    and every target in order.targets { is_on_target(lots, target, recipe) }
}

pub spec fn chests_used(plan: [Recipe], lot: Int) -> Int { plan.sum(recipe => item(recipe, lot)) }

pub spec fn is_valid(lots: [Lot], orders: [Order], plan: [Recipe]) -> Bool {
  plan.size == orders.size
    and (every at in 0..orders.size { fills(lots, orders[at], plan[at]) })
    and every lot in 0..lots.size { chests_used(plan, lot) <= lots[lot].chests }
}

pub spec fn plan_cost(lots: [Lot], plan: [Recipe]) -> Int { plan.sum(recipe => cost(lots, recipe)) }

// The cost is at most a percentage of `lowest` above it. The percentage is in thousandths.
pub spec fn is_near(cents: Int, lowest: Int, thousandths: Int) -> Bool {
  100 * 1_000 * (cents - lowest) <= thousandths * lowest
}

// An order as it was given, except that some of its targets may be left out.
pub spec fn is_excerpt(excerpt: Order, order: Order) -> Bool {
  excerpt.name == order.name
    and excerpt.least == order.least
    and excerpt.most == order.most
    and every target in excerpt.targets { order.targets.has(target) }
}

// The conflict makes up no order or range, and doesn't count an order twice.
pub spec fn is_drawn_from(conflict: [Order], orders: [Order]) -> Bool {
  (every excerpt in conflict {
    any order in orders { is_excerpt(excerpt, order) }
  })
    and every name: Text {
      conflict.count(order => order.name == name) <= orders.count(order => order.name == name)
    }
}

pub fn grams_of(lots: [Lot], recipe: [Int]) -> i128 {
  claim result == weight(lots, recipe)

  total(lots.map(lot => Int(lot.grams)), recipe)
}

pub fn cents_of(lots: [Lot], recipe: [Int]) -> i128 {
  claim result == cost(lots, recipe)

  total(lots.map(lot => Int(lot.cents)), recipe)
}

pub fn points_of(lots: [Lot], measure: Measure, recipe: [Int]) -> i128 {
  claim result == points(lots, measure, recipe)

  total(lots.map(lot => lot.grams * lot.level(measure)), recipe)
}

pub fn cents_of_plan(lots: [Lot], plan: [Recipe]) -> i128 {
  claim result == plan_cost(lots, plan)

  var cents: i128 = 0
  for recipe in plan { cents += cents_of(lots, recipe) }

  cents
}

pub fn used_by(plan: [Recipe], lot: Size) -> Int {
  claim result == chests_used(plan, lot)

  var used = 0
  for recipe in plan { used += recipe[lot] }

  used
}

fn check_recipe(lots: [Lot], order: Order, recipe: [Int]) -> Bool {
  claim result == fills(lots, order, recipe)

  if recipe.size != lots.size or recipe.any(chests => chests < 0) { return false }
  grams = grams_of(lots, recipe)
  if not (order.least <= grams <= order.most) { return false }

  for target in order.targets {
    if not check_target(lots, target, recipe, grams) { return false }
  }

  true
}

fn check_target(lots: [Lot], target: Target, recipe: [Int], grams: i128) -> Bool {
  proved require recipe.size == lots.size, grams == weight(lots, recipe)
  claim result == is_on_target(lots, target, recipe)

  Target { low, high, .. } = target
  match target.item {
    :average(measure) => grams * low <= points_of(lots, measure, recipe) <= grams * high
    :lots => low <= recipe.count(chests => chests > 0) <= high
    :chests_per_lot => {
      for at, chests in recipe {
        if chests == 0 { continue }
        if chests > high or (chests < low and chests != lots[at].chests) { return false }
      }

      true
    }
    :lot(at) => low <= recipe[at] <= high
  }
}

pub fn check_plan(lots: [Lot], orders: [Order], plan: Plan) -> Bool {
  claim result == is_valid(lots, orders, plan)

  if plan.size != orders.size { return false }
  for at, order in orders {
    if not check_recipe(lots, order, plan[at]) { return false }
  }

  for at, lot in lots {
    if used_by(plan, at) > lot.chests { return false }
  }

  true
}

pub proof fn costs_are_not_negative(lots: [Lot], orders: [Order], plan: [Recipe]) {
  require is_valid(lots, orders, plan)
  claim plan_cost(lots, plan) >= 0

  prove every order in 0..plan.size { cost(lots, plan[order]) >= 0 }
}

// These check the picking rules from the picker's side. A barred lot is left out, and a required
// one is there.
pub proof fn named_lots_are_honored(lots: [Lot], order: Order, recipe: [Int], target: Target) {
  require fills(lots, order, recipe), order.targets.has(target)
  claim if target.item is :lot(at) and target.high == 0 { item(recipe, at) == 0 }
  claim if target.item is :lot(at) and target.low > 0 { at < lots.size and recipe[at] > 0 }
}

// An order that takes less than its min from a lot leaves none of it, for the shelf or for others.
pub proof fn a_small_pick_strands_nothing(
  lots: [Lot],
  orders: [Order],
  plan: [Recipe],
  order: Int,
  lot: Int,
) {
  require is_valid(lots, orders, plan), 0 <= order < orders.size, 0 <= lot < lots.size
  require any target in orders[order].targets {
    target.item is :chests_per_lot and 0 < plan[order][lot] < target.low
  }

  claim plan[order][lot] == lots[lot].chests and chests_used(plan, lot) == plan[order][lot]
}

// This checks the definitions from the customer's side: one who rules out an origin gets none of
// it.
pub proof fn an_excluded_origin_is_left_out(lots: [Lot], order: Order, recipe: [Int], lot: Int) {
  require fills(lots, order, recipe), 0 <= lot < lots.size
  require any target in order.targets {
    target.item is :average(:share(origin)) and origin == lots[lot].origin and target.high == 0
  }

  claim recipe[lot] == 0

  prove every measure: Measure {
    lots[lot].grams * level_of(lots[lot], measure) * recipe[lot] <= points(lots, measure, recipe)
  } by {
    vectors.no_term_exceeds_the_sum(
      lots.map(each => each.grams * level_of(each, measure)),
      recipe,
      lots.size,
    )
  }
}
