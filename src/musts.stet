// The origins that an order must have some of. Each takes a lot of its own, so under a limit on
// lots, room has to be kept for those that a recipe doesn't have yet.
import ./bounds { Range, in_box }
import ./rules { fills, level_of, lot_count, points, weight }
import ./tea { Lot, Order, Recipe }
import ./vectors { dot_up_to, item, none_negative }

// The origins are numbered from 0 up to `count`, and `tags` has that number for each of their lots.
pub data Musts { count: Size = 0, tags: List<Size?> = [] }

spec fn Musts.has_tag(self, lot: Int, origin: Int) -> Bool {
  0 <= lot < @tags.size and @tags[lot] == origin
}

pub spec fn Musts.are_in(self, recipe: [Int]) -> Bool {
  every origin in 0..@count {
    any lot in 0..recipe.size { @has_tag(lot, origin) and recipe[lot] > 0 }
  }
}

pub fn of_order(lots: [Lot], order: Order) -> Musts {
  claim every recipe: Recipe {
    if fills(lots, order, recipe) { result.are_in(recipe) }
  }

  var origins = List<Text>()
  for target in order.targets {
    invariant every at, origin in origins { origins.find(origin) == at }
    invariant every recipe: Recipe {
      if fills(lots, order, recipe) {
        every origin in origins { has_origin(lots, origin, recipe) }
      }
    }

    :average(:share(origin)) = target.item else continue
    if target.low == 0 { continue }

    prove every recipe: Recipe {
      if fills(lots, order, recipe) { has_origin(lots, origin, recipe) }
    } by {
      prove points(lots, :share(origin), recipe) > 0
      some_term_is_positive(
        lots.map(lot => lot.grams * level_of(lot, :share(origin))),
        recipe,
        lots.size,
      )
    }

    origins.push_unique(origin)
  }

  Musts { count: origins.size, tags: lots.map(lot => origins.find(lot.origin)) }
}

spec fn has_origin(lots: [Lot], origin: Str, recipe: [Int]) -> Bool {
  any at, lot in lots { lot.origin == origin and item(recipe, at) > 0 }
}

proof fn some_term_is_positive(rates: [Int], counts: [Int], size: Int) {
  require none_negative(counts), dot_up_to(rates, counts, size) > 0
  claim any at in 0..size { item(rates, at) > 0 and item(counts, at) > 0 }
  decreases size

  if dot_up_to(rates, counts, size - 1) > 0 { some_term_is_positive(rates, counts, size - 1) }
}

pub fn Musts.has(self, recipe: [Int]) -> Bool {
  claim if @are_in(recipe) { result }

  not @missing_from(recipe.map(chests => chests > 0)).has(true)
}

// Bars every other lot, if the missing origins need all the room that's left under `most_lots`.
// Returns false if they need more than that, or if one of them has no lot to come from.
pub fn Musts.make_room(self, most_lots: Int, edit box: [Range]) -> Bool {
  claim every recipe: Recipe {
    if @are_in(recipe)
        and none_negative(recipe)
        and lot_count(recipe) <= most_lots
        and in_box(old box, recipe) {
      result and in_box(box, recipe)
    }
  }

  if @count == 0 { return true }
  if @missing_from(box.map(range => range.high > 0)).has(true) { return false }

  is_used = box.map(range => range.low > 0)
  is_missing = @missing_from(is_used)
  needed = is_used.count(used => used) + is_missing.count(missing => missing)
  prove every recipe: Recipe {
    if @are_in(recipe) and in_box(box, recipe) {
      lot_count(recipe) >= needed and every lot in 0..box.size {
        if recipe[lot] > 0 and not @is_owed(is_used, is_missing, @count, lot) {
          lot_count(recipe) > needed
        }
      }
    }
  } by {
    each_takes_a_lot(self, is_used, is_missing, recipe, @count)
    others_are_extra(self, is_used, is_missing, recipe, recipe.size)
  }

  if needed != most_lots { return needed < most_lots }

  for lot in 0..box.size {
    if not is_used[lot] and not (@tags[lot] is some(origin) and is_missing[origin]) {
      box[lot].high = min(box[lot].high, 0)
    }
  }

  true
}

// For each origin, whether none of its lots is marked.
fn Musts.missing_from(self, is_marked: [Bool]) -> List<Bool> {
  claim result.size == @count
  claim every origin, is_missing in result {
    is_missing == every lot, marked in is_marked { not (marked and @has_tag(lot, origin)) }
  }

  var is_missing = List.filled(@count, true)
  for lot, marked in is_marked {
    if marked and lot < @tags.size and @tags[lot] is some(origin) { is_missing[origin] = false }
  }

  is_missing
}

// The lot is already used, or it's from one of the first `origins`, which is missing.
spec fn Musts.is_owed(self, is_used: [Bool], is_missing: [Bool], origins: Int, lot: Int) -> Bool {
  (is_used.get(lot) else false)
    or (0 <= lot < @tags.size
      and @tags[lot] is some(origin)
      and origin < origins
      and (is_missing.get(origin) else false))
}

// How many of the first `size` lots are owed, and in the recipe.
spec fn Musts.owed_up_to(
  self,
  is_used: [Bool],
  is_missing: [Bool],
  recipe: [Int],
  origins: Int,
  size: Int,
) -> Int {
  if size <= 0 { return 0 }
  @owed_up_to(is_used, is_missing, recipe, origins, size - 1)
    + if item(recipe, size - 1) > 0 and @is_owed(is_used, is_missing, origins, size - 1) {
      1
    } else {
      0
    }
}

proof fn each_takes_a_lot(
  musts: Musts,
  is_used: [Bool],
  is_missing: [Bool],
  recipe: [Int],
  origins: Int,
) {
  require musts.are_in(recipe), is_used.size == recipe.size, is_missing.size == musts.count
  require 0 <= origins <= musts.count
  require every lot, used in is_used {
    if used { recipe[lot] > 0 }
  }

  require every origin, missing in is_missing {
    if missing {
      every lot, used in is_used { not (used and musts.has_tag(lot, origin)) }
    }
  }

  claim musts.owed_up_to(is_used, is_missing, recipe, origins, recipe.size)
    >= is_used.count(used => used) + is_missing[..origins].count(missing => missing)
  decreases origins

  if origins > 0 {
    each_takes_a_lot(musts, is_used, is_missing, recipe, origins - 1)
    one_more_origin(musts, is_used, is_missing, recipe, origins - 1, recipe.size)
  }
}

proof fn one_more_origin(
  musts: Musts,
  is_used: [Bool],
  is_missing: [Bool],
  recipe: [Int],
  origin: Int,
  size: Int,
) {
  require is_used.size == recipe.size, 0 <= size <= recipe.size, 0 <= origin < is_missing.size

  spec before = musts.owed_up_to(is_used, is_missing, recipe, origin, size)
  spec after = musts.owed_up_to(is_used, is_missing, recipe, origin + 1, size)
  claim after >= before
  claim every lot in 0..size {
    if is_missing[origin] and musts.has_tag(lot, origin) and recipe[lot] > 0 and not is_used[lot] {
      after > before
    }
  }

  decreases size

  if size > 0 {
    one_more_origin(musts, is_used, is_missing, recipe, origin, size - 1)
  }
}

proof fn others_are_extra(
  musts: Musts,
  is_used: [Bool],
  is_missing: [Bool],
  recipe: [Int],
  size: Int,
) {
  require 0 <= size <= recipe.size

  spec owed = musts.owed_up_to(is_used, is_missing, recipe, musts.count, size)
  claim lot_count(recipe[..size]) >= owed
  claim every lot in 0..size {
    if recipe[lot] > 0 and not musts.is_owed(is_used, is_missing, musts.count, lot) {
      lot_count(recipe[..size]) > owed
    }
  }

  decreases size

  if size > 0 {
    others_are_extra(musts, is_used, is_missing, recipe, size - 1)
  }
}
