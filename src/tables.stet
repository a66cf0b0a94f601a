// The cells of the tables that are printed. The spec functions say what each has to show, in the
// rules' terms.
import ./amounts { short_text }
import ./rules {
  cents_of, cost, fills, grams_of, is_on_target, lot_count, points, points_of, weight,
}
import ./tea { Lot, Measure, Order, Recipe, Stock, Target }
import ./vectors { item }

pub type Table = List<List<Text>>

pub spec fn money_text(cents: Int) -> [u8] { fixed_point_text(cents, 2) }

spec fn has_cells(row: [Text], cells: [[u8]]) -> Bool {
  row.size == cells.size and every at in 0..row.size { row[at] == cells[at] }
}

spec fn shows_amounts(
  row: [Text],
  name: [u8],
  origin: [u8],
  chests: Int,
  grams: Int,
  cents: Int,
) -> Bool {
  has_cells(row, [name, origin, signed_decimal(chests), short_text(grams, 3), money_text(cents)])
}

spec fn shows_lot(row: [Text], lot: Lot, chests: Int) -> Bool {
  opaque
  shows_amounts(row, lot.name, lot.origin, chests, chests * lot.grams, chests * lot.cents)
}

spec fn lots_used(recipe: [Int], size: Int) -> [Int] {
  range_list(0, size).filter(at => item(recipe, at) != 0)
}

// Between the headings and the totals, there's one row for each lot that's used.
pub spec fn shows_recipe(rows: Table, lots: [Lot], recipe: [Int]) -> Bool {
  opaque
  used = lots_used(recipe, lots.size)
  rows.size == used.size + 2
    and has_cells(rows[0], ["lot", "origin", "chests", "kg", "cost"])
    and (every row, at in used { shows_lot(rows[row + 1], lots[at], item(recipe, at)) })
    and shows_amounts(
      rows[used.size + 1],
      "total",
      "",
      recipe.sum(),
      weight(lots, recipe),
      cost(lots, recipe),
    )
}

spec fn label_text(stock: Stock, target: Target) -> [u8] {
  match target.item {
    :average(:score(quality)) => (stock.qualities.get(quality) else "").bytes
    :average(:share(origin)) => origin.bytes + " %"
    :lots => "lots"
    :chests_per_lot => "chests per lot"
    :lot(at) => if stock.lots.get(at) is some(lot) { "lot " + lot.name.bytes } else { "" }
  }
}

spec fn between_text(low: Int, high: Int, places: Int) -> [u8] {
  short_text(low, places) + " to " + short_text(high, places)
}

// An end is only left out if no tea could be beyond it.
spec fn ends_text(target: Target, top: Int, places: Int) -> [u8] {
  if target.high == top { return "at least " + short_text(target.low, places) }
  if target.low == 0 { return "at most " + short_text(target.high, places) }
  between_text(target.low, target.high, places)
}

spec fn wanted_text(target: Target) -> [u8] {
  match target.item {
    :average(:score(_)) => ends_text(target, 10_000 * 1_000, 3)
    :average(:share(_)) => ends_text(target, 100 * 1_000, 3)
    :chests_per_lot if target.low >= 2 =>
      ends_text(target, 1_000_000, 0) + ", or all of a smaller lot"
    :lots | :chests_per_lot | :lot(_) => ends_text(target, 1_000_000, 0)
  }
}

// The blend's average, to the nearest thousandth.
spec fn average(lots: [Lot], measure: Measure, recipe: [Int]) -> Int {
  grams = weight(lots, recipe)
  if grams > 0 { (2 * points(lots, measure, recipe) + grams) / (2 * grams) } else { 0 }
}

// The cell gives the fewest and the most chests that are taken from any lot that's used.
spec fn shows_spread(cell: [u8], recipe: [Int]) -> Bool {
  any fewest in recipe {
    any most in recipe {
      fewest > 0
        and (every chests in recipe { chests <= 0 or fewest <= chests <= most })
        and cell == between_text(fewest, most, 0)
    }
  }
}

spec fn shows_figure(cell: [u8], lots: [Lot], target: Target, recipe: [Int]) -> Bool {
  opaque
  match target.item {
    :average(measure) => {
      blend = average(lots, measure, recipe)

      // Rounding never makes it seem to miss its range.
      cell == short_text(blend, 3) and target.low <= blend <= target.high
    }
    :lots => cell == signed_decimal(lot_count(recipe))
    :chests_per_lot => shows_spread(cell, recipe)
    :lot(at) => cell == signed_decimal(item(recipe, at))
  }
}

spec fn shows_item(row: [Text], stock: Stock, target: Target, recipe: [Int]) -> Bool {
  opaque
  row.size == 3
    and row[0] == label_text(stock, target)
    and shows_figure(row[1], stock.lots, target, recipe)
    and row[2] == wanted_text(target)
}

pub spec fn shows_blend(rows: Table, stock: Stock, order: Order, recipe: [Int]) -> Bool {
  opaque
  rows.size == order.targets.size + 2
    and has_cells(rows[0], ["item", "blend", "wanted"])
    and has_cells(rows[1], [
      "kg",
      short_text(weight(stock.lots, recipe), 3),
      between_text(order.least, order.most, 3),
    ])
    and every at, target in order.targets { shows_item(rows[at + 2], stock, target, recipe) }
}

spec fn shows_target(row: [Text], stock: Stock, name: [u8], target: Target) -> Bool {
  opaque
  has_cells(row, [name, label_text(stock, target), wanted_text(target)])
}

pub spec fn shows_ranges(rows: Table, stock: Stock, order: Order) -> Bool {
  opaque
  rows.size == order.targets.size + 1
    and has_cells(rows[0], [order.name, "kg", between_text(order.least, order.most, 3)])
    and every at, target in order.targets { shows_target(rows[at + 1], stock, order.name, target) }
}

pub fn recipe_rows(lots: [Lot], recipe: Recipe) -> Table {
  claim shows_recipe(result, lots, recipe)

  var rows: Table = [["lot", "origin", "chests", "kg", "cost"]]
  for at, lot in lots {
    invariant rows.size == lots_used(recipe, at).size + 1
    invariant has_cells(rows[0], ["lot", "origin", "chests", "kg", "cost"])
    invariant every row, used in lots_used(recipe, at) {
      shows_lot(rows[row + 1], lots[used], item(recipe, used))
    }

    chests = recipe[at]
    if chests == 0 { continue }
    rows.push([
      lot.name,
      lot.origin,
      "{chests}",
      short(chests * lot.grams),
      money(chests * lot.cents),
    ])
  }

  rows.push([
    "total",
    "",
    "{recipe.sum()}",
    short(grams_of(lots, recipe)),
    money(cents_of(lots, recipe)),
  ])
  rows
}

pub fn blend_rows(stock: Stock, order: Order, recipe: Recipe) -> Table {
  proved require fills(stock.lots, order, recipe)
  claim shows_blend(result, stock, order, recipe)

  grams = grams_of(stock.lots, recipe)
  var rows: Table = [
    ["item", "blend", "wanted"],
    ["kg", short(grams), between(order.least, order.most, 3)],
  ]
  for target in order.targets { rows.push(item_row(stock, target, recipe, grams)) }

  rows
}

fn item_row(stock: Stock, target: Target, recipe: Recipe, grams: i128) -> List<Text> {
  proved require grams == weight(stock.lots, recipe),
    grams > 0,
    is_on_target(stock.lots, target, recipe)
  claim shows_item(result, stock, target, recipe)

  [stock.label(target.item), figure(stock.lots, target, recipe, grams), wanted(target)]
}

fn figure(lots: [Lot], target: Target, recipe: Recipe, grams: i128) -> Text {
  proved require grams == weight(lots, recipe), grams > 0, is_on_target(lots, target, recipe)
  claim shows_figure(result, lots, target, recipe)

  match target.item {
    :average(measure) => {
      blend = points_of(lots, measure, recipe).div_round(grams, :half_up)
        else panic("a valid recipe weighs something")
      short(blend)
    }
    :lots => "{recipe.count(chests => chests > 0)}"
    :chests_per_lot => spread(recipe)
    :lot(at) => "{recipe[at]}"
  }
}

fn spread(recipe: Recipe) -> Text {
  claim shows_spread(result, recipe)

  picks = recipe.filter(chests => chests > 0)
  (some(fewest), some(most)) = (picks.min(), picks.max()) else panic("a valid recipe uses a lot")
  between(fewest, most, 0)
}

// An order's rows in the table of ranges that conflict.
pub fn range_rows(stock: Stock, order: Order) -> Table {
  claim shows_ranges(result, stock, order)

  var rows: Table = [[order.name, "kg", between(order.least, order.most, 3)]]
  for target in order.targets {
    rows.push([order.name, stock.label(target.item), wanted(target)])
  }

  rows
}

fn between(low: Int, high: Int, places: Int) -> Text {
  require 0 <= places <= 3
  claim result == between_text(low, high, places)

  "{amounts.short(low, places)} to {amounts.short(high, places)}"
}

fn ends(target: Target) -> Text {
  places = target.item.places()
  if target.high == target.item.highest() { return "at least {amounts.short(target.low, places)}" }
  if target.low == 0 { return "at most {amounts.short(target.high, places)}" }
  between(target.low, target.high, places)
}

fn wanted(target: Target) -> Text {
  claim result == wanted_text(target)

  spares_remnants = target.item is :chests_per_lot and target.low >= 2
  if spares_remnants { "{ends(target)}, or all of a smaller lot" } else { ends(target) }
}

pub fn money(cents: i128) -> Text { amounts.fixed(cents, 2) }

fn short(thousandths: i128) -> Text { amounts.short(thousandths, 3) }
