// The cells of the tables that are printed. The spec functions say what each has to show, in the
// rules' terms.
import ./amounts { short_text }
import ./rules { cents_of, cost, fills, grams_of, is_on_target, points, points_of, weight }
import ./tea { Lot, Measure, Order, Recipe, Stock, Target }
import ./vectors { item }

pub type Table = List<List<Text>>

pub spec fn money_text(cents: Int) -> [u8] { fixed_point_text(cents, 2) }

spec fn has_cells(row: [Text], cells: [[u8]]) -> Bool {
  row.size == cells.size and every at in 0..row.size { row[at] == cells[at] }
}

spec fn shows_amounts(
  row: [Text],
  name: [u8],
  origin: [u8],
  chests: Int,
  grams: Int,
  cents: Int,
) -> Bool {
  has_cells(row, [name, origin, signed_decimal(chests), short_text(grams, 3), money_text(cents)])
}

spec fn shows_lot(row: [Text], lot: Lot, chests: Int) -> Bool {
  opaque
  shows_amounts(row, lot.name, lot.origin, chests, chests * lot.grams, chests * lot.cents)
}

spec fn lots_used(recipe: [Int], size: Int) -> [Int] {
  range_list(0, size).filter(at => item(recipe, at) != 0)
}

// Between the headings and the totals, there's one row for each lot that's used.
pub spec fn shows_recipe(rows: Table, lots: [Lot], recipe: [Int]) -> Bool {
  opaque
  used = lots_used(recipe, lots.size)
  rows.size == used.size + 2
    and has_cells(rows[0], ["lot", "origin", "chests", "kg", "cost"])
    and (every row, at in used { shows_lot(rows[row + 1], lots[at], item(recipe, at)) })
    and shows_amounts(
      rows[used.size + 1],
      "total",
      "",
      recipe.sum(),
      weight(lots, recipe),
      cost(lots, recipe),
    )
}

spec fn label_text(stock: Stock, target: Target) -> [u8] {
  match target.item {
    :average(:score(quality)) => (stock.qualities.get(quality) else "").bytes
    :average(:share(origin)) => origin.bytes + " %"
  }
}

spec fn between_text(low: Int, high: Int) -> [u8] {
  short_text(low, 3) + " to " + short_text(high, 3)
}

// An end is only left out if no tea could be beyond it.
spec fn wanted_text(target: Target) -> [u8] {
  top = if target.item is :average(:score(_)) { 10_000 * 1_000 } else { 100 * 1_000 }
  if target.high == top { return "at least " + short_text(target.low, 3) }
  if target.low == 0 { return "at most " + short_text(target.high, 3) }
  between_text(target.low, target.high)
}

// The blend's average, to the nearest thousandth.
spec fn average(lots: [Lot], measure: Measure, recipe: [Int]) -> Int {
  grams = weight(lots, recipe)
  if grams > 0 { (2 * points(lots, measure, recipe) + grams) / (2 * grams) } else { 0 }
}

spec fn shows_average(row: [Text], stock: Stock, target: Target, recipe: [Int]) -> Bool {
  opaque
  :average(measure) = target.item
  blend = average(stock.lots, measure, recipe)
  has_cells(row, [label_text(stock, target), short_text(blend, 3), wanted_text(target)])
    and target.low <= blend <= target.high  // Rounding never makes it seem to miss its range.
}

pub spec fn shows_blend(rows: Table, stock: Stock, order: Order, recipe: [Int]) -> Bool {
  opaque
  rows.size == order.targets.size + 2
    and has_cells(rows[0], ["item", "blend", "wanted"])
    and has_cells(rows[1], [
      "kg",
      short_text(weight(stock.lots, recipe), 3),
      between_text(order.least, order.most),
    ])
    and every at, target in order.targets { shows_average(rows[at + 2], stock, target, recipe) }
}

spec fn shows_target(row: [Text], stock: Stock, name: [u8], target: Target) -> Bool {
  opaque
  has_cells(row, [name, label_text(stock, target), wanted_text(target)])
}

pub spec fn shows_ranges(rows: Table, stock: Stock, order: Order) -> Bool {
  opaque
  rows.size == order.targets.size + 1
    and has_cells(rows[0], [order.name, "kg", between_text(order.least, order.most)])
    and every at, target in order.targets { shows_target(rows[at + 1], stock, order.name, target) }
}

pub fn recipe_rows(lots: [Lot], recipe: Recipe) -> Table {
  claim shows_recipe(result, lots, recipe)

  var rows: Table = [["lot", "origin", "chests", "kg", "cost"]]
  for at, lot in lots {
    invariant rows.size == lots_used(recipe, at).size + 1
    invariant has_cells(rows[0], ["lot", "origin", "chests", "kg", "cost"])
    invariant every row, used in lots_used(recipe, at) {
      shows_lot(rows[row + 1], lots[used], item(recipe, used))
    }

    chests = recipe[at]
    if chests == 0 { continue }
    rows.push([
      lot.name,
      lot.origin,
      "{chests}",
      short(chests * lot.grams),
      money(chests * lot.cents),
    ])
  }

  rows.push([
    "total",
    "",
    "{recipe.sum()}",
    short(grams_of(lots, recipe)),
    money(cents_of(lots, recipe)),
  ])
  rows
}

pub fn blend_rows(stock: Stock, order: Order, recipe: Recipe) -> Table {
  proved require fills(stock.lots, order, recipe)
  claim shows_blend(result, stock, order, recipe)

  grams = grams_of(stock.lots, recipe)
  var rows: Table = [
    ["item", "blend", "wanted"],
    ["kg", short(grams), between(order.least, order.most)],
  ]
  for target in order.targets { rows.push(average_row(stock, target, recipe, grams)) }

  rows
}

fn average_row(stock: Stock, target: Target, recipe: Recipe, grams: i128) -> List<Text> {
  proved require grams == weight(stock.lots, recipe),
    grams > 0,
    is_on_target(stock.lots, target, recipe)
  claim shows_average(result, stock, target, recipe)

  :average(measure) = target.item
  blend = points_of(stock.lots, measure, recipe).div_round(grams, :half_up)
    else panic("a valid recipe weighs something")
  [stock.label(target.item), short(blend), wanted(target)]
}

// An order's rows in the table of ranges that conflict.
pub fn range_rows(stock: Stock, order: Order) -> Table {
  claim shows_ranges(result, stock, order)

  var rows: Table = [[order.name, "kg", between(order.least, order.most)]]
  for target in order.targets {
    rows.push([order.name, stock.label(target.item), wanted(target)])
  }

  rows
}

fn between(low: Int, high: Int) -> Text { "{short(low)} to {short(high)}" }

fn wanted(target: Target) -> Text {
  claim result == wanted_text(target)

  if target.high == target.item.highest() { return "at least {short(target.low)}" }
  if target.low == 0 { return "at most {short(target.high)}" }
  between(target.low, target.high)
}

pub fn money(cents: i128) -> Text { amounts.fixed(cents, 2) }

fn short(thousandths: i128) -> Text { amounts.short(thousandths, 3) }
