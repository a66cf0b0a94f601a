// Writes an outcome for the blender to read.
import printf
import unicode
import ./amounts
import ./rules { cents_of, cents_of_plan, grams_of, points_of }
import ./solver { Outcome }
import ./tea { Order, Plan, Recipe, Stock, Target }

pub fn text(stock: Stock, orders: [Order], outcome: Outcome) -> Text {
  match outcome {
    :cheapest(plan) => plan_text(stock, orders, plan) + "This plan is proven to be the cheapest.\n"
    :impossible => "The orders are proven to be impossible with this stock.\n"
    :cut_short(some(plan), floor) => {
      saving = cents_of_plan(stock.lots, plan) - floor
      plan_text(stock, orders, plan)
        + "The search was cut short. This plan meets every range, but may not be the cheapest.\n"
        + "No plan costs less than {money(floor)}, so at most {money(saving)} could be saved.\n"
    }
    :cut_short(none, _) =>
      "The search was cut short before it found a plan. The orders may still be possible.\n"
  }
}

pub fn conflict_text(stock: Stock, conflict: [Order]) -> Text {
  var rows: List<List<Text>> = [["order", "item", "wanted"]]
  for order in conflict {
    rows.push([order.name, "kg", wanted_weight(order)])
    for target in order.targets {
      rows.push([order.name, stock.label(target.measure), wanted(target)])
    }
  }

  "Even by themselves, these ranges can't be met from it:\n"
    + indented(unicode.format_table(rows, []))
}

fn plan_text(stock: Stock, orders: [Order], plan: Plan) -> Text {
  var out = ""
  for at, order in orders {
    out.add("{printf.replace_control_chars(order.name)}\n")
    out.add(indented(recipe_table(stock, plan[at])) + "\n")
    out.add(indented(range_table(stock, order, plan[at])) + "\n")
  }

  out + "Total cost: {money(cents_of_plan(stock.lots, plan))}\n"
}

fn recipe_table(stock: Stock, recipe: Recipe) -> Text {
  var rows: List<List<Text>> = [["lot", "origin", "chests", "kg", "cost"]]
  for at, lot in stock.lots {
    chests = recipe[at]
    if chests == 0 { continue }
    rows.push([
      lot.name,
      lot.origin,
      "{chests}",
      short(chests * lot.grams),
      money(chests * lot.cents),
    ])
  }

  grams = grams_of(stock.lots, recipe)
  rows.push(["total", "", "{recipe.sum()}", short(grams), money(cents_of(stock.lots, recipe))])
  unicode.format_table(rows, [:left, :left, :right, :right, :right])
}

// An average is rounded to the places that ranges have, so it never appears to be outside its
// range.
fn range_table(stock: Stock, order: Order, recipe: Recipe) -> Text {
  grams = grams_of(stock.lots, recipe)
  var rows: List<List<Text>> = [
    ["item", "blend", "wanted"],
    ["kg", short(grams), wanted_weight(order)],
  ]

  for target in order.targets {
    average = points_of(stock.lots, target.measure, recipe).div_round(grams, :half_up)
      else panic("a valid recipe weighs something")
    rows.push([stock.label(target.measure), short(average), wanted(target)])
  }

  unicode.format_table(rows, [:left, :right, :left])
}

fn wanted_weight(order: Order) -> Text { "{short(order.least)} to {short(order.most)}" }

fn wanted(target: Target) -> Text {
  if target.high == target.measure.highest() { return "at least {short(target.low)}" }
  if target.low == 0 { return "at most {short(target.high)}" }
  "{short(target.low)} to {short(target.high)}"
}

fn indented(table: Str) -> Text { table.lines().map(line => "  {line}\n").join("") }

fn money(cents: i128) -> Text { amounts.fixed(cents, 2) }

fn short(thousandths: i128) -> Text { amounts.short(thousandths, 3) }
