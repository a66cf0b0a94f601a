// Writes an outcome for the blender to read.
import printf
import unicode
import ./amounts { short_text }
import ./margins { Margin }
import ./rules { cents_of_plan, fills, is_valid, plan_cost }
import ./tables {
  Table, blend_rows, money, money_text, range_rows, recipe_rows, shows_blend, shows_ranges,
  shows_recipe,
}
import ./tea { Order, Plan, Recipe, Stock }

const recipe_alignments: List<unicode.Align> = [:left, :left, :right, :right, :right]
const blend_alignments: List<unicode.Align> = [:left, :right, :left]

// The spec functions say what a report is made of, down to its last byte. They share only the
// layout with the code: lining up a table's cells, and making a name safe to print.
spec fn shows_order(out: [u8], stock: Stock, order: Order, recipe: [Int]) -> Bool {
  opaque
  any chests: Table, figures: Table {
    shows_recipe(chests, stock.lots, recipe)
      and shows_blend(figures, stock, order, recipe)
      and out
        == printf.replace_control_chars(order.name).bytes
          + "\n"
          + laid_out(chests, recipe_alignments).bytes
          + "\n"
          + laid_out(figures, blend_alignments).bytes
          + "\n"
  }
}

spec fn shows_plan(
  out: [u8],
  stock: Stock,
  orders: [Order],
  plan: [Recipe],
  verdict: [u8],
) -> Bool {
  opaque
  plan.size == orders.size and any sections: List<Text> {
    sections.size == orders.size
      and (every at, order in orders { shows_order(sections[at], stock, order, plan[at]) })
      and out
        == sections.flat_map(section => section.bytes)
          + "Total cost: "
          + money_text(plan_cost(stock.lots, plan))
          + "\n"
          + verdict
  }
}

pub spec fn says_cheapest(out: [u8], stock: Stock, orders: [Order], plan: [Recipe]) -> Bool {
  shows_plan(out, stock, orders, plan, "This plan is proven to be the cheapest.\n")
}

spec fn saving_text(cents: Int, floor: Int) -> [u8] {
  "No plan costs less than ".bytes
    + money_text(floor)
    + ", so at most "
    + money_text(cents - floor)
    + " could be saved.\n"
}

pub spec fn says_near_enough(
  out: [u8],
  stock: Stock,
  orders: [Order],
  plan: [Recipe],
  floor: Int,
  margin: Margin,
) -> Bool {
  verdict = "The search stopped early. This plan may not be the cheapest, but is within ".bytes
    + short_text(margin.thousandths, 3)
    + "% of it.\n"
    + saving_text(plan_cost(stock.lots, plan), floor)
  shows_plan(out, stock, orders, plan, verdict)
}

pub spec fn says_cut_short(
  out: [u8],
  stock: Stock,
  orders: [Order],
  plan: [Recipe],
  floor: Int,
) -> Bool {
  verdict =
    "The search was cut short. This plan meets every range, but may not be the cheapest.\n".bytes
      + saving_text(plan_cost(stock.lots, plan), floor)
  shows_plan(out, stock, orders, plan, verdict)
}

pub spec fn says_no_plan_yet(out: [u8]) -> Bool {
  out == "The search was cut short before it found a plan. The orders may still be possible.\n"
}

pub spec fn says_impossible(out: [u8], stock: Stock, conflict: [Order]) -> Bool {
  opaque
  any groups: List<Table> {
    groups.size == conflict.size
      and (every at, order in conflict { shows_ranges(groups[at], stock, order) })
      and out
        == "The orders are proven to be impossible with this stock.\n".bytes
          + "Even by themselves, these ranges can't be met from it:\n"
          + conflict_table(groups).bytes
  }
}

pub fn cheapest(stock: Stock, orders: [Order], plan: Plan) -> Text {
  proved require is_valid(stock.lots, orders, plan)
  claim says_cheapest(result, stock, orders, plan)

  plan_text(stock, orders, plan, "This plan is proven to be the cheapest.\n")
}

pub fn near_enough(stock: Stock, orders: [Order], plan: Plan, floor: i128, margin: Margin) -> Text {
  proved require is_valid(stock.lots, orders, plan)
  claim says_near_enough(result, stock, orders, plan, floor, margin)

  verdict =
    "The search stopped early. This plan may not be the cheapest, but is within {margin} of it.\n"
      + saving_line(cents_of_plan(stock.lots, plan), floor)
  plan_text(stock, orders, plan, verdict)
}

pub fn cut_short(stock: Stock, orders: [Order], plan: Plan, floor: i128) -> Text {
  proved require is_valid(stock.lots, orders, plan)
  claim says_cut_short(result, stock, orders, plan, floor)

  verdict = "The search was cut short. This plan meets every range, but may not be the cheapest.\n"
    + saving_line(cents_of_plan(stock.lots, plan), floor)
  plan_text(stock, orders, plan, verdict)
}

pub fn no_plan_yet() -> Text {
  claim says_no_plan_yet(result)

  "The search was cut short before it found a plan. The orders may still be possible.\n"
}

pub fn impossible(stock: Stock, conflict: [Order]) -> Text {
  claim says_impossible(result, stock, conflict)

  groups = conflict.map(order => range_rows(stock, order))
  "The orders are proven to be impossible with this stock.\n"
    + "Even by themselves, these ranges can't be met from it:\n"
    + conflict_table(groups)
}

fn saving_line(cents: i128, floor: i128) -> Text {
  claim result == saving_text(cents, floor)

  "No plan costs less than {money(floor)}, so at most {money(cents - floor)} could be saved.\n"
}

fn plan_text(stock: Stock, orders: [Order], plan: Plan, verdict: Str) -> Text {
  proved require is_valid(stock.lots, orders, plan)
  claim shows_plan(result, stock, orders, plan, verdict)

  sections = List.filled_by(orders.size, at => order_text(stock, orders[at], plan[at]))
  prove every at, order in orders { shows_order(sections[at], stock, order, plan[at]) }

  var out = ""
  for at, section in sections {
    invariant out == sections[..at].flat_map(each => each.bytes)

    out.add(section)
  }

  out + "Total cost: {money(cents_of_plan(stock.lots, plan))}\n{verdict}"
}

fn order_text(stock: Stock, order: Order, recipe: Recipe) -> Text {
  proved require fills(stock.lots, order, recipe)
  claim shows_order(result, stock, order, recipe)

  chests = laid_out(recipe_rows(stock.lots, recipe), recipe_alignments)
  figures = laid_out(blend_rows(stock, order, recipe), blend_alignments)
  "{printf.replace_control_chars(order.name)}\n{chests}\n{figures}\n"
}

fn conflict_table(groups: [Table]) -> Text {
  headings: Table = [["order", "item", "wanted"]]
  laid_out(headings + groups.flat_map(rows => rows), [])
}

fn laid_out(rows: Table, alignments: [unicode.Align]) -> Text {
  unicode.format_table(rows, alignments).lines().map(line => "  {line}\n").join("")
}
