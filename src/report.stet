// Writes an outcome for the blender to read.
import printf
import unicode
import ./rules { cents_of_plan, is_valid }
import ./solver { Outcome }
import ./tables { Table, blend_rows, money, range_rows, recipe_rows }
import ./tea { Order, Plan, Stock }

pub fn text(stock: Stock, orders: [Order], outcome: Outcome) -> Text {
  proved require if outcome is :cheapest(plan) | :cut_short(some(plan), _) {
    is_valid(stock.lots, orders, plan)
  }

  match outcome {
    :cheapest(plan) => plan_text(stock, orders, plan) + "This plan is proven to be the cheapest.\n"
    :impossible => "The orders are proven to be impossible with this stock.\n"
    :cut_short(some(plan), floor) => {
      saving = cents_of_plan(stock.lots, plan) - floor
      plan_text(stock, orders, plan)
        + "The search was cut short. This plan meets every range, but may not be the cheapest.\n"
        + "No plan costs less than {money(floor)}, so at most {money(saving)} could be saved.\n"
    }
    :cut_short(none, _) =>
      "The search was cut short before it found a plan. The orders may still be possible.\n"
  }
}

pub fn conflict_text(stock: Stock, conflict: [Order]) -> Text {
  headings: Table = [["order", "item", "wanted"]]
  rows = headings + conflict.flat_map(order => range_rows(stock, order))
  "Even by themselves, these ranges can't be met from it:\n" + laid_out(rows, [])
}

fn plan_text(stock: Stock, orders: [Order], plan: Plan) -> Text {
  proved require is_valid(stock.lots, orders, plan)

  var out = ""
  for at, order in orders {
    out.add("{printf.replace_control_chars(order.name)}\n")
    out.add(
      laid_out(recipe_rows(stock.lots, plan[at]), [:left, :left, :right, :right, :right]) + "\n"
    )
    out.add(laid_out(blend_rows(stock, order, plan[at]), [:left, :right, :left]) + "\n")
  }

  out + "Total cost: {money(cents_of_plan(stock.lots, plan))}\n"
}

fn laid_out(rows: Table, alignments: [unicode.Align]) -> Text {
  unicode.format_table(rows, alignments).lines().map(line => "  {line}\n").join("")
}
