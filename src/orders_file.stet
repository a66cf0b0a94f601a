// Reads the orders file, which has a row for each range: the order, an item, a min and a max. The
// item is "kg", a quality such as "strength", or an origin's percentage such as "Assam %".
import unicode
import ./sheet { Row, is_same_name }
import ./tea { Measure, Order, OrderGrams, Stock, Target }

type Columns { order: Size, item: Size, min: Size, max: Size }

// An order whose rows are still being read.
type Draft {
  name: Text,
  first_row: Row,
  grams: (OrderGrams, OrderGrams)? = none,
  targets: List<Target> = [],
}

pub fn read(text: Str, stock: Stock) -> List<Order> {
  file = sheet.read(text)
  columns = Columns {
    order: file.column("order"),
    item: file.column("item"),
    min: file.column("min"),
    max: file.column("max"),
  }

  var drafts = Map<Text, Draft>()
  for row in file.rows {
    name = row.name(columns.order, "order")
    edit draft = drafts.get_or_insert(unicode.name_key(name), Draft { name, first_row: row })
    draft.add(row, columns, stock)
  }

  drafts.values().map(draft => draft.finish())
}

fn Draft.add(edit self, row: Row, columns: Columns, stock: Stock) {
  item = row.name(columns.item, "item")
  repeated = row.mistake("order \"{@name}\" already has a range for \"{item}\"")
  if is_same_name(item, "kg") {
    if @grams is not none { fail repeated }
    @grams = read_weight(row, columns)
  } else {
    measure = find_measure(row, item, stock)
    if @targets.any(target => target.measure == measure) { fail repeated }
    @targets.push(read_target(row, columns, measure))
  }
}

fn Draft.finish(self) -> Order {
  (least, most) = @grams else fail @first_row.mistake("order \"{@name}\" has no row for kg")
  Order { name: @name, least, most, targets: @targets }
}

// An unknown origin is refused, and not taken as 0%, or a misspelled "at most" would be ignored.
fn find_measure(row: Row, item: Str, stock: Stock) -> Measure {
  if item.strip_suffix("%") is some(origin) {
    lot = stock.lots.first_where(lot => is_same_name(lot.origin, origin)) else fail row.mistake(
      "no lot is from \"{origin.trim()}\" (if it has run out, list a lot with 0 chests)"
    )
    return :share(lot.origin)
  }

  quality = stock.qualities.find_where(name => is_same_name(name, item)) else fail row.mistake(
    "\"{item}\" isn't kg, a quality in the stock file, or an origin followed by %"
  )
  :score(quality)
}

fn read_weight(row: Row, columns: Columns) -> (OrderGrams, OrderGrams) {
  least = row.amount(columns.min, "min", 3, 1, tea.max_order_grams)
  most = row.amount(columns.max, "max", 3, 1, tea.max_order_grams)
  if least > most { fail row.mistake("min is above max") }
  (least, most)
}

// A blank end is left open.
fn read_target(row: Row, columns: Columns, take measure: Measure) -> Target {
  has_min = not row.cells[columns.min].is_empty()
  has_max = not row.cells[columns.max].is_empty()
  if not has_min and not has_max { fail row.mistake("min and max are both blank") }

  highest = measure.highest()
  low = if has_min { row.amount(columns.min, "min", 3, 0, highest) } else { 0 }
  high = if has_max { row.amount(columns.max, "max", 3, 0, highest) } else { highest }
  if low > high { fail row.mistake("min is above max") }
  Target { measure, low, high }
}
