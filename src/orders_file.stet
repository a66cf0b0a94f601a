// Reads the orders file, which has a row for each range: the order, an item, a min and a max. The
// item is "kg", a quality such as "strength", an origin's percentage such as "Assam %", or a
// picking rule: "lots", "chests per lot" or a lot such as "lot AS-101".
import unicode
import ./sheet { Sheet, SheetRow, are_distinct, is_same_name, name_key, same_name }
import ./tea { Item, Lot, Measure, Order, OrderGrams, Stock, Target }

type Columns { order: Size, item: Size, min: Size, max: Size }

// An order whose rows are still being read.
type PendingOrder {
  name: Text,
  first_row: SheetRow,
  grams: (OrderGrams, OrderGrams)? = none,
  targets: List<Target> = [],
}

// The row's item is this measure.
pub spec fn names_measure(item: Str, stock: Stock, measure: Measure) -> Bool {
  match measure {
    :score(at) => at < stock.qualities.size and same_name(stock.qualities[at], item)
    :share(origin) => item.strip_suffix("%") is some(name)
      and same_name(origin, name)
      and any lot in stock.lots { lot.origin == origin }
  }
}

pub spec fn names_some_measure(item: Str, stock: Stock) -> Bool {
  (any quality in stock.qualities { same_name(quality, item) })
    or item.strip_suffix("%") is some(name)
      and any lot in stock.lots { same_name(lot.origin, name) }
}

// A name is only a picking rule's if it's neither a quality nor an origin's percentage.
pub spec fn names_item(name: Str, stock: Stock, item: Item) -> Bool {
  is_free = not names_some_measure(name, stock)
  match item {
    :average(measure) => names_measure(name, stock, measure)
    :lots => is_free and same_name(name, "lots")
    :chests_per_lot => is_free and same_name(name, "chests per lot")
    :lot(at) => is_free and at < stock.lots.size and lot_key(stock.lots[at]) == name_key(name)
  }
}

pub spec fn gives_weight(file: Sheet, row: SheetRow, least: Int, most: Int) -> Bool {
  same_name(file.cell(row, "item"), "kg")
    and file.number(row, "min", 3) == least
    and file.number(row, "max", 3) == most
}

// A blank end lets through any score up to 10,000, any percentage, or any count up to 1,000,000.
pub spec fn gives_target(file: Sheet, row: SheetRow, stock: Stock, target: Target) -> Bool {
  (top, places) = match target.item {
    :average(:score(_)) => (10_000 * 1_000, 3)
    :average(:share(_)) => (100 * 1_000, 3)
    :lots | :chests_per_lot | :lot(_) => (1_000_000, 0)
  }

  not same_name(file.cell(row, "item"), "kg")
    and names_item(file.cell(row, "item"), stock, target.item)
    and (if file.cell(row, "min") == "" {
      target.low == 0
    } else {
      file.number(row, "min", places) == target.low
    })
    and (if file.cell(row, "max") == "" {
      target.high == top
    } else {
      file.number(row, "max", places) == target.high
    })
}

pub spec fn is_for(file: Sheet, row: SheetRow, name: Str) -> Bool {
  same_name(file.cell(row, "order"), name)
}

// The row's range is one of the order's.
pub spec fn is_kept(file: Sheet, row: SheetRow, stock: Stock, order: Order) -> Bool {
  opaque
  is_for(file, row, order.name)
    and (gives_weight(file, row, order.least, order.most)
      or any target in order.targets { gives_target(file, row, stock, target) })
}

// Each of the order's ranges is in one of its rows.
pub spec fn is_given(file: Sheet, stock: Stock, order: Order) -> Bool {
  opaque
  (any row in file.rows {
    is_for(file, row, order.name) and gives_weight(file, row, order.least, order.most)
  })
    and every target in order.targets {
      any row in file.rows {
        is_for(file, row, order.name) and gives_target(file, row, stock, target)
      }
    }
}

// No row is lost, no range is made up, and no order is there twice.
pub spec fn are_orders_in(file: Sheet, stock: Stock, orders: [Order]) -> Bool {
  (every row in file.rows {
    any order in orders { is_kept(file, row, stock, order) }
  })
    and (every order in orders { is_given(file, stock, order) })
    and are_distinct(orders.map(order => order.name))
}

spec fn Columns.are_in(self, file: Sheet) -> Bool {
  file.is_column(@order, "order")
    and file.is_column(@item, "item")
    and file.is_column(@min, "min")
    and file.is_column(@max, "max")
}

spec fn PendingOrder.has_row(self, file: Sheet, row: SheetRow, stock: Stock) -> Bool {
  opaque
  @grams is some((least, most)) and gives_weight(file, row, least, most)
    or any target in @targets { gives_target(file, row, stock, target) }
}

spec fn PendingOrder.is_given(self, file: Sheet, stock: Stock) -> Bool {
  opaque
  (if @grams is some((least, most)) {
    any row in file.rows {
      is_for(file, row, @name) and gives_weight(file, row, least, most)
    }
  })
    and every target in @targets {
      any row in file.rows {
        is_for(file, row, @name) and gives_target(file, row, stock, target)
      }
    }
}

pub fn read(text: Str, stock: Stock) -> List<Order> {
  claim if succeeds {
    sheet.read(text) returns file and are_orders_in(file, stock, result)
  }

  file = sheet.read(text)
  columns = Columns {
    order: file.column("order"),
    item: file.column("item"),
    min: file.column("min"),
    max: file.column("max"),
  }

  pending_orders = gather(file, columns, stock)
  orders = pending_orders.values().map(pending => pending.finish())
  prove every at in 0..pending_orders.size {
    name_key(orders[at].name) == pending_orders.keys()[at]
  }

  prove every row in file.rows {
    any order in orders { is_kept(file, row, stock, order) }
  } by {
    spec key = name_key(file.cell(row, "order"))
    prove pending_orders.keys().find(key) is some(at) and is_kept(file, row, stock, orders[at])
  }

  orders
}

// Returns the orders by the keys of their names.
fn gather(file: Sheet, columns: Columns, stock: Stock) -> Map<Text, PendingOrder> {
  proved require columns.are_in(file)
  claim if succeeds {
    every key, pending in result {
      name_key(pending.name) == key and pending.is_given(file, stock)
    }
  }

  claim if succeeds {
    every row in file.rows { is_gathered(file, row, stock, result) }
  }

  lot_keys = stock.lots.map(lot => lot_key(lot))
  var pending_orders = Map<Text, PendingOrder>()
  for done, row in file.rows {
    invariant every key, pending in pending_orders {
      name_key(pending.name) == key and pending.is_given(file, stock)
    }

    invariant every earlier in file.rows[..done] {
      is_gathered(file, earlier, stock, pending_orders)
    }

    name = row.name(columns.order, "order")
    prove name == file.cell(row, "order")
    edit pending =
      pending_orders.get_or_insert(name_key(name), PendingOrder { name, first_row: row })
    prove pending.is_given(file, stock)
    pending.add(proof_only(file), row, columns, stock, lot_keys)
  }

  pending_orders
}

spec fn are_lot_keys(keys: [Text], stock: Stock) -> Bool {
  keys.size == stock.lots.size and every at, lot in stock.lots { keys[at] == lot_key(lot) }
}

spec fn is_gathered(
  file: Sheet,
  row: SheetRow,
  stock: Stock,
  pending_orders: Map<Text, PendingOrder>,
) -> Bool {
  pending_orders.get(name_key(file.cell(row, "order"))) is some(pending)
    and pending.has_row(file, row, stock)
}

fn PendingOrder.add(
  edit self,
  file: ProofOnly<Sheet>,
  row: SheetRow,
  columns: Columns,
  stock: Stock,
  lot_keys: [Text],
) {
  proved require columns.are_in(file),
    are_lot_keys(lot_keys, stock),
    file.rows.has(row),
    is_for(file, row, @name),
    @is_given(file, stock)
  claim @name == old @name
  claim if succeeds { @is_given(file, stock) and @has_row(file, row, stock) }
  claim every other in file.rows {
    if (old self).has_row(file, other, stock) { @has_row(file, other, stock) }
  }

  name = row.name(columns.item, "item")
  repeated = row.mistake("order \"{@name}\" already has a range for \"{name}\"")
  if is_same_name(name, "kg") {
    if @grams is not none { fail repeated }
    @grams = read_weight(row, columns)
  } else {
    item = find_item(row, name, stock, lot_keys)
    if @targets.any(target => target.item == item) { fail repeated }
    @targets.push(read_target(row, columns, item))
  }
}

fn PendingOrder.finish(self) -> Order {
  claim if succeeds { result.name == @name }
  claim every file: Sheet, stock: Stock {
    if succeeds and @is_given(file, stock) { is_given(file, stock, result) }
  }

  claim every file: Sheet, row: SheetRow, stock: Stock {
    if succeeds and is_for(file, row, @name) and @has_row(file, row, stock) {
      is_kept(file, row, stock, result)
    }
  }

  (least, most) = @grams else fail @first_row.mistake("order \"{@name}\" has no row for kg")
  Order { name: @name, least, most, targets: @targets }
}

// The key of the item that names a lot.
pub fn lot_key(lot: Lot) -> Text { name_key("lot {lot.name}") }

// An unknown origin is refused, and not taken as 0%, or a misspelled "at most" would be ignored.
// So is an unknown lot.
fn find_item(row: SheetRow, name: Str, stock: Stock, lot_keys: [Text]) -> Item {
  proved require are_lot_keys(lot_keys, stock)
  claim if succeeds { names_item(name, stock, result) }

  if find_measure(name, stock) is some(measure) { return :average(measure) }
  if is_same_name(name, "lots") { return :lots }
  if is_same_name(name, "chests per lot") { return :chests_per_lot }

  key = name_key(name)
  :lot(lot_keys.find(key) else fail row.mistake(why_unknown(name)))
}

fn find_measure(name: Str, stock: Stock) -> Measure? {
  claim if result is some(measure) {
    names_measure(name, stock, measure)
  } else {
    not names_some_measure(name, stock)
  }

  if name.strip_suffix("%") is some(origin)
      and stock.lots.first_where(lot => is_same_name(lot.origin, origin)) is some(lot) {
    return :share(lot.origin)
  }

  :score(try stock.qualities.find_where(quality => is_same_name(quality, name)))
}

fn why_unknown(name: Str) -> Text {
  if name.strip_suffix("%") is some(origin) {
    return "no lot is from \"{origin.trim()}\" (if it has run out, list a lot with 0 chests)"
  }

  words = unicode.words(name)
  if words.size > 1 and is_same_name(words[0], "lot") {
    return "no lot is called \"{words[1..].join(" ")}\""
  }

  "\"{name}\" isn't kg, a quality in the stock file, or an origin followed by %"
    + ", and isn't lots, chests per lot or lot NAME"
}

fn read_weight(row: SheetRow, columns: Columns) -> (OrderGrams, OrderGrams) {
  least = row.amount(columns.min, "min", 3, 1, tea.max_order_grams)
  most = row.amount(columns.max, "max", 3, 1, tea.max_order_grams)
  if least > most { fail row.mistake("min is above max") }
  (least, most)
}

// A blank end is left open.
fn read_target(row: SheetRow, columns: Columns, take item: Item) -> Target {
  has_min = not row.cells[columns.min].is_empty()
  has_max = not row.cells[columns.max].is_empty()
  if not has_min and not has_max { fail row.mistake("min and max are both blank") }

  (highest, places) = (item.highest(), item.places())
  low = if has_min { row.amount(columns.min, "min", places, 0, highest) } else { 0 }
  high = if has_max { row.amount(columns.max, "max", places, 0, highest) } else { highest }
  if low > high { fail row.mistake("min is above max") }
  Target { item, low, high }
}
