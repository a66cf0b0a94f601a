// Reads the stock file, which has a row for each lot. Any column but the five below is a quality.
import ./sheet { Sheet, SheetRow, are_distinct, is_same_name, name_key, same_name }
import ./tea { Lot, Stock }

// Each of the lot's values is the one that its row has under that heading.
pub spec fn is_lot_in(file: Sheet, row: SheetRow, qualities: [Text], lot: Lot) -> Bool {
  lot.name == file.cell(row, "lot")
    and same_name(lot.origin, file.cell(row, "origin"))
    and file.number(row, "chest_kg", 3) == lot.grams
    and file.number(row, "chest_price", 2) == lot.cents
    and file.number(row, "chests", 0) == lot.chests
    and lot.scores.size == qualities.size
    and every at, quality in qualities { file.number(row, quality, 3) == lot.scores[at] }
}

// The rules compare origins exactly, so a second spelling would be left out of a percentage.
pub spec fn spells_origins_one_way(lots: [Lot]) -> Bool {
  every a in lots {
    every b in lots {
      if same_name(a.origin, b.origin) { a.origin == b.origin }
    }
  }
}

pub spec fn is_stock_in(file: Sheet, stock: Stock) -> Bool {
  stock.lots.size == file.rows.size
    and (every at, row in file.rows { is_lot_in(file, row, stock.qualities, stock.lots[at]) })
    and spells_origins_one_way(stock.lots)
}

pub fn read(text: Str) -> Stock {
  claim if succeeds { sheet.read(text) returns file and is_stock_in(file, result) }

  file = sheet.read(text)
  sheet.check_header(file.header)
  name_column = file.column("lot")
  origin_column = file.column("origin")
  weight_column = file.column("chest_kg")
  price_column = file.column("chest_price")
  count_column = file.column("chests")

  known = [name_column, origin_column, weight_column, price_column, count_column]
  score_columns = List.filled_by(file.header.cells.size, at => at).filter(at => not known.has(at))
  qualities = score_columns.map(at => file.header.cells[at])
  if qualities.first_where(name => is_reserved(name)) is some(name) {
    fail file.header.mistake("a quality can't be called \"{name}\"")
  }

  var lots = List<Lot>(), names = Set<Text>(), spellings = Map<Text, Text>()
  prove every quality, at in score_columns { file.is_column(at, qualities[quality]) }
  for done, row in file.rows {
    invariant lots.size == done
    invariant every at in 0..done { is_lot_in(file, file.rows[at], qualities, lots[at]) }
    invariant every key, spelling in spellings { name_key(spelling) == key }
    invariant every lot in lots { spellings.get(name_key(lot.origin)) == lot.origin }

    name = row.name(name_column, "lot")
    if not names.add(name_key(name)) { fail row.mistake("lot \"{name}\" is listed twice") }

    // "ASSAM" and "Assam" are one origin, which keeps its first spelling.
    origin = row.name(origin_column, "origin")
    lots.push(Lot {
      name,
      origin: spellings.get_or_insert(name_key(origin), origin),
      grams: row.amount(weight_column, "chest_kg", 3, 1, tea.max_chest_grams),
      cents: row.amount(price_column, "chest_price", 2, 0, tea.max_chest_cents),
      chests: row.amount(count_column, "chests", 0, 0, tea.max_chests),
      scores: score_columns.map(at => row.amount(at, file.header.cells[at], 3, 0, tea.max_level)),
    })
  }

  Stock { qualities, lots }
}

// In the orders file, these names mean an order's weight and an origin's percentage.
fn is_reserved(quality: Str) -> Bool { is_same_name(quality, "kg") or quality.ends_with("%") }
