// Reads the stock file, which has a row for each lot. Any column but the five below is a quality.
import unicode
import ./sheet { is_same_name }
import ./tea { Lot, Stock }

pub fn read(text: Str) -> Stock {
  file = sheet.read(text)
  name_column = file.column("lot")
  origin_column = file.column("origin")
  weight_column = file.column("chest_kg")
  price_column = file.column("chest_price")
  count_column = file.column("chests")

  known = [name_column, origin_column, weight_column, price_column, count_column]
  score_columns = List.filled_by(file.header.cells.size, at => at).filter(at => not known.has(at))
  qualities = score_columns.map(at => file.header.cells[at])
  if qualities.first_where(name => is_reserved(name)) is some(name) {
    fail file.header.mistake("a quality can't be called \"{name}\"")
  }

  var lots = List<Lot>(), names = Set<Text>(), spellings = Map<Text, Text>()
  for row in file.rows {
    name = row.name(name_column, "lot")
    if not names.add(unicode.name_key(name)) { fail row.mistake("lot \"{name}\" is listed twice") }

    // "ASSAM" and "Assam" are one origin, which keeps its first spelling.
    origin = row.name(origin_column, "origin")
    lots.push(Lot {
      name,
      origin: spellings.get_or_insert(unicode.name_key(origin), origin),
      grams: row.amount(weight_column, "chest_kg", 3, 1, tea.max_chest_grams),
      cents: row.amount(price_column, "chest_price", 2, 0, tea.max_chest_cents),
      chests: row.amount(count_column, "chests", 0, 0, tea.max_chests),
      scores: score_columns.map(at => row.amount(at, file.header.cells[at], 3, 0, tea.max_level)),
    })
  }

  Stock { qualities, lots }
}

// In the orders file, these names mean an order's weight and an origin's percentage.
fn is_reserved(quality: Str) -> Bool { is_same_name(quality, "kg") or quality.ends_with("%") }
