// What the two input files have in common: CSV rows under a header, and mistakes that name a line.
import csv
import decimal
import unicode
import ./amounts

pub data Mistake { line: Int, message: Text }

pub data Row { line: Int, cells: List<Text> }

// Every row has as many cells as the header, and the header's names are distinct.
pub data Sheet { header: Row, rows: List<Row> }

pub fn read(text: Str) -> Sheet {
  var rows = filled_rows(text) catch e {
    fail Mistake { line: e.line, message: "{e.kind.message()}" }
  }

  if rows.is_empty() {
    fail Mistake { line: 1, message: "the header row is missing" }
  }

  header = rows.remove(0)
  var names = Set<Text>()
  for name in header.cells {
    if name.is_empty() { fail header.mistake("a column has no name") }
    if not names.add(unicode.name_key(name)) {
      fail header.mistake("there are two columns called \"{name}\"")
    }
  }

  for row in rows {
    if row.cells.size != header.cells.size {
      fail row.mistake("expected {header.cells.size} cells, but found {row.cells.size}")
    }
  }

  Sheet { header, rows }
}

// A spreadsheet saves an empty row as a line of commas, so those are left out too.
fn filled_rows(text: Str) -> List<Row> {
  var reader = csv.reader(text, ','), rows = List<Row>()
  while reader.next() {
    cells = reader.row.map(cell => "{unicode.trim(cell)}")
    if cells.any(cell => not cell.is_empty()) { rows.push(Row { line: reader.line, cells }) }
  }

  rows
}

pub fn is_same_name(a: Str, b: Str) -> Bool { unicode.name_key(a) == unicode.name_key(b) }

pub fn Sheet.column(self, name: Str) -> Size {
  @header.cells.find_where(cell => is_same_name(cell, name))
    else fail @header.mistake("there's no column called \"{name}\"")
}

pub fn Row.mistake(self, take message: Text) -> Mistake { Mistake { line: @line, message } }

pub fn Row.name(self, column: Size, label: Str) -> Text {
  if @cells[column].is_empty() { fail @mistake("{label} is blank") }
  @cells[column]
}

// Reads a number, in units of its last decimal place. `low` and `high` are in those units too.
pub fn Row.amount(self, column: Size, label: Str, places: Int, low: Int, high: Int) -> Int {
  require column < @cells.size

  // The library's reading is exact: it's none for a number that would have to be rounded.
  claim succeeds == (decimal.read(@cells[column], places) is some(units) and low <= units <= high)
  claim if succeeds { decimal.read(@cells[column], places) == result }
  claim if fails Mistake(mistake) { mistake.line == @line }

  cell = @cells[column]
  if decimal.read(cell, places) is some(units) and low <= units <= high { return units }

  range = "from {amounts.short(low, places)} to {amounts.short(high, places)}"
  wanted = if places == 0 {
    "a whole number {range}"
  } else {
    "a number {range} with at most {places} decimal places"
  }

  fail @mistake("{label} must be {wanted}, not \"{cell}\"")
}
