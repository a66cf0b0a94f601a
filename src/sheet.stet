// What the two input files have in common: CSV rows under a header, and mistakes that name a line.
import csv
import decimal
import unicode
import ./amounts

pub data Mistake { line: Int, message: Text }

pub data SheetRow { line: Int, cells: List<Text> }

// Every row has as many cells as the header.
pub data Sheet { header: SheetRow, rows: List<SheetRow> }

// Names are only ever compared by this key. It ignores case and the white space at either end, and
// takes any other run of white space as one space.
pub fn name_key(name: Str) -> Text { with_one_i(unicode.name_key(unicode.words(name).join(" "))) }

// Turkish pairs i with İ and ı with I, and other languages pair i with I, so all four have to be
// one letter. In a key, İ has become an i and a combining dot, which sorts after any accent below.
fn with_one_i(key: Str) -> Text {
  if key.is_ascii() { return key }

  var plain = "", since_i: Text? = none
  for char in unicode.nfd(key.replace("ı", "i")).chars {
    if char == '\u{307}' and since_i is some(marks) {
      // The dot is on the i if it would mean the same right after it.
      if unicode.nfd("{char}{marks}") == "{marks}{char}" { continue }
      since_i = none
    }

    plain.push_char(char)
    if char == 'i' { since_i = "" } else if edit since_i is some(marks) { marks.push_char(char) }
  }

  plain
}

pub spec fn same_name(a: Str, b: Str) -> Bool { name_key(a) == name_key(b) }

pub spec fn are_distinct(names: [Text]) -> Bool {
  every later in 0..names.size {
    every earlier in 0..later { not same_name(names[earlier], names[later]) }
  }
}

// What a row has under the column with this name.
pub spec fn Sheet.cell(self, row: SheetRow, column: Str) -> Str {
  at = @header.cells.find_where(name => same_name(name, column)) else return ""
  row.cells.get(at) else ""
}

// That cell's exact number, in units of its last allowed place.
pub spec fn Sheet.number(self, row: SheetRow, column: Str, places: Int) -> Int? {
  decimal.read(@cell(row, column), places)
}

pub spec fn Sheet.is_column(self, at: Int, column: Str) -> Bool {
  @header.cells.find_where(name => same_name(name, column)) == at
}

// A spreadsheet may save in another encoding, which only shows in a cell that has an accent.
pub fn decode(bytes: [u8]) -> Str {
  claim succeeds == (bytes.utf8() is not none)
  claim if succeeds { result.bytes == bytes }

  if bytes.utf8() is some(text) { return text }
  at = bytes.split('\n').list().find_where(line => line.utf8() is none)
    else panic("lines of UTF-8 join into UTF-8")
  fail Mistake { line: at + 1, message: "this isn't UTF-8 text" }
}

pub fn read(text: Str) -> Sheet {
  claim if succeeds {
    filled_rows(text) returns rows and [result.header] + result.rows == rows
  }

  claim if succeeds {
    every row in result.rows { row.cells.size == result.header.cells.size }
  }

  var rows = filled_rows(text) catch e {
    fail Mistake { line: e.line, message: "{e.kind.message()}" }
  }

  if rows.is_empty() {
    fail Mistake { line: 1, message: "the header row is missing" }
  }

  header = rows.remove(0)
  for row in rows {
    if row.cells.size != header.cells.size {
      fail row.mistake("expected {header.cells.size} cells, but found {row.cells.size}")
    }
  }

  Sheet { header, rows }
}

// For a file in which every column counts, so that each needs a name of its own.
pub fn check_header(header: SheetRow) {
  claim if succeeds { are_distinct(header.cells) }

  var names = Set<Text>()
  for at, name in header.cells {
    invariant every earlier in 0..at { names.has(name_key(header.cells[earlier])) }

    if name.is_empty() { fail header.mistake("a column has no name") }
    if not names.add(name_key(name)) {
      fail header.mistake("there are two columns called \"{name}\"")
    }
  }
}

// A spreadsheet saves an empty row as a line of commas, so those are left out too.
fn filled_rows(text: Str) -> List<SheetRow> {
  // No other row is left out, and a cell loses only the spaces around it.
  claim if succeeds {
    all_rows(text) returns rows
      and result
        == rows.map(row => row.trimmed()).filter(row => any cell in row.cells { cell != "" })
  }

  all_rows(text).map(row => row.trimmed()).filter(row => row.cells.any(cell => not cell.is_empty()))
}

fn all_rows(text: Str) -> List<SheetRow> {
  // These are the cells that the library's definition of CSV finds in the text.
  claim if succeeds {
    csv.has_same_cells(result.map(row => row.cells), csv_table(text))
  }

  var reader = csv.reader(text, ','), rows = List<SheetRow>()
  while reader.next() {
    invariant rows.size <= csv_table(text).size
      and csv.table_of(reader.remaining(), ',') == csv_table(text)[rows.size..]
    invariant csv.has_same_cells(rows.map(row => row.cells), csv_table(text)[..rows.size])

    rows.push(SheetRow { line: reader.line, cells: reader.row })
  }

  rows
}

spec fn csv_table(text: [u8]) -> List<List<List<u8>>> {
  csv.table_of(csv.without_bom(text, true), ',')
}

fn SheetRow.trimmed(self) -> SheetRow {
  claim result.line == @line and result.cells.size == @cells.size
  claim every at, cell in @cells { result.cells[at] == unicode.trim(cell) }

  SheetRow { line: @line, cells: @cells.map(cell => "{unicode.trim(cell)}") }
}

pub fn is_same_name(a: Str, b: Str) -> Bool {
  claim result == same_name(a, b)

  name_key(a) == name_key(b)
}

pub fn Sheet.column(self, name: Str) -> Size {
  claim if succeeds { result < @header.cells.size and @is_column(result, name) }

  if @header.cells.count(cell => is_same_name(cell, name)) > 1 {
    fail @header.mistake("there are two columns called \"{name}\"")
  }

  @header.cells.find_where(cell => is_same_name(cell, name))
    else fail @header.mistake("there's no column called \"{name}\"")
}

pub fn SheetRow.mistake(self, take message: Text) -> Mistake { Mistake { line: @line, message } }

pub fn SheetRow.name(self, column: Size, label: Str) -> Text {
  if @cells[column].is_empty() { fail @mistake("{label} is blank") }
  @cells[column]
}

// Reads a number, in units of its last decimal place. `low` and `high` are in those units too.
pub fn SheetRow.amount(self, column: Size, label: Str, places: Int, low: Int, high: Int) -> Int {
  require column < @cells.size

  // The library's reading is exact: it's none for a number that would have to be rounded.
  claim succeeds == (decimal.read(@cells[column], places) is some(units) and low <= units <= high)
  claim if succeeds { decimal.read(@cells[column], places) == result }
  claim if fails Mistake(mistake) { mistake.line == @line }

  cell = @cells[column]
  if decimal.read(cell, places) is some(units) and low <= units <= high { return units }

  range = "from {amounts.short(low, places)} to {amounts.short(high, places)}"
  wanted = if places == 0 {
    "a whole number {range}"
  } else {
    "a number {range} with at most {places} decimal places"
  }

  fail @mistake("{label} must be {wanted}, not \"{cell}\"")
}
