import decimal
import random
import ./samples
import ./sheet { Mistake }

const header = "lot,origin,chest_kg,chest_price,chests,strength\n"

fn mistake_in(text: Str) -> Text {
  _ = read(text) catch Mistake(e) { return "{e.line}: {e.message}" }
  "none"
}

test "columns are found by name, and the others are qualities" {
  stock = read("Body, CHESTS,lot,origin,chest_price,chest_kg,color\n7.25,4,A1,Assam,99.5,52.4,3\n")
  expect stock.qualities == ["Body", "color"]
  expect stock.lots == [
    Lot {
      name: "A1",
      origin: "Assam",
      grams: 52_400,
      cents: 9_950,
      chests: 4,
      scores: [7_250, 3_000],
    },
  ]
}

test "a file saved by a spreadsheet is read" {
  stock = read("\u{feff}{header}\"A, 1\",Assam,50,1,1,1\r\n,,,,,\r\nA2,ASSAM ,50,1,0,1\r\n")
  expect stock.lots.map(lot => "{lot.name}/{lot.origin}") == ["A, 1/Assam", "A2/Assam"]
}

test "a mistake in the header is reported" {
  expect mistake_in("") == "1: the header row is missing"
  expect mistake_in("lot,origin\n") == "1: there's no column called \"chest_kg\""
  expect mistake_in("lot,,origin\n") == "1: a column has no name"
  expect mistake_in("Lot,{header}") == "1: there are two columns called \"lot\""
  expect mistake_in("KG,{header}") == "1: a quality can't be called \"KG\""
  expect mistake_in("dust %,{header}") == "1: a quality can't be called \"dust %\""
}

test "a mistake in a row is reported with its line" {
  expect mistake_in("{header}\nA,Assam,50,1,1\n") == "3: expected 6 cells, but found 5"
  expect mistake_in("{header}A,,50,1,1,1\n") == "2: origin is blank"
  expect mistake_in("{header}A,X,50,1,1,1\na,X,50,1,1,1\n") == "3: lot \"a\" is listed twice"
  expect mistake_in("{header}\"A,X,50,1,1,1\n") == "2: a quote isn't closed"
  expect mistake_in("{header}A,X,50,1,1.5,1\n")
    == "2: chests must be a whole number from 0 to 1000000, not \"1.5\""
  expect mistake_in("{header}A,X,0,1,1,1\n")
    == "2: chest_kg must be a number from 0.001 to 10000 with at most 3 decimal places, not \"0\""
  expect mistake_in("{header}A,X,50,-1,1,1\n").starts_with("2: chest_price must be")
  expect mistake_in("{header}A,X,50,1,1,\n").starts_with("2: strength must be")
}

data Numbers { grams: tea.ChestGrams, cents: tea.ChestCents, chests: tea.Chests, score: tea.Level }

test "any stock within the limits is accepted" (rows: List<Numbers>) {
  var text = "{header}", lots = List<Lot>()
  for at, row in rows {
    Numbers { grams, cents, chests, score } = row
    text.add(
      "L{at},X,{decimal.text(grams, 3)},{decimal.text(cents, 2)},{chests},{decimal.text(score, 3)}\n"
    )
    lots.push(Lot { name: "L{at}", origin: "X", grams, cents, chests, scores: [score] })
  }

  expect read(text) == Stock { qualities: ["strength"], lots }
}

test "a number that would be rounded is reported with its line, whatever comes before it" {
  line_end = each("\n", "\r\n")
  before = ["", "\"Two", "lines\",X,50,1,1,1", ",,,,,", ""].join(line_end)
  row = each("A,X,50.0001,1,1,1", "A,X,50,1.001,1,1", "A,X,50,1,1.1,1", "A,X,50,1,1,1.0001")
  expect mistake_in("{header}{before}{line_end}{row}").starts_with("7: ")
}

test "a lot or a column can't be there twice by spacing its name differently" (seed: u64) {
  var rng = random.new(seed)
  lots = samples.respaced_file(edit rng, ["A 1 b,X,50,1,1,1", "A 1 b,X,50,1,1,1"])
  expect mistake_in("{header}{lots}").ends_with("is listed twice")

  columns = samples.respaced_file(edit rng, ["leaf size,leaf size,{header.trim()}"])
  expect mistake_in(columns).starts_with("1: there are two columns called")
}

test "nothing but white space is overlooked in an origin" {
  other = each("SriLanka", "Sri Lnaka", "Sri\u{200b}Lanka", "Sri \u{feff}Lanka", "Sri-Lanka")
  stock = read("{header}A,Sri Lanka,50,1,1,1\nB,{other},50,1,1,1\n")
  expect stock.lots.map(lot => lot.origin) == ["Sri Lanka", other]
}
