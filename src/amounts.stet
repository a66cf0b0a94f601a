// Reads and writes decimal amounts, which the rest of the program holds as whole numbers of units.

type Fine = Decimal(3)

// Returns a number such as 6.25 in units of its last allowed place. It's none if that would round.
pub fn parse(text: Str, places: Int) -> Int? {
  require 0 <= places <= 3

  thousandths = (try Fine.read(text)).units
  step = 10.pow(3 - places)
  if thousandths % step == 0 { thousandths / step } else { none }
}

// Writes every decimal place, as in 12.50.
pub fn fixed(units: i128, places: Int) -> Text {
  require units >= 0, 0 <= places <= 3

  if places == 0 { return "{units}" }
  one = 10.pow(places)
  "{units / one}.{Int(units % one).zero_pad(places)}"
}

// Writes only the decimal places that are needed, as in 12.5.
pub fn short(units: i128, places: Int) -> Text {
  require units >= 0, 0 <= places <= 3

  if places > 0 and units % 10 == 0 { short(units / 10, places - 1) } else { fixed(units, places) }
}

expect parse("6.25", 3) == 6_250 and parse("6.250", 2) == 625 and parse("7", 0) == 7
expect fixed(5, 2) == "0.05" and short(12_500, 3) == "12.5" and short(100_000, 3) == "100"

test "nothing is rounded or guessed" {
  expect parse(each("1.005", "1.0001", "1,5", "", "five", "1 000", "NaN"), 2) is none
}

test "an amount reads back as it was written" (units: u32) {
  places = each(0..4)
  expect parse(fixed(units, places), places) == Int(units)
  expect parse(short(units, places), places) == Int(units)
}
