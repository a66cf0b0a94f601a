// Writes decimal amounts, which the rest of the program holds as whole numbers of units.

// A number of units of the last decimal place, less any zeros at the end of its fraction.
pub spec fn short_text(units: Int, places: Int) -> [u8] {
  if places <= 0 or units % 10 != 0 { return fixed_point_text(units, places) }
  short_text(units / 10, places - 1)
}

// Writes every decimal place, as in 12.50.
pub fn fixed(units: i128, places: Int) -> Text {
  require units >= 0, 0 <= places <= 3
  claim result == fixed_point_text(units, places)

  if places == 0 { return "{units}" }
  one = 10.pow(places)
  "{units / one}.{Int(units % one).zero_pad(places)}"
}

// Writes only the decimal places that are needed, as in 12.5.
pub fn short(units: i128, places: Int) -> Text {
  require units >= 0, 0 <= places <= 3
  claim result == short_text(units, places)

  if places > 0 and units % 10 == 0 { short(units / 10, places - 1) } else { fixed(units, places) }
}

expect fixed(5, 2) == "0.05" and short(12_500, 3) == "12.5" and short(100_000, 3) == "100"
