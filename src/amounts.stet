// Writes decimal amounts, which the rest of the program holds as whole numbers of units.

// The text is exactly `units` of the last of `places` decimal places, less any zeros at its end.
pub spec fn shows(text: [u8], units: Int, places: Int) -> Bool {
  text == fixed_point_text(units, places)
    or places > 0 and units % 10 == 0 and shows(text, units / 10, places - 1)
}

// Writes every decimal place, as in 12.50.
pub fn fixed(units: i128, places: Int) -> Text {
  require units >= 0, 0 <= places <= 3
  claim result == fixed_point_text(units, places)

  if places == 0 { return "{units}" }
  one = 10.pow(places)
  "{units / one}.{Int(units % one).zero_pad(places)}"
}

// Writes only the decimal places that are needed, as in 12.5.
pub fn short(units: i128, places: Int) -> Text {
  require units >= 0, 0 <= places <= 3
  claim shows(result, units, places)

  if places > 0 and units % 10 == 0 { short(units / 10, places - 1) } else { fixed(units, places) }
}

expect fixed(5, 2) == "0.05" and short(12_500, 3) == "12.5" and short(100_000, 3) == "100"
