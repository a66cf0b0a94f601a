fn parse(cell: Str, places: Int) -> Int? {
  Row { line: 2, cells: [cell] }.amount(0, "x", places, 0, Int.max_value()) catch _ { return none }
}

expect parse("6.25", 3) == 6_250 and parse("6.250", 2) == 625 and parse("7", 0) == 7

test "nothing is rounded or guessed" {
  expect parse(each("1.005", "1.0001", "1,5", "", "five", "1 000", "NaN"), 2) is none
}

test "an amount reads back as it was written" (units: u32) {
  places = each(0..4)
  expect parse(amounts.fixed(units, places), places) == Int(units)
  expect parse(amounts.short(units, places), places) == Int(units)
}
