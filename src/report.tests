import ./samples

test "a plan that isn't proven is never called the cheapest" {
  day = samples.contested_day()
  stock = Stock { qualities: ["strength"], lots: day.lots }
  ending = """
    Total cost: 10.00
    The search was cut short. This plan meets every range, but may not be the cheapest.
    No plan costs less than 2.05, so at most 7.95 could be saved.

    """
  expect cut_short(stock, day.orders, [[1, 0, 0], [0, 0, 1]], 205).ends_with(ending)
}

test "a name can't put control characters on the terminal" {
  var day = samples.contested_day()
  day.orders[0].name = "a\u{1b}b"
  day.lots[0].name = "c\u{1b}d"
  stock = Stock { qualities: ["strength"], lots: day.lots }
  expect not cheapest(stock, day.orders, [[0, 1, 0], [1, 0, 0]]).has(27)
  expect not impossible(stock, day.orders).has(27)
}
