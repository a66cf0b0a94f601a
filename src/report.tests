import ./samples

test "a plan that isn't proven is never called the cheapest" {
  day = samples.contested_day()
  stock = day.stock()
  ending = """
    Total cost: 10.00
    The search was cut short. This plan meets every range, but may not be the cheapest.
    No plan costs less than 2.05, so at most 7.95 could be saved.

    """
  expect cut_short(stock, day.orders, [[1, 0, 0], [0, 0, 1]], 205).ends_with(ending)
}

test "a plan that's near enough says how near" {
  day = samples.contested_day()
  stock = day.stock()
  ending = """
    Total cost: 2.50
    The search stopped early. This plan may not be the cheapest, but is within 2.5% of it.
    No plan costs less than 2.45, so at most 0.05 could be saved.

    """
  margin = Margin { thousandths: 2_500 }
  expect near_enough(stock, day.orders, [[0, 1, 0], [1, 0, 0]], 245, margin).ends_with(ending)
}

test "a name can't put control characters on the terminal" {
  var day = samples.contested_day()
  day.orders[0].name = "a\u{1b}b"
  day.lots[0].name = "c\u{1b}d"
  stock = day.stock()
  expect not cheapest(stock, day.orders, [[0, 1, 0], [1, 0, 0]]).has(27)
  expect not impossible(stock, day.orders).has(27)
}

// The claims share `conflict_table` and `laid_out` with the code, so these are what check them.
test "a conflict lists each range of each of its orders" {
  day = samples.contested_day()
  assam = samples.share("Assam", 0, 12_500)
  picky = Order { ..day.orders[1], name: "Picky", targets: day.orders[1].targets + [assam] }
  expected = """
    The orders are proven to be impossible with this stock.
    Even by themselves, these ranges can't be met from it:
      order   item      wanted
      Mild    kg        50 to 50
      Strong  kg        50 to 50
      Strong  strength  7 to 9
      Picky   kg        50 to 50
      Picky   strength  7 to 9
      Picky   Assam %   at most 12.5

    """
  stock = day.stock()
  expect impossible(stock, day.orders + [picky]) == expected
}

test "lining up a table keeps each cell whole, and in its place" (amounts: List<[u64; 5]>) {
  rows = amounts.map(row => row.map(cents => money(cents)))
  lines = laid_out(rows, each(recipe_alignments, blend_alignments))
  expect lines.lines().map(line => line.words().map(word => "{word}")) == rows
}

test "a name with a line break can't add a line to the report" {
  var day = samples.contested_day()
  day.orders[0].name = "a\nTotal cost: 0.00"
  day.lots[0].name = "b\nTotal cost: 0.00"
  stock = day.stock()
  out = cheapest(stock, day.orders, [[0, 1, 0], [1, 0, 0]])
  expect out.lines().filter(line => line.trim().starts_with("Total")) == ["Total cost: 2.50"]
}

test "a picking rule is worded like other ranges, in whole numbers" {
  day = samples.contested_day()
  targets = [
    tea.Target { item: :lot(2), low: 0, high: 0 },
    tea.Target { item: :lots, low: 1, high: 1_000_000 },
    tea.Target { item: :chests_per_lot, low: 1, high: 10_000 },
  ]

  ending = """
      item             blend  wanted
      kg                 200  50 to 200
      lot Dear             0  at most 0
      lots                 2  at least 1
      chests per lot  1 to 3  1 to 10000

    Total cost: 5.50
    This plan is proven to be the cheapest.

    """
  order = Order { ..day.orders[0], most: 200_000, targets }
  stock = day.stock()
  expect cheapest(stock, [order], [[1, 3, 0]]).ends_with(ending)
}
