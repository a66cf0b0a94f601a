fn lot(cents: Int, chests: Int) -> Lot {
  Lot { name: "", origin: "", grams: 1, cents, chests, scores: [] }
}

fn settled(lots: [Lot], known: List<List<Recipe>>) -> Market {
  var market = Market(lots, known, List.filled(lots.size, 0.0))
  for _ in 0..100 {
    market.propose(_ => true)
    if market.is_settled() { return market }
    market.recenter()
  }

  panic("the market didn't settle")
}

test "a scarce lot goes to the order with the dearer substitute" {
  lots = [lot(100, 1), lot(150, 9), lot(900, 9)]
  market = settled(lots, [[[1, 0, 0], [0, 1, 0]], [[1, 0, 0], [0, 0, 1]]])
  expect market.mix().map(portions => portions.map(portion => portion.recipe))
    == [[[0, 1, 0]], [[1, 0, 0]]]
  expect (market.estimate() - 250.0).abs() < 1e-3
  expect 49.999 < market.best_premiums()[0] < 800.001 and not market.is_short_of_stock()
}

test "an order is split between recipes when only part of one fits" {
  market = settled([lot(100, 1), lot(150, 9)], [[[2, 0], [0, 2]]])
  expect market.mix()[0].map(portion => portion.share.to_fixed(3)) == ["0.500", "0.500"]
}

test "premiums run away when the stock is short" {
  expect settled([lot(100, 1)], [[[1]], [[1]]]).is_short_of_stock()
}
