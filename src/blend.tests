import ./bounds { Space }
import ./samples

test "the rows accept exactly the recipes that fill the order" (seed: u64) {
  day = samples.small_day(seed, 1)
  blend = of_order(day.lots, day.orders[0])
  box = samples.whole_stock(day.lots)
  space = Space { box, spans: blend.spans }
  for recipe in samples.all_recipes(day.lots) {
    expect space.has(blend.rows, recipe) == samples.suits(day.lots, day.orders[0], recipe)
  }
}
