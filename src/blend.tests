import ./bounds { Range, Space }
import ./samples

test "the rows accept exactly the recipes that fill the order" (seed: u64) {
  day = samples.small_day(seed, 1)
  blend = of_order(day.lots, day.orders[0])
  box = day.lots.map(lot => Range { low: 0, high: lot.chests })
  space = Space { box, spans: blend.spans }
  for recipe in samples.all_recipes(day.lots) {
    expect space.has(blend.rows, recipe) == samples.suits(day.lots, day.orders[0], recipe)
  }
}
