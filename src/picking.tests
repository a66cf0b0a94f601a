import random
import ./samples

fn picking_for(day: samples.Sample) -> Picking? { of_order(day.lots, day.orders[0]) }

test "an order with no picking rules puts no limits on its picks" (seed: u64) {
  expect picking_for(samples.small_day(seed, 1)) is none
}

test "tightening a box loses no recipe, and decides a box that has only one" (seed: u64) {
  day = samples.picky_day(seed, 1)
  picking = picking_for(day) else return
  var rng = random.new(seed)
  wide = day.lots.map(lot => Range { low: rng.below(4) / 3, high: rng.between(0, lot.chests) })
  var box = copy wide
  has_room = picking.tighten(edit box)
  for recipe in samples.all_recipes(day.lots) {
    if picking.has(recipe) and bounds.is_in_box(wide, recipe) {
      expect has_room and bounds.is_in_box(box, recipe)
    }

    var point = recipe.map(chests => Range { low: chests, high: chests })
    expect picking.tighten(edit point) == picking.has(recipe)
  }
}

test "a lot gives no more than its origin's share of the heaviest blend" {
  assam = samples.assam(chests: 99)
  targets = [
    Target { item: :lots, low: 0, high: 2 },
    samples.share("Assam", 0, each(20_000, 22_499)),
  ]

  order = Order { name: "", least: 1_900_000, most: 2_000_000, targets }
  picking = of_order([assam, Lot { ..assam, origin: "Kenya" }], order) else panic("it has a rule")
  expect picking.limits.map(limit => limit.high) == [8, 40]
}
