import random
import ./blend
import ./samples

const costs: List<Int> = [1, 2, 3]

// Six chests, from three lots of four.
fn narrowed(lots: Range, smallest: Int, multiplier: Int, goal: Floor) -> (Floor, List<Range>) {
  picking = Picking { lots, limits: List.filled(3, picking.Limit { low: 0, high: 4, smallest }) }
  var space = Space {
    box: List.filled(3, Range { low: 0, high: 4 }),
    spans: [bounds.Span { low: 6 }],
  }

  multipliers = Multipliers { cost: 1, rows: [multiplier] }
  (narrow(picking, edit space, [[1, 1, 1]], costs, multipliers, goal), space.box)
}

test "a toll shows that too few lots can't give enough" {
  expect narrowed(Range { low: 0, high: 1 }, 1, 100, :unreachable).0 == :at_least(204)
}

test "a reward charges for the dear lot that has to be used" {
  expect narrowed(Range { low: 3, high: 3 }, 2, 2, :unreachable).0 == :at_least(10)
}

test "a lot is left out if its smallest pick is too dear, and used if it's too good to miss" {
  expect narrowed(Range { low: 0, high: 3 }, 2, 2, :at_least(10)).1
    == [Range { low: 3, high: 4 }, Range { low: 0, high: 4 }, Range { low: 0, high: 0 }]
}

test "no multipliers give a false floor, or lose a cheap recipe" (seed: u64, cost: u16, goal: u16) {
  samples.Sample { lots, orders } = samples.picky_day(seed, 1)
  blend = blend.of_order(lots, orders[0])
  picking = blend.picking else return
  var rng = random.new(seed)
  rows = List.filled_by(blend.rows.size, at => rng.between(-9, 9) * if at == 0 { 1_000 } else { 1 })
  box = samples.whole_stock(lots)
  var space = Space { box, spans: blend.spans }
  prices = lots.map(lot => Int(lot.cents))
  floor =
    narrow(picking, edit space, blend.rows, prices, Multipliers { cost, rows }, :at_least(goal))
  for recipe in samples.all_recipes(lots) {
    if not samples.suits(lots, orders[0], recipe) { continue }

    cents = samples.price(lots, recipe)
    expect not Floor.at_least(cents).is_below(floor)
    expect cents >= goal or bounds.is_in_box(space.box, recipe)
  }
}
