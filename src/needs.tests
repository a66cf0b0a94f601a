import ./meter { Alarm }
import ./samples
import ./tea { Order, Target }

with Alarm = samples.never_ring()

fn needs_for(lots: [Lot], order: Order) -> List<Need> {
  var meter = Meter()
  box = samples.whole_stock(lots)
  of_order(lots, blend.of_order(lots, order), box, 100, edit meter)
}

fn is_met(need: Need, recipe: [Int]) -> Bool {
  var credit = 0
  for lot, chests in recipe {
    credit += need.most_for(lot, Range { low: chests, high: chests })
  }

  credit >= need.amount
}

test "every recipe that fills an order meets all its needs" (seed: u64) {
  samples.Sample { lots, orders } = each(samples.small_day(seed, 1), samples.picky_day(seed, 1))
  needs = needs_for(lots, orders[0])
  for recipe in samples.all_recipes(lots) {
    if samples.suits(lots, orders[0], recipe) { expect needs.all(need => is_met(need, recipe)) }
  }
}

test "7 chests of Assam are one pick that counts twice, or two smaller ones" {
  assam = samples.assam(chests: 11)
  lots = [assam, assam, Lot { ..assam, origin: "Kenya", chests: 99 }]
  targets = [
    samples.share("Assam", 31_000, 100_000),
    Target { item: :chests_per_lot, low: 5, high: 99 },
  ]

  needs = needs_for(lots, Order { name: "", least: 980_000, most: 1_020_000, targets })
  expect needs.any(need => {
    credits = [4, 5, 6, 7, 11].map(chests => need.most_for(0, Range { low: chests, high: chests }))
    need.amount == 2 and credits == [0, 1, 1, 2, 2]
  })
}
