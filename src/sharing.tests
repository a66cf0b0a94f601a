import random
import ./blend
import ./meter { Alarm, Meter }
import ./samples

with Alarm = samples.never_ring()

fn worth_of(bids: [List<Bid>], picks: [Int]) -> i128 {
  var worth: i128 = 0
  for order, chests in picks {
    worth += most_worth(bids[order], 0, Range { low: chests, high: chests })
  }

  worth
}

fn drawn_bids(seed: u64, chests: Size) -> List<List<Bid>> {
  var day = samples.picky_day(seed, 2), rng = random.new(seed), meter = Meter()
  day.lots[0].chests = chests
  box = samples.whole_stock(day.lots)
  day.orders.map(order => {
    own = needs.of_order(day.lots, blend.of_order(day.lots, order), box, 100, edit meter)
    own.map(need => Bid { need, weight: rng.below(9) })
  })
}

fn best_by_trying(bids: [List<Bid>], chests: Size) -> i128 {
  var best: i128 = 0
  for first in 0..=min(chests, 20) {
    for second in 0..=min(chests - first, 20) { best = max(best, worth_of(bids, [first, second])) }
  }

  best
}

test "a lot's best sharing fits in it, and is the best that trying every one finds" (seed: u64) {
  chests = Size(seed % 12)
  bids = drawn_bids(seed, chests)
  sharing = best_sharing(bids, 0, chests)
  picks = sharing.picks.map(pick => pick.low)
  expect picks.sum() <= chests and worth_of(bids, picks) == sharing.worth
  expect sharing.worth == best_by_trying(bids, chests)
}

test "a large lot is never worth less than trying finds" (seed: u64) {
  chests = each(256, 700, 1_000_000)
  bids = drawn_bids(seed, chests)
  expect best_sharing(bids, 0, chests).worth >= best_by_trying(bids, chests)
}
