// The totals that a group of lots can't give. If each lot that's used gives 4 or 5 chests, then no
// recipe takes 6, 7 or 11 from them. A search can skip those, without trying each choice of lots.
import ./bounds { Range, in_box }
import ./picking { Picking }
import ./tea { Recipe }
import ./vectors { dot, dot_up_to, item }

// What one lot adds to a tally, if it adds anything.
pub data Contribution { smallest: Int, largest: Int } where 1 <= smallest <= largest

// Even with as many lots as it could have, the total isn't more than they can give.
pub spec fn Contribution.can_make(self, total: Int) -> Bool {
  0 <= total <= total / @smallest * @largest
}

// Returns none unless the row is a group, with a 1 or a 0 for each lot, that can give something.
pub fn contribution_to(row: [Int], picking: Picking, box: [Range]) -> Contribution? {
  claim every recipe: Recipe {
    if result is some(contribution) and picking.admits(recipe) and in_box(box, recipe) {
      contribution.can_make(dot(row, recipe))
    }
  }

  var smallest = Int.max_value(), largest = 0
  for lot, rate in row {
    invariant smallest >= 1 and every recipe: Recipe {
      if picking.admits(recipe) and in_box(box, recipe) {
        are_contributions(row, recipe, lot, smallest, largest)
      }
    }

    low = max(picking.limits[lot].smallest, 1)
    high = min(picking.limits[lot].high, box[lot].high)
    if rate == 0 or high < low { continue }
    if rate != 1 { return none }
    (smallest, largest) = (min(smallest, low), max(largest, high))
  }

  if smallest > largest { return none }

  contribution = Contribution { smallest, largest }
  prove every recipe: Recipe {
    if picking.admits(recipe) and in_box(box, recipe) { contribution.can_make(dot(row, recipe)) }
  } by {
    contributions_add_up(contribution, row, recipe, row.size)
  }

  contribution
}

spec fn are_contributions(
  row: [Int],
  recipe: [Int],
  size: Int,
  smallest: Int,
  largest: Int,
) -> Bool {
  every lot in 0..size {
    item(row, lot) == 0
      or item(recipe, lot) == 0
      or (item(row, lot) == 1 and smallest <= item(recipe, lot) <= largest)
  }
}

proof fn contributions_add_up(contribution: Contribution, row: [Int], recipe: [Int], size: Int) {
  require are_contributions(row, recipe, size, contribution.smallest, contribution.largest)
  claim contribution.can_make(dot_up_to(row, recipe, size))
  decreases size

  if size > 0 { contributions_add_up(contribution, row, recipe, size - 1) }
}

// Returns the nearest totals that can be made on each side: at most `at`, and above it.
pub fn Contribution.around(self, at: Int) -> (Int, Int) {
  claim every total: Int {
    if @can_make(total) { total <= result.0 or total >= result.1 }
  }

  count = at / @smallest
  most = i128(count) * @largest
  if at < most { (at, at + 1) } else { (Int(most), (count + 1) * @smallest) }
}

expect Contribution { smallest: 4, largest: 5 }.around(each(5, 6, 7)) == (5, 8)
expect Contribution { smallest: 4, largest: 5 }.around(each(0, 3)) == (0, 4)
expect Contribution { smallest: 4, largest: 5 }.around(12) == (12, 13)
