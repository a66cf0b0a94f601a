// Sums of products, which is what a recipe's weight, cost and scores all are.

// The item at a position, or 0 past the end, so that claims needn't mention sizes.
pub spec fn item(xs: [Int], at: Int) -> Int { xs.get(at) else 0 }

// The sum of the first `size` products.
pub spec fn dot_up_to(rates: [Int], counts: [Int], size: Int) -> Int {
  if size <= 0 { return 0 }
  dot_up_to(rates, counts, size - 1) + item(rates, size - 1) * item(counts, size - 1)
}

pub spec fn dot(rates: [Int], counts: [Int]) -> Int { dot_up_to(rates, counts, rates.size) }

pub fn total(rates: [Int], counts: [Int]) -> i128 {
  require rates.size == counts.size
  claim result == dot(rates, counts)

  var sum: i128 = 0
  for at in 0..rates.size {
    invariant sum == dot_up_to(rates, counts, at)

    sum += i128(rates[at]) * counts[at]
  }

  sum
}

expect total([2, -3], [10, 1]) == 17
expect total([Int.max_value()], [4]) == i128(Int.max_value()) * 4
