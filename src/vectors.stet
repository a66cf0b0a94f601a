// Sums of products, which is what a recipe's weight, cost and scores all are.

// The item at a position, or 0 past the end, so that claims needn't mention sizes.
pub spec fn item(xs: [Int], at: Int) -> Int { xs.get(at) else 0 }

// The sum of the first `size` products.
pub spec fn dot_up_to(rates: [Int], counts: [Int], size: Int) -> Int {
  if size <= 0 { return 0 }
  dot_up_to(rates, counts, size - 1) + item(rates, size - 1) * item(counts, size - 1)
}

pub spec fn dot(rates: [Int], counts: [Int]) -> Int { dot_up_to(rates, counts, rates.size) }

pub fn total(rates: [Int], counts: [Int]) -> i128 {
  require rates.size == counts.size
  claim result == dot(rates, counts)

  var sum: i128 = 0
  for at in 0..rates.size { sum += i128(rates[at]) * counts[at] }

  sum
}

pub spec fn none_negative(xs: [Int]) -> Bool {
  every x in xs { x >= 0 }
}

pub proof fn dot_is_linear(sums: [Int], j: Int, a: [Int], k: Int, b: [Int], counts: [Int]) {
  require a.size == sums.size, b.size == sums.size
  require every at in 0..sums.size { sums[at] == j * a[at] + k * b[at] }
  claim dot(sums, counts) == j * dot(a, counts) + k * dot(b, counts)

  linear_up_to(sums, j, a, k, b, counts, sums.size)
}

proof fn linear_up_to(sums: [Int], j: Int, a: [Int], k: Int, b: [Int], counts: [Int], size: Int) {
  require a.size == sums.size, b.size == sums.size, size <= sums.size
  require every at in 0..sums.size { sums[at] == j * a[at] + k * b[at] }
  claim dot_up_to(sums, counts, size)
    == j * dot_up_to(a, counts, size) + k * dot_up_to(b, counts, size)
  decreases size

  if size > 0 { linear_up_to(sums, j, a, k, b, counts, size - 1) }
}

pub proof fn no_term_exceeds_the_sum(rates: [Int], counts: [Int], size: Int) {
  require none_negative(rates), none_negative(counts)
  claim dot_up_to(rates, counts, size) >= 0
  claim every at in 0..size {
    item(rates, at) * item(counts, at) <= dot_up_to(rates, counts, size)
  }

  decreases size

  if size > 0 { no_term_exceeds_the_sum(rates, counts, size - 1) }
}

expect total([2, -3], [10, 1]) == 17
expect total([Int.max_value()], [4]) == i128(Int.max_value()) * 4
