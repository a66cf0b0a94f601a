const rows: List<Row> = [[1, 1], [1, -1]]
const costs: List<Int> = [2, 3]

// The recipes with x + y >= 4 and x - y <= 1.
fn example() -> Space {
  Space {
    box: [Range { low: 0, high: 6 }, Range { low: 0, high: 6 }],
    spans: [Span { low: 4 }, Span { high: 1 }],
  }
}

test "the best multipliers give the fractional optimum, rounded up" {
  var space = example()
  multipliers = Multipliers { cost: 2, rows: [5, -1] }
  expect space.narrow(rows, costs, multipliers, :unreachable) == :at_least(10)
  expect space == example()
}

test "a lot that's too dear to beat the goal is limited" {
  var space = example()
  _ = space.narrow(rows, costs, Multipliers { cost: 1, rows: [2, 0] }, :at_least(11))
  expect space.box == [Range { low: 0, high: 6 }, Range { low: 0, high: 2 }]
}

test "a contradiction shows that a space is empty" {
  var space = Space { ..example(), spans: [Span { low: 13 }, Span {}] }
  multipliers = Multipliers { cost: 0, rows: [1, 0] }
  expect space.narrow(rows, costs, multipliers, :unreachable) == :unreachable
}

test "no multipliers give a false floor, or lose a cheap recipe" (
  cost: u8,
  a: i8,
  b: i8,
  goal: u8,
) {
  var space = example()
  floor = space.narrow(rows, costs, Multipliers { cost, rows: [a, b] }, :at_least(goal))
  for x in 0..=6 {
    for y in 0..=6 {
      if x + y < 4 or x - y > 1 { continue }
      expect not Floor.at_least(2 * x + 3 * y).is_below(floor)
      expect 2 * x + 3 * y >= goal or space.has(rows, [x, y])
    }
  }
}
