import random

fn is_near(a: F64, b: F64) -> Bool { (a - b).abs() < 1e-7 }

// Minimizes 2x + 3y, where x + y >= 4 and x - y <= 1.
fn solved_example() -> Simplex {
  var simplex = Simplex([2.0, 3.0], [0.0, 0.0], [10.0, 10.0])
  simplex.add_row([100.0, 100.0], 400.0, F64.infinity())
  simplex.add_row([1.0, -1.0], -F64.infinity(), 1.0)
  expect simplex.solve(10) is :optimal
  simplex
}

test "finds the optimum and its multipliers" {
  simplex = solved_example()
  expect is_near(simplex.value(0), 2.5) and is_near(simplex.value(1), 1.5)
  expect is_near(simplex.value(2), 400.0) and is_near(simplex.cost(), 9.5)
  expect is_near(simplex.multipliers()[0], 0.025) and is_near(simplex.multipliers()[1], -0.5)
  expect is_near(simplex.cost_of_moving(0, -0.5), 0.5)
}

test "carries on after a range changes or a row is added" {
  var simplex = solved_example()
  simplex.set_range(0, 0.0, 2.0)
  expect simplex.solve(10) is :optimal and is_near(simplex.cost(), 10.0)

  simplex.add_row([-3.0, 1.0], 0.0, F64.infinity())
  expect simplex.solve(10) is :optimal and is_near(simplex.cost(), 11.0)
}

test "a column with a negative cost starts at its top" {
  var simplex = Simplex([-1.0], [0.0], [5.0])
  expect simplex.solve(1) is :optimal and is_near(simplex.cost(), -5.0)
}

test "names the rows that contradict each other" {
  var simplex = solved_example()
  simplex.add_row([1.0, 1.0], -F64.infinity(), 3.0)
  :infeasible(multipliers) = simplex.solve(10) else panic("x + y can't be both 4 and 3")
  expect multipliers[0] > 0.0 and is_near(multipliers[0] * 100.0, -multipliers[2])
}

test "a retired column still counts toward the rows and the cost" {
  var simplex = Simplex([1.0, 5.0], [0.0, 2.0], [9.0, 2.0])
  simplex.add_row([1.0, 1.0], 6.0, F64.infinity())
  simplex.retire_fixed_columns()
  expect simplex.resting == [0] and simplex.solve(10) is :optimal
  expect is_near(simplex.cost(), 14.0) and is_near(simplex.multipliers()[0], 1.0)
}

test "a changed rate gives the optimum that it would have from the start" (seed: u64) {
  var rng = random.new(seed)
  costs = List.filled_by(4, _ => F64(rng.between(0, 9)))
  var rows = List.filled_by(3, _ => List.filled_by(4, _ => F64(rng.between(0, 4))))
  var changed = solved_with(costs, rows)
  for _ in 0..10 {
    (row, column, rate) = (rng.below(3), rng.below(4), F64(rng.between(0, 4)))
    changed.change_rate(4 + row, column, rate - rows[row][column])
    rows[row][column] = rate
    var fresh = solved_with(costs, rows)
    is_possible = fresh.solve(50) is :optimal
    expect (changed.solve(50) is :optimal) == is_possible
    if is_possible { expect is_near(changed.cost(), fresh.cost()) }
  }
}

fn solved_with(costs: [F64], rows: [List<F64>]) -> Simplex {
  var simplex = Simplex(costs, [0.0; 4], [3.0; 4])
  simplex.add_row(rows[0], 7.0, 7.0)
  simplex.add_row(rows[1], 5.0, F64.infinity())
  simplex.add_row(rows[2], -F64.infinity(), 6.0)
  _ = simplex.solve(50)
  simplex
}
