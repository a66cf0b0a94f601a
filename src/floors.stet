// A floor is what's known about the cost of a set of recipes or plans: that none costs less than
// some amount, or that the set is empty.

pub type Floor = at_least(i128) | unreachable

pub spec fn Floor.allows(self, cost: Int) -> Bool { self is :at_least(least) and least <= cost }

pub fn Floor.is_below(self, other: Floor) -> Bool {
  :at_least(mine) = self else return false
  :at_least(theirs) = other else return true
  mine < theirs
}

pub fn Floor.to_float(self) -> F64 {
  match self {
    :at_least(least) => F64(least)
    :unreachable => F64.infinity()
  }
}

pub fn lower(a: Floor, b: Floor) -> Floor {
  if a.is_below(b) { a } else { b }
}

pub fn higher(a: Floor, b: Floor) -> Floor {
  if a.is_below(b) { b } else { a }
}

// Returns the floor for a cost that's never negative, given that `weight * cost >= least`.
pub fn from_scaled(least: i128, weight: Int) -> Floor {
  require weight >= 0

  if least <= 0 { return :at_least(0) }
  if weight == 0 { :unreachable } else { :at_least((least - 1) / weight + 1) }
}

pub proof fn scaled_floor_is_true(least: i128, weight: Int, cost: Int) {
  require 0 <= weight <= Int.max_value(), cost >= 0, weight * cost >= least
  require i128.min_value() <= least <= i128.max_value()
  claim from_scaled(least, weight).allows(cost)
}

expect from_scaled(10, 5) == :at_least(2) and from_scaled(11, 5) == :at_least(3)
expect from_scaled(1, 0) == :unreachable and from_scaled(0, 0) == :at_least(0)
expect lower(:unreachable, :at_least(1)) == :at_least(1)
expect higher(:unreachable, :at_least(1)) == :unreachable
