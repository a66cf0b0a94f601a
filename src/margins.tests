fn thousandths_in(text: Str) -> Int? { Margin.read(text).map(margin => Int(margin.thousandths)) }

test "a percentage may have three places, and may end in %" {
  sign = each("", "%")
  expect thousandths_in("0{sign}") == 0 and thousandths_in("0.001{sign}") == 1
  expect thousandths_in("1{sign}") == 1_000 and thousandths_in("2.5{sign}") == 2_500
  expect thousandths_in("99.999{sign}") == 99_999 and thousandths_in("100{sign}") == 100_000
}

test "a percentage may be spelled like a number in the files" {
  expect thousandths_in(each("+10", "1E+1", "10.0000")) == 10_000
}

test "anything else is refused" {
  expect thousandths_in(each("100.001", "-0.001", "0.0005", "99999999999999999999")) is none
  expect thousandths_in(each("", "%", "1%%", "%1", "1 %", " 1", "1,5", "near", "NaN")) is none
}

test "a margin is read back from its text" (margin: Margin) {
  expect Margin.read("{margin}") == margin
}

test "the edge counts, to the cent" {
  one_percent = Margin { thousandths: 1_000 }
  expect one_percent.floor_needed(:at_least(101_000)) == :at_least(100_000)
  expect one_percent.floor_needed(:at_least(101_001)) == :at_least(100_001)
}

test "a margin of 0 needs the whole cost" (cents: u64) {
  expect Margin {}.floor_needed(:at_least(cents)) == :at_least(cents)
}

test "even the widest margin needs a plan, and a floor above 0 unless the plan is free" {
  widest = Margin { thousandths: 100_000 }
  expect widest.floor_needed(:unreachable) == :unreachable
  expect widest.floor_needed(:at_least(1)) == :at_least(1)
  expect widest.floor_needed(:at_least(0)) == :at_least(0)
}
