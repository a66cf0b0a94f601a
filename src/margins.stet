// How far above the cheapest a plan may cost, and still be near enough to end the search.
import decimal
import ./amounts
import ./floors { Floor }
import ./rules { is_near }
import ./tea { hundred_percent }

// A percentage, in thousandths. With 0, only the cheapest plan will do.
pub data Margin { thousandths: Thousandths = 0 }

pub type Thousandths = Int where 0 <= it <= hundred_percent

pub Margin is Shown {
  fn text(self) -> Text { "{amounts.short(@thousandths, 3)}%" }
}

pub Margin is FromText {
  misfit = "must be a percentage from 0 to 100 with at most 3 decimal places"

  fn read(text: Str) -> Margin? {
    Margin { thousandths: try Thousandths.of(try decimal.read(text.trim_suffix("%"), 3)) }
  }
}

// The lowest floor that would show a plan of this cost to be near enough.
pub fn Margin.floor_needed(self, cost: Floor) -> Floor {
  claim (result is :unreachable) == (cost is :unreachable)
  claim if cost is :at_least(cents) and cents >= 0 {
    every floor: Int { result.allows(floor) == is_near(cents, floor, @thousandths) }
  }

  :at_least(cents) = cost else return cost
  floors.from_scaled(cents * hundred_percent, hundred_percent + @thousandths)
}
