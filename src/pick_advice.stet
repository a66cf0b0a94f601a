// The relaxation's part in the search for a recipe that has picking rules. Nothing here has to be
// right.
import ./bounds { Range }
import ./picking { Picking, is_undecided }
import ./simplex { Simplex }

const tolerance = 1e-6

// Keeps a simplex in step with the search's box, and gives it rows that count the lots.
pub type Follower { box: List<Range>, counters: List<Counter> }

// A row for one end of the range of lots. A lot that has to be used counts as 1. For an undecided
// one, a chest counts as the least that it could toward the most lots, and the most that it could
// toward the fewest. So the row gets tighter as the box shrinks.
type Counter { id: Size, is_for_most: Bool }

// Adds its rows after the simplex's others.
pub fn Follower.new(picking: Picking, box: [Range], edit simplex: Simplex) -> Follower {
  var counters = List<Counter>()
  for is_for_most in [true, false] {
    can_bind = if is_for_most { picking.lots.high < box.size } else { picking.lots.low > 1 }
    if not can_bind { continue }

    counter = Counter { id: simplex.variable_count(), is_for_most }
    (low, high) = counter.ends(picking, box)
    simplex.add_row(
      List.filled_by(box.size, lot => counter.rate(picking, lot, box[lot])),
      low,
      high,
    )
    counters.push(counter)
  }

  Follower { box: copy box, counters }
}

pub fn Follower.follow(edit self, picking: Picking, box: [Range], edit simplex: Simplex) {
  for lot, range in box {
    if range == @box[lot] { continue }

    simplex.set_range(lot, F64(range.low), F64(range.high))
    if range.high > 0 {
      for counter in @counters {
        change = counter.rate(picking, lot, range) - counter.rate(picking, lot, @box[lot])
        if change != 0.0 { simplex.change_rate(counter.id, lot, change) }
      }
    }

    @box[lot] = range
  }

  for counter in @counters {
    (low, high) = counter.ends(picking, box)
    simplex.set_range(counter.id, low, high)
  }

  simplex.retire_fixed_columns()
}

fn Counter.rate(self, picking: Picking, lot: Size, range: Range) -> F64 {
  if not is_undecided(range) { return 0.0 }
  1.0 / F64(if @is_for_most { range.high } else { picking.limits[lot].smallest })
}

fn Counter.ends(self, picking: Picking, box: [Range]) -> (F64, F64) {
  used = box.count(range => range.low > 0)
  if @is_for_most {
    (-F64.infinity(), F64(picking.lots.high - used))
  } else {
    (F64(picking.lots.low - used), F64.infinity())
  }
}

// If the solution breaks a picking rule, this picks a lot to be either used or left out, and says
// whether to try using it first.
pub fn lot_to_decide(picking: Picking, box: [Range], simplex: Simplex) -> (Size, Bool)? {
  var count = 0, open = List<Size>()
  for lot, range in box {
    if simplex.value(lot) <= tolerance { continue }

    count += 1
    if is_undecided(range) { open.push(lot) }
  }

  if not (picking.lots.low <= count <= picking.lots.high) {
    return (try open.max_by(lot => simplex.value(lot)), true)
  }

  // A split chest is left to the usual choice, which weighs it against the tallies.
  scant =
    open.filter(lot => picking.limits[lot].smallest > 1 and fullness(picking, simplex, lot) < 1.0)
  lot = try scant.min_by(lot => (fullness(picking, simplex, lot) - 0.5).abs())
  (lot, fullness(picking, simplex, lot) > 0.5)
}

// How much of its smallest pick the solution takes from a lot.
fn fullness(picking: Picking, simplex: Simplex, lot: Size) -> F64 {
  (simplex.value(lot) + tolerance) / F64(picking.limits[lot].smallest)
}
