// The relaxation's part in the search for a recipe that has picking rules. Nothing here has to be
// right.
import ./bounds { Range }
import ./picking { Picking, is_undecided }
import ./simplex { Simplex }

const tolerance = 1e-6

// Keeps a simplex in step with the search's box.
pub type Follower { box: List<Range> }

pub fn Follower.new(box: [Range]) -> Follower { Follower { box: copy box } }

pub fn Follower.follow(edit self, box: [Range], edit simplex: Simplex) {
  for lot, range in box {
    if range == @box[lot] { continue }

    @box[lot] = range
    simplex.set_range(lot, F64(range.low), F64(range.high))
  }

  simplex.retire_fixed_columns()
}

// If the solution breaks a picking rule, this picks a lot to be either used or left out, and says
// whether to try using it first.
pub fn lot_to_decide(picking: Picking, box: [Range], simplex: Simplex) -> (Size, Bool)? {
  var count = 0, open = List<Size>()
  for lot, range in box {
    if simplex.value(lot) <= tolerance { continue }

    count += 1
    if is_undecided(range) { open.push(lot) }
  }

  if not (picking.lots.low <= count <= picking.lots.high) {
    return (try open.max_by(lot => simplex.value(lot)), true)
  }

  fullness = open.map(lot => simplex.value(lot) / F64(picking.limits[lot].smallest))
  at = try fullness.find_min_by(share => (share >= 1.0 - tolerance, (share - 0.5).abs()))
  if fullness[at] < 1.0 - tolerance { (open[at], fullness[at] > 0.5) } else { none }
}
