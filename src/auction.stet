// Looks for a weight for each need, at which the needs are worth more than the lots can do for
// them.
//
// Everything here is in floating point, and is only advice.
import ./meter { Meter }
import ./needs { Need }
import ./sharing { Sharing }
import ./shortfalls { has_shortfall }
import ./simplex { Simplex }

const max_passes = 100  // For one proposal.
const rows_per_round = 30

// These are in whole needs.
const smallest_shortfall = 1e-6
const tolerance = 1e-8

// The most that a whole need is worth, once the weights are whole numbers.
const full_worth = 1e15

// The simplex's columns are a worth for each lot, and then one for each whole need. Each row says
// that a lot is worth at least what one way of sharing it out does for the needs. Its cost is the
// lots' worth less the needs'.
pub type Auction { needs: List<List<Need>>, lot_count: Size, simplex: Simplex }

pub fn Auction.new(take needs: List<List<Need>>, lot_count: Size) -> Auction {
  amounts = needs.flat_map(own => own.map(need => F64(need.amount) / size_of(need)))
  costs = List.filled(lot_count, 1.0) + amounts.map(amount => -amount)
  highs = List.filled(lot_count, F64(amounts.size)) + List.filled(amounts.size, 1.0)
  simplex = Simplex(costs, List.filled(costs.size, 0.0), highs)
  Auction { needs, lot_count, simplex }
}

// Returns weights for each order's needs, or none if there seem to be enough lots.
pub fn Auction.propose(edit self, edit meter: Meter) -> List<List<Int>>? {
  var passes_left = max_passes
  if not has_shortfall(edit @simplex, smallest_shortfall, edit passes_left, edit meter) {
    return none
  }

  @weights()
}

// Takes a sharing for each lot, and adds rows for those that the solution contradicts most. Returns
// false if it contradicts none.
pub fn Auction.learn(edit self, sharings: [Sharing]) -> Bool {
  var broken = List<(F64, List<F64>)>()
  for lot, sharing in sharings {
    var rates = List.filled(@lot_count, 0.0), excess = 0.0
    rates[lot] = -1.0
    for order, own in @needs {
      for need in own {
        rates.push(F64(need.most_for(lot, sharing.picks[order])) / size_of(need))
      }
    }

    for column, rate in rates { excess += rate * @simplex.value(column) }
    if excess > tolerance { broken.push((excess, rates)) }
  }

  broken.sort_by(((excess, _)) => -excess)
  for (_, rates) in broken.first_items(rows_per_round) {
    @simplex.add_row(rates, -F64.infinity(), 0.0)
  }

  not broken.is_empty()
}

fn Auction.weights(self) -> List<List<Int>> {
  var weights = List<List<Int>>(), first = @lot_count
  for own in @needs {
    // Any weight is sound, so 0 will do for one that's below that or isn't a number.
    weights.push(List.filled_by(own.size, at => {
      (@simplex.value(first + at) * full_worth / size_of(own[at])).to_int(low: 0) else 0
    }))

    first += own.size
  }

  weights
}

// How many credits make a whole need.
fn size_of(need: Need) -> F64 { F64(max(need.amount.abs(), 1)) }
