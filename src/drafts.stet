// Plans that are being put together, and the stock that they leave.
import ./bounds { Range }
import ./days { Day, Region }
import ./tea { Plan, Recipe }

// A plan in which some orders may have no recipe yet. It never overdraws the stock.
pub type Draft = List<Recipe?>

pub fn unfilled(draft: Draft) -> List<Size> {
  List.filled_by(draft.size, order => Size(order)).filter(order => draft[order] is none)
}

pub fn completed(draft: Draft) -> Plan? {
  if draft.has(none) { none } else { draft.filter_map(recipe => recipe) }
}

pub fn box_left(day: Day, draft: Draft) -> List<Range> {
  var box = day.lots.map(lot => Range { low: 0, high: lot.chests })
  for entry in draft {
    recipe = entry else continue
    for lot, chests in recipe { box[lot].high -= chests }
  }

  box
}

// What's left for one order, once the lots that other unfilled orders require are set aside.
pub fn box_for(day: Day, draft: Draft, order: Size) -> List<Range> {
  var box = box_left(day, draft)
  for other, blend in day.blends {
    if other == order or draft[other] is not none { continue }

    picking = blend.picking else continue
    for lot, limit in picking.limits { box[lot].high = max(box[lot].high - limit.required(), 0) }
  }

  box
}

pub fn region_left(day: Day, draft: Draft) -> Region {
  left = box_left(day, draft)
  draft.map(entry => match entry {
    some(recipe) => recipe.map(chests => Range { low: chests, high: chests })
    none => left
  })
}
