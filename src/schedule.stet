// What's tried besides branching, in what order and for how long. Branching alone would get there
// in the end, but may take very long to find a first plan, or to show that there's none. So the
// solver gives the schedule a turn before it works on each branch, and a turn tries these:
//
// While the branch has no cuts, which is at least the first turn:
// 1. The scout fills the orders one at a time.
// 2. Rationing looks for a shortage of tea. It interrupts the scout, once in the whole search.
// 3. If that leaves no plan and no shortage, and there are picking rules, jostling has a go.
//
// In every turn:
// 4. The scout refills a few orders at a time. With no plan yet, it takes turns with jostling.
//
// Now and then, on a small day that has picking rules and still no plan:
// 5. Picks are counted, to show that the lots can't go round.
// 6. Packing looks for a plan, in case they only just do.
//
// Changing the sequence, or any number here, can change which plan is printed.
import ./bargain { proves_shortage }
import ./best { Best }
import ./book { Book }
import ./branches { Branch }
import ./crowding { find_crowding, needs_of }
import ./days { Day }
import ./drafts { completed }
import ./jostle { Jostle }
import ./margins { Margin }
import ./market { Premiums }
import ./meter { Meter }
import ./packing
import ./quotes { Tariff }
import ./rationing { Shortage, find_shortage }
import ./scout { Scout }
import ./tea { Plan }

// 1. The steps that the scout may take to fill one order, in up to three hunts.
const fill_budgets: List<Int> = [200, 2_000, 20_000]

// 2. Rationing would hold up a first plan, so it waits until an order can't be filled, or until the
// search has taken this many steps. Even a hard day's first plan takes fewer. With 400 lots it's
// about a quarter of the default time limit, which leaves time to find a shortage and explain it.
const usual_first_steps = 400_000

// 3. Jostling stops once it has gone without progress for as long as 1 and 2 took.

// 4. Refills stop once they've gone without a find for half as long as all the branching has taken.
const branching_per_idle_step = 2

// 5 and 6. Each gets a quarter of the steps that the search has taken so far, so it tries harder
// the longer that goes on, but at least `first_count_steps`. Finding each need costs steps besides.
const search_per_count_step = 4
const first_count_steps = 50_000
const steps_per_need = 500

// A count starts from nothing each time, so it's only worth repeating with far more steps. The next
// one waits until the search has run this many times as long, which leaves most of the time to the
// rest of the search.
const growth_between_counts = 3

// On a larger day, counting would hold up the search for a plan.
const max_lots_to_count = 200
const max_orders_to_count = 20

pub type Schedule {
  scout: Scout,
  has_rationed: Bool = false,
  jostle: Jostle? = none,  // Kept for 4, if it found no plan in 3.
  next_count: Int = 0,     // The step at which 5 is due.
}

pub type Finding =
  | impossible
  | near_enough  // By the end of 4, the best plan was within the margin of the branch's floor.
  | undecided

// What 1 to 3 came up with. None of it has been checked.
type Start = plan(Plan) | shortage(Shortage) | nothing

pub fn Schedule.new(order_count: Size) -> Schedule { Schedule { scout: Scout(order_count) } }

// Offers `best` any plans that it finds. It takes the steps that all the branching has used so far.
pub fn Schedule.take_turn(
  edit self,
  day: Day,
  branch: Branch,
  margin: Margin,
  branching_steps: Int,
  edit best: Best,
  edit book: Book,
  edit meter: Meter,
) -> Finding {
  proved require best.is_true(day)
  claim best.is_true(day) and not (old best).goal.is_below(best.goal)
  claim if result is :impossible {
    every plan: Plan { not day.accepts(plan) }
  }

  // 1 to 3.
  if branch.cuts.is_empty() {
    match @start_afresh(day, branch.premiums, edit book, edit meter) {
      :plan(plan) => best.offer(day, plan)
      :shortage(shortage) => if proves_shortage(day, shortage.premiums, edit meter) {
        return :impossible
      }
      :nothing => {}
    }
  }

  // 4.
  while @scout.idle_steps < branching_steps / branching_per_idle_step
      and not is_near_enough(best, branch, margin)
      and not meter.is_stopped {
    if @refill_or_jostle(day, best.plan, branch.premiums, edit book, edit meter) is some(plan) {
      best.offer(day, plan)
    }
  }

  if is_near_enough(best, branch, margin) { return :near_enough }
  if best.plan is not none or meter.steps < @next_count or not suits_counting(day) {
    return :undecided
  }

  // 5. Branches would have to try every way of handing out the lots to show this.
  steps = max(meter.steps / search_per_count_step, first_count_steps)
  needs = needs_of(day, steps_per_need, edit meter)
  stock = day.lots.map(lot => Size(lot.chests))
  if find_crowding(needs, stock, steps, edit meter) is not none { return :impossible }

  // 6. The scout's plans are cheaper, so this waits until the count has outgrown its first budget.
  if steps > first_count_steps and packing.find_plan(day, needs, steps, edit meter) is some(plan) {
    best.offer(day, plan)
  }

  @next_count = growth_between_counts * meter.steps
  :undecided
}

fn Schedule.start_afresh(
  edit self,
  day: Day,
  premiums: Premiums,
  edit book: Book,
  edit meter: Meter,
) -> Start {
  steps_before = meter.steps
  costs = Tariff(day.lots, premiums).costs(day.lots)
  var shortage: Shortage? = none
  for order in @scout.start_over() {
    if meter.is_stopped or shortage is not none { break }

    // 1. This is quick, but may leave a later order without its tea.
    @scout.fill(day, order, costs, fill_budgets, edit book, edit meter)

    // 2. The market would take minutes to find a shortage on a large day.
    if not @has_rationed and (@scout.draft[order] is none or meter.steps > usual_first_steps) {
      @has_rationed = true
      shortage = find_shortage(day.lots, day.orders, edit meter)
    }
  }

  if completed(@scout.draft) is some(plan) { return :plan(plan) }
  if shortage is some(found) { return :shortage(found) }
  if @jostle is not none or not day.has_picking_rules() { return :nothing }

  // 3. The market is slow on a large day, so this comes before any refill.
  var jostle = Jostle(@scout.draft)
  patience = meter.steps - steps_before
  while jostle.idle_steps <= patience and not meter.is_stopped {
    if jostle.advance(day, edit meter) is some(plan) { return :plan(plan) }
  }

  @jostle = jostle
  :nothing
}

// Tries once for a plan that's cheaper than `best`. Until there's any plan, jostling gets as long
// without progress as the refills have had.
fn Schedule.refill_or_jostle(
  edit self,
  day: Day,
  best: Plan?,
  premiums: Premiums,
  edit book: Book,
  edit meter: Meter,
) -> Plan? {
  if best is none and edit @jostle is some(jostle) and jostle.idle_steps <= @scout.idle_steps {
    return jostle.advance(day, edit meter)
  }

  @scout.refill(day, best, premiums, edit book, edit meter)
}

fn is_near_enough(best: Best, branch: Branch, margin: Margin) -> Bool {
  not branch.floor.is_below(margin.floor_needed(best.goal))
}

fn suits_counting(day: Day) -> Bool {
  day.lots.size <= max_lots_to_count
    and day.orders.size <= max_orders_to_count
    and day.has_picking_rules()
}
