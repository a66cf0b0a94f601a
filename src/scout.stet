// Looks for good plans quickly, and proves nothing. It takes a few orders out of its plan, fills
// them again from the stock that's left, and keeps the result if it's cheaper.
import random
import ./bargain { Effort, bargain }
import ./book { Book }
import ./bounds
import ./days { Day }
import ./drafts { Draft, box_for, completed, region_left, unfilled }
import ./floors { Floor }
import ./jostle { Jostle }
import ./market { Mix, Premiums }
import ./meter { Meter }
import ./quotes { Tariff }
import ./rationing { Shortage, find_shortage }
import ./recipes { Hunt }
import ./rules { cents_of_plan }
import ./tea { Plan }

// Even a hard day's first plan takes fewer steps than this. With 400 lots it's about a quarter of
// the default time limit, which leaves time to find a shortage and explain it.
const usual_first_steps = 400_000

pub type Scout {
  rng: random.Rng = random.new(1),
  draft: Draft,
  failures: Int = 0,
  pub readonly idle_steps: Int = 0,
  has_rationed: Bool = false,
  shortage: Shortage? = none,
  jostle: Jostle? = none,  // Only for a day with picking rules, once a first plan has failed.
}

pub fn Scout.new(order_count: Size) -> Scout { Scout { draft: List.filled(order_count, none) } }

// Fills all the orders one at a time, which is quick but may leave a later one without its tea.
pub fn Scout.start_afresh(
  edit self,
  day: Day,
  premiums: Premiums,
  edit book: Book,
  edit meter: Meter,
) -> Plan? {
  @draft = List.filled(day.orders.size, none)
  steps_before = meter.steps
  if @fill_in_turn(day, premiums, edit book, edit meter) is some(plan) { return plan }
  if @jostle is not none or @shortage is not none or not day.has_picking_rules() { return none }

  // The market is slow on a large day, so jostling gets a turn first, as long as that attempt took.
  var jostle = Jostle(@draft)
  patience = meter.steps - steps_before
  while jostle.idle_steps <= patience and not meter.is_stopped {
    if jostle.advance(day, edit meter) is some(plan) { return plan }
  }

  @jostle = jostle
  none
}

// Hands over the shortage that made it give up on a first plan, if there was one.
pub fn Scout.take_shortage(edit self) -> Shortage? { @shortage.take() }

// Tries once for a plan that's cheaper than `best`. With no plan yet, it goes on from its last try.
pub fn Scout.refill(
  edit self,
  day: Day,
  best: Plan?,
  premiums: Premiums,
  edit book: Book,
  edit meter: Meter,
) -> Plan? {
  // Jostling gets as long without progress as the dives have had.
  if best is none and edit @jostle is some(jostle) and jostle.idle_steps <= @idle_steps {
    return jostle.advance(day, edit meter)
  }

  var goal = Floor.unreachable
  if best is some(plan) {
    @draft = plan.map(recipe => some(recipe))
    goal = :at_least(cents_of_plan(day.lots, plan))
  }

  var count = 1
  while @rng.chance(0.65) { count += 1 }
  for order in @shuffled(List.filled_by(day.orders.size, order => order)).first_items(count) {
    @draft[order] = none
  }

  steps_before = meter.steps
  found = @dive(day, premiums, goal, edit book, edit meter)
  if found is some(plan) and Floor.at_least(cents_of_plan(day.lots, plan)).is_below(goal) {
    (@failures, @idle_steps) = (0, 0)
    return found
  }

  @failures += 1
  @idle_steps += 1 + meter.steps - steps_before
  none
}

fn Scout.fill_in_turn(
  edit self,
  day: Day,
  premiums: Premiums,
  edit book: Book,
  edit meter: Meter,
) -> Plan? {
  costs = Tariff(day.lots, premiums).costs(day.lots)
  for order in @shuffled(unfilled(@draft)) {
    if meter.is_stopped { break }
    for steps in [200, 2_000, 20_000] {
      var hunt = Hunt { steps_left: steps }
      box = box_for(day, @draft, order)
      _ = recipes.search(day.blends[order], costs, box, edit hunt, edit meter)
      if hunt.found.last() is some(recipe) {
        book.note(order, recipe)
        @draft[order] = recipe
        break
      }

      if not hunt.is_exhausted() { break }
    }

    // The market would take minutes to find a shortage on a large day. But rationing would hold up
    // a first plan, so it waits until an order can't be filled, or that plan is long overdue.
    if not @has_rationed and (@draft[order] is none or meter.steps > usual_first_steps) {
      @has_rationed = true
      @shortage = find_shortage(day.lots, day.orders, edit meter)
      if @shortage is not none { break }
    }
  }

  completed(@draft)
}

// Commits to a few of the mix's recipes, lets the other orders bargain for what's left, and
// repeats.
fn Scout.dive(
  edit self,
  day: Day,
  start: Premiums,
  goal: Floor,
  edit book: Book,
  edit meter: Meter,
) -> Plan? {
  var premiums = copy start
  while not meter.is_stopped and @draft.has(none) {
    deal = bargain(day, region_left(day, @draft), premiums, goal, @effort(), edit book, edit meter)
    mix = try deal.mix
    if not deal.floor.is_below(goal) or deal.estimate > goal.to_float() - 0.5 { return none }
    if not @commit(day, mix) { return none }
    premiums = deal.premiums
  }

  completed(@draft)
}

// Starts with an order that's split between recipes, since those are what make the mix unusable.
fn Scout.commit(edit self, day: Day, mix: Mix) -> Bool {
  open = @shuffled(unfilled(@draft)).sorted_by(order => mix[order].size == 1)
  is_whole = open.all(order => mix[order].size == 1)
  var committed = 0
  for order in open {
    portions = mix[order]
    chosen =
      @rng.weighted(portions.map(portion => portion.share.powi(2))) else panic("shares are above 0")
    if not bounds.is_in_box(box_for(day, @draft, order), portions[chosen].recipe) { continue }

    @draft[order] = portions[chosen].recipe
    committed += 1
    if not is_whole and committed > open.size / 6 { break }
  }

  committed > 0
}

// The longer it goes without a find, the harder it looks.
fn Scout.effort(self) -> Effort {
  quick = 100 + 5 * @failures
  Effort { rounds: 30, quick, thorough: 5 * quick }
}

fn Scout.shuffled(edit self, take orders: List<Size>) -> List<Size> {
  @rng.shuffle(edit orders)
  orders
}
