// Looks for good plans quickly, and proves nothing. It takes a few orders out of its plan, fills
// them again from the stock that's left, and keeps the result if it's cheaper.
import random
import ./bargain { Effort, bargain }
import ./book { Book }
import ./bounds
import ./days { Day }
import ./drafts { Draft, box_for, completed, region_left, unfilled }
import ./floors { Floor }
import ./market { Mix, Premiums }
import ./meter { Meter }
import ./recipes { Hunt }
import ./rules { cents_of_plan }
import ./tea { Plan }
import ./vectors { none_negative }

pub type Scout {
  rng: random.Rng = random.new(1),
  pub readonly draft: Draft,
  failures: Int = 0,
  pub readonly idle_steps: Int = 0,  // Spent on refills since the last one that found a plan.
}

pub fn Scout.new(order_count: Size) -> Scout { Scout { draft: List.filled(order_count, none) } }

// Empties the draft, and returns the orders in a sequence to fill them in.
pub fn Scout.start_over(edit self) -> List<Size> {
  @draft = List.filled(@draft.size, none)
  @shuffled(unfilled(@draft))
}

// Fills an order from the stock that's left, if it can. Each budget of steps is only tried if the
// one before ran out with no recipe.
pub fn Scout.fill(
  edit self,
  day: Day,
  order: Size,
  costs: [Int],
  budgets: [Int],
  edit book: Book,
  edit meter: Meter,
) {
  proved require none_negative(costs)

  for steps in budgets {
    var hunt = Hunt { steps_left: steps }
    box = box_for(day, @draft, order)
    _ = recipes.search(day.blends[order], costs, box, edit hunt, edit meter)
    if hunt.found.last() is some(recipe) {
      book.note(order, recipe)
      @draft[order] = recipe
      return
    }

    if not hunt.is_exhausted() { return }
  }
}

// Tries once for a plan that's cheaper than `best`. With no plan yet, it goes on from its last try.
pub fn Scout.refill(
  edit self,
  day: Day,
  best: Plan?,
  premiums: Premiums,
  edit book: Book,
  edit meter: Meter,
) -> Plan? {
  var goal = Floor.unreachable
  if best is some(plan) {
    @draft = plan.map(recipe => some(recipe))
    goal = :at_least(cents_of_plan(day.lots, plan))
  }

  var count = 1
  while @rng.chance(0.65) { count += 1 }
  for order in @shuffled(List.filled_by(day.orders.size, order => order)).first_items(count) {
    @draft[order] = none
  }

  steps_before = meter.steps
  found = @dive(day, premiums, goal, edit book, edit meter)
  if found is some(plan) and Floor.at_least(cents_of_plan(day.lots, plan)).is_below(goal) {
    (@failures, @idle_steps) = (0, 0)
    return found
  }

  @failures += 1
  @idle_steps += 1 + meter.steps - steps_before
  none
}

// Commits to a few of the mix's recipes, lets the other orders bargain for what's left, and
// repeats.
fn Scout.dive(
  edit self,
  day: Day,
  start: Premiums,
  goal: Floor,
  edit book: Book,
  edit meter: Meter,
) -> Plan? {
  var premiums = copy start
  while not meter.is_stopped and @draft.has(none) {
    deal = bargain(day, region_left(day, @draft), premiums, goal, @effort(), edit book, edit meter)
    mix = try deal.mix
    if not deal.floor.is_below(goal) or deal.estimate > goal.to_float() - 0.5 { return none }
    if not @commit(day, mix) { return none }
    premiums = deal.premiums
  }

  completed(@draft)
}

// Starts with an order that's split between recipes, since those are what make the mix unusable.
fn Scout.commit(edit self, day: Day, mix: Mix) -> Bool {
  open = @shuffled(unfilled(@draft)).sorted_by(order => mix[order].size == 1)
  is_whole = open.all(order => mix[order].size == 1)
  var committed = 0
  for order in open {
    portions = mix[order]
    chosen =
      @rng.weighted(portions.map(portion => portion.share.powi(2))) else panic("shares are above 0")
    if not bounds.is_in_box(box_for(day, @draft, order), portions[chosen].recipe) { continue }

    @draft[order] = portions[chosen].recipe
    committed += 1
    if not is_whole and committed > open.size / 6 { break }
  }

  committed > 0
}

// The longer it goes without a find, the harder it looks.
fn Scout.effort(self) -> Effort {
  quick = 100 + 5 * @failures
  Effort { rounds: 30, quick, thorough: 5 * quick }
}

fn Scout.shuffled(edit self, take orders: List<Size>) -> List<Size> {
  @rng.shuffle(edit orders)
  orders
}
