// What the tests share: lots, ranges, small random days, and a slow, obvious solver that's written
// from SPEC.md alone.
import random
import ./bounds { Range }
import ./meter { Alarm }
import ./tea { ChestCents, Chests, Item, Level, Lot, Measure, Order, Recipe, Stock, Target }

pub data Sample { lots: List<Lot>, orders: List<Order> }

// For a sample whose lots have one score each.
pub fn Sample.stock(self) -> Stock { Stock { qualities: ["strength"], lots: @lots } }

// A lot of Assam, in chests of 50 kg.
pub fn assam(chests: Chests, cents: ChestCents = 1, take scores: List<Level> = []) -> Lot {
  Lot { name: "", origin: "Assam", grams: 50_000, cents, chests, scores }
}

// A range for the first quality.
pub fn strength(low: Level, high: Level) -> Target {
  Target { item: :average(:score(0)), low, high }
}

pub fn share(origin: Str, low: Level, high: Level) -> Target {
  Target { item: :average(:share(origin)), low, high }
}

// The box that lets a recipe take any of the chests on hand.
pub fn whole_stock(lots: [Lot]) -> List<Range> {
  lots.map(lot => Range { low: 0, high: lot.chests })
}

// The values come from short lists, so that ties and exact fits are common.
pub fn small_day(seed: u64, order_count: Int) -> Sample {
  var rng = random.new(seed)
  lots = List.filled_by(rng.between(2, 5), at => Lot {
    name: "L{at}",
    origin: if rng.chance(0.5) { "Assam" } else { "Kenya" },
    grams: [20_000, 30_000, 30_000, 40_000, 45_500][rng.below(5)],
    cents: [0, 1_000, 1_001, 1_500, 2_000, 9_999][rng.below(6)],
    chests: rng.between(0, 4),
    scores: [rng.between(2, 8) * 1_000, rng.between(2, 8) * 1_000],
  })

  Sample { lots, orders: List.filled_by(order_count, at => small_order(edit rng, "O{at}")) }
}

fn small_order(edit rng: random.Rng, name: Str) -> Order {
  var targets = List<Target>()
  for quality in 0..2 {
    low = rng.between(2, 5) * 1_000
    high = low + rng.between(0, 6) * 1_000
    if rng.chance(0.5) {
      targets.push(Target { item: :average(:score(quality)), low, high })
    }
  }

  if rng.chance(0.4) {
    low = rng.below(3) * 25_000
    targets.push(Target {
      item: :average(:share("Assam")),
      low,
      high: low + rng.between(1, 2) * 25_000,
    })
  }

  least = rng.between(2, 9) * 10_000
  Order { name, least, most: least + rng.below(5) * 10_000, targets }
}

// A small day whose orders have picking rules, and enough room that they can often be met.
pub fn picky_day(seed: u64, order_count: Int) -> Sample {
  var day = small_day(seed, order_count), rng = random.new(~seed)
  for edit lot in day.lots { lot.chests += rng.below(2) }
  for edit order in day.orders {
    order.most += rng.below(4) * 40_000
    order.targets.retain(_ => rng.chance(0.5))
    for item in [Item.lots, Item.chests_per_lot]
        + List.filled_by(day.lots.size, at => Item.lot(at)) {
      if not rng.chance(if item is :lot(_) { 0.15 } else { 0.6 }) { continue }

      low = [0, 0, 1, 2, 2, 3][rng.below(6)]
      high = if rng.chance(0.3) { tea.max_chests } else { low + rng.below(3) }
      order.targets.insert(rng.between(0, order.targets.size), Target { item, low, high })
    }
  }

  day
}

// Every way to take chests from the stock.
pub fn all_recipes(lots: [Lot]) -> List<Recipe> {
  var recipes: List<Recipe> = [[]]
  for lot in lots {
    recipes = recipes.flat_map(start => List.filled_by(lot.chests + 1, chests => start + [chests]))
  }

  recipes
}

pub fn suits(lots: [Lot], order: Order, recipe: [Int]) -> Bool {
  var grams = 0, used = List<Size>()
  for at, lot in lots {
    grams += lot.grams * recipe[at]
    if recipe[at] != 0 { used.push(at) }
  }

  order.least <= grams <= order.most and order.targets.all(target => match target.item {
    :average(measure) => {
      var points: i128 = 0
      for at, lot in lots { points += i128(lot.grams * recipe[at]) * level(lot, measure) }
      i128(target.low) * grams <= points <= i128(target.high) * grams
    }
    :lots => target.low <= used.size <= target.high
    :chests_per_lot => used.all(at => {
      if lots[at].chests < target.low { return recipe[at] == lots[at].chests }
      target.low <= recipe[at] <= target.high
    })
    :lot(at) => target.low <= recipe[at] <= target.high
  })
}

fn level(lot: Lot, measure: Measure) -> Int {
  match measure {
    :score(quality) => lot.scores[quality]
    :share(origin) => if origin == lot.origin { 100 * 1_000 } else { 0 }
  }
}

pub fn price(lots: [Lot], recipe: [Int]) -> Int {
  var cents = 0
  for at, lot in lots { cents += lot.cents * recipe[at] }
  cents
}

// An alarm that rings once it has been asked a number of times.
pub type Countdown { checks_left: Int }

pub fn ring_after(checks: Int) -> Countdown { Countdown { checks_left: checks } }

pub fn never_ring() -> Countdown { ring_after(Int.max_value()) }

pub Countdown is Alarm {
  fn check(edit self) -> Alarm.check {
    @checks_left -= 1
    if @checks_left < 0 { :rung } else { :quiet }
  }
}

// The cost of the cheapest plan, by trying every recipe for every order.
pub fn lowest_cost(lots: [Lot], orders: [Order]) -> Int? { lowest_cost_from(lots, lots, orders) }

// `left` is what the earlier orders have left of the lots.
fn lowest_cost_from(left: [Lot], lots: [Lot], orders: [Order]) -> Int? {
  order = orders.first() else return 0
  all_recipes(left)
    .filter(recipe => suits(lots, order, recipe))
    .filter_map(recipe => {
      rest =
        List.filled_by(left.size, at => Lot { ..left[at], chests: left[at].chests - recipe[at] })
      price(lots, recipe) + try lowest_cost_from(rest, lots, orders[1..])
    })
    .min()
}

// Each order needs one chest. Both would like the cheap, strong one, but only the second has no
// cheap substitute, so the best plan costs 150 + 100.
pub fn contested_day() -> Sample {
  lot = Lot { ..assam(chests: 1, cents: 100, scores: [8_000]), name: "Scarce" }
  mild = Order { name: "Mild", least: 50_000, most: 50_000, targets: [] }
  Sample {
    lots: [
      lot,
      Lot { ..lot, name: "Weak", cents: 150, chests: 5, scores: [4_000] },
      Lot { ..lot, name: "Dear", cents: 900, chests: 5 },
    ],
    orders: [mild, Order { ..mild, name: "Strong", targets: [strength(7_000, 9_000)] }],
  }
}

// All of Unicode's white space.
const white_space: List<Char> = List
  .filled_by(0x3001, code => code)
  .filter_map(code => Char.of(u32(code)))
  .filter(char => char.is_space())

// Puts a run of any white space in place of each space.
pub fn respaced(edit rng: random.Rng, name: Str) -> Text {
  var spelling = ""
  for char in name.chars {
    if char != ' ' {
      spelling.push_char(char)
      continue
    }

    for _ in 0..rng.between(1, 3) { spelling.push_char(white_space[rng.below(white_space.size)]) }
  }

  spelling
}

// A CSV file of these rows, in which each cell is spaced in a way of its own.
pub fn respaced_file(edit rng: random.Rng, rows: [Str]) -> Text {
  var file = ""
  for row in rows {
    var cells = List<Text>()
    for cell in row.split(',') { cells.push("\"{respaced(edit rng, cell)}\"") }
    file.add("{cells.join(",")}\n")
  }

  file
}
