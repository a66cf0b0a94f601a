// The stock and the orders. Every amount is a whole number of small units, so that no rule depends
// on rounding. The upper limits are there so that every product and sum fits in an i128.
import ./rules

pub const max_chests = 1_000_000
pub const max_chest_grams = 10_000_000
pub const max_order_grams = 1_000_000_000_000
pub const max_chest_cents = 100_000_000_000
pub const max_level = 10_000_000
pub const hundred_percent = 100_000

pub type Chests = Int where 0 <= it <= max_chests
pub type ChestGrams = Int where 1 <= it <= max_chest_grams
pub type OrderGrams = Int where 1 <= it <= max_order_grams
pub type ChestCents = Int where 0 <= it <= max_chest_cents

// A score or a percentage, in thousandths.
pub type Level = Int where 0 <= it <= max_level

pub data Lot {
  name: Text,
  origin: Text,
  grams: ChestGrams,
  cents: ChestCents,
  chests: Chests,
  scores: List<Level>,  // One for each of the stock's qualities.
}

pub data Stock { qualities: List<Text>, lots: List<Lot> }

// Something that's averaged by weight over a blend: the score for the quality at a position, or the
// percentage from an origin.
pub type Measure = score(Size) | share(Text)

// What a range limits. All but an average are picking rules.
pub type Item =
  | average(Measure)
  | lots            // How many lots a recipe uses.
  | chests_per_lot  // The chests from each lot that it uses. It may take all of a smaller lot.
  | lot(Size)       // The chests from the lot at a position.

// An order's range for one item, which includes both ends. A picking rule's ends are plain counts,
// and not thousandths.
pub data Target { item: Item, low: Level, high: Level }

pub data Order { name: Text, least: OrderGrams, most: OrderGrams, targets: List<Target> }

// The number of chests to take from each lot, in the stock's order.
pub type Recipe = List<Int>

// A recipe for each order.
pub type Plan = List<Recipe>

pub fn Lot.level(self, measure: Measure) -> Level {
  claim result == rules.level_of(self, measure)

  match measure {
    :score(quality) => @scores[quality]
    :share(origin) => if @origin == origin { hundred_percent } else { 0 }
  }
}

pub fn Item.highest(self) -> Level {
  match self {
    :average(:score(_)) => max_level
    :average(:share(_)) => hundred_percent
    :lots | :chests_per_lot | :lot(_) => max_chests
  }
}

// How many decimal places the ends of its range have.
pub fn Item.places(self) -> Int {
  if self is :average(_) { 3 } else { 0 }
}

// The item's name, as the orders file spells it.
pub fn Stock.label(self, item: Item) -> Text {
  match item {
    :average(:score(quality)) => @qualities[quality]
    :average(:share(origin)) => "{origin} %"
    :lots => "lots"
    :chests_per_lot => "chests per lot"
    :lot(at) => "lot {@lots[at].name}"
  }
}
