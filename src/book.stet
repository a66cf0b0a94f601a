// Remembers recipes that were found earlier, so that each search starts from good ones.
import ./bounds { Range }
import ./tea { Recipe }

// When an order has more than this many, the half that was noted longest ago is dropped.
const max_recipes = 400

// For each order, its recipes and when each was last noted.
pub type Book { pages: List<Map<Recipe, Int>>, notes: Int = 0 }

pub fn Book.new(order_count: Size) -> Book { Book { pages: List.filled(order_count, Map()) } }

pub fn Book.note(edit self, order: Size, recipe: Recipe) {
  @notes += 1
  edit page = @pages[order]
  page[recipe] = @notes
  if page.size > max_recipes {
    oldest_kept = page.values().sorted()[page.size / 2]
    page.retain((_, noted) => noted >= oldest_kept)
  }
}

pub fn Book.recipes_in(self, order: Size, box: [Range]) -> List<Recipe> {
  var recipes = List<Recipe>()
  for recipe, _ in @pages[order] {
    if bounds.is_in_box(box, recipe) { recipes.push(recipe) }
  }

  recipes
}

test "a full page keeps the recipes that were noted last" {
  var book = Book(1)
  for chests in 0..max_recipes { book.note(0, [chests]) }
  book.note(0, [0])
  book.note(0, [max_recipes])
  expect book.recipes_in(0, [Range { low: 0, high: 5 }]) == [[0]]
}
