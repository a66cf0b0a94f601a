# Notes

## Open questions about the spec
- **Is a lot's price for a chest or for a kilogram?** The spec says only "a price". It's taken as
  the price of one chest, and the column is called `chest_price` so that nobody has to guess.
- **Should some orders be filled when not all of them can be?** The spec gives no priorities, so
  it's all or nothing: no recipes are printed for a day that's impossible.

## Rules that must always hold
1. Every recipe is made of whole chests, and meets every range of its order exactly, with no
   rounding in its favor.
2. The recipes together never take more chests of a lot than are on hand.
3. When a plan is called the cheapest, no plan for all the orders together costs a cent less.
4. When orders are called impossible, there really is no way to fill them.
5. When the search is cut short, the tool says so, and any lowest cost that it quotes is true.
6. The costs that are printed are what the printed chests cost.
7. A mistake in a file is reported with its line, and never read as something else.
