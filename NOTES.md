# Notes

## Open questions about the spec
None.

## Rules that must always hold
1. Every recipe is made of whole chests, and meets every range of its order exactly, with no
   rounding in its favor.
2. The recipes together never take more chests of a lot than are on hand.
3. When a plan is called the cheapest, no plan for all the orders together costs a cent less.
4. When orders are called impossible, there really is no way to fill them.
5. When the search is cut short, or stops early at a plan that's near enough, the tool says so, and
   any lowest cost that it quotes is true.
6. The costs that are printed are what the printed chests cost.
7. A cell that can't be read exactly is reported with its line, and never rounded or guessed at.
8. Changing the amount or kind of white space between the words of a name never changes which tea
   an order may have.
9. The ranges that are listed as conflicting are ones that were given, and really can't be met
   together.
10. No printed recipe breaks a picking rule, even when the search is cut short.
11. "Cheapest", "impossible" and the lowest cost that's quoted all speak of the plans that keep every
    picking rule.
12. A plan that's accepted as near enough never costs more than the `--within` percentage above the
    cheapest plan.
13. That plan meets every range and picking rule, within the stock.
14. Writing a name in capitals or in small letters, Turkish ones included, never changes which tea
    an order may have.

## Other rules
- An origin or a quality is printed as it's first spelled in the stock, and an order as it's first
  spelled in the orders.
- An order's rows needn't be next to each other, and orders are printed as first listed.
- An order that names an origin which no lot has is refused, since it's likely a misspelling. To
  keep a range for an origin that has run out, list a lot from it with 0 chests.
- An origin that an order doesn't mention may make up any share of it.
- Every lot needs a score for every quality. A quality can't be called `kg` or end in `%`.
- Two lots with one name, or two ranges for one item of an order, are refused.
- An item is only a picking rule if it isn't a quality or an origin's percentage. So a quality called
  `lots`, `chests per lot` or `lot age` hides the rule of that name.
- A blank max in a picking rule is the same as 1,000,000, and both are printed as "at least".
- A `lot NAME` row has no exception for a smaller lot. One whose min is above the chests on hand
  makes the day impossible.
- Empty rows are skipped, and so are extra columns in the orders file, whatever their headings. In
  the stock, every column needs a heading of its own. Only the first mistake is reported.
- A number may have a plus sign or an exponent, as in `1E+2`, or extra zeros after its last place. That
  goes for the percentage of `--within` too, which may have no spaces.
- A control character in a name, such as a line break, is printed as U+FFFD.
- A day with no orders costs 0.00. An impossible day prints no recipes, even for the orders that
  could be filled.
- A blend's scores and percentages are printed to three places, but are judged unrounded.
- When plans tie for cheapest, any one of them may be printed. A search that finishes prints the
  same one each time for the same files and the same `--within`.
- A plan that's near enough may happen to be the cheapest. It's only called so if that's already
  proven when the search stops.
- If the time limit or Ctrl-C comes when the plan is already near enough, the run exits with 0.
- An impossible day lists one conflict, and may have others. An order that the stock couldn't fill
  even with split chests is looked for first, and is listed alone.
- On a day of up to 400 lots and 40 orders, when a few orders together want more of some tea than
  the stock could give even with split chests, only the ranges that take part are listed, within the
  default time limit. That holds wherever those orders are in the file, and when barred or required
  lots cause the shortage. It needn't hold when `lots` causes it, or `chests per lot` does on lots
  that the order doesn't name.
- Narrowing down a conflict gets a fixed amount of work, and stops at the time limit or at Ctrl-C.
  So any other conflict on a large day may list more ranges than it needs to, or even all of them.
