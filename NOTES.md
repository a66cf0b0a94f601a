# Notes

## Open questions about the spec
None.

## Rules that must always hold
A plan is valid if it keeps the first two.

1. Every recipe that's printed is made of whole chests, and meets every range and picking rule of
   its order exactly, with no rounding in its favor. That holds however the search ends.
2. The recipes together never take more chests of a lot than are on hand.
3. When a plan is called the cheapest, no valid plan for all the orders costs a cent less.
4. When orders are called impossible, no plan for them is valid. The ranges that are listed as
   conflicting are ones that were given, and really can't be met together.
5. When the search is cut short, or stops early at a plan that's near enough, the tool says so, and
   no valid plan costs less than the lowest cost that it quotes.
6. A plan that's accepted as near enough never costs more than the `--within` percentage above the
   cheapest valid plan.
7. The costs that are printed are what the printed chests cost.
8. A cell that can't be read exactly is reported with its line, and never rounded or guessed at.
9. Which tea an order may have never depends on the amount or kind of white space between the words
   of a name, or on whether it's in capitals or in small letters, Turkish ones included.

## Other rules
- An origin or a quality is printed as it's first spelled in the stock, and an order as it's first
  spelled in the orders.
- An order's rows needn't be next to each other, and orders are printed as first listed.
- An order that names an origin which no lot has is refused, since it's likely a misspelling. To
  keep a range for an origin that has run out, list a lot from it with 0 chests.
- An origin that an order doesn't mention may make up any share of it.
- Every lot needs a score for every quality. A quality can't be called `kg` or end in `%`.
- A blank max in a picking rule is the same as 1,000,000, and both are printed as "at least".
- A `lot NAME` row has no exception for a smaller lot. One whose min is above the chests on hand
  makes the day impossible.
- Empty rows are skipped, and so are extra columns in the orders file, whatever their headings. In
  the stock, every column needs a heading of its own. Only the first mistake is reported.
- A number may have a plus sign or an exponent, as in `1E+2`, or extra zeros after its last place.
  That goes for the percentage of `--within` too, which may have no spaces.
- A control character in a name, such as a line break, is printed as U+FFFD.
- A day with no orders costs 0.00. An impossible day prints no recipes, even for the orders that
  could be filled.
- When plans tie for cheapest, any one of them may be printed. A search that finishes prints the
  same one each time for the same files and the same `--within`.
- A plan that's near enough may happen to be the cheapest. It's only called so if that's already
  proven when the search stops.
- An impossible day lists one conflict, and may have others. An order that the stock couldn't fill
  even with split chests is looked for first, and is listed alone.
- Narrowing down a conflict gets a fixed amount of work, and stops at the time limit or at Ctrl-C.
  What it hasn't left out by then is listed, which may be every range.
