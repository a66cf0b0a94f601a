# Least Cost Tea Blender

Finds the cheapest way to fill a day's blend orders from whole chests, meeting every order's ranges
for weight, taste and origin. The orders are solved together, since they share one stock.

    stet build -o blend
    ./blend examples/stock.csv examples/orders.csv
    ./blend examples/stock.csv examples/orders.csv --time-limit 10m

For each order it prints the recipe, its cost, and how the blend compares with each range. The
search stops after a minute unless you give another limit, or when you press Ctrl-C.

| Exit code | The output ends by saying |
|-|-|
| 0 | The plan is proven to be the cheapest. |
| 1 | The orders are proven to be impossible, and which ranges conflict. |
| 3 | The search was cut short. The plan is valid, and at most so much could still be saved. |
| 4 | The search was cut short before it found a plan. |

It exits with 2 for a mistake in a file or the command line, and with 5 if it can't write its output.

## The files
Both are CSV in UTF-8 with a header row, as a spreadsheet saves them. Columns may be in any order.

**The stock** has a row for each lot. Every column but the first five here is a quality, and you
can have any number of those.

    lot,origin,chest_kg,chest_price,chests,strength,brightness
    AS-101,Assam,52,182.00,14,8.6,5.2
    KE-301,Kenya,60,168.00,12,7.4,7.6

**The orders** have a row for each range. An item is `kg`, a quality, or an origin followed by `%`.
Each order needs a `kg` row with both ends. In other rows, leave `min` or `max` blank for no limit.
Ranges include their ends, and scores and percentages are by weight.

    order,item,min,max
    Breakfast,kg,1000,1040
    Breakfast,strength,7.5,8.5
    Breakfast,brightness,6,
    Breakfast,Assam %,40,70

Prices may have two decimal places, and weights, scores and percentages three. To keep the
arithmetic exact, a chest may weigh up to 10,000 kg and cost up to 1,000,000,000, a lot may have
1,000,000 chests, an order may weigh 1,000,000,000 kg, and scores run from 0 to 10,000.

## How long it takes
These are made-up days with four qualities and about 25 chests in an order. Times vary a lot with
the day, and one that needs nearly all the stock may be cut short even if it's small.

| Lots | Orders | Result |
|-:|-:|-|
| 30 | 6 | proven in under a second |
| 40 | 8 | proven in 14 s |
| 100 | 12 | within 0.3% of the cheapest after a minute |
| 300 | 40 | within 1.1% after a minute |
| 1,000 | 100 | within 3.2% after a minute |
| 5,000 | 20 | no plan after 20 s |

## What's proved
The claims on `solve` in src/solver.stet hold for every stock and set of orders, whenever it returns.
src/rules.stet defines their terms.
- Any plan that it returns uses whole chests, meets every range exactly and stays within the stock.
  That's checked on every call, by a check that's proved to match those definitions.
- If it calls a plan the cheapest, no valid plan costs less.
- If it calls the orders impossible, no plan is valid. The ranges that are then listed as
  conflicting are impossible too.
- It only gives up when it's told to stop, and then no valid plan costs less than the amount that
  it quotes.

## What's only tested
- Reading the files, and printing the recipes, costs and verdict. The scripts in test/ check printed
  plans against separate arithmetic in Python.
- Looking up a lot's score or origin, which the definitions share with the code. Small random days
  are compared with a separate solver that tries every plan.
- That the search ends, doesn't crash, finds good plans quickly, and stops at the time limit and at
  Ctrl-C.

## How it works
The method is branch and price. Floating-point code proposes, and whole-number code decides, so a
rounding error can slow the search but can't change what it proves.

| In src/ | Job |
|-|-|
| recipes, blend, bounds | Search for one order's cheapest recipe, with exact lower bounds |
| quotes, price_steps, bargain | Charge premiums on scarce lots, which gives a bound for whole plans |
| solver, branches | Divide the plans until every branch is ruled out |
| simplex, relaxation, market, scout, book | Give advice: multipliers, premiums and good plans |
| conflicts, report | Explain and print the outcome |
