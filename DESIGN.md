# How the program works
The method is branch and price. Floating-point code proposes, and whole-number code decides, so a
rounding error can slow the search but can't change what it proves.

There are two searches, one inside the other. The inner one looks for one order's cheapest recipe.
The outer one divides the plans for the whole day into branches, and rules each branch out by
putting premiums on scarce lots and asking the inner search what each order would then pay.
src/schedule.stet says what else is tried along the way, in what order and for how long.

## Where things are
| In src/ | Job |
|-|-|
| main | Reads the command line, and keeps the time limit |
| tea, rules | Define the stock and the orders, and what makes a plan valid |
| sheet, stock_file, orders_file | Read the two files |
| days, blend | Restate the orders for the search |
| recipes, second_try, bounds | Search for one order's cheapest recipe, with exact floors |
| picking, tolls, gaps, musts | Keep that search to the picking rules, and count them in its floors |
| quotes, price_steps, bargain | Charge premiums on scarce lots, which gives a floor for whole plans |
| solver, branches, best, margins | Divide the plans until every branch is ruled out, or the best plan is near enough |
| schedule | Decides what's tried besides branching |
| needs, sharing, crowding | Count each order's picks, to show that the lots can't go round |
| scout, jostle, packing, drafts, book | Look for good plans, and remember recipes |
| simplex, relaxation, pick_advice, market, rationing, auction, shortfalls | Give advice in floating point |
| answers, conflicts, report, tables | Explain and print the outcome |
| meter, floors, vectors, amounts | Count the work, and do the small sums that the rest share |

| Tests | What's there |
|-|-|
| src/x.tests | The tests of the module x |
| src/command/ | Whole runs of the command on a simulated machine, with a file for each subject |
| src/samples.tests | What the tests share, including the slow solver that the search is compared with |
| test/ | Scripts that run the built program on large or hard days |
| test/helpers/ | What those scripts share: days.py and kinds.py draw days, and program.py runs one |
| slow/ | Scripts that measure the timings in README.md, which take too long for `stet test` |

The spec functions and the slow solver repeat some of the code on purpose. If they shared it, one
slip would change both the code and its check. Some seeds in test/ were chosen for a bug, so the
helpers have to go on drawing the same days.

## Words
### The problem
| Word | Meaning |
|-|-|
| target | One of an order's ranges, other than its weight |
| recipe | The chests that one order takes from each lot |
| pick | The chests that a recipe takes from one lot that it uses |
| remnant | A lot with fewer chests than an order's min per lot |
| plan | A recipe for every order |
| draft | A plan in which some orders have no recipe yet |
| day | The lots and the orders together. The search's is a `Day`, and the tests' is a `Sample` |
| margin | The `--within` percentage |
| conflict | Some of the day's ranges, which are impossible by themselves |

### Both searches
| Word | Meaning |
|-|-|
| floor | A cost that nothing in some set of recipes or plans is below. It's `unreachable` if the set is empty |
| goal | The cost to beat. Nothing that costs as much is of interest |
| step | The unit of work, which is about one branch of a hunt. The meter counts steps, and every budget is in them |
| alarm | What tells the search to stop, at the time limit or at Ctrl-C |
| advice | A result in floating point, which is never stated as a fact until whole numbers confirm it |

### The search for one recipe
| Word | Meaning |
|-|-|
| hunt | One search for an order's cheapest recipe, with a budget of steps |
| blend | An order, restated as rows with its picking rules beside them |
| row, span | A row has a rate for each lot. Its span is what a recipe's total at those rates may be |
| box | The range of chests that a recipe may take from each lot |
| space | A box, and a span for each row |
| group | Some of the lots, written as a row of 1s and 0s |
| tally | A row that limits nothing, such as a group's count of chests. Its total is whole, so a hunt can split on it |
| contribution | The least and the most that one lot adds to a tally, if it adds anything |
| gap | Totals that no contributions add up to. With 4 or 5 chests from each lot, 6 and 7 are a gap |
| second try | What a stuck hunt does next, which is to settle the tallies before it chooses lots |
| relaxation | The same search with chests allowed to be split, which advises on where to branch |
| multiplier | How much of a row to add to the cost, to get an inequality that gives a floor |
| toll | A charge for each lot that's used, which brings a limit on lots into the floor |
| must | An origin that an order has to have some of, and so has to keep a lot free for |

### The search for a plan
| Word | Meaning |
|-|-|
| region | A box for each order, and so a set of plans |
| cut, branch | A cut limits one order's chests from one lot. A branch is the plans that survive some cuts |
| premium | An extra charge on each chest of a scarce lot, which steers the orders that can spare it away |
| tariff | The prices and the premiums, in whole numbers |
| quote | The floor that a tariff gives for a region, from a hunt for each order |
| market | What proposes premiums, from the recipes that are known so far |
| mix, portion | A mix fills each order with fractions of recipes. A portion is one recipe and its fraction |
| bargain, deal | In a bargain, the market and the hunts answer each other. The deal is the floor, premiums and mix that it ends with |
| book | The recipes that were found earlier |
| scout, refill | The scout looks for cheap plans. In a refill, it empties a few orders and fills them again |
| jostling | A search for any plan at all, in which an order takes tea back from the others |

### Showing that there's no plan
| Word | Meaning |
|-|-|
| shortage | The orders want more of some tea than the stock could give, even with split chests |
| rationing | Sharing out split chests among all the orders, to look for a shortage |
| crowding | The lots can't go round under the picking rules, though there may be chests to spare |
| tea | In needs.stet, a group that an order can't do without, measured by weight |
| need, credit | A need is something that every recipe for an order has, such as two picks of Assam. Each pick earns credits toward it |
| counting picks | Weighing all the needs against the most that the lots can do for them, to look for crowding |
| auction, bid | The auction proposes what each need's credits are worth. A bid is a need with that weight |
| sharing | A pick for each order from one lot |
| bundle | A few chests of a large lot, which are shared out as one |
| packing | A search for any plan at all, which only keeps a recipe if it leaves the other orders uncrowded |
| trial | A test of whether a conflict is still impossible with something left out |
