# Least Cost Tea Blender

This command is for the blender at a tea packing house. You give it a file of the stock and a file
of the day's orders, and it prints the cheapest recipes that fill them all from whole chests. Each
recipe meets its order's ranges for weight, taste and origin, and its rules for picking lots. The
orders are solved together, so one never takes a scarce tea that another needs when a substitute
would do.

## An example
The stock in examples/stock.csv has seven lots, each scored for strength and brightness.

    lot,origin,chest_kg,chest_price,chests,strength,brightness
    AS-101,Assam,52,182.00,14,8.6,5.2
    AS-102,Assam,48.5,203.70,30,8.2,6.4
    CE-201,Ceylon,45,220.50,25,5.8,8.7
    CE-202,Ceylon,50,195.00,8,6.1,7.9
    KE-301,Kenya,60,168.00,12,7.4,7.6
    KE-302,Kenya,58,197.20,40,7.1,7.0
    MW-401,Malawi,55,104.50,20,5.5,4.6

There are two orders in examples/orders.csv. Each row gives one of their ranges.

    order,item,min,max
    Breakfast,kg,1000,1040
    Breakfast,strength,7.5,8.5
    Breakfast,brightness,6,
    Breakfast,Assam %,40,70
    Afternoon,kg,600,630
    Afternoon,strength,6,7
    Afternoon,brightness,7.5,
    Afternoon,Malawi %,,10

Build the program and run it from this folder:

    stet build -o blend
    ./blend examples/stock.csv examples/orders.csv

For each order it prints the recipe, its cost, and how the blend compares with each range:

    Breakfast
      lot     origin  chests    kg     cost
      AS-101  Assam        8   416  1456.00
      KE-301  Kenya        7   420  1176.00
      MW-401  Malawi       3   165   313.50
      total               18  1001  2945.50

      item         blend  wanted
      kg            1001  1000 to 1040
      strength     7.586  7.5 to 8.5
      brightness   6.108  at least 6
      Assam %     41.558  40 to 70

    Afternoon
      lot     origin  chests   kg     cost
      CE-201  Ceylon       1   45   220.50
      CE-202  Ceylon       4  200   780.00
      KE-301  Kenya        5  300   840.00
      MW-401  Malawi       1   55   104.50
      total               11  600  1945.00

      item        blend  wanted
      kg            600  600 to 630
      strength    6.673  6 to 7
      brightness  7.508  at least 7.5
      Malawi %    9.167  at most 10

    Total cost: 4890.50
    This plan is proven to be the cheapest.

## How a run ends
A search that hasn't finished is cut short after a minute, or when you press Ctrl-C, and the best
plan so far is printed. You can give it another limit:

    ./blend examples/stock.csv examples/orders.csv --time-limit 10m

| Exit code | What it means |
|-|-|
| 0 | The plan is proven to be the cheapest, or is as near to that as `--within` asked. |
| 1 | The orders are proven to be impossible. The output lists ranges that conflict. |
| 2 | There's a mistake in a file or in the command line. |
| 3 | The search was cut short. The plan is valid, and the output says the most that could still be saved. |
| 4 | The search was cut short before it found a plan. |
| 5 | The output couldn't be written. |

### Stopping when the plan is near enough
With `--within PERCENT`, the search ends as soon as it has a plan that's known to cost at most that
percentage more than the cheapest. PERCENT is from 0 to 100, with up to three decimal places, and
may end in `%`. The default is 0, which asks for the cheapest plan.

    ./blend examples/stock.csv examples/orders.csv --within 1

The recipes are printed as usual, the exit code is 0, and the output ends:

    Total cost: 4890.50
    The search stopped early. This plan may not be the cheapest, but is within 1% of it.
    No plan costs less than 4862.00, so at most 28.50 could be saved.

It goes by the whole day's cost, so one order's recipe may be further from its cheapest. The edge
counts: with `--within 1`, a plan of 1010.00 is near enough once nothing can cost less than 1000.00,
and one of 1010.01 isn't.

A search with nothing left to save still calls its plan the cheapest, and an impossible day is still
reported as that. If the time limit or Ctrl-C comes before a plan is near enough, the search is cut
short as usual.

## The files
Both files are CSV in UTF-8 with a header row, as a spreadsheet saves them. Their columns may be in
any order.

**The stock** has a row for each lot, with the columns `lot`, `origin`, `chest_kg`, `chest_price`
and `chests`. The price is for one chest. Every other column is a quality, and you can have any
number of those.

**The orders** have a row for each range, with the columns `order`, `item`, `min` and `max`. An item
is `kg`, a quality, an origin followed by `%`, or a picking rule. Each order needs a `kg` row with
both ends. In other rows, leave `min` or `max` blank for no limit. Ranges include their ends, and
scores and percentages are by weight.

**Picking rules** are ranges too, with whole numbers from 0 to 1,000,000 for their ends.

| Item | What its min and max limit | What's printed under "blend" |
|-|-|-|
| `lots` | How many different lots the recipe uses. | That number |
| `chests per lot` | The chests taken from each lot that's used. | The fewest and the most, as in "2 to 4" |
| `lot NAME` | The chests taken from that lot. A max of 0 bars it, and a min above 0 requires it. | Those chests, even if 0 |

For example, these rows could be added to the orders above:

    Breakfast,lots,,6
    Breakfast,chests per lot,3,
    Breakfast,lot AS-101,1,
    Breakfast,lot KE-301,,0

All of an order's rows hold at once, so AS-101 here is one of the six lots, and gives at least three
chests. So that remnants aren't stranded, a lot with fewer chests than the min of `chests per lot`
may still be used, if that order takes all of it. That goes by the stock file's count, and not by
what other orders leave. A rule that can't be met makes the day impossible, and is listed like any
other range. If a quality has the same name as a picking rule, the row means the quality.

**Names** of lots, origins, orders, items and columns match whatever their case and the white space
at their ends. Any run of white space inside a name, such as two spaces, a tab or a no-break space,
counts as one ordinary space. So that Turkish names match in capitals too, I, i, İ and ı count as
one letter: `RİZE` is `Rize`, and `FINDIKLI` is `Fındıklı`. Any other accent makes another name, so
`Cay` isn't `Çay`. Nothing else is guessed at.

A misspelled origin or a stray `"` can change a plan with no warning, so read
[Slips that get no warning](#slips-that-get-no-warning) before you edit a file by hand.

## What's proved
A proof covers every input, and a test only the ones that it tries. Where part of a job is only
tested, this section says so.

A plan is valid if it uses whole chests, meets every range exactly and stays within the stock. A
picking rule counts as a range in all that follows. src/rules.stet defines a valid plan and its
cost, and calls none of the program's code.

These hold for any two files that the command accepts, whenever it finishes and can write its
output. The claim on `run` in src/main.stet ties the output and the exit code to those files. It's
proved that an answer is true, but not that you'll get one in time: even a single order that can be
filled may be cut short with no plan.

**The verdict** is proved in src/answers.stet and src/solver.stet.
- Any plan that's printed is valid. That's checked on every call, by a check that's proved to match
  the definition.
- In a valid plan, a barred lot is left out and a required one is there. An order that takes fewer
  chests than its min per lot takes the whole of that lot.
- If it calls a plan the cheapest, no valid plan costs less.
- If it calls the orders impossible, no plan is valid. The ranges that it lists as conflicting are
  impossible by themselves, and each is one that you gave for that order. That the list is short is
  only tested.
- If it accepts a plan as near enough, that plan costs at most the `--within` percentage more than
  any valid plan, and that's the percentage it prints. It never does so with `--within 0`. Reading
  the percentage from the command line is only tested.
- If it says "No plan costs less than" an amount, no valid plan does. The most that could be saved
  is the plan's cost less that amount. The cheapest plan may cost well above it.
- A plan that's called neither cheapest nor near enough is said to be cut short. That only happens
  if it costs more than the `--within` percentage above that amount.
- It only says that it was cut short if a search was told to stop. That this happens at the time
  limit or at Ctrl-C, and no sooner, is only tested.

**The figures** are proved in src/report.stet and src/tables.stet.
- Every order gets a recipe, with a row for each lot that it uses. The weights and costs in those
  rows, in their totals and in the day's total are those of the chests that are shown.
- A blend's scores and percentages are its true averages to the nearest thousandth, beside the
  order's own ranges. Rounding never makes one seem to miss its range.
- The counts beside a picking rule are those of the recipe that's shown.
- These proofs stop at each table's cells. Lining them up, joining a conflict's rows into one table
  and making names safe to print are only tested.

**The numbers that are read** are proved in src/sheet.stet, src/stock_file.stet and
src/orders_file.stet.
- There's one lot for each row of the stock that isn't empty, and each of its numbers is exactly the
  one under that heading. All the origins that are the same name count as one.
- Every row of the orders becomes a range of the order that it names, with exactly its ends, and an
  order has no other ranges. A row that names a quality or an origin is never read as a picking
  rule.
- A cell that isn't a number, or would have to be rounded, is never accepted as one. That the
  message names the right line is only tested.
- What CSV and a decimal number mean is taken from Stet's libraries. So a line that a stray `"`
  swallows isn't a row in these proofs.
- Matching names is only tested: that it overlooks case and white space, and that `lot NAME` finds
  the right lot. An origin that's spelled another way counts as another origin in all these proofs.

## What's only tested
Besides the parts that are named above, these are tested but not proved:
- Good files are accepted. Other mistakes, such as a lot or a range that's listed twice, are refused
  with exit code 2. The command line and exit code 5 work as described.
- The search ends, doesn't crash and usually finds good plans quickly. Small random days are
  compared with a separate solver that tries every plan. The scripts in test/ check the plans for
  large days by separate arithmetic in Python, and draw small days of the kinds below that always
  got an answer.
- The search stops soon after the time limit or Ctrl-C. It's proved that it counts no more steps
  once it has been told to stop. The scripts allow it 1 s more, and 3 s on a day with 1,000 orders.
- The search ends promptly once its plan is near enough, and doesn't just say so at the limit.
- The search for one recipe goes at most 400 levels deep, which keeps its memory down. The limit on
  its count of levels is proved, and a test reaches it. Memory itself is only measured by hand.

Overflow and indexes that the compiler can't rule out are checked at run time, so they would stop
the program, and not give a wrong answer.

## Limits and timings
### Slips that get no warning
- In the stock, `SriLanka`, a typo or an invisible character that isn't white space makes another
  origin than `Sri Lanka`. That lot then doesn't count toward `Sri Lanka %`, so a blend may have
  more Sri Lanka than is printed, even in an order for at most 0%. And an order that needs Sri Lanka
  may cost more, or be called impossible.
- A cell that begins with `"`, such as a ditto mark typed by hand in a column of notes, runs on to
  the next `"`. The rows that it swallows are lost with no warning, even a ban.
- Two names that differ only in I, i, İ and ı, such as `Kır` and `Kir`, can't be told apart. They're
  taken as one origin or one order. Two lots with those names are refused.

### The size of numbers
Prices may have two decimal places, and weights, scores and percentages may have three. To keep the
arithmetic exact, a chest may weigh up to 10,000 kg and cost up to 1,000,000,000, a lot may have
1,000,000 chests, an order may weigh 1,000,000,000 kg, and scores run from 0 to 10,000.

### How long a plan takes
All the timings here are from made-up days. They vary a lot with the day, and even a small one may
be cut short. With thousands of orders, even a plainly impossible day may be.

These days have four qualities, and about 25 chests in an order.

| Lots | Orders | Result |
|-:|-:|-|
| 30 | 6 | proven in under a second |
| 40 | 8 | proven in 14 s |
| 100 | 12 | within 0.3% of the cheapest after a minute |
| 300 | 40 | within 1.1% after a minute |
| 1,000 | 100 | within 3.2% after a minute |
| 5,000 | 20 | within 9% after 20 s |

The last of those took about 200 MB of memory.

With `--within 1`, an ordinary day of 60 lots and 10 orders takes about a second. On 20 such days,
the median was 0.9 s and the worst was 2.4 s. On 20 with picking rules, they were 0.7 s and 4.8 s.
slow/within_times.py measures those. A large day may still need more than the time limit.

The days in the next table have picking rules. Each order has about 40 chests and four taste ranges
a point wide, and is held to 6 lots of at least 3 chests. All of them got a plan, and were then cut
short at a minute. The figures say how far the plan's cost was above the lowest cost that was
quoted, so the cheapest plan is at least that near. slow/picking_gaps.py measures them, on eight
days each.

| Lots | Orders | Stock, against what's ordered | Weight range | Median | Worst |
|-:|-:|-|-|-:|-:|
| 60 | 10 | 3 times | 3% wide | 0.3% | 0.5% |
| 150 | 15 | 3 times | 3% wide | 1.1% | 1.3% |
| 150 | 15 | 1.5 times | 3% wide | 1.4% | 2.5% |
| 150 | 15 | 3 times | exact, with chests in half kilos | 1.4% | 1.8% |

Another 152 days of 150 lots and 15 orders, with rarer tastes, smaller lots or weights exact to the
gram, each had a plan within 10 s. Exact weights from chests that are weighed more finely leave
wider gaps, of up to 23% at that point. A far larger day may get no plan in a minute, as one with
5,000 small lots did, and so may an order that has to use more than about 400 lots.

### Which small days may be cut short
These made-up days have up to 150 lots and 15 orders, with unlike orders, any prices and their rows
in any order. Where a tea or its lots are scarce, there's just enough or one too few. The time is
until a first plan or a verdict, with `--within 100`. Without that option, a day of several orders
may use the rest of the minute to look for a cheaper plan. slow/small_day_times.py measures them.

| Kind of day | Days | No answer in a minute | Slowest answer |
|-|-:|-:|-:|
| Origins held to a point or two, on ample stock | 400 | 0 | 0.2 s |
| An origin or a strong tea is down to its last chest | 600 | 0 | 4.7 s |
| Orders compete for lots under `chests per lot` or `lots` | 1,200 | 0 | 6.4 s |
| Fifteen one-lot orders use up every chest that suits them | 200 | 0 | 9.2 s |
| An order's own picking rule rules it out, or nearly does | 600 | 0 | 0.4 s |

These small days may still end with no plan and no verdict:

| Kind of day | Days | No answer in a minute |
|-|-:|-:|
| One order for exactly 30% Assam, from 30 lots with chests in half kilos | 8 | 2 |
| One order for two scores of exactly 6.5, from 60 such lots | 8 | 5 |
| 15 orders with four taste ranges and picking rules, which need nearly all of 150 lots | 8 | 7 |

Eight days of 10 orders that need nearly all of 60 lots, with no picking rules, each had a plan in
2 s. Lots that can't go round under a picking rule are only looked for on a day of up to 200 lots
and 20 orders, so a larger day like that may get no verdict.

### How long a list of conflicts gets
On a day of up to 400 lots and 40 orders, a few orders that want more of some tea than the stock
could give, even with split chests, are listed with just the ranges that take part, within the
default time limit. That holds wherever they are in the file, and covers shortages that barred or
required lots cause. It usually takes a second or a few, and took up to 20 s with ten qualities.

The list may be longer than it needs to be in these cases:
- The day is larger, the conflict takes many orders, or it only arises because chests are whole.
  With 400 lots and 40 orders, those took up to 30 s.
- The cause is `lots`, or `chests per lot` on lots that the order doesn't name.
- There are more than about 1,000 caps on named lots, even within 400 lots and 40 orders. A cap is a
  `lot NAME` row with a max below the chests on hand. One conflict of 6 ranges was listed as 1,331.

## Working on it
DESIGN.md explains the method, says which module does what, and defines the words that the code
uses. NOTES.md has the rules that must always hold, and the smaller ones that aren't given here.
