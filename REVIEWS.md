# Reviews

## 2027-01-07, at b9cc11d
I found two bugs, both of the search taking minutes where seconds would do. I saw no wrong plan,
wrong verdict or crash.

### Bug 1: one ordinary order that can be filled gets no plan in 8 minutes
This writes stock.csv, with 60 lots in chests of 50 or 60 kg, and at least 10 chests in each lot:

    PYTHONPATH=test python3 -B -c '
    import days
    lots, _ = days.make(60, 60, 1, 3, 30, [50, 60])
    for lot in lots.values(): lot["chests"] += 10
    days.write(lots, {})'

Then replace orders.csv with:

    order,item,min,max
    A,kg,1960,2040
    A,strength,6.7,7.3
    A,brightness,6.2,6.8
    A,Ceylon %,28,32
    A,Assam %,32,36
    A,Java %,34,38

**The right answer** is a plan, within seconds. One is L1 4, L7 2, L13 3, L16 1, L20 1, L24 10, L30 5
and L50 12, at 5816.79. The program itself finds that in 0.1 s if the order is made stricter, with a
max of 0 for `Kenya %`, `Malawi %` and `Nilgiri %`. Adding `A,lots,,5`, or asking for exactly 2000 kg,
also gets a plan in under 0.2 s. README.md's warnings don't cover this day: the stock is ample, and
no range is near to being exact.

**The program** ran for all of `-t 8m`, with or without `--within 100`, and exited with 4: "The
search was cut short before it found a plan. The orders may still be possible."

It isn't a lone case. I made 1,200 days of one order that could be filled, with each of its origins
held to 1 or 2 points either way. After the default minute, there was no plan for 4 of the 400 days
with 60 lots, or for 10 of the 400 with 150. All 400 with 30 lots got one.

### Bug 2: one order that its picking rule plainly rules out gets no verdict in 8 minutes

    (echo lot,origin,chest_kg,chest_price,chests
     for i in $(seq 60); do echo L$i,Assam,50,$((150+i)),20; done) > stock.csv
    printf 'order,item,min,max\nA,kg,1050,1100\nA,chests per lot,4,4\n' > orders.csv

**The right answer** is exit code 1, listing those two rows. Four chests weigh 200 kg, no lot is a
remnant, and no multiple of 200 is from 1050 to 1100. README.md says that a rule which can't be met
makes the day impossible, and is listed like any other range.

**The program** ran for all of `-t 8m`, and exited with 4: "The orders may still be possible."

With 150 lots, an order for five origins from at most four lots took 36 s to be called impossible.

### Gaps that README.md or NOTES.md names, for the owner to decide
- **An origin that only looks the same gets past a ban.** A lot from `Sri Lanka` with a zero-width
  space after it made up all of an order for at most 0% Sri Lanka. The output showed the lot as Sri
  Lanka, `Sri Lanka %` as 0, and the plan as proven cheapest, with no warning.
- **A stock column called `lots` turns that picking rule into a score.** With a 1 in that column,
  `lots,,1` gave a recipe of two lots, printed as "lots 1, at most 1", with no warning.
- **The list of conflicts stops being useful just past 400 lots.** Of 40 orders, three wanted more of
  one origin than there was. With 400 lots it listed their 6 ranges, and with 405 about 250.
- **An exact percentage may get no answer.** One order for 1000 to 1040 kg with exactly 30% Assam,
  from 30 lots, had neither a plan nor a verdict after 5 minutes.
- **So may a huge day.** 2,000 orders with far too little stock had no verdict after a minute.

### What I tried
- 2,000 tiny days against a solver that tries every plan, with numbers up to the limits, picking
  rules and several values of `--within`. All agreed. Another 2,500, with up to 1,000,000 chests in a
  lot, gave no crash and kept to the time limit, though 105 got no answer in their 2 s.
- About 3,500 realistic days, with standard chests, ties, free or very dear lots, repeated orders and
  picking rules at their edges. Also 20,000 lots, 1,000 orders, and an order that uses 480 lots.
- 29 spellings of `--within`, its edge of 1010.00 against 1000.00, odd time limits, Ctrl-C and a full
  disk.
- Files that are empty but for a header, doubled, cut short, linked, piped or not UTF-8, and names
  with accents, quotes, line breaks or the program's own words in them.
