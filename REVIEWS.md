# Reviews
Bugs 1 to 5 have since been fixed. Bug 6 is open.

## 2027-01-07, at b9cc11d
I found two bugs, both of the search taking minutes where seconds would do. I saw no wrong plan,
wrong verdict or crash.

### Bug 1: one ordinary order that can be filled gets no plan in 8 minutes
This writes stock.csv, with 60 lots in chests of 50 or 60 kg, and at least 10 chests in each lot:

    PYTHONPATH=test python3 -B -c '
    import days
    lots, _ = days.make(60, 60, 1, 3, 30, [50, 60])
    for lot in lots.values(): lot["chests"] += 10
    days.write(lots, {})'

Then replace orders.csv with:

    order,item,min,max
    A,kg,1960,2040
    A,strength,6.7,7.3
    A,brightness,6.2,6.8
    A,Ceylon %,28,32
    A,Assam %,32,36
    A,Java %,34,38

**The right answer** is a plan, within seconds. One is L1 4, L7 2, L13 3, L16 1, L20 1, L24 10, L30 5
and L50 12, at 5816.79. The program itself finds that in 0.1 s if the order is made stricter, with a
max of 0 for `Kenya %`, `Malawi %` and `Nilgiri %`. Adding `A,lots,,5`, or asking for exactly 2000 kg,
also gets a plan in under 0.2 s. README.md's warnings don't cover this day: the stock is ample, and
no range is near to being exact.

**The program** ran for all of `-t 8m`, with or without `--within 100`, and exited with 4: "The
search was cut short before it found a plan. The orders may still be possible."

It isn't a lone case. I made 1,200 days of one order that could be filled, with each of its origins
held to 1 or 2 points either way. After the default minute, there was no plan for 4 of the 400 days
with 60 lots, or for 10 of the 400 with 150. All 400 with 30 lots got one.

### Bug 2: one order that its picking rule plainly rules out gets no verdict in 8 minutes

    (echo lot,origin,chest_kg,chest_price,chests
     for i in $(seq 60); do echo L$i,Assam,50,$((150+i)),20; done) > stock.csv
    printf 'order,item,min,max\nA,kg,1050,1100\nA,chests per lot,4,4\n' > orders.csv

**The right answer** is exit code 1, listing those two rows. Four chests weigh 200 kg, no lot is a
remnant, and no multiple of 200 is from 1050 to 1100. README.md says that a rule which can't be met
makes the day impossible, and is listed like any other range.

**The program** ran for all of `-t 8m`, and exited with 4: "The orders may still be possible."

With 150 lots, an order for five origins from at most four lots took 36 s to be called impossible.

### Gaps that README.md or NOTES.md names, for the owner to decide
- **An origin that only looks the same gets past a ban.** A lot from `Sri Lanka` with a zero-width
  space after it made up all of an order for at most 0% Sri Lanka. The output showed the lot as Sri
  Lanka, `Sri Lanka %` as 0, and the plan as proven cheapest, with no warning.
- **A stock column called `lots` turns that picking rule into a score.** With a 1 in that column,
  `lots,,1` gave a recipe of two lots, printed as "lots 1, at most 1", with no warning.
- **The list of conflicts stops being useful just past 400 lots.** Of 40 orders, three wanted more of
  one origin than there was. With 400 lots it listed their 6 ranges, and with 405 about 250.
- **An exact percentage may get no answer.** One order for 1000 to 1040 kg with exactly 30% Assam,
  from 30 lots, had neither a plan nor a verdict after 5 minutes.
- **So may a huge day.** 2,000 orders with far too little stock had no verdict after a minute.

### What I tried
- 2,000 tiny days against a solver that tries every plan, with numbers up to the limits, picking
  rules and several values of `--within`. All agreed. Another 2,500, with up to 1,000,000 chests in a
  lot, gave no crash and kept to the time limit, though 105 got no answer in their 2 s.
- About 3,500 realistic days, with standard chests, ties, free or very dear lots, repeated orders and
  picking rules at their edges. Also 20,000 lots, 1,000 orders, and an order that uses 480 lots.
- 29 spellings of `--within`, its edge of 1010.00 against 1000.00, odd time limits, Ctrl-C and a full
  disk.
- Files that are empty but for a header, doubled, cut short, linked, piped or not UTF-8, and names
  with accents, quotes, line breaks or the program's own words in them.

## 2027-01-07, a second review, at 7cdedcd
The code is the same as in the review above, so its two bugs are still open. That review's bugs were
in days of one order, so I looked at orders that compete, at the list of conflicts and at files that
are edited by hand. I found four more bugs, numbered on from those, and saw no crash.

### Bug 3: an origin in its own capitals gets past a ban, with no warning
Rize is a Turkish origin, and `RİZE` is how it's written in capitals.

    printf 'lot,origin,chest_kg,chest_price,chests\n' > stock.csv
    printf 'A,Rize,50,120,10\nB,RİZE,50,100,10\nC,Kenya,50,150,10\n' >> stock.csv
    printf 'order,item,min,max\nX,kg,100,100\nX,Rize %%,,0\n' > orders.csv

**The right answer** is 2 chests of C, at 300.00. README.md says that names "match whatever their
case", and this is neither a typo nor an invisible character.

**The program** took 2 chests of B, at 200.00, printed `Rize %` as 0, and called the plan proven
cheapest, with exit code 0. Few stocks will have such a name. `Straße` and `STRASSE` do match.

### Bug 4: a few orders that compete under a picking rule get no verdict in 8 minutes
This day has just 9 lots and 5 orders, and the orders need 100 of its 170 chests.

    (echo lot,origin,chest_kg,chest_price,chests
     for i in 1 2 3 4; do echo A$i,Assam,50,$((180+i)),5; done
     for i in 1 2 3 4 5; do echo K$i,Kenya,50,$((140+i)),30; done) > stock.csv
    (echo order,item,min,max
     for o in A B C D E; do
       echo $o,kg,1000,1040; echo $o,Assam %,10,; echo $o,chests per lot,3,
     done) > orders.csv

**The right answer** is exit code 1, within seconds. Each order needs some Assam, and so at least 3
chests from a lot of 5. No lot can serve two orders, and there are four lots for five orders.

**The program** ran for all of `-t 8m`, and exited with 4: "The orders may still be possible." With
three such orders and two Assam lots, it took under 2 s. Two days of the same kind did no better:
- Add `A5,Assam,50,185,5` to that stock. Each order then has an Assam lot to itself, so the cheapest
  plan costs 14810.00. The program found it, but was cut short after 8 minutes, with exit code 3.
- Ten orders for 500 to 550 kg each have `lots,,1`. Of 30 lots in chests of 50 kg, nine have 15
  chests and the rest have 8. That's impossible, but there was no verdict after 8 minutes.

### Bug 5: ten orders that are one chest short of an origin get no verdict in 8 minutes
This day has no picking rules or narrow ranges, and the orders need 200 of its 1,629 chests.

    (echo lot,origin,chest_kg,chest_price,chests
     for i in $(seq 9); do echo A$i,Assam,50,$((180+i)),11; done
     for i in $(seq 51); do echo K$i,Kenya,50,$((140+i)),30; done) > stock.csv
    (echo order,item,min,max
     for o in $(seq 10); do echo O$o,kg,980,1020; echo O$o,Assam %,50,; done) > orders.csv

**The right answer** is exit code 1, within seconds. Each order is exactly 20 chests, of which 10
have to be Assam. That makes 100, and there are 99. The program says so in 0.2 s if each 980 is
changed to 1000, which allows exactly the same recipes.

**The program** ran for all of `-t 8m`, and exited with 4. Of 12 similar days, with 30 or 60 lots and
one or two chests short, 11 had no verdict after 30 s.

### Bug 6: a conflict of 6 ranges is listed as 1,368, on a day that NOTES.md covers
This day has 400 lots and 40 orders. Two compete for Nepal, and the rest each cap 30 other lots.

    PYTHONPATH=test python3 -B -c '
    import days
    lots, orders = days.make(1, 398, 38)
    capped = [name for name in lots if lots[name]["chests"] > 2][:30]
    for ranges in orders.values():
        ranges.update({f"lot {name}": (0, lots[name]["chests"] - 1) for name in capped})
    lots["N1"] = dict(lots["L0"], origin="Nepal", kg=50, chests=100)
    lots["N2"] = dict(lots["N1"], chests=10)
    for name in "XY":
        orders[name] = {"kg": (1000, 1040), "Nepal %": (100, 100), "lot N1": (0, 12)}
    days.write(lots, orders)'

**The right answer** lists the six rows of X and Y. They need 40 chests of Nepal and may have 34, so
they're short even with split chests. NOTES.md and README.md say that only the ranges that take part
are then listed, and none of their exceptions applies.

**The program** listed 1,368 ranges, after 12 s. With 25 caps in place of 30, it lists the six.

### Gaps, for the owner to decide
- **Ditto marks in a column of notes swallow rows.** The orders file may have extra columns. With
  the rows `Y,kg,100,100,"` and `Y,Rize %,,0,"`, typed by hand, the ban became part of the first
  row's note. Y was filled wholly with that origin, with exit code 0 and no warning. That's valid
  CSV, and a spreadsheet wouldn't save the marks that way.

### What I tried
- 2,400 days of 2 to 8 orders, built around a hidden plan with every kind of picking rule, a third
  of them with extreme weights and prices. No plan was invalid, no day was called impossible, and
  all but one had a plan in 2 s.
- About 1,100 days with tight stock, identical orders, orders of 3 to 10,000 chests, one price per
  kg, or a shortage that only arises from whole chests or picking rules. Bugs 4 and 5 came of those.
- 108 days with a planted shortage, with caps, required remnants, up to 20 qualities, or an unrelated
  order that's hard to fill. All got a verdict within 20 s, and only bug 6 gave too long a list.
- The time limit and memory, with up to 5,000 lots and 500 orders, 30 qualities, 200 origins or
  20,000 barred lots. No run was over its limit by a second, or took more than 450 MB.
- Swapped files, a closed output, CR line ends, semicolons, stray quotes, a byte-order mark and lots
  with names like `Lot 7`.
