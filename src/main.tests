// These tests run the real main on a simulated machine.
import decimal
import server/scenarios { CommandResult, run_command }

const stock = """
  lot,origin,chest_kg,chest_price,chests,strength
  Scarce,Assam,60,100,1,8
  Weak,Kenya,30.5,75.25,5,4
  Dear,Assam,60,900,5,8
  """

const orders = """
  order,item,min,max
  Mild,kg,60,65
  Strong,kg,90,95
  Strong,strength,6.5,
  Strong,Kenya %,,40
  """

fn run_on(stock_text: Str, orders_text: Str, check: fn(CommandResult)) {
  run_with("", stock_text, orders_text, check)
}

fn run_with(options: Str, stock_text: Str, orders_text: Str, check: fn(CommandResult)) {
  files = [("stock.csv", stock_text), ("orders.csv", orders_text)]
  scenarios.run(
    main,
    autostart: false,
    files: files.map(x => (x.0, x.1.bytes)),
    () => check(run_command("stock.csv orders.csv {options}")),
  )
}

test "prints a recipe and a cost for every order" with scenarios {
  expected = """
    Mild
      lot    origin  chests  kg    cost
      Weak   Kenya        2  61  150.50
      total               2  61  150.50

      item  blend  wanted
      kg       61  60 to 65

    Strong
      lot     origin  chests    kg    cost
      Scarce  Assam        1    60  100.00
      Weak    Kenya        1  30.5   75.25
      total                2  90.5  175.25

      item       blend  wanted
      kg          90.5  90 to 95
      strength   6.652  at least 6.5
      Kenya %   33.702  at most 40

    Total cost: 325.75
    This plan is proven to be the cheapest.

    """
  run_on(stock, orders, result => expect result == CommandResult { stdout: expected })
}

test "impossible orders exit with 1, and name the ranges at fault" with scenarios {
  stdout = """
    The orders are proven to be impossible with this stock.
    Even by themselves, these ranges can't be met from it:
      order  item      wanted
      Mild   kg        60 to 65
      Mild   strength  at least 9

    """
  run_on(stock, "{orders}\nMild,strength,9,", result => {
    expect result == CommandResult { exit_code: 1, stdout }
  })
}

test "an origin that's ruled out is left out, though it has a no-break space" with scenarios {
  lots = """
    lot,origin,chest_kg,chest_price,chests,strength
    A,Sri Lanka,50,200,4,6
    B,Sri\u{a0}Lanka,50,100,4,6
    C,Kenya,50,150,4,6
    """
  stdout = """
    X
      lot    origin  chests   kg    cost
      C      Kenya        2  100  300.00
      total               2  100  300.00

      item         blend  wanted
      kg             100  100 to 100
      Sri Lanka %      0  at most 0

    Total cost: 300.00
    This plan is proven to be the cheapest.

    """
  run_on(lots, "order,item,min,max\nX,kg,100,100\nX,Sri Lanka %,,0\n", result => {
    expect result == CommandResult { stdout }
  })
}

test "an origin keeps its first spelling, however the others are spaced" with scenarios {
  lots = """
    lot,origin,chest_kg,chest_price,chests,strength
    A,Sri Lanka,50,200,1,6
    B,SRI  LANKA,50,180,1,6
    D,Sri\tLanka,50,190,1,6
    C,Kenya,50,150,4,6
    """
  stdout = """
    X
      lot    origin     chests   kg    cost
      A      Sri Lanka       1   50  200.00
      B      Sri Lanka       1   50  180.00
      D      Sri Lanka       1   50  190.00
      C      Kenya           1   50  150.00
      total                  4  200  720.00

      item         blend  wanted
      kg             200  200 to 200
      Sri Lanka %     75  at least 75

    Total cost: 720.00
    This plan is proven to be the cheapest.

    """
  run_on(lots, "order,item,min,max\nX,kg,200,200\nX,sri \u{a0}lanka %,75,\n", result => {
    expect result == CommandResult { stdout }
  })
}

test "orders and qualities match however they're spaced, but a space isn't nothing" with scenarios {
  lots = """
    lot,origin,chest_kg,chest_price,chests,leaf size
    A 11,Kenya,50,100,4,5
    A1 1,Kenya,50,150,4,8
    """
  ranges = "order,item,min,max\nEarl Grey,kg,150,150\nEarl\u{a0}Grey,leaf  size,7,\n"
  stdout = """
    Earl Grey
      lot    origin  chests   kg    cost
      A 11   Kenya        1   50  100.00
      A1 1   Kenya        2  100  300.00
      total               3  150  400.00

      item       blend  wanted
      kg           150  150 to 150
      leaf size      7  at least 7

    Total cost: 400.00
    This plan is proven to be the cheapest.

    """
  run_on(lots, ranges, result => expect result == CommandResult { stdout })
}

test "two lots whose names differ only in their spaces are refused" with scenarios {
  lots = """
    lot,origin,chest_kg,chest_price,chests,strength
    A 1,Kenya,50,100,1,6
    A  1,Kenya,50,100,1,6
    """
  stderr = "blend: stock.csv: line 3: lot \"A  1\" is listed twice\n"
  run_on(lots, "order,item,min,max\nX,kg,100,100\n", result => {
    expect result == CommandResult { exit_code: 2, stderr }
  })
}

test "an origin that's ruled out is left out, though it's in Turkish capitals" with scenarios {
  lots = """
    lot,origin,chest_kg,chest_price,chests
    A,Rize,50,120,10
    B,RİZE,50,100,10
    C,Kenya,50,150,10
    """
  stdout = """
    X
      lot    origin  chests   kg    cost
      C      Kenya        2  100  300.00
      total               2  100  300.00

      item    blend  wanted
      kg        100  100 to 100
      Rize %      0  at most 0

    Total cost: 300.00
    This plan is proven to be the cheapest.

    """
  run_on(lots, "order,item,min,max\nX,kg,100,100\nX,Rize %,,0\n", result => {
    expect result == CommandResult { stdout }
  })
}

test "an origin with a dotless i is the same in capitals" with scenarios {
  lots = """
    lot,origin,chest_kg,chest_price,chests
    A,Fındıklı,50,120,2
    B,FINDIKLI,50,100,2
    C,Kenya,50,90,10
    """
  stdout = """
    X
      lot    origin    chests   kg    cost
      A      Fındıklı       1   50  120.00
      B      Fındıklı       2  100  200.00
      total                 3  150  320.00

      item        blend  wanted
      kg            150  150 to 150
      Fındıklı %    100  at least 100

    Total cost: 320.00
    This plan is proven to be the cheapest.

    """
  run_on(lots, "order,item,min,max\nX,kg,150,150\nX,FINDIKLI %,100,\n", result => {
    expect result == CommandResult { stdout }
  })
}

test "a mistake names its file and line, and exits with 2" with scenarios {
  stderr = "blend: orders.csv: line 6: min is above max\n"
  run_on(stock, "{orders}\nMild,strength,2,1", result => {
    expect result == CommandResult { exit_code: 2, stderr }
  })
}

test "a cell that isn't UTF-8 is reported with its line" with scenarios {
  latin_1 = concat([stock, "\nCaf", [0xe9], ",Assam,60,1,1,8\n"])
  scenarios.run(main, autostart: false, files: [("stock.csv", latin_1[..])], () => {
    expect run_command("stock.csv orders.csv")
      == CommandResult { exit_code: 2, stderr: "blend: stock.csv: line 5: this isn't UTF-8 text\n" }
  })
}

test "a missing file or a bad command line exits with 2" with scenarios {
  scenarios.run(main, autostart: false, () => {
    expect run_command("a b")
      == CommandResult { exit_code: 2, stderr: "blend: a: no such file or folder\n" }
    expect run_command("a").exit_code == 2
    expect run_command("a b --time-limit 0s").stderr.contains("must be more than 0s")
    expect run_command("--help").stdout.contains("chest_price")
    expect run_command("--help").stdout.contains("lot NAME")
    expect run_command("--help").stdout.contains("--within PERCENT")
  })
}

test "the timer is quiet until its limit, and rings from then on" {
  timer = Timer { started: Clock.monotonic(), limit: 3s }
  _ = tasks.sleep(2999ms)
  expect timer.check() == :quiet
  _ = tasks.sleep(1ms)
  expect timer.check() == :rung
}

// Changes one byte of a valid file, or cuts the file off there.
fn damaged(text: Str, position: u16, new_byte: u8?) -> Text {
  var bytes = copy text.bytes
  at = Int(position) % bytes.size
  if new_byte is some(byte) { bytes[at] = byte } else { bytes.truncate(at) }
  bytes.utf8_lossy()
}

test "a damaged file is solved or refused" (position: u16, new_byte: u8?, is_stock: Bool)
    with scenarios {
  stock_text = if is_stock { damaged(stock, position, new_byte) } else { "{stock}" }
  orders_text = if is_stock { "{orders}" } else { damaged(orders, position, new_byte) }
  run_on(stock_text, orders_text, result => {
    expect result.exit_code <= 2 and (result.exit_code == 2) == result.stdout.is_empty()
  })
}

test "an order may limit its lots, or its chests per lot" with scenarios {
  lots = """
    lot,origin,chest_kg,chest_price,chests,strength,brightness
    AS-101,Assam,52,182.00,14,8.6,5.2
    AS-102,Assam,48.5,203.70,30,8.2,6.4
    CE-201,Ceylon,45,220.50,25,5.8,8.7
    CE-202,Ceylon,50,195.00,8,6.1,7.9
    KE-301,Kenya,60,168.00,12,7.4,7.6
    KE-302,Kenya,58,197.20,40,7.1,7.0
    MW-401,Malawi,55,104.50,20,5.5,4.6
    """
  ranges = """
    order,item,min,max
    Breakfast,kg,1000,1040
    Breakfast,strength,7.5,8.5
    Breakfast,brightness,6,
    Breakfast,Assam %,40,70
    Breakfast,lots,,2
    Afternoon,kg,600,630
    Afternoon,chests per lot,3,
    Afternoon,strength,6,7
    Afternoon,brightness,7.5,
    Afternoon,Malawi %,,10
    """
  stdout = """
    Breakfast
      lot     origin  chests    kg     cost
      AS-101  Assam       10   520  1820.00
      KE-301  Kenya        8   480  1344.00
      total               18  1000  3164.00

      item        blend  wanted
      kg           1000  1000 to 1040
      strength    8.024  7.5 to 8.5
      brightness  6.352  at least 6
      Assam %        52  40 to 70
      lots            2  at most 2

    Afternoon
      lot     origin  chests   kg     cost
      CE-202  Ceylon       4  200   780.00
      KE-301  Kenya        4  240   672.00
      KE-302  Kenya        3  174   591.60
      total               11  614  2043.60

      item             blend  wanted
      kg                 614  600 to 630
      chests per lot  3 to 4  at least 3, or all of a smaller lot
      strength         6.892  6 to 7
      brightness       7.528  at least 7.5
      Malawi %             0  at most 10

    Total cost: 5207.60
    This plan is proven to be the cheapest.

    """
  run_on(lots, ranges, result => expect result == CommandResult { stdout })
}

test "an order that needs a single lot gets the only one that suits" with scenarios {
  lots = """
    lot,origin,chest_kg,chest_price,chests,strength
    A1,Assam,50,200,10,8
    K1,Kenya,50,120,4,6
    M1,Malawi,50,80,10,4
    """
  ranges = """
    order,item,min,max
    House,kg,200,200
    House,strength,6,
    Hotel,kg,200,200
    Hotel,strength,5.5,6.5
    Hotel,lots,,1
    """
  stdout = """
    House
      lot    origin  chests   kg    cost
      A1     Assam        2  100  400.00
      M1     Malawi       2  100  160.00
      total               4  200  560.00

      item      blend  wanted
      kg          200  200 to 200
      strength      6  at least 6

    Hotel
      lot    origin  chests   kg    cost
      K1     Kenya        4  200  480.00
      total               4  200  480.00

      item      blend  wanted
      kg          200  200 to 200
      strength      6  5.5 to 6.5
      lots          1  at most 1

    Total cost: 1040.00
    This plan is proven to be the cheapest.

    """
  run_on(lots, ranges, result => expect result == CommandResult { stdout })
}

test "a remnant is used whole, though it's below the min per lot" with scenarios {
  lots = """
    lot,origin,chest_kg,chest_price,chests,strength
    A1,Assam,50,100,2,8
    K1,Kenya,50,110,5,7
    M1,Malawi,50,150,20,5
    """
  ranges = """
    order,item,min,max
    Big,kg,300,300
    Big,chests per lot,3,4
    Small,kg,200,200
    Small,chests per lot,3,
    Small,strength,7,
    """
  stdout = """
    Big
      lot    origin  chests   kg    cost
      A1     Assam        2  100  200.00
      M1     Malawi       4  200  600.00
      total               6  300  800.00

      item             blend  wanted
      kg                 300  300 to 300
      chests per lot  2 to 4  3 to 4, or all of a smaller lot

    Small
      lot    origin  chests   kg    cost
      K1     Kenya        4  200  440.00
      total               4  200  440.00

      item             blend  wanted
      kg                 200  200 to 200
      chests per lot  4 to 4  at least 3, or all of a smaller lot
      strength             7  at least 7

    Total cost: 1240.00
    This plan is proven to be the cheapest.

    """
  run_on(lots, ranges, result => expect result == CommandResult { stdout })
}

test "lots are barred and required, and a required one counts toward lots" with scenarios {
  lots = """
    lot,origin,chest_kg,chest_price,chests,strength
    AS 1,Assam,50,210,6,8
    KE 1,Kenya,50,90,6,7
    KE 2,Kenya,50,100,6,7
    MW 1,Malawi,50,130,6,5
    MW 2,Malawi,50,135,6,5
    """
  ranges = """
    order,item,min,max
    Export,Lot ke  1,,0
    Export,kg,400,400
    Export,LOT as 1,2,
    Export,Lots,4,
    Export,lot KE 2,1,3
    """
  stdout = """
    Export
      lot    origin  chests   kg     cost
      AS 1   Assam        2  100   420.00
      KE 2   Kenya        3  150   300.00
      MW 1   Malawi       2  100   260.00
      MW 2   Malawi       1   50   135.00
      total               8  400  1115.00

      item      blend  wanted
      kg          400  400 to 400
      lot KE 1      0  at most 0
      lot AS 1      2  at least 2
      lots          4  at least 4
      lot KE 2      3  1 to 3

    Total cost: 1115.00
    This plan is proven to be the cheapest.

    """
  run_on(lots, ranges, result => expect result == CommandResult { stdout })
}

test "a picking rule is listed in a conflict only if it's needed" with scenarios {
  lots = """
    lot,origin,chest_kg,chest_price,chests,strength
    A1,Assam,50,200,10,8
    M1,Malawi,50,80,10,4
    """
  ranges = """
    order,item,min,max
    House,kg,100,100
    House,lots,,1
    Hotel,kg,200,200
    Hotel,lots,,1
    Hotel,chests per lot,2,
    Hotel,strength,5.5,6.5
    """
  stdout = """
    The orders are proven to be impossible with this stock.
    Even by themselves, these ranges can't be met from it:
      order  item      wanted
      Hotel  kg        200 to 200
      Hotel  lots      at most 1
      Hotel  strength  5.5 to 6.5

    """
  run_on(lots, ranges, result => expect result == CommandResult { exit_code: 1, stdout })
}

test "orders that require the same lot conflict" with scenarios {
  lots = """
    lot,origin,chest_kg,chest_price,chests,strength
    A1,Assam,50,200,10,8
    K1,Kenya,50,120,4,6
    M1,Malawi,50,80,10,4
    """
  ranges = """
    order,item,min,max
    House,kg,300,300
    House,lot K1,3,
    House,lots,,2
    Cafe,kg,100,100
    Hotel,kg,200,200
    Hotel,strength,5,
    Hotel,lot K1,2,4
    """
  stdout = """
    The orders are proven to be impossible with this stock.
    Even by themselves, these ranges can't be met from it:
      order  item    wanted
      House  kg      300 to 300
      House  lot K1  at least 3
      Hotel  kg      200 to 200
      Hotel  lot K1  2 to 4

    """
  run_on(lots, ranges, result => expect result == CommandResult { exit_code: 1, stdout })
}

test "a quality called \"lot age\" is still that quality" with scenarios {
  lots = """
    lot,origin,chest_kg,chest_price,chests,strength,lot age
    age,Assam,50,100,4,8,9
    K1,Kenya,50,120,4,6,2
    M1,Malawi,50,125,4,4,1
    """
  ranges = """
    order,item,min,max
    House,kg,200,200
    House,lot age,,4
    House,chests per lot,,2
    """
  stdout = """
    House
      lot    origin  chests   kg    cost
      age    Assam        1   50  100.00
      K1     Kenya        2  100  240.00
      M1     Malawi       1   50  125.00
      total               4  200  465.00

      item             blend  wanted
      kg                 200  200 to 200
      lot age            3.5  at most 4
      chests per lot  1 to 2  at most 2

    Total cost: 465.00
    This plan is proven to be the cheapest.

    """
  run_on(lots, ranges, result => expect result == CommandResult { stdout })
}

test "an unknown lot is refused with its line" with scenarios {
  lots = """
    lot,origin,chest_kg,chest_price,chests,strength
    A1,Assam,50,200,10,8
    K1,Kenya,50,120,4,6
    M1,Malawi,50,80,10,4
    """
  ranges = """
    order,item,min,max
    House,kg,200,200
    House,lot K1,,2
    House,lots,,2
    House,lot K9,,0
    """
  stderr = "blend: orders.csv: line 5: no lot is called \"K9\"\n"
  run_on(lots, ranges, result => expect result == CommandResult { exit_code: 2, stderr })
}

const four_lots = """
  lot,origin,chest_kg,chest_price,chests,strength
  AS-1,Assam,50,90,4,8.5
  KE-1,Kenya,50,70.5,3,7.5
  CE-1,Ceylon,50,90.01,6,7.5
  MW-1,Malawi,50,40.25,5,5
  """

const two_blends = """
  order,item,min,max
  Breakfast,kg,200,200
  Breakfast,strength,7.5,
  Afternoon,kg,150,150
  Afternoon,strength,6.5,
  Afternoon,Assam %,,0
  """

test "--within 0 asks for the cheapest plan" with scenarios {
  stdout = """
    Breakfast
      lot    origin  chests   kg    cost
      AS-1   Assam        3  150  270.00
      MW-1   Malawi       1   50   40.25
      total               4  200  310.25

      item      blend  wanted
      kg          200  200 to 200
      strength  7.625  at least 7.5

    Afternoon
      lot    origin  chests   kg    cost
      KE-1   Kenya        2  100  141.00
      MW-1   Malawi       1   50   40.25
      total               3  150  181.25

      item      blend  wanted
      kg          150  150 to 150
      strength  6.667  at least 6.5
      Assam %       0  at most 0

    Total cost: 491.50
    This plan is proven to be the cheapest.

    """
  run_with("--within 0", four_lots, two_blends, result => {
    expect result == CommandResult { stdout }
  })
}

test "a search with nothing left to save is proven, under --within and picking rules"
    with scenarios {
  ranges = """
    order,item,min,max
    Breakfast,kg,200,200
    Breakfast,strength,7.5,
    Breakfast,lots,,2
    Breakfast,lot MW-1,,0
    Afternoon,kg,100,100
    Afternoon,strength,6,
    Afternoon,Assam %,,0
    """
  stdout = """
    Breakfast
      lot    origin  chests   kg    cost
      AS-1   Assam        2  100  180.00
      KE-1   Kenya        2  100  141.00
      total               4  200  321.00

      item      blend  wanted
      kg          200  200 to 200
      strength      8  at least 7.5
      lots          2  at most 2
      lot MW-1      0  at most 0

    Afternoon
      lot    origin  chests   kg    cost
      KE-1   Kenya        1   50   70.50
      MW-1   Malawi       1   50   40.25
      total               2  100  110.75

      item      blend  wanted
      kg          100  100 to 100
      strength   6.25  at least 6
      Assam %       0  at most 0

    Total cost: 431.75
    This plan is proven to be the cheapest.

    """
  run_with("--within 0.001% --time-limit 5s", four_lots, ranges, result => {
    expect result == CommandResult { stdout }
  })
}

test "an impossible day is reported as such, whatever the percentage" with scenarios {
  ranges = """
    order,item,min,max
    Breakfast,kg,100,100
    Breakfast,Kenya %,100,
    Afternoon,kg,150,150
    Afternoon,lot KE-1,2,
    """
  stdout = """
    The orders are proven to be impossible with this stock.
    Even by themselves, these ranges can't be met from it:
      order      item      wanted
      Breakfast  kg        100 to 100
      Breakfast  Kenya %   at least 100
      Afternoon  kg        150 to 150
      Afternoon  lot KE-1  at least 2

    """
  run_with("--within 100", four_lots, ranges, result => {
    expect result == CommandResult { exit_code: 1, stdout }
  })
}

test "a bad percentage exits with 2, and names --within" with scenarios {
  percent = each("100.001", "0.0005", "1%%", "near", "-1", "%", "")
  run_with("--within {percent}", four_lots, two_blends, result => {
    expect result.exit_code == 2 and result.stdout.is_empty() and result.stderr.contains("--within")
  })
}

// Both orders would like the one cheap chest, so the first floor is 1000.00.
fn run_on_rivals(options: Str, other_price: Str, check: fn(CommandResult)) {
  lots = "lot,origin,chest_kg,chest_price,chests\nA,Assam,50,500,1\nK,Kenya,50,{other_price},1\n"
  run_with(options, lots, "order,item,min,max\nX,kg,50,50\nY,kg,50,50\n", check)
}

test "a plan of 1010.00 is within 1% once nothing can cost less than 1000.00" with scenarios {
  ending = """
    Total cost: 1010.00
    The search stopped early. This plan may not be the cheapest, but is within 1% of it.
    No plan costs less than 1000.00, so at most 10.00 could be saved.

    """
  run_on_rivals("--within {each("1", "1%")}", "510", result => {
    expect result.exit_code == 0 and result.stdout.ends_with(ending)
  })
}

test "a plan of 1010.01 isn't, so the search goes on to a higher floor" with scenarios {
  run_on_rivals("--within 1", "510.01", result => {
    expect result.exit_code == 0 and result.stdout.contains("Total cost: 1010.01\n")
    (_, some(rest)) = result.stdout.cut_text("No plan costs less than ") else panic("no floor")
    expect decimal.read(rest.cut(',').0, 2) is some(floor) and 100_000 < floor < 101_001
  })
}
