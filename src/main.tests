// These tests run the real main on a simulated machine.
import server/scenarios { CommandResult, run_command }

const stock = """
  lot,origin,chest_kg,chest_price,chests,strength
  Scarce,Assam,60,100,1,8
  Weak,Kenya,30.5,75.25,5,4
  Dear,Assam,60,900,5,8
  """

const orders = """
  order,item,min,max
  Mild,kg,60,65
  Strong,kg,90,95
  Strong,strength,6.5,
  Strong,Kenya %,,40
  """

fn run_on(stock_text: Str, orders_text: Str, check: fn(CommandResult)) {
  files = [("stock.csv", stock_text), ("orders.csv", orders_text)]
  scenarios.run(
    main,
    autostart: false,
    files: files.map(x => (x.0, x.1.bytes)),
    () => check(run_command("stock.csv orders.csv")),
  )
}

test "prints a recipe and a cost for every order" with scenarios {
  expected = """
    Mild
      lot    origin  chests  kg    cost
      Weak   Kenya        2  61  150.50
      total               2  61  150.50

      item  blend  wanted
      kg       61  60 to 65

    Strong
      lot     origin  chests    kg    cost
      Scarce  Assam        1    60  100.00
      Weak    Kenya        1  30.5   75.25
      total                2  90.5  175.25

      item       blend  wanted
      kg          90.5  90 to 95
      strength   6.652  at least 6.5
      Kenya %   33.702  at most 40

    Total cost: 325.75
    This plan is proven to be the cheapest.

    """
  run_on(stock, orders, result => expect result == CommandResult { stdout: expected })
}

test "impossible orders exit with 1, and name the ranges at fault" with scenarios {
  stdout = """
    The orders are proven to be impossible with this stock.
    Even by themselves, these ranges can't be met from it:
      order  item      wanted
      Mild   kg        60 to 65
      Mild   strength  at least 9

    """
  run_on(stock, "{orders}\nMild,strength,9,", result => {
    expect result == CommandResult { exit_code: 1, stdout }
  })
}

test "an origin that's ruled out is left out, though it has a no-break space" with scenarios {
  lots = """
    lot,origin,chest_kg,chest_price,chests,strength
    A,Sri Lanka,50,200,4,6
    B,Sri\u{a0}Lanka,50,100,4,6
    C,Kenya,50,150,4,6
    """
  stdout = """
    X
      lot    origin  chests   kg    cost
      C      Kenya        2  100  300.00
      total               2  100  300.00

      item         blend  wanted
      kg             100  100 to 100
      Sri Lanka %      0  at most 0

    Total cost: 300.00
    This plan is proven to be the cheapest.

    """
  run_on(lots, "order,item,min,max\nX,kg,100,100\nX,Sri Lanka %,,0\n", result => {
    expect result == CommandResult { stdout }
  })
}

test "an origin keeps its first spelling, however the others are spaced" with scenarios {
  lots = """
    lot,origin,chest_kg,chest_price,chests,strength
    A,Sri Lanka,50,200,1,6
    B,SRI  LANKA,50,180,1,6
    D,Sri\tLanka,50,190,1,6
    C,Kenya,50,150,4,6
    """
  stdout = """
    X
      lot    origin     chests   kg    cost
      A      Sri Lanka       1   50  200.00
      B      Sri Lanka       1   50  180.00
      D      Sri Lanka       1   50  190.00
      C      Kenya           1   50  150.00
      total                  4  200  720.00

      item         blend  wanted
      kg             200  200 to 200
      Sri Lanka %     75  at least 75

    Total cost: 720.00
    This plan is proven to be the cheapest.

    """
  run_on(lots, "order,item,min,max\nX,kg,200,200\nX,sri \u{a0}lanka %,75,\n", result => {
    expect result == CommandResult { stdout }
  })
}

test "orders and qualities match however they're spaced, but a space isn't nothing" with scenarios {
  lots = """
    lot,origin,chest_kg,chest_price,chests,leaf size
    A 11,Kenya,50,100,4,5
    A1 1,Kenya,50,150,4,8
    """
  ranges = "order,item,min,max\nEarl Grey,kg,150,150\nEarl\u{a0}Grey,leaf  size,7,\n"
  stdout = """
    Earl Grey
      lot    origin  chests   kg    cost
      A 11   Kenya        1   50  100.00
      A1 1   Kenya        2  100  300.00
      total               3  150  400.00

      item       blend  wanted
      kg           150  150 to 150
      leaf size      7  at least 7

    Total cost: 400.00
    This plan is proven to be the cheapest.

    """
  run_on(lots, ranges, result => expect result == CommandResult { stdout })
}

test "two lots whose names differ only in their spaces are refused" with scenarios {
  lots = """
    lot,origin,chest_kg,chest_price,chests,strength
    A 1,Kenya,50,100,1,6
    A  1,Kenya,50,100,1,6
    """
  stderr = "blend: stock.csv: line 3: lot \"A  1\" is listed twice\n"
  run_on(lots, "order,item,min,max\nX,kg,100,100\n", result => {
    expect result == CommandResult { exit_code: 2, stderr }
  })
}

test "a mistake names its file and line, and exits with 2" with scenarios {
  stderr = "blend: orders.csv: line 6: min is above max\n"
  run_on(stock, "{orders}\nMild,strength,2,1", result => {
    expect result == CommandResult { exit_code: 2, stderr }
  })
}

test "a cell that isn't UTF-8 is reported with its line" with scenarios {
  latin_1 = concat([stock, "\nCaf", [0xe9], ",Assam,60,1,1,8\n"])
  scenarios.run(main, autostart: false, files: [("stock.csv", latin_1[..])], () => {
    expect run_command("stock.csv orders.csv")
      == CommandResult { exit_code: 2, stderr: "blend: stock.csv: line 5: this isn't UTF-8 text\n" }
  })
}

test "a missing file or a bad command line exits with 2" with scenarios {
  scenarios.run(main, autostart: false, () => {
    expect run_command("a b")
      == CommandResult { exit_code: 2, stderr: "blend: a: no such file or folder\n" }
    expect run_command("a").exit_code == 2
    expect run_command("a b --time-limit 0s").stderr.contains("must be more than 0s")
    expect run_command("--help").stdout.contains("chest_price")
  })
}

test "the timer is quiet until its limit, and rings from then on" {
  timer = Timer { started: Clock.monotonic(), limit: 3s }
  _ = tasks.sleep(2999ms)
  expect timer.check() == :quiet
  _ = tasks.sleep(1ms)
  expect timer.check() == :rung
}

// Changes one byte of a valid file, or cuts the file off there.
fn damaged(text: Str, position: u16, new_byte: u8?) -> Text {
  var bytes = copy text.bytes
  at = Int(position) % bytes.size
  if new_byte is some(byte) { bytes[at] = byte } else { bytes.truncate(at) }
  bytes.utf8_lossy()
}

test "a damaged file is solved or refused" (position: u16, new_byte: u8?, is_stock: Bool)
    with scenarios {
  stock_text = if is_stock { damaged(stock, position, new_byte) } else { "{stock}" }
  orders_text = if is_stock { "{orders}" } else { damaged(orders, position, new_byte) }
  run_on(stock_text, orders_text, result => {
    expect result.exit_code <= 2 and (result.exit_code == 2) == result.stdout.is_empty()
  })
}
