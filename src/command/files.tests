// Files as spreadsheets save them, and files that have a mistake in them.
import server/scenarios { CommandResult }
import /src/main { orders, run_on, stock, three_lots }

test "a spreadsheet's files are read, with their columns and rows in any order" with scenarios {
  lots = [
    "\u{feff}Strength,chests,origin,lot,chest_price,chest_kg",
    "8.5,3,Assam,\"AS 1, spring\",182.500,50",
    ",,,,,",
    "7,4,Kenya,KE-1,1.5E+2,60",
    "4,6,Malawi,MW-1,80,47.5",
    "",
  ].join("\r\n")

  ranges = [
    "max,note,order,item,min",
    ",\"rush, by noon\",Hotel,strength,7",
    "110,,Cafe,kg,100",
    ",,,,",
    "170,,HOTEL,KG,150",
    "0,,Cafe,assam%,",
    "6,,Cafe,strength,5",
    "",
  ].join("\r\n")

  stdout = """
    Hotel
      lot           origin  chests   kg    cost
      AS 1, spring  Assam        1   50  182.50
      KE-1          Kenya        2  120  300.00
      total                      3  170  482.50

      item      blend  wanted
      kg          170  150 to 170
      Strength  7.441  at least 7

    Cafe
      lot    origin  chests     kg    cost
      KE-1   Kenya        1     60  150.00
      MW-1   Malawi       1   47.5   80.00
      total               2  107.5  230.00

      item      blend  wanted
      kg        107.5  100 to 110
      Assam %       0  at most 0
      Strength  5.674  5 to 6

    Total cost: 712.50
    This plan is proven to be the cheapest.

    """
  run_on(lots, ranges, result => expect result == CommandResult { stdout })
}

test "a mistake names its file and line, and exits with 2" with scenarios {
  stderr = "blend: orders.csv: line 6: min is above max\n"
  run_on(stock, "{orders}\nMild,strength,2,1", result => {
    expect result == CommandResult { exit_code: 2, stderr }
  })
}

test "a price that would be rounded is refused, and empty rows count toward its line"
    with scenarios {
  lots = """
    lot,origin,chest_kg,chest_price,chests
    A,Assam,50,100,4
    ,,,,
    K,Kenya,50,60.005,4
    """
  ranges = """
    order,item,min,max
    X,kg,100,100
    """
  stderr = "blend: stock.csv: line 4: chest_price must be a number from 0 to 1000000000"
    + " with at most 2 decimal places, not \"60.005\"\n"
  run_on(lots, ranges, result => expect result == CommandResult { exit_code: 2, stderr })
}

test "an unknown lot is refused with its line" with scenarios {
  ranges = """
    order,item,min,max
    House,kg,200,200
    House,lot K1,,2
    House,lots,,2
    House,lot K9,,0
    """
  stderr = "blend: orders.csv: line 5: no lot is called \"K9\"\n"
  run_on(three_lots, ranges, result => expect result == CommandResult { exit_code: 2, stderr })
}

// README.md gives this as a limit.
test "a cell that begins with a quote runs on to the next one, and swallows a ban" with scenarios {
  ranges = "order,item,min,max,note\nY,kg,100,100,\"\nY,Malawi %,,0,\"\n"
  run_on(three_lots, ranges, result => {
    expect result.exit_code == 0 and result.stderr.is_empty()
    expect result.stdout.contains("M1") and not result.stdout.contains("Malawi %")
  })
}

// Changes one byte of a valid file, or cuts the file off there.
fn damaged(text: Str, position: u16, new_byte: u8?) -> Text {
  var bytes = copy text.bytes
  at = Int(position) % bytes.size
  if new_byte is some(byte) { bytes[at] = byte } else { bytes.truncate(at) }
  bytes.utf8_lossy()
}

test "a damaged file is solved or refused" (position: u16, new_byte: u8?, is_stock: Bool)
    with scenarios {
  stock_text = if is_stock { damaged(stock, position, new_byte) } else { "{stock}" }
  orders_text = if is_stock { "{orders}" } else { damaged(orders, position, new_byte) }
  run_on(stock_text, orders_text, result => {
    expect result.exit_code <= 2 and (result.exit_code == 2) == result.stdout.is_empty()
  })
}
