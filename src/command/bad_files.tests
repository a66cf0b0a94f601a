// Files that have a mistake in them.
import server/scenarios { CommandResult }
import /src/main { orders, run_on, stock, three_lots }

test "a mistake names its file and line, and exits with 2" with scenarios {
  stderr = "blend: orders.csv: line 6: min is above max\n"
  run_on(stock, "{orders}\nMild,strength,2,1", result => {
    expect result == CommandResult { exit_code: 2, stderr }
  })
}

test "an unknown lot is refused with its line" with scenarios {
  ranges = """
    order,item,min,max
    House,kg,200,200
    House,lot K1,,2
    House,lots,,2
    House,lot K9,,0
    """
  stderr = "blend: orders.csv: line 5: no lot is called \"K9\"\n"
  run_on(three_lots, ranges, result => expect result == CommandResult { exit_code: 2, stderr })
}

// Changes one byte of a valid file, or cuts the file off there.
fn damaged(text: Str, position: u16, new_byte: u8?) -> Text {
  var bytes = copy text.bytes
  at = Int(position) % bytes.size
  if new_byte is some(byte) { bytes[at] = byte } else { bytes.truncate(at) }
  bytes.utf8_lossy()
}

test "a damaged file is solved or refused" (position: u16, new_byte: u8?, is_stock: Bool)
    with scenarios {
  stock_text = if is_stock { damaged(stock, position, new_byte) } else { "{stock}" }
  orders_text = if is_stock { "{orders}" } else { damaged(orders, position, new_byte) }
  run_on(stock_text, orders_text, result => {
    expect result.exit_code <= 2 and (result.exit_code == 2) == result.stdout.is_empty()
  })
}
