// blend STOCK ORDERS [--time-limit 1m] [--within 0]
import cli
import io
import sockets
import system
import tasks
import ./answers { answer }
import ./margins { Margin }
import ./meter { Alarm }
import ./orders_file
import ./sheet { Mistake }
import ./stock_file
import ./tea { Order, Stock }

// Finds the cheapest way to fill tea blend orders from whole chests.
//
// STOCK is a CSV file with the columns lot, origin, chest_kg, chest_price and chests, and one more
// for each quality. ORDERS is a CSV file with the columns order, item, min and max, where an item
// is kg, a quality, an origin followed by %, or a picking rule.
//
// The picking rules are "lots", for how many lots the recipe uses; "chests per lot", for the chests
// from each lot that it uses; and "lot NAME", for the chests from that lot, so that a max of 0 bars
// it and a min above 0 requires it. A lot with fewer chests on hand than the min of "chests per
// lot" may still be used, if the order takes all of it.
//
// With --within 1, the search ends as soon as it has a plan that's known to cost at most 1% more
// than the cheapest, for the whole day, and exits with 0. PERCENT is from 0 to 100, with up to
// three decimal places, and may end in %.
//
// Ctrl-C stops the search, and prints the best plan so far.
data Options {
  stock: cli.File,
  orders: cli.File,
  time_limit: TimeLimit = 1m,  // stop searching after this long, such as 90s or 10m
  margin: Margin = Margin {},  // stop at a plan that's this near the cheapest
}

type TimeLimit = Duration where it > 0s, "must be more than 0s"

Options is cli.Cli {
  stock as "STOCK",
  orders as "ORDERS",
  time_limit as "-t --time-limit",
  margin as "--within PERCENT"
}

type BadInput { message: Text }

const bad_input_code: u8 = 2
const lost_output_code: u8 = 5

// Rings at the time limit, or once Ctrl-C has canceled the task.
type Timer { started: MonotonicTime, limit: Duration }

Timer is Alarm {
  fn check(self) -> Alarm.check {
    if Clock.monotonic() - @started < @limit and tasks.yield_now() { :quiet } else { :rung }
  }
}

fn read_file<T: Owned>(file: cli.File, parse: fn(Str) -> T fails Mistake) -> T {
  bytes = io.read(file.path()) catch e { fail BadInput { message: "{e.unquoted()}" } }
  parse(sheet.decode(bytes)) catch e {
    fail BadInput { message: "{file.text()}: line {e.line}: {e.message}" }
  }
}

// The exit code and the output are a true answer for what the two files held when they were read.
spec fn answers_files(options: Options, code: u8, output: [u8]) -> Bool {
  any read_stock(stock_path) returned stock {
    any read_orders(orders_path, given) returned orders {
      stock_path == options.stock
        and orders_path == options.orders
        and given == stock
        and answers.is_true(code, output, stock, orders, options.margin)
    }
  }
}

fn read_stock(file: cli.File) -> Stock {
  claim if succeeds {
    any io.read(path, _) returned bytes {
      path == file.path()
        and bytes.utf8() is some(text)
        and sheet.read(text) returns cells
        and stock_file.is_stock_in(cells, result)
    }
  }

  read_file(file, text => stock_file.read(text))
}

fn read_orders(file: cli.File, stock: Stock) -> List<Order> {
  claim if succeeds {
    any io.read(path, _) returned bytes {
      path == file.path()
        and bytes.utf8() is some(text)
        and sheet.read(text) returns cells
        and orders_file.are_orders_in(cells, stock, result)
    }
  }

  read_file(file, text => orders_file.read(text, stock))
}

fn run(options: Options) -> u8 {
  claim if succeeds and result != lost_output_code {
    io.printed() is some(output) and answers_files(options, result, output)
  }

  stock = read_stock(options.stock)
  orders = read_orders(options.orders, stock)

  timer = Timer { started: Clock.monotonic(), limit: options.time_limit }
  ((code, output), _) = sockets.until_signal([:int], 1m, () => with Alarm = timer {
    answer(stock, orders, options.margin)
  })

  io.write_stdout(output) catch e {
    return io.report(lost_output_code, "blend: the output is incomplete: {e}")
  }

  code
}

fn main() -> u8 {
  // Apart from help with the command line, the output and the exit code are those of `run`.
  claim every run(_) returned code { result == code }
  claim never uses Stdout except [run, cli.read, cli.report]

  options = cli.read<Options>("blend") catch e { return cli.report(e) }
  run(options) catch e {
    io.report(bad_input_code, "blend: {system.unquoted_line(e.message)}")
  }
}
