// blend STOCK ORDERS [--time-limit 1m]
import cli
import io
import sockets
import system
import tasks
import ./answers { answer }
import ./meter { Alarm }
import ./orders_file
import ./sheet { Mistake }
import ./stock_file

// Finds the cheapest way to fill tea blend orders from whole chests.
//
// STOCK is a CSV file with the columns lot, origin, chest_kg, chest_price and chests, and one more
// for each quality. ORDERS is a CSV file with the columns order, item, min and max, where an item
// is kg, a quality, or an origin followed by %.
//
// Ctrl-C stops the search, and prints the best plan so far.
data Options {
  stock: cli.File,
  orders: cli.File,
  time_limit: TimeLimit = 1m,  // stop searching after this long, such as 90s or 10m
}

type TimeLimit = Duration where it > 0s, "must be more than 0s"

Options is cli.Cli {
  stock as "STOCK", orders as "ORDERS", time_limit as "-t --time-limit"
}

type BadInput { message: Text }

const bad_input_code: u8 = 2
const lost_output_code: u8 = 5

// Rings at the time limit, or once Ctrl-C has canceled the task.
type Timer { started: MonotonicTime, limit: Duration }

Timer is Alarm {
  fn check(self) -> Alarm.check {
    if Clock.monotonic() - @started < @limit and tasks.yield_now() { :quiet } else { :rung }
  }
}

fn read_file<T: Owned>(file: cli.File, parse: fn(Str) -> T fails Mistake) -> T {
  bytes = io.read(file.path()) catch e { fail BadInput { message: "{e.unquoted()}" } }
  parse(sheet.decode(bytes)) catch e {
    fail BadInput { message: "{file.text()}: line {e.line}: {e.message}" }
  }
}

fn run(options: Options) -> u8 {
  stock = read_file(options.stock, text => stock_file.read(text))
  orders = read_file(options.orders, text => orders_file.read(text, stock))

  timer = Timer { started: Clock.monotonic(), limit: options.time_limit }
  ((code, output), _) =
    sockets.until_signal([:int], 1m, () => with Alarm = timer { answer(stock, orders) })
  io.write_stdout(output) catch e {
    return io.report(lost_output_code, "blend: the output is incomplete: {e}")
  }

  code
}

fn main() -> u8 {
  options = cli.read<Options>("blend") catch e { return cli.report(e) }
  run(options) catch e {
    io.report(bad_input_code, "blend: {system.unquoted_line(e.message)}")
  }
}
