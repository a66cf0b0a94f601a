// These tests run the real main on a simulated machine. Those in command/ do too, a subject to a
// file, with the helpers from here.
import server/scenarios { CommandResult, run_command }

pub const stock = """
  lot,origin,chest_kg,chest_price,chests,strength
  Scarce,Assam,60,100,1,8
  Weak,Kenya,30.5,75.25,5,4
  Dear,Assam,60,900,5,8
  """

pub const orders = """
  order,item,min,max
  Mild,kg,60,65
  Strong,kg,90,95
  Strong,strength,6.5,
  Strong,Kenya %,,40
  """

pub const three_lots = """
  lot,origin,chest_kg,chest_price,chests,strength
  A1,Assam,50,200,10,8
  K1,Kenya,50,120,4,6
  M1,Malawi,50,80,10,4
  """

pub const seven_lots = """
  lot,origin,chest_kg,chest_price,chests,strength,brightness
  AS-101,Assam,52,182.00,14,8.6,5.2
  AS-102,Assam,48.5,203.70,30,8.2,6.4
  CE-201,Ceylon,45,220.50,25,5.8,8.7
  CE-202,Ceylon,50,195.00,8,6.1,7.9
  KE-301,Kenya,60,168.00,12,7.4,7.6
  KE-302,Kenya,58,197.20,40,7.1,7.0
  MW-401,Malawi,55,104.50,20,5.5,4.6
  """

pub fn run_on(stock_text: Str, orders_text: Str, check: fn(CommandResult)) {
  run_with("", stock_text, orders_text, check)
}

pub fn run_with(options: Str, stock_text: Str, orders_text: Str, check: fn(CommandResult)) {
  files = [("stock.csv", stock_text), ("orders.csv", orders_text)]
  scenarios.run(
    main,
    autostart: false,
    files: files.map(x => (x.0, x.1.bytes)),
    () => check(run_command("stock.csv orders.csv {options}")),
  )
}

test "prints a recipe and a cost for every order" with scenarios {
  expected = """
    Mild
      lot    origin  chests  kg    cost
      Weak   Kenya        2  61  150.50
      total               2  61  150.50

      item  blend  wanted
      kg       61  60 to 65

    Strong
      lot     origin  chests    kg    cost
      Scarce  Assam        1    60  100.00
      Weak    Kenya        1  30.5   75.25
      total                2  90.5  175.25

      item       blend  wanted
      kg          90.5  90 to 95
      strength   6.652  at least 6.5
      Kenya %   33.702  at most 40

    Total cost: 325.75
    This plan is proven to be the cheapest.

    """
  run_on(stock, orders, result => expect result == CommandResult { stdout: expected })
}

test "a cell that isn't UTF-8 is reported with its line" with scenarios {
  latin_1 = concat([stock, "\nCaf", [0xe9], ",Assam,60,1,1,8\n"])
  scenarios.run(main, autostart: false, files: [("stock.csv", latin_1[..])], () => {
    expect run_command("stock.csv orders.csv")
      == CommandResult { exit_code: 2, stderr: "blend: stock.csv: line 5: this isn't UTF-8 text\n" }
  })
}

test "a missing file or a bad command line exits with 2" with scenarios {
  scenarios.run(main, autostart: false, () => {
    expect run_command("a b")
      == CommandResult { exit_code: 2, stderr: "blend: a: no such file or folder\n" }
    expect run_command("a").exit_code == 2
    expect run_command("a b --time-limit 0s").stderr.contains("must be more than 0s")
    expect run_command("--help").stdout.contains("chest_price")
    expect run_command("--help").stdout.contains("lot NAME")
    expect run_command("--help").stdout.contains("--within PERCENT")
  })
}

test "the timer is quiet until its limit, and rings from then on" {
  timer = Timer { started: Clock.monotonic(), limit: 3s }
  _ = tasks.sleep(2999ms)
  expect timer.check() == :quiet
  _ = tasks.sleep(1ms)
  expect timer.check() == :rung
}
