// Stopping at a plan that's near enough.
import decimal
import server/scenarios { CommandResult }
import /src/main { run_with, seven_lots }

const four_lots = """
  lot,origin,chest_kg,chest_price,chests,strength
  AS-1,Assam,50,90,4,8.5
  KE-1,Kenya,50,70.5,3,7.5
  CE-1,Ceylon,50,90.01,6,7.5
  MW-1,Malawi,50,40.25,5,5
  """

const two_blends = """
  order,item,min,max
  Breakfast,kg,200,200
  Breakfast,strength,7.5,
  Afternoon,kg,150,150
  Afternoon,strength,6.5,
  Afternoon,Assam %,,0
  """

test "--within 1 stops early, and says how much might still be saved" with scenarios {
  ranges = """
    order,item,min,max
    Breakfast,kg,1000,1040
    Breakfast,strength,7.5,8.5
    Breakfast,brightness,6,
    Breakfast,Assam %,40,70
    Afternoon,kg,600,630
    Afternoon,strength,6,7
    Afternoon,brightness,7.5,
    Afternoon,Malawi %,,10
    """
  stdout = """
    Breakfast
      lot     origin  chests    kg     cost
      AS-101  Assam        8   416  1456.00
      KE-301  Kenya        7   420  1176.00
      MW-401  Malawi       3   165   313.50
      total               18  1001  2945.50

      item         blend  wanted
      kg            1001  1000 to 1040
      strength     7.586  7.5 to 8.5
      brightness   6.108  at least 6
      Assam %     41.558  40 to 70

    Afternoon
      lot     origin  chests   kg     cost
      CE-201  Ceylon       1   45   220.50
      CE-202  Ceylon       4  200   780.00
      KE-301  Kenya        5  300   840.00
      MW-401  Malawi       1   55   104.50
      total               11  600  1945.00

      item        blend  wanted
      kg            600  600 to 630
      strength    6.673  6 to 7
      brightness  7.508  at least 7.5
      Malawi %    9.167  at most 10

    Total cost: 4890.50
    The search stopped early. This plan may not be the cheapest, but is within 1% of it.
    No plan costs less than 4862.00, so at most 28.50 could be saved.

    """
  run_with("--within 1", seven_lots, ranges, result => expect result == CommandResult { stdout })
}

test "--within 0 asks for the cheapest plan" with scenarios {
  stdout = """
    Breakfast
      lot    origin  chests   kg    cost
      AS-1   Assam        3  150  270.00
      MW-1   Malawi       1   50   40.25
      total               4  200  310.25

      item      blend  wanted
      kg          200  200 to 200
      strength  7.625  at least 7.5

    Afternoon
      lot    origin  chests   kg    cost
      KE-1   Kenya        2  100  141.00
      MW-1   Malawi       1   50   40.25
      total               3  150  181.25

      item      blend  wanted
      kg          150  150 to 150
      strength  6.667  at least 6.5
      Assam %       0  at most 0

    Total cost: 491.50
    This plan is proven to be the cheapest.

    """
  run_with("--within 0", four_lots, two_blends, result => {
    expect result == CommandResult { stdout }
  })
}

test "a search with nothing left to save is proven, under --within and picking rules"
    with scenarios {
  ranges = """
    order,item,min,max
    Breakfast,kg,200,200
    Breakfast,strength,7.5,
    Breakfast,lots,,2
    Breakfast,lot MW-1,,0
    Afternoon,kg,100,100
    Afternoon,strength,6,
    Afternoon,Assam %,,0
    """
  stdout = """
    Breakfast
      lot    origin  chests   kg    cost
      AS-1   Assam        2  100  180.00
      KE-1   Kenya        2  100  141.00
      total               4  200  321.00

      item      blend  wanted
      kg          200  200 to 200
      strength      8  at least 7.5
      lots          2  at most 2
      lot MW-1      0  at most 0

    Afternoon
      lot    origin  chests   kg    cost
      KE-1   Kenya        1   50   70.50
      MW-1   Malawi       1   50   40.25
      total               2  100  110.75

      item      blend  wanted
      kg          100  100 to 100
      strength   6.25  at least 6
      Assam %       0  at most 0

    Total cost: 431.75
    This plan is proven to be the cheapest.

    """
  run_with("--within 0.001% --time-limit 5s", four_lots, ranges, result => {
    expect result == CommandResult { stdout }
  })
}

test "an impossible day is reported as such, whatever the percentage" with scenarios {
  ranges = """
    order,item,min,max
    Breakfast,kg,100,100
    Breakfast,Kenya %,100,
    Afternoon,kg,150,150
    Afternoon,lot KE-1,2,
    """
  stdout = """
    The orders are proven to be impossible with this stock.
    Even by themselves, these ranges can't be met from it:
      order      item      wanted
      Breakfast  kg        100 to 100
      Breakfast  Kenya %   at least 100
      Afternoon  kg        150 to 150
      Afternoon  lot KE-1  at least 2

    """
  run_with("--within 100", four_lots, ranges, result => {
    expect result == CommandResult { exit_code: 1, stdout }
  })
}

test "a bad percentage exits with 2, and names --within" with scenarios {
  percent = each("100.001", "0.0005", "1%%", "near", "-1", "%", "")
  run_with("--within {percent}", four_lots, two_blends, result => {
    expect result.exit_code == 2 and result.stdout.is_empty() and result.stderr.contains("--within")
  })
}

// Both orders would like the one cheap chest, so the first floor is 1000.00.
fn run_on_rivals(options: Str, other_price: Str, check: fn(CommandResult)) {
  lots = "lot,origin,chest_kg,chest_price,chests\nA,Assam,50,500,1\nK,Kenya,50,{other_price},1\n"
  run_with(options, lots, "order,item,min,max\nX,kg,50,50\nY,kg,50,50\n", check)
}

test "a plan of 1010.00 is within 1% once nothing can cost less than 1000.00" with scenarios {
  ending = """
    Total cost: 1010.00
    The search stopped early. This plan may not be the cheapest, but is within 1% of it.
    No plan costs less than 1000.00, so at most 10.00 could be saved.

    """
  run_on_rivals("--within {each("1", "1%")}", "510", result => {
    expect result.exit_code == 0 and result.stdout.ends_with(ending)
  })
}

test "a plan of 1010.01 isn't, so the search goes on to a higher floor" with scenarios {
  run_on_rivals("--within 1", "510.01", result => {
    expect result.exit_code == 0 and result.stdout.contains("Total cost: 1010.01\n")
    (_, some(rest)) = result.stdout.cut_text("No plan costs less than ") else panic("no floor")
    expect decimal.read(rest.cut(',').0, 2) is some(floor) and 100_000 < floor < 101_001
  })
}
