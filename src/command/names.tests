// Which spellings count as the same name.
import server/scenarios { CommandResult }
import /src/main { run_on }

test "an origin that's ruled out is left out, though it has a no-break space" with scenarios {
  lots = """
    lot,origin,chest_kg,chest_price,chests,strength
    A,Sri Lanka,50,200,4,6
    B,Sri\u{a0}Lanka,50,100,4,6
    C,Kenya,50,150,4,6
    """
  stdout = """
    X
      lot    origin  chests   kg    cost
      C      Kenya        2  100  300.00
      total               2  100  300.00

      item         blend  wanted
      kg             100  100 to 100
      Sri Lanka %      0  at most 0

    Total cost: 300.00
    This plan is proven to be the cheapest.

    """
  run_on(lots, "order,item,min,max\nX,kg,100,100\nX,Sri Lanka %,,0\n", result => {
    expect result == CommandResult { stdout }
  })
}

test "an origin keeps its first spelling, however the others are spaced" with scenarios {
  lots = """
    lot,origin,chest_kg,chest_price,chests,strength
    A,Sri Lanka,50,200,1,6
    B,SRI  LANKA,50,180,1,6
    D,Sri\tLanka,50,190,1,6
    C,Kenya,50,150,4,6
    """
  stdout = """
    X
      lot    origin     chests   kg    cost
      A      Sri Lanka       1   50  200.00
      B      Sri Lanka       1   50  180.00
      D      Sri Lanka       1   50  190.00
      C      Kenya           1   50  150.00
      total                  4  200  720.00

      item         blend  wanted
      kg             200  200 to 200
      Sri Lanka %     75  at least 75

    Total cost: 720.00
    This plan is proven to be the cheapest.

    """
  run_on(lots, "order,item,min,max\nX,kg,200,200\nX,sri \u{a0}lanka %,75,\n", result => {
    expect result == CommandResult { stdout }
  })
}

test "orders and qualities match however they're spaced, but a space isn't nothing" with scenarios {
  lots = """
    lot,origin,chest_kg,chest_price,chests,leaf size
    A 11,Kenya,50,100,4,5
    A1 1,Kenya,50,150,4,8
    """
  ranges = "order,item,min,max\nEarl Grey,kg,150,150\nEarl\u{a0}Grey,leaf  size,7,\n"
  stdout = """
    Earl Grey
      lot    origin  chests   kg    cost
      A 11   Kenya        1   50  100.00
      A1 1   Kenya        2  100  300.00
      total               3  150  400.00

      item       blend  wanted
      kg           150  150 to 150
      leaf size      7  at least 7

    Total cost: 400.00
    This plan is proven to be the cheapest.

    """
  run_on(lots, ranges, result => expect result == CommandResult { stdout })
}

test "two lots whose names differ only in their spaces are refused" with scenarios {
  lots = """
    lot,origin,chest_kg,chest_price,chests,strength
    A 1,Kenya,50,100,1,6
    A  1,Kenya,50,100,1,6
    """
  stderr = "blend: stock.csv: line 3: lot \"A  1\" is listed twice\n"
  run_on(lots, "order,item,min,max\nX,kg,100,100\n", result => {
    expect result == CommandResult { exit_code: 2, stderr }
  })
}

test "an origin that's ruled out is left out, though it's in Turkish capitals" with scenarios {
  lots = """
    lot,origin,chest_kg,chest_price,chests
    A,Rize,50,120,10
    B,RİZE,50,100,10
    C,Kenya,50,150,10
    """
  stdout = """
    X
      lot    origin  chests   kg    cost
      C      Kenya        2  100  300.00
      total               2  100  300.00

      item    blend  wanted
      kg        100  100 to 100
      Rize %      0  at most 0

    Total cost: 300.00
    This plan is proven to be the cheapest.

    """
  run_on(lots, "order,item,min,max\nX,kg,100,100\nX,Rize %,,0\n", result => {
    expect result == CommandResult { stdout }
  })
}

test "an origin with a dotless i is the same in capitals" with scenarios {
  lots = """
    lot,origin,chest_kg,chest_price,chests
    A,Fındıklı,50,120,2
    B,FINDIKLI,50,100,2
    C,Kenya,50,90,10
    """
  stdout = """
    X
      lot    origin    chests   kg    cost
      A      Fındıklı       1   50  120.00
      B      Fındıklı       2  100  200.00
      total                 3  150  320.00

      item        blend  wanted
      kg            150  150 to 150
      Fındıklı %    100  at least 100

    Total cost: 320.00
    This plan is proven to be the cheapest.

    """
  run_on(lots, "order,item,min,max\nX,kg,150,150\nX,FINDIKLI %,100,\n", result => {
    expect result == CommandResult { stdout }
  })
}

test "two lots whose names differ only in a dotless i are refused" with scenarios {
  lots = """
    lot,origin,chest_kg,chest_price,chests
    Kır,Rize,50,100,4
    Kir,Rize,50,90,4
    """
  ranges = """
    order,item,min,max
    X,kg,100,100
    """
  stderr = "blend: stock.csv: line 3: lot \"Kir\" is listed twice\n"
  run_on(lots, ranges, result => expect result == CommandResult { exit_code: 2, stderr })
}

test "any other accent makes another origin" with scenarios {
  lots = """
    lot,origin,chest_kg,chest_price,chests
    A,Çay,50,90,4
    B,Cay,50,100,4
    C,Kenya,50,150,4
    """
  ranges = """
    order,item,min,max
    X,kg,100,100
    X,ÇAY %,,0
    """
  stdout = """
    X
      lot    origin  chests   kg    cost
      B      Cay          2  100  200.00
      total               2  100  200.00

      item   blend  wanted
      kg       100  100 to 100
      Çay %      0  at most 0

    Total cost: 200.00
    This plan is proven to be the cheapest.

    """
  run_on(lots, ranges, result => expect result == CommandResult { stdout })
}

test "a quality called \"lot age\" is still that quality" with scenarios {
  lots = """
    lot,origin,chest_kg,chest_price,chests,strength,lot age
    age,Assam,50,100,4,8,9
    K1,Kenya,50,120,4,6,2
    M1,Malawi,50,125,4,4,1
    """
  ranges = """
    order,item,min,max
    House,kg,200,200
    House,lot age,,4
    House,chests per lot,,2
    """
  stdout = """
    House
      lot    origin  chests   kg    cost
      age    Assam        1   50  100.00
      K1     Kenya        2  100  240.00
      M1     Malawi       1   50  125.00
      total               4  200  465.00

      item             blend  wanted
      kg                 200  200 to 200
      lot age            3.5  at most 4
      chests per lot  1 to 2  at most 2

    Total cost: 465.00
    This plan is proven to be the cheapest.

    """
  run_on(lots, ranges, result => expect result == CommandResult { stdout })
}
