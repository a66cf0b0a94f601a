// The plans that picking rules lead to.
import server/scenarios { CommandResult }
import /src/main { run_on, seven_lots, three_lots }

test "an order may limit its lots, or its chests per lot" with scenarios {
  ranges = """
    order,item,min,max
    Breakfast,kg,1000,1040
    Breakfast,strength,7.5,8.5
    Breakfast,brightness,6,
    Breakfast,Assam %,40,70
    Breakfast,lots,,2
    Afternoon,kg,600,630
    Afternoon,chests per lot,3,
    Afternoon,strength,6,7
    Afternoon,brightness,7.5,
    Afternoon,Malawi %,,10
    """
  stdout = """
    Breakfast
      lot     origin  chests    kg     cost
      AS-101  Assam       10   520  1820.00
      KE-301  Kenya        8   480  1344.00
      total               18  1000  3164.00

      item        blend  wanted
      kg           1000  1000 to 1040
      strength    8.024  7.5 to 8.5
      brightness  6.352  at least 6
      Assam %        52  40 to 70
      lots            2  at most 2

    Afternoon
      lot     origin  chests   kg     cost
      CE-202  Ceylon       4  200   780.00
      KE-301  Kenya        4  240   672.00
      KE-302  Kenya        3  174   591.60
      total               11  614  2043.60

      item             blend  wanted
      kg                 614  600 to 630
      chests per lot  3 to 4  at least 3, or all of a smaller lot
      strength         6.892  6 to 7
      brightness       7.528  at least 7.5
      Malawi %             0  at most 10

    Total cost: 5207.60
    This plan is proven to be the cheapest.

    """
  run_on(seven_lots, ranges, result => expect result == CommandResult { stdout })
}

test "an order that needs a single lot gets the only one that suits" with scenarios {
  ranges = """
    order,item,min,max
    House,kg,200,200
    House,strength,6,
    Hotel,kg,200,200
    Hotel,strength,5.5,6.5
    Hotel,lots,,1
    """
  stdout = """
    House
      lot    origin  chests   kg    cost
      A1     Assam        2  100  400.00
      M1     Malawi       2  100  160.00
      total               4  200  560.00

      item      blend  wanted
      kg          200  200 to 200
      strength      6  at least 6

    Hotel
      lot    origin  chests   kg    cost
      K1     Kenya        4  200  480.00
      total               4  200  480.00

      item      blend  wanted
      kg          200  200 to 200
      strength      6  5.5 to 6.5
      lots          1  at most 1

    Total cost: 1040.00
    This plan is proven to be the cheapest.

    """
  run_on(three_lots, ranges, result => expect result == CommandResult { stdout })
}

test "a remnant is used whole, though it's below the min per lot" with scenarios {
  lots = """
    lot,origin,chest_kg,chest_price,chests,strength
    A1,Assam,50,100,2,8
    K1,Kenya,50,110,5,7
    M1,Malawi,50,150,20,5
    """
  ranges = """
    order,item,min,max
    Big,kg,300,300
    Big,chests per lot,3,4
    Small,kg,200,200
    Small,chests per lot,3,
    Small,strength,7,
    """
  stdout = """
    Big
      lot    origin  chests   kg    cost
      A1     Assam        2  100  200.00
      M1     Malawi       4  200  600.00
      total               6  300  800.00

      item             blend  wanted
      kg                 300  300 to 300
      chests per lot  2 to 4  3 to 4, or all of a smaller lot

    Small
      lot    origin  chests   kg    cost
      K1     Kenya        4  200  440.00
      total               4  200  440.00

      item             blend  wanted
      kg                 200  200 to 200
      chests per lot  4 to 4  at least 3, or all of a smaller lot
      strength             7  at least 7

    Total cost: 1240.00
    This plan is proven to be the cheapest.

    """
  run_on(lots, ranges, result => expect result == CommandResult { stdout })
}

test "lots are barred and required, and a required one counts toward lots" with scenarios {
  lots = """
    lot,origin,chest_kg,chest_price,chests,strength
    AS 1,Assam,50,210,6,8
    KE 1,Kenya,50,90,6,7
    KE 2,Kenya,50,100,6,7
    MW 1,Malawi,50,130,6,5
    MW 2,Malawi,50,135,6,5
    """
  ranges = """
    order,item,min,max
    Export,Lot ke  1,,0
    Export,kg,400,400
    Export,LOT as 1,2,
    Export,Lots,4,
    Export,lot KE 2,1,3
    """
  stdout = """
    Export
      lot    origin  chests   kg     cost
      AS 1   Assam        2  100   420.00
      KE 2   Kenya        3  150   300.00
      MW 1   Malawi       2  100   260.00
      MW 2   Malawi       1   50   135.00
      total               8  400  1115.00

      item      blend  wanted
      kg          400  400 to 400
      lot KE 1      0  at most 0
      lot AS 1      2  at least 2
      lots          4  at least 4
      lot KE 2      3  1 to 3

    Total cost: 1115.00
    This plan is proven to be the cheapest.

    """
  run_on(lots, ranges, result => expect result == CommandResult { stdout })
}

test "one-lot orders are packed into the lots that can hold them" with scenarios {
  lots = """
    lot,origin,chest_kg,chest_price,chests
    B1,Assam,50,100,17
    B2,Kenya,50,110,24
    B3,Ceylon,50,120,30
    S1,Malawi,50,60,7
    """
  ranges = """
    order,item,min,max
    A,kg,400,400
    A,lots,,1
    B,kg,450,450
    B,lots,,1
    C,kg,550,550
    C,lots,,1
    D,kg,650,650
    D,lots,,1
    E,kg,1500,1500
    E,lots,,1
    """
  stdout = """
    A
      lot    origin  chests   kg    cost
      B1     Assam        8  400  800.00
      total               8  400  800.00

      item  blend  wanted
      kg      400  400 to 400
      lots      1  at most 1

    B
      lot    origin  chests   kg    cost
      B1     Assam        9  450  900.00
      total               9  450  900.00

      item  blend  wanted
      kg      450  450 to 450
      lots      1  at most 1

    C
      lot    origin  chests   kg     cost
      B2     Kenya       11  550  1210.00
      total              11  550  1210.00

      item  blend  wanted
      kg      550  550 to 550
      lots      1  at most 1

    D
      lot    origin  chests   kg     cost
      B2     Kenya       13  650  1430.00
      total              13  650  1430.00

      item  blend  wanted
      kg      650  650 to 650
      lots      1  at most 1

    E
      lot    origin  chests    kg     cost
      B3     Ceylon      30  1500  3600.00
      total              30  1500  3600.00

      item  blend  wanted
      kg     1500  1500 to 1500
      lots      1  at most 1

    Total cost: 7940.00
    This plan is proven to be the cheapest.

    """
  run_on(lots, ranges, result => expect result == CommandResult { stdout })
}

test "three origins come from three lots, one of them a remnant" with scenarios {
  lots = """
    lot,origin,chest_kg,chest_price,chests
    A1,Assam,50,180,9
    A2,Assam,50,175,3
    K1,Kenya,50,120,9
    K2,Kenya,50,125,9
    C1,Ceylon,50,200,9
    M1,Malawi,50,70,9
    """
  ranges = """
    order,item,min,max
    House,kg,600,640
    House,lots,,3
    House,chests per lot,4,5
    House,Assam %,5,
    House,Kenya %,5,
    House,Ceylon %,5,
    """
  stdout = """
    House
      lot    origin  chests   kg     cost
      A2     Assam        3  150   525.00
      K1     Kenya        5  250   600.00
      C1     Ceylon       4  200   800.00
      total              12  600  1925.00

      item             blend  wanted
      kg                 600  600 to 640
      lots                 3  at most 3
      chests per lot  3 to 5  4 to 5, or all of a smaller lot
      Assam %             25  at least 5
      Kenya %         41.667  at least 5
      Ceylon %        33.333  at least 5

    Total cost: 1925.00
    This plan is proven to be the cheapest.

    """
  run_on(lots, ranges, result => expect result == CommandResult { stdout })
}
