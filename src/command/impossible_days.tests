// What's listed when the orders can't be filled.
import server/scenarios { CommandResult }
import /src/main { orders, run_on, stock, three_lots }

test "impossible orders exit with 1, and name the ranges at fault" with scenarios {
  stdout = """
    The orders are proven to be impossible with this stock.
    Even by themselves, these ranges can't be met from it:
      order  item      wanted
      Mild   kg        60 to 65
      Mild   strength  at least 9

    """
  run_on(stock, "{orders}\nMild,strength,9,", result => {
    expect result == CommandResult { exit_code: 1, stdout }
  })
}

test "a third of a blend is more than 33.333%" with scenarios {
  lots = """
    lot,origin,chest_kg,chest_price,chests
    A,Assam,50,100,5
    K,Kenya,50,60,5
    """
  ranges = """
    order,item,min,max
    X,kg,150,150
    X,Assam %,30,33.333
    """
  stdout = """
    The orders are proven to be impossible with this stock.
    Even by themselves, these ranges can't be met from it:
      order  item     wanted
      X      kg       150 to 150
      X      Assam %  30 to 33.333

    """
  run_on(lots, ranges, result => expect result == CommandResult { exit_code: 1, stdout })
}

test "a picking rule is listed in a conflict only if it's needed" with scenarios {
  lots = """
    lot,origin,chest_kg,chest_price,chests,strength
    A1,Assam,50,200,10,8
    M1,Malawi,50,80,10,4
    """
  ranges = """
    order,item,min,max
    House,kg,100,100
    House,lots,,1
    Hotel,kg,200,200
    Hotel,lots,,1
    Hotel,chests per lot,2,
    Hotel,strength,5.5,6.5
    """
  stdout = """
    The orders are proven to be impossible with this stock.
    Even by themselves, these ranges can't be met from it:
      order  item      wanted
      Hotel  kg        200 to 200
      Hotel  lots      at most 1
      Hotel  strength  5.5 to 6.5

    """
  run_on(lots, ranges, result => expect result == CommandResult { exit_code: 1, stdout })
}

test "orders that require the same lot conflict" with scenarios {
  ranges = """
    order,item,min,max
    House,kg,300,300
    House,lot K1,3,
    House,lots,,2
    Cafe,kg,100,100
    Hotel,kg,200,200
    Hotel,strength,5,
    Hotel,lot K1,2,4
    """
  stdout = """
    The orders are proven to be impossible with this stock.
    Even by themselves, these ranges can't be met from it:
      order  item    wanted
      House  kg      300 to 300
      House  lot K1  at least 3
      Hotel  kg      200 to 200
      Hotel  lot K1  2 to 4

    """
  run_on(three_lots, ranges, result => expect result == CommandResult { exit_code: 1, stdout })
}
