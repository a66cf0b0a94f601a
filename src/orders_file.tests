import decimal
import random
import ./samples
import ./sheet { Mistake }
import ./stock_file
import ./tea { Lot }

const stock = Stock {
  qualities: ["strength", "brightness"],
  lots: [Lot { name: "A", origin: "Assam", grams: 1, cents: 1, chests: 0, scores: [1, 1] }],
}

fn orders_in(rows: Str) -> List<Order> { read("order,item,min,max\n{rows}", stock) }

fn mistake_in(rows: Str) -> Text {
  _ = orders_in(rows) catch Mistake(e) { return "{e.line}: {e.message}" }
  "none"
}

test "an order's rows are gathered, wherever they are" {
  orders = orders_in("Gold,Brightness,6.5,\nRed,kg,1,2.5\ngold,KG,10,20\nGold,assam%,,40\n")
  targets = [
    Target { item: :average(:score(1)), low: 6_500, high: tea.max_level },
    Target { item: :average(:share("Assam")), low: 0, high: 40_000 },
  ]

  expect orders == [
    Order { name: "Gold", least: 10_000, most: 20_000, targets },
    Order { name: "Red", least: 1_000, most: 2_500, targets: [] },
  ]
}

test "a name that the stock doesn't have is refused" {
  expect mistake_in("A,body,1,2")
    == "2: \"body\" isn't kg, a quality in the stock file, or an origin followed by %"
      + ", and isn't lots, chests per lot or lot NAME"
  expect mistake_in("A,Asam %,,0")
    == "2: no lot is from \"Asam\" (if it has run out, list a lot with 0 chests)"
}

test "a missing or repeated range is refused" {
  expect mistake_in("A,kg,1,2\nB,strength,1,2") == "3: order \"B\" has no row for kg"
  expect mistake_in("A,kg,1,2\nA,kg,1,2") == "3: order \"A\" already has a range for \"kg\""
  expect mistake_in("A,Assam %,1,\nA,ASSAM%,,2")
    == "3: order \"A\" already has a range for \"ASSAM%\""
}

test "a range that makes no sense is refused" {
  expect mistake_in(each("A,kg,2,1", "A,strength,2,1")) == "2: min is above max"
  expect mistake_in("A,strength,,") == "2: min and max are both blank"
  expect mistake_in("A,kg,0,1").starts_with("2: min must be a number from 0.001 to 1000000000 ")
  expect mistake_in("A,Assam %,0,101").starts_with("2: max must be a number from 0 to 100 ")
}

test "any ranges within the limits are accepted" (
  kg: [OrderGrams; 2],
  score: [tea.Level; 2],
  share: [u16; 2],
) {
  (least, most) = (min(kg[0], kg[1]), max(kg[0], kg[1]))
  targets = [
    Target {
      item: :average(:score(1)),
      low: min(score[0], score[1]),
      high: max(score[0], score[1]),
    },
    Target {
      item: :average(:share("Assam")),
      low: min(share[0], share[1]),
      high: max(share[0], share[1]),
    },
  ]

  var rows = "A,kg,{decimal.text(least, 3)},{decimal.text(most, 3)}\n"
  for at, item in ["brightness", "Assam %"] {
    rows.add("A,{item},{decimal.text(targets[at].low, 3)},{decimal.text(targets[at].high, 3)}\n")
  }

  expect orders_in(rows) == [Order { name: "A", least, most, targets }]
}

test "a remark beside the table is skipped, though its column has no heading" {
  expect read("order,item,min,max,\nA,kg,1,2,rush\n", stock) == orders_in("A,kg,1,2")
}

test "extra columns change nothing, whatever they're called and wherever they are" (
  extras: List<(u8, u8)>,
) {
  var columns: List<(Text, Text)> = [("order", "A"), ("item", "kg"), ("min", "1"), ("max", "2")]
  for (position, name) in extras {
    heading = ["", " ", "note", "NOTE", "kg"][Int(name) % 5]
    columns.insert(Int(position) % (columns.size + 1), (heading, "{name}"))
  }

  text = "{columns.map(column => column.0).join(",")}\n{columns.map(column => column.1).join(",")}"
  expect read(text, stock) == orders_in("A,kg,1,2")
}

test "a column that's needed can't be there twice" {
  name = each("order", "ITEM", "min", "Max")
  expect read("order,item,min,max,{name}\nA,kg,1,2,2\n", stock) fails Mistake { line: 1, .. }
}

test "the white space in names never changes which tea an order may have" (seed: u64) {
  var rng = random.new(seed)
  teas = stock_file.read(samples.respaced_file(edit rng, [
    "lot,origin,chest_kg,chest_price,chests,leaf size,leafsize",
    "A 11,Papua New Guinea,50,1,1,5,1",
    "A1 1,PAPUA NEW GUINEA,50,1,1,6,1",
    "A11,Papua NewGuinea,50,1,1,7,1",
  ]))

  orders = read(
    samples.respaced_file(edit rng, [
      "order,item,min,max",
      "Earl Grey,kg,1,2",
      "EarlGrey,kg,3,4",
      "earl grey,Papua New Guinea %,,0",
      "Earl Grey,leaf size,6,",
    ]),
    teas,
  )

  expect orders.map(order => (order.least, order.targets.size)) == [(1_000, 2), (3_000, 0)]
  levels = orders[0].targets.map(target => {
    :average(measure) = target.item else panic("these are averages")
    teas.lots.map(lot => Int(lot.level(measure)))
  })

  expect levels == [[100_000, 100_000, 0], [5_000, 6_000, 7_000]]
}

test "the case of names never changes which tea an order may have" {
  teas = stock_file.read("""
    lot,ORİGİN,chest_kg,chest_price,chests,Dirilik
    Sıra 1,İyidere,50,1,1,5
    Sıra 2,{each("İYİDERE", "iyidere", "IYIDERE")},50,1,1,6
    Sıra 3,Íyidere,50,1,1,7
    """)
  rows = each(
    "tiryaki,iyidere %,,0\ntiryaki,dirilik,6,\ntiryaki,lot sıra 2,,0",
    "TİRYAKİ,İYİDERE %,,0\nTİRYAKİ,DİRİLİK,6,\nTİRYAKİ,LOT SIRA 2,,0",
  )

  [order] = read("order,İTEM,MİN,max\nTiryaki,kg,1,2\n{rows}", teas) else panic("it's one order")
  expect teas.lots.map(lot => lot.origin) == ["İyidere", "İyidere", "Íyidere"]
  expect order.targets.map(target => target.item)
    == [:average(:share("İyidere")), :average(:score(0)), :lot(1)]
}

test "a range can't be given twice by spacing its names differently" (seed: u64) {
  var rng = random.new(seed)
  teas = Stock { qualities: ["leaf size"], lots: [Lot { ..stock.lots[0], origin: "Sri Lanka" }] }
  row = each("Earl Grey,kg,1,2", "Earl Grey,leaf size,1,2", "Earl Grey,Sri Lanka %,1,2")
  expect read(
    samples.respaced_file(edit rng, ["order,item,min,max", row, row]),
    teas,
  ) fails Mistake(e) and e.message.contains("already has a range")
}

test "picking rules are read in whole numbers, whatever their case and white space" (seed: u64) {
  var rng = random.new(seed)
  teas = Stock { ..stock, lots: ["AS1", "As 1"].map(name => Lot { ..stock.lots[0], name }) }
  file = samples.respaced_file(edit rng, [
    "order,item,min,max",
    "A,LOT as 1,,0",
    "A,Chests Per Lot,3,1000000",
    "A,kg,1,2",
    "A, Lots ,2.0,",
    "A,lot as1,0,7",
  ])

  expect read(file, teas)[0].targets == [
    Target { item: :lot(1), low: 0, high: 0 },
    Target { item: :chests_per_lot, low: 3, high: 1_000_000 },
    Target { item: :lots, low: 2, high: 1_000_000 },
    Target { item: :lot(0), low: 0, high: 7 },
  ]
}

test "a picking rule that makes no sense is refused" {
  item = each("lots", "chests per lot", "lot A")
  expect mistake_in("A,{item},,") == "2: min and max are both blank"
  expect mistake_in("A,{item},3,2") == "2: min is above max"
  expect mistake_in("A,{item},1,\nB,{item},1,\na,{item.upper_ascii()},,2")
    .starts_with("4: order \"A\" already has a range")

  end = each("2.5", "-1", "1000001", "few")
  wanted = "must be a whole number from 0 to 1000000, not \"{end}\""
  expect mistake_in("A,{item},{end},") == "2: min {wanted}"
  expect mistake_in("A,{item},,{end}") == "2: max {wanted}"
}

test "a lot that the stock doesn't have is refused" {
  expect mistake_in("A,Lot  B 2,,0") == "2: no lot is called \"B 2\""
  expect mistake_in("A,{each("lot", "lotA")},,0").contains("isn't kg")
}

test "a quality or an origin keeps its name, though a picking rule could have it" {
  lot = Lot { ..stock.lots[0], name: "age", origin: "lot 7", scores: [1, 1, 1] }
  teas = Stock {
    qualities: ["Lots", "chests per lot", "lot age"],
    lots: [lot, Lot { ..lot, name: "7 %" }, Lot { ..lot, name: "8 %" }],
  }

  rows =
    ["kg", "lots", "chests per lot", "lot age", "lot 7 %", "lot 8 %"].map(item => "A,{item},1,2")
  expect read("order,item,min,max\n{rows.join("\n")}", teas)[0].targets.map(target => target.item)
    == [
      :average(:score(0)),
      :average(:score(1)),
      :average(:score(2)),
      :average(:share("lot 7")),
      :lot(2),
    ]
}
