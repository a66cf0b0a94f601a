const two_origins = Musts { count: 2, tags: [some(0), some(0), some(1), some(1), none] }

fn highs_after(most_lots: Int, lows: [Int], highs: [Int]) -> List<Int>? {
  var box = List.filled_by(lows.size, lot => Range { low: lows[lot], high: highs[lot] })
  if two_origins.make_room(most_lots, edit box) { box.map(range => range.high) } else { none }
}

test "the last lot that's allowed is kept for the origin that's missing" {
  expect highs_after(2, [1, 0, 0, 0, 0], [9, 9, 9, 9, 9]) == [9, 0, 9, 9, 0]
  expect highs_after(3, [1, 0, 0, 0, 0], [9, 9, 9, 9, 9]) == [9, 9, 9, 9, 9]
}

test "there's no recipe if an origin has no room, or no lot" {
  expect highs_after(2, [1, 1, 0, 0, 0], [9, 9, 9, 9, 9]) is none
  expect highs_after(5, [0, 0, 0, 0, 0], [9, 9, 0, 0, 9]) is none
}
