// Takes each piece's length and phase, and returns its item and start.
fn places(stock: Stock, wanted: [(Int, Int)]) -> List<(Int, Int)> {
  pieces = wanted.map(((length, phase)) => Piece { run: 0, from: 0, length, phase })
  cut_all(stock, pieces).cuts.map(cut => (Int(cut.item), Int(cut.start)))
}

test "an offcut is used for a later piece" {
  expect places(Stock { length: 100 }, [(60, 0), (60, 0), (40, 0)]) == [(0, 0), (1, 0), (0, 60)]
}

test "the saw takes its share between pieces, but not at the end" {
  stock = Stock { length: 100, kerf: 3 }
  expect places(stock, [(60, 0), (38, 0), (37, 0)]) == [(0, 0), (1, 0), (0, 63)]
}

test "a piece waits for the next match in the pattern" {
  stock = Stock { length: 100, repeat: 20 }
  expect places(stock, [(25, 0), (25, 10), (25, 0), (11, 10)])
    == [(0, 0), (0, 30), (0, 60), (1, 10)]
}

test "a piece is never joined from two items" {
  expect places(Stock { length: 100 }, [(101, 0)]) fails :too_long(101, 100)
  expect places(Stock { length: 100, repeat: 20 }, [(95, 10)]) fails :too_long(105, 100)
}
