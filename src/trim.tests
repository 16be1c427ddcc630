import ./rooms { Sketch }
import ./survey { Opening }

// Where each piece starts on the wall, and how much it covers.
fn on_wall(list: CutList, wall: Size) -> List<(Int, Int)> {
  pieces = list.cuts.map(cut => cut.piece).filter(piece => piece.run == wall)
  pieces.map(piece => (piece.from, piece.length - 50)).sorted()
}

test "skirting stops for a door, and runs under a window" {
  var measured = rooms.measured(rooms.rectangle_legs)
  measured.add_opening(1, Opening { kind: :door, offset: 100, width: 800, height: 2000, sill: 0 })
  measured.add_opening(1, Opening {
    kind: :window,
    offset: 1500,
    width: 900,
    height: 900,
    sill: 900,
  })

  list = fit(outline.enclose(measured), 2400)
  expect on_wall(list, 1) == [(0, 100), (900, 2100)]
  expect list.item_count() == 7
}

test "two low windows, one above the other, leave one gap" {
  var measured = rooms.measured(rooms.rectangle_legs)
  vent = Opening { kind: :window, offset: 800, width: 400, height: 50, sill: 10 }
  measured.add_opening(0, Opening { ..vent, offset: 1000, width: 1800, height: 2100, sill: 99 })
  measured.add_opening(0, vent)
  expect on_wall(fit(outline.enclose(measured), 2400), 0) == [(0, 800), (2800, 1200)]
}

test "a wall doesn't end in a stub" {
  expect on_wall(fit(rooms.room(rooms.rectangle_legs), 4040), 0) == [(0, 3003), (3003, 997)]
}

test "stock that's no longer than the allowance is refused" {
  expect fit(rooms.room(rooms.rectangle_legs), 50) fails :too_long(51, 50)
}

type StockLength = Int where 100 <= it <= 2_000

test "the foot of each wall is a doorway or has one piece" (sketch: Sketch, length: StockLength) {
  room = sketch.room()
  list = fit(room, length)
  for index, wall in room.survey.walls {
    filled = on_wall(list, index) + rooms.doorways(wall.openings)
    var at = 0
    for (from, width) in filled.sorted() {
      expect from == at
      at += width
    }

    expect at == wall.leg.length
  }
}
