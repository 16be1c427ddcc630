import ./rooms { Sketch }
import ./survey { Opening }

const plain = Paper { roll_length: 10_050, width: 530 }

test "a plain roll gives four strips, and a large repeat only three" {
  room = rooms.room(rooms.rectangle)
  expect hang(room, plain).strips.size == 27
  expect hang(room, plain).rolls.item_count() == 7
  expect hang(room, Paper { ..plain, repeat: 640 }).rolls.item_count() == 9
}

test "a half drop moves every second strip on by half a repeat" {
  paper = Paper { ..plain, repeat: 640, is_half_drop: true }
  cuts = hang(rooms.room(rooms.rectangle), paper).rolls.cuts
  expect cuts.first_items(3).map(cut => Int(cut.start)) == [0, 2880, 5760]
}

test "a strip within a window's width is two short pieces, still in step with the pattern" {
  var measured = rooms.measured(rooms.rectangle)
  measured.add_opening(0, Opening {
    kind: :window,
    offset: 530,
    width: 1059,
    height: 1000,
    sill: 900,
  })

  cuts = hang(outline.enclose(measured), Paper { ..plain, repeat: 640 }).rolls.cuts
  expect cuts.map(cut => cut.piece).filter(piece => piece.length < 2500) == [
    Piece { run: 1, from: 1500, length: 1000, phase: 220 },
    Piece { run: 1, from: 0, length: 600, phase: 0 },
  ]
}

test "a roll that's too short for one strip is refused" {
  room = rooms.room(rooms.rectangle)
  expect hang(room, Paper { ..plain, roll_length: 2500 }).rolls.item_count() == 27
  expect hang(room, Paper { ..plain, roll_length: 2499 }) fails :too_long(2500, 2499)
  expect hang(room, Paper { ..plain, roll_length: 2500, repeat: 2 }) fails :too_long(2500, 2499)
}

// Looks at every 37th millimetre, and at both sides of every edge of the wall and its openings.
fn check_wall_is_covered(room: Room, index: Size, hanging: Hanging, width: Length, carried: Int) {
  wall = room.survey.walls[index]
  ceiling = room.survey.height
  var xs: List<Int> = List.filled_by(wall.leg.length / 37, i => i * 37) + [wall.leg.length - 1]
  var heights: List<Int> = [0, ceiling / 2, ceiling - 1]
  for opening in wall.openings {
    xs.extend([opening.offset - 1, opening.end()])
    heights.extend([opening.sill - 1, Int(opening.sill), opening.top()])
  }

  for x in xs.filter(each => carried <= each < wall.leg.length) {
    strip = hanging.strips.find_where(each => each.wall == index and 0 <= x - each.offset < width)
    pieces = hanging.rolls.cuts.map(cut => cut.piece).filter(piece => strip == piece.run)
    for up in heights.filter(each => 0 <= each < ceiling) {
      is_open =
        wall.openings.any(hole => hole.offset <= x < hole.end() and hole.sill <= up < hole.top())
      expect is_open or pieces.any(piece => 0 <= ceiling - 1 - up - piece.from < piece.length - 100)
    }
  }
}

test "no wall is left bare" (sketch: Sketch, is_narrow: Bool) {
  room = sketch.room()
  width = if is_narrow { 100 } else { 530 }
  hanging = hang(room, Paper { ..plain, width, repeat: 320 })

  var carried = 0  // how much of this wall is covered by what came round the corner
  for index, wall in room.survey.walls {
    check_wall_is_covered(room, index, hanging, width, carried)
    hung = carried + width * hanging.strips.count(strip => strip.wall == index)
    carried = max(hung - wall.leg.length - 20, 0)
  }
}
