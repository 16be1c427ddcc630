import ./rooms { room }

test "a room closes whichever way round it's walked" {
  legs = each(rooms.rectangle_legs, rooms.l_shape_legs, "4000l 3000l 4000l 3000l")
  expect room(legs).survey == rooms.measured(legs)
}

test "an outline has to close exactly" {
  expect room(each("", "4000r 3000r 4000r")) fails :too_few_walls
  expect room("4000r 3000r 3999r 3000r") fails :gap(Point { x: 1, y: 0 })
  expect room("4000r 3000r 4000r 3000l") fails :last_turn
}

test "an outline that closes may still cross or touch itself" {
  expect room("2r 1r 1r 2l 1l 1l") fails :crossing(0, 3)
  expect room("1r 1l 1r 1r 1r 1l 1r 1r") fails :crossing(1, 5)
}

// Paces out the walls a millimetre at a time, and never steps on the same spot twice.
fn is_a_loop(walls: [Wall]) -> Bool {
  var x = 0, y = 0, dx = 0, dy = 1, visited = Set<(Int, Int)>()
  for wall in walls {
    for _ in 0..wall.leg.length {
      x += dx
      y += dy
      if not visited.add((x, y)) { return false }
    }

    swap(edit dx, edit dy)
    if wall.leg.turn is :left { dx = -dx } else { dy = -dy }
  }

  (x, y, dx, dy) == (0, 0, 0, 1)
}

test "the check agrees with pacing out every walk of eight short walls" {
  var accepted = 0
  for choice in 0..4.pow(8) {
    legs = List.filled_by(8, i => ["1l", "1r", "2l", "2r"][(choice >> (2 * i)) & 3])
    measured = rooms.measured(legs.join(" "))
    is_accepted = (enclose(measured).survey == measured) catch _ { false }
    expect is_accepted == is_a_loop(measured.walls)
    if is_accepted { accepted += 1 }
  }

  expect accepted > 0
}
