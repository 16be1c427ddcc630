// Why no floor is left bare: each point inside the outline is in a rectangle, each rectangle's
// share of a row is in a stretch, and each stretch is filled with pieces.
part of flooring

// ## The shape of the floor

// Each wall runs along x or y, and ends where the next begins.
spec fn is_loop(walls: [Segment]) -> Bool {
  every i, wall in walls {
    (wall.from.x == wall.to.x or wall.from.y == wall.to.y)
      and wall.to == walls[if i + 1 < walls.size { i + 1 } else { 0 }].from
  }
}

spec fn is_in_any(parts: [Rectangle], x: Int, y: Int) -> Bool {
  any each in parts {
    each.x.from <= x < each.x.to and each.y.from <= y < each.y.to
  }
}

spec fn is_found_below(walls: [Segment], parts: [Rectangle], level: Int) -> Bool {
  every x: Int {
    every y: Int {
      if y < level and encloses(walls, x, y) { is_in_any(parts, x, y) }
    }
  }
}

spec fn are_levels(walls: [Segment], levels: [Int]) -> Bool {
  (every wall in walls { levels.has(wall.from.y) }) and every j in 0..levels.size {
    every i in 0..j { levels[i] < levels[j] }
  }
}

proof fn count_splits_sorted(sides: [Int], x: Int) {
  require every j in 0..sides.size {
    every i in 0..j { sides[i] <= sides[j] }
  }

  claim every i, each in sides { (each <= x) == (i < sides.count(side => side <= x)) }
}

proof fn floor_is_within_levels(walls: [Segment], levels: [Int]) {
  require is_loop(walls), are_levels(walls, levels)
  claim every x: Int {
    every y: Int {
      if encloses(walls, x, y) { levels.size > 0 and levels[0] <= y < levels[levels.size - 1] }
    }
  }

  prove every wall in walls { levels.has(wall.to.y) }
}

proof fn no_corner_between(walls: [Segment], levels: [Int], i: Int) {
  require is_loop(walls), are_levels(walls, levels), 0 < i < levels.size
  claim every x: Int {
    every y in levels[i - 1]..levels[i] {
      encloses(walls, x, y) == encloses(walls, x, levels[i - 1])
    }
  }

  prove every wall in walls { levels.has(wall.to.y) }
}

// Lines from a point along x and along y fence off a quarter of the plane. The walk crosses that
// fence each time it goes in or out, so a whole loop crosses it an even number of times.
proof fn either_line_will_do(walls: [Segment], x: Int, y: Int, count: Int) {
  require is_loop(walls), 0 <= count <= walls.size
  claim if count > 0 {
    ((
      walls[..count].count(wall => wall.from.x <= x and (wall.from.y <= y) != (wall.to.y <= y))
        + walls[..count].count(wall => wall.from.y <= y and (wall.from.x <= x) != (wall.to.x <= x))
    ) % 2 == 0)
      == ((walls[0].from.x <= x and walls[0].from.y <= y)
        == (walls[count - 1].to.x <= x and walls[count - 1].to.y <= y))
  }

  if count > 0 { either_line_will_do(walls, x, y, count - 1) }
}

// ## Rows and pieces

spec fn is_in_a_stretch(stretches: [Stretch], row: Int, x: Int) -> Bool {
  any stretch in stretches {
    stretch.row == row and stretch.span.from <= x < stretch.span.to
  }
}

// All the floor in these rows is in one stretch or another.
spec fn cover_rows(walls: [Segment], rows: [Span], stretches: [Stretch]) -> Bool {
  every i, row in rows {
    every x: Int {
      every y in row.from..row.to {
        if encloses(walls, x, y) { is_in_a_stretch(stretches, i, x) }
      }
    }
  }
}

spec fn are_laid(stretches: [Stretch], pieces: [Piece]) -> Bool {
  every stretch in stretches {
    every x in stretch.span.from..stretch.span.to { has_board(pieces, stretch.row, x) }
  }
}
