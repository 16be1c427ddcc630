// Lays rows of boards over a room.
//
// The boards form one grid over the whole floor, and each piece is cut from the very part of a
// board that it takes up in that grid. So joints and printed patterns line up on both sides of an
// alcove, and an offcut is only reused where it still has the tongue or groove that it needs.
part proofs/flooring

import ./cutting { CutList, Piece, Stock }
import ./measure { Length }
import ./outline { Point, Room, Segment }
import ./spans { Grid, Span }

pub const max_pack_size = 1_000

pub type PackSize = Int where 1 <= it <= max_pack_size

// Which way the rows run, compared with wall 1.
pub type Direction = along | across

// The pattern of the joints, which repeats after this many rows.
pub table Bond | rows: Length {
  stack        | 1
  half         | 2
  third        | 3
  quarter      | 4
}

pub data Boards {
  length: Length,
  width: Length,
  per_pack: PackSize,
  direction: Direction = :along,
  bond: Bond = :third,
}

// A piece's `run` is its row. Positions are from the start of wall 1, along it or away from it
// into the room.
pub data Floor { rows: List<Span>, boards: CutList }

// ## What it means to be floored

// Whether the square millimetre that starts at this point is floor. It is if a straight line from
// there to the outside goes through an odd number of walls.
spec fn encloses(walls: [Segment], x: Int, y: Int) -> Bool {
  walls.count(wall => wall.from.x <= x and (wall.from.y <= y) != (wall.to.y <= y)) % 2 == 1
}

// Whether a piece lies over the point that's this far along the rows, and this far across them.
spec fn is_boarded(rows: [Span], pieces: [Piece], lengthways: Int, sideways: Int) -> Bool {
  any i, row in rows {
    row.from <= sideways < row.to and has_board(pieces, i, lengthways)
  }
}

spec fn has_board(pieces: [Piece], row: Int, at: Int) -> Bool {
  any piece in pieces { piece.run == row and 0 <= at - piece.from < piece.length }
}

// ## Laying

pub fn lay(room: Room, boards: Boards) -> Floor {
  claim if succeeds {
    result.boards.stock.length == boards.length and result.boards.stock.kerf == 3
  }

  claim if succeeds {
    every row in result.rows { row.to - row.from <= boards.width }
  }

  // Every square millimetre inside the outline is under a piece, in rows that run the chosen way.
  claim if succeeds {
    every x: Int {
      every y: Int {
        if encloses(clockwise(room), x, y) {
          match boards.direction {
            :along => is_boarded(result.rows, result.boards.pieces(), x, y)
            :across => is_boarded(result.rows, result.boards.pieces(), y, x)
          }
        }
      }
    }
  }

  walls = match boards.direction {
    :along => clockwise(room)
    :across => transposed(clockwise(room))
  }

  rows = place_rows(walls, boards.width)
  stretches = stretches_of_rows(walls, rows)
  var pieces = place_pieces(stretches, boards)

  // The heads of boards are cut first, so that their tails are left for the starts of rows.
  pieces.sort_by(piece => (piece.phase, -piece.length))
  prove are_laid(stretches, pieces)
  prove every x: Int {
    every y: Int {
      if encloses(walls, x, y) { is_boarded(rows, pieces, x, y) }
    }
  }

  stock = Stock { length: boards.length, repeat: boards.length, kerf: cutting.saw_kerf }
  Floor { rows, boards: cutting.cut_all(stock, pieces) }
}

// In square millimetres.
pub fn area(room: Room) -> Int {
  parts = rectangles(clockwise(room))
  parts.sum(each => each.x.length() * each.y.length())
}

// ## The shape of the floor

data Rectangle { x: Span, y: Span }

// Slices the floor at every corner.
fn rectangles(walls: [Segment]) -> List<Rectangle> {
  proved require is_loop(walls)
  claim every x: Int {
    every y: Int {
      if encloses(walls, x, y) { is_in_any(result, x, y) }
    }
  }

  levels = corner_levels(walls)
  proof floor_is_within_levels(walls, levels)
  var found = List<Rectangle>()
  for i in 1..levels.size {
    invariant levels.is_empty() or is_found_below(walls, found, levels[i - 1])

    y = Span { from: levels[i - 1], to: levels[i] }
    proof no_corner_between(walls, levels, i)
    found.append(floor_at(walls, y.from).map(x => Rectangle { x, y }))
  }

  found
}

fn corner_levels(walls: [Segment]) -> List<Int> {
  claim every wall in walls { result.has(wall.from.y) }
  claim every j in 0..result.size {
    every i in 0..j { result[i] < result[j] }
  }

  var levels = walls.map(wall => wall.from.y).sorted()
  levels.dedup()
  levels
}

// Along a line, the floor lies between the first and second walls that cross it, the third and
// fourth, and so on.
fn floor_at(walls: [Segment], y: Int) -> List<Span> {
  claim every x: Int {
    if encloses(walls, x, y) { spans.any_has(result, x) }
  }

  crossing = walls.filter(wall => (wall.from.y <= y) != (wall.to.y <= y))
  sides = crossing.map(wall => wall.from.x).sorted()
  parts =
    List.filled_by(sides.size.ceil_div(2), i => Span { from: sides[2 * i], to: sides[2 * i + 1] })
  prove every x: Int {
    if encloses(walls, x, y) { spans.any_has(parts, x) }
  } by {
    passed = sides.count(side => side <= x)
    prove passed == walls.count(wall => wall.from.x <= x and (wall.from.y <= y) != (wall.to.y <= y))
    count_splits_sorted(sides, x)
    prove parts[passed / 2].from <= x < parts[passed / 2].to
  }

  parts
}

// Mirrors a room that was walked anticlockwise, so that y always leads from wall 1 into the room.
fn clockwise(room: Room) -> List<Segment> {
  // The claim on `lay` finds the outline with this function, so it needs one of its own.
  claim result.size == room.survey.walls.size and is_loop(result)
  claim every i, wall in result { wall.from.x == outline.progress(room.survey.walls, i, 0) }
  claim (every i, wall in result { wall.from.y == outline.progress(room.survey.walls, i, 1) })
    or (every i, wall in result { wall.from.y == -outline.progress(room.survey.walls, i, 1) })

  walls = room.survey.walls
  inward = if 2 * walls.count(wall => wall.leg.turn is :right) > walls.size { 1 } else { -1 }
  outline.walk(walls).segments.map(wall => Segment {
    from: Point { x: wall.from.x, y: inward * wall.from.y },
    to: Point { x: wall.to.x, y: inward * wall.to.y },
  })
}

fn transposed(walls: [Segment]) -> List<Segment> {
  proved require is_loop(walls)
  claim is_loop(result)
  claim every x: Int {
    every y: Int { encloses(result, y, x) == encloses(walls, x, y) }
  }

  swapped = walls.map(wall => Segment {
    from: Point { x: wall.from.y, y: wall.from.x },
    to: Point { x: wall.to.y, y: wall.to.x },
  })

  prove every x: Int {
    every y: Int { encloses(swapped, y, x) == encloses(walls, x, y) }
  } by {
    either_line_will_do(walls, x, y, walls.size)
  }

  swapped
}

// ## Rows and pieces

fn place_rows(walls: [Segment], width: Length) -> List<Span> {
  proved require is_loop(walls)
  claim if succeeds {
    every row in result { row.to - row.from <= width }
  }

  claim if succeeds {
    every x: Int {
      every y: Int {
        if encloses(walls, x, y) { spans.any_has(result, y) }
      }
    }
  }

  depths = rectangles(transposed(walls)).map(each => each.x)
  [whole] = spans.merged(depths) else panic("a room is all in one piece")
  grid = grid_without_slivers(depths, Grid { origin: whole.from, pitch: width })
  cutting.check_quota(grid.count(whole))
  grid.split(whole)
}

// An unbroken part of a row, from wall to wall.
data Stretch { row: Size, span: Span }

// A row needs boards wherever any of its width is floor. They're notched round corners on site.
fn stretches_of_rows(walls: [Segment], rows: [Span]) -> List<Stretch> {
  proved require is_loop(walls)
  claim if succeeds { cover_rows(walls, rows, result) }

  parts = rectangles(walls)
  var stretches = List<Stretch>()
  for row, y in rows {
    invariant cover_rows(walls, rows[..row], stretches)

    stretches.append(floor_touching(parts, y).map(span => Stretch { row, span }))
    cutting.check_quota(stretches.size)
  }

  stretches
}

fn floor_touching(parts: [Rectangle], row: Span) -> List<Span> {
  claim every x: Int {
    every y in row.from..row.to {
      if is_in_any(parts, x, y) { spans.any_has(result, x) }
    }
  }

  touched = parts.filter(each => each.y.from < row.to and row.from < each.y.to)
  spans.merged(touched.map(each => each.x))
}

fn place_pieces(stretches: [Stretch], boards: Boards) -> List<Piece> {
  claim if succeeds { are_laid(stretches, result) }

  // With each row slid back by its stagger, all the joints fall on one grid.
  slid = stretches.map(stretch => {
    back = stagger(boards, stretch.row)
    Span { from: stretch.span.from - back, to: stretch.span.to - back }
  })

  joints = grid_without_slivers(slid, Grid { origin: slid[0].from, pitch: boards.length })

  var pieces = List<Piece>()
  for done, Stretch { row, span } in stretches {
    invariant are_laid(stretches[..done], pieces)

    grid = joints.slid(stagger(boards, row))
    cutting.check_quota(pieces.size + grid.count(span))
    pieces.append(grid.split(span).map(each => Piece {
      run: row,
      from: each.from,
      length: each.length(),
      phase: grid.phase(each.from),
    }))
  }

  pieces
}

fn stagger(boards: Boards, row: Size) -> Int {
  row % boards.bond.rows * boards.length / boards.bond.rows
}

// Keeps the usual grid unless it leaves less than a quarter of a board against some wall. Then it
// slides the grid to wherever leaves the most.
fn grid_without_slivers(between_walls: [Span], usual: Grid) -> Grid {
  claim result.pitch == usual.pitch

  if 4 * thinnest(between_walls, usual) >= usual.pitch { return usual }

  var edges = List<Int>()
  for span in between_walls { edges.extend([usual.phase(span.from), usual.phase(span.to)]) }
  edges.sort()
  edges.dedup()

  // The best place has a line at a wall, or else is balanced between one wall and the next.
  grids = edges.flat_map(edge => {
    at_wall = usual.slid(edge)
    [at_wall, balanced(between_walls, at_wall.slid(1))]
  })

  grids.max_by(grid => thinnest(between_walls, grid)) else panic("a room has walls")
}

// Slides the grid until the thinnest first part and the thinnest last part are even.
fn balanced(between_walls: [Span], grid: Grid) -> Grid {
  claim result.pitch == grid.pitch

  (first, last) = thinnest_ends(between_walls, grid)
  grid.slid((last - first).floor_div(2))
}

fn thinnest(between_walls: [Span], grid: Grid) -> Int {
  (first, last) = thinnest_ends(between_walls, grid)
  min(first, last)
}

// The least distance to the next line inward, from the start of any span and from the end of any.
fn thinnest_ends(between_walls: [Span], grid: Grid) -> (Int, Int) {
  var first: Int = grid.pitch, last: Int = grid.pitch
  for span in between_walls {
    first = min(first, grid.pitch - grid.phase(span.from))
    last = min(last, grid.phase(span.to - 1) + 1)
  }

  (first, last)
}
