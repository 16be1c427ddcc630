import ./rooms { Sketch }

const planks = Boards { length: 1000, width: 200, per_pack: 8 }

fn lengths_in_row(floor: Floor, row: Size) -> List<Int> {
  pieces = floor.boards.cuts.map(cut => cut.piece).filter(piece => piece.run == row)
  pieces.sorted_by(piece => piece.from).map(piece => Int(piece.length))
}

test "the area of an L is its two rectangles" {
  expect area(rooms.room(rooms.l_shape_legs)) == 5230 * 2110 + 3510 * 1940
}

test "boards that fit exactly leave no waste" {
  floor = lay(rooms.room(rooms.rectangle_legs), Boards { ..planks, bond: :stack })
  expect floor.rows.size == 15 and floor.boards.item_count() == 60
}

test "rows can run across wall 1" {
  expect lay(rooms.room(rooms.rectangle_legs), Boards { ..planks, direction: :across }).rows.size
    == 20
}

test "the joints repeat every third row" {
  floor = lay(rooms.room(rooms.rectangle_legs), Boards { ..planks, length: 1200 })
  expect lengths_in_row(floor, 0) == [1200, 1200, 1200, 400]
  expect lengths_in_row(floor, 1) == [400, 1200, 1200, 1200]
  expect lengths_in_row(floor, 2) == [800, 1200, 1200, 800]
  expect lengths_in_row(floor, 3) == lengths_in_row(floor, 0)
}

test "the end of one row starts another, if there's room for the saw" {
  boards = Boards { ..planks, bond: :half }
  expect lay(rooms.room("1497r 400r 1497r 400r"), boards).boards.item_count() == 3
  expect lay(rooms.room("1498r 400r 1498r 400r"), boards).boards.item_count() == 4
}

test "a sliver is shared between both sides of the room" {
  floor = lay(rooms.room("2020r 610r 2020r 610r"), Boards { ..planks, bond: :stack })
  expect floor.rows.map(row => Int(row.length())) == [105, 200, 200, 105]
  expect lengths_in_row(floor, 0) == [510, 1000, 510]
}

test "the joints in an L are slid clear of every wall" {
  room = rooms.room("2390r 1500l 2140l 2780l 4530l 1280l")
  floor = lay(room, Boards { length: 1285, width: 192, per_pack: 9, bond: :half })
  expect floor.boards.cuts.map(cut => Int(cut.piece.length)).min() == 337
}

test "a row stops at a partition, and starts again beyond it" {
  room = rooms.room("3000r 400r 1000r 200l 1000l 200r 1000r 400r")
  floor = lay(room, Boards { ..planks, bond: :stack })
  expect lengths_in_row(floor, 0).size == 3 and lengths_in_row(floor, 1).size == 2
}

test "a plan with too many pieces is refused" {
  boards = each(Boards { ..planks, length: 1 }, Boards { ..planks, width: 1 })
  expect lay(rooms.room("100000r 100000r 100000r 100000r"), boards) fails :too_many_pieces
}

// How much floor is in a box. This is the shoelace formula, with the outline squashed into the box.
fn floor_within(walls: [Segment], x: Span, y: Span) -> Int {
  walls
    .sum(wall => {
      rise = wall.to.y.clamp(y.from, y.to) - wall.from.y.clamp(y.from, y.to)
      wall.from.x.clamp(x.from, x.to) * rise
    })
    .abs()
}

type BoardSide = Int where 60 <= it <= 2_000

test "the pieces cover the floor once, and each covers some" (
  sketch: Sketch,
  length: BoardSide,
  width: BoardSide,
  direction: Direction,
  bond: Bond,
) {
  room = sketch.room()

  // The plan is the same whichever way round the room was walked.
  walls = outline.walk(Sketch { ..sketch, is_mirrored: false }.room().survey.walls).segments
  floor = lay(room, Boards { length, width, per_pack: 1, direction, bond })
  for i, row in floor.rows {
    expect row.length() <= width and (i == 0 or floor.rows[i - 1].to == row.from)
  }

  pieces = floor.boards.cuts.map(cut => cut.piece).sorted_by(piece => (piece.run, piece.from))
  var covered = 0
  for i, piece in pieces {
    if i > 0 and pieces[i - 1].run == piece.run {
      expect pieces[i - 1].from + pieces[i - 1].length <= piece.from
    }

    span = Span { from: piece.from, to: piece.from + piece.length }
    under = match direction {
      :along => floor_within(walls, span, floor.rows[piece.run])
      :across => floor_within(walls, floor.rows[piece.run], span)
    }

    expect under > 0
    covered += under
  }

  everywhere = Span { from: -100_000, to: 100_000 }
  expect covered == floor_within(walls, everywhere, everywhere) and covered == area(room)
  tiles = sketch.site().tiles
  expect covered == tiles.sum(tile => (tile.high.x - tile.low.x) * (tile.high.y - tile.low.y))
}

// ## Slivers

// Where floor starts and where it ends, each measured from some line between boards.
data Sides { starts: Set<Int>, ends: Set<Int> }

// The least board that's left against any side, if the boards are slid this far.
fn Sides.least_left(self, pitch: Int, slide: Int) -> Int {
  after = @starts.map(start => pitch - (start - slide).floor_mod(pitch))
  before = @ends.map(end => pitch - (slide - end).floor_mod(pitch))
  (after + before).min() else panic("a floor has sides")
}

// Tries every millimetre.
fn Sides.check_no_slide_helps(self, pitch: Int) {
  least = @least_left(pitch, 0)
  if 4 * least >= pitch { return }
  for slide in 1..pitch { expect @least_left(pitch, slide) <= least }
}

fn ends_of_rows(floor: Floor) -> Sides {
  pieces = floor.boards.cuts.map(cut => cut.piece)
  starts = Set.of(pieces.map(piece => (piece.run, piece.from)))
  ends = Set.of(pieces.map(piece => (piece.run, piece.from + piece.length)))
  firsts = pieces.filter(piece => not ends.has((piece.run, piece.from)))
  lasts = pieces.filter(piece => not starts.has((piece.run, piece.from + piece.length)))
  Sides {
    starts: Set.of(firsts.map(piece => Int(piece.phase))),
    ends: Set.of(lasts.map(piece => piece.phase + piece.length)),
  }
}

// The floor is on the right of each of these walls.
fn sides_of_rows(walls: [Segment], direction: Direction, line: Int) -> Sides {
  var sides = Sides { starts: Set(), ends: Set() }
  for Segment { from, to } in walls {
    (at, onward) = match direction {
      :along => (from.y, to.x - from.x)
      :across => (from.x, from.y - to.y)
    }

    if onward > 0 { sides.starts.add(at - line) }
    if onward < 0 { sides.ends.add(at - line) }
  }

  sides
}

test "under a quarter of a board is left against a wall only if no slide leaves more" (
  sketch: Sketch,
  length: BoardSide,
  width: BoardSide,
  direction: Direction,
  bond: Bond,
) {
  floor = lay(sketch.room(), Boards { length, width, per_pack: 1, direction, bond })
  ends_of_rows(floor).check_no_slide_helps(length)

  // A single row has no line between boards to measure from.
  if floor.rows.size > 1 {
    walls = outline.walk(Sketch { ..sketch, is_mirrored: false }.room().survey.walls).segments
    sides_of_rows(walls, direction, floor.rows[0].to).check_no_slide_helps(width)
  }
}
