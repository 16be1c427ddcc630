// Rooms for the other tests to use.
import random
import ./measure { Length }
import ./outline { Point, Room }
import ./survey { Leg, Opening, OpeningKind, Survey }

// Takes legs such as "4000r 3000l", which end in the turn's first letter.
pub fn measured(legs: Str, height: Length = 2400) -> Survey {
  var entered = Survey(height)
  for word in legs.words() {
    length = word[..word.size - 1].to_int() else panic("not a leg")
    leg = Leg { length, turn: if word.ends_with("r") { :right } else { :left } }
    entered.correct(:insert(entered.walls.size, leg))
  }

  entered
}

pub fn room(legs: Str, height: Length = 2400) -> Room { outline.enclose(measured(legs, height)) }

pub const rectangle_legs = "4000r 3000r 4000r 3000r"
pub const l_shape_legs = "5230r 2110r 1720l 1940r 3510r 4050r"

// ## Generated rooms

pub type Side = Int where 1 <= it <= 1_500
pub type Ceiling = Int where 1 <= it <= 6_000

// A room is drawn on a grid with these columns and rows. The seed decides which cells are floor,
// which corner the walk starts from, and where the openings are.
pub data Sketch {
  columns: [Side; 6],
  rows: [Side; 5],
  height: Ceiling,
  is_mirrored: Bool,
  seed: u32,
}

// A rectangle of floor. From the start of wall 1, x is along that wall and y is into the room.
pub data Tile { low: Point, high: Point }

pub data SiteWall { leg: Leg, openings: List<Opening> }

// The room as it really is. The tiles come from the drawing, and not from the walls, so they're
// independent of the server's geometry.
pub data Site { height: Length, walls: List<SiteWall>, tiles: List<Tile> }

pub fn Site.room(self) -> Room {
  var entered = Survey(@height)
  for index, wall in @walls {
    entered.correct(:insert(index, wall.leg))
    for opening in wall.openings { entered.add_opening(index, opening) }
  }

  outline.enclose(entered)
}

// The lines that a worker would type to enter it.
pub fn Site.typed(self) -> List<Text> {
  var lines: List<Text> = ["height {@height}"]
  for wall in @walls {
    lines.push("wall {wall.leg.length} {wall.leg.turn.name}")
    if wall.openings.is_empty() { continue }
    lines.append(["enter"] + wall.openings.map(opening => typed_opening(opening)) + ["leave"])
  }

  lines
}

pub fn typed_opening(opening: Opening) -> Text {
  line = "{opening.kind.name} {opening.offset} {opening.width} {opening.height}"
  if opening.kind is :door { line } else { "{line} {opening.sill}" }
}

pub fn Sketch.room(self) -> Room { @site().room() }

pub fn Sketch.site(self) -> Site {
  var rng = random.new(@seed)
  cells = grow(edit rng, @columns.size, @rows.size)
  traced = trace_corners(cells).map(corner => @point_at(corner))
  start = rng.below(traced.size)
  corners = traced[start..] + traced[..start]

  var walls = List<SiteWall>()
  for i, from in corners {
    (to, beyond) = (corners[(i + 1) % corners.size], corners[(i + 2) % corners.size])
    is_inward = seen_from(from, to, beyond).y > 0
    length = seen_from(from, to, to).x
    leg = Leg { length, turn: if is_inward != @is_mirrored { :right } else { :left } }
    walls.push(SiteWall { leg, openings: cut_openings(edit rng, length, @height) })
  }

  tiles = cells.map(((column, row)) => {
    a = seen_from(corners[0], corners[1], @point_at((column, row)))
    b = seen_from(corners[0], corners[1], @point_at((column + 1, row + 1)))
    Tile {
      low: Point { x: min(a.x, b.x), y: min(a.y, b.y) },
      high: Point { x: max(a.x, b.x), y: max(a.y, b.y) },
    }
  })

  Site { height: @height, walls, tiles }
}

fn Sketch.point_at(self, corner: (Int, Int)) -> Point {
  Point {
    x: @columns[..corner.0].sum(side => Int(side)),
    y: @rows[..corner.1].sum(side => Int(side)),
  }
}

// Where a point is for someone who stands at `from` and faces `to`: x ahead, and y to the right.
fn seen_from(from: Point, to: Point, point: Point) -> Point {
  (dx, dy) = ((to.x - from.x).sign(), (to.y - from.y).sign())
  (x, y) = (point.x - from.x, point.y - from.y)
  Point { x: x * dx + y * dy, y: y * dx - x * dy }
}

const ring = [(0, -1), (1, -1), (1, 0), (1, 1), (0, 1), (-1, 1), (-1, 0), (-1, -1)]

// Adds cells that touch the room in just one place, so it never closes round a hole. A winding room
// only grows corridors, which gives U shapes, combs and hooks.
fn grow(edit rng: random.Rng, columns: Size, rows: Size) -> List<(Int, Int)> {
  var cells: List<(Int, Int)> = [(rng.below(columns), rng.below(rows))]
  most_sides = 1 + rng.below(3)
  for _ in 0..rng.below(200) {
    (column, row) = (rng.below(columns), rng.below(rows))
    if cells.has((column, row)) { continue }
    around = ring.map(((dx, dy)) => cells.has((column + dx, row + dy)))
    sides = [0, 2, 4, 6].count(i => around[i])
    contacts = [0, 1, 2, 3, 4, 5, 6, 7].count(i => around[i] and not around[(i + 1) % 8])
    if contacts == 1 and 1 <= sides <= most_sides { cells.push((column, row)) }
  }

  cells
}

// Walks round the cells with the floor on the right, and returns the grid points where it turns.
fn trace_corners(cells: [(Int, Int)]) -> List<(Int, Int)> {
  first = cells.sorted()[0]
  var corners: List<(Int, Int)> = [first], x = first.0 + 1, y = first.1, dx = 1, dy = 0
  while (x, y) != first {
    is_floor_to_left = cells.has((x + min(dx + dy, 0), y + min(dy - dx, 0)))
    is_floor_to_right = cells.has((x + min(dx - dy, 0), y + min(dy + dx, 0)))
    if is_floor_to_left or not is_floor_to_right {
      corners.push((x, y))
      swap(edit dx, edit dy)
      if is_floor_to_left { dy = -dy } else { dx = -dx }
    }

    x += dx
    y += dy
  }

  corners
}

// Picks a point in `from..=to`, and half the time one of its ends, so that things often touch.
fn pick(edit rng: random.Rng, from: Int, to: Int) -> Int {
  [from, to, from + rng.below(to - from + 1), from + rng.below(to - from + 1)][rng.below(4)]
}

// Half of the windows are French ones, with sills around the height of the skirting.
fn pick_sill(edit rng: random.Rng, ceiling: Length) -> Int {
  highest = [99, 100, ceiling - 1, ceiling - 1][rng.below(4)]
  pick(edit rng, 0, min(highest, ceiling - 1))
}

// Doors and windows, side by side and one above another, in no particular order.
pub fn cut_openings(edit rng: random.Rng, length: Length, ceiling: Length) -> List<Opening> {
  var openings = List<Opening>()
  for _ in 0..rng.below(6) {
    kind = OpeningKind.all[rng.below(2)]
    offset = pick(edit rng, 0, length - 1)
    sill = if kind is :door { 0 } else { pick_sill(edit rng, ceiling) }
    (end, top) = (pick(edit rng, offset + 1, length), pick(edit rng, sill + 1, ceiling))
    opening = Opening { kind, offset, width: end - offset, height: top - sill, sill }
    if is_clear(opening, openings) { openings.push(opening) }
  }

  openings
}

// Whether the opening overlaps none of the others.
pub fn is_clear(opening: Opening, others: [Opening]) -> Bool {
  Opening { offset, width, height, sill, .. } = opening
  others.all(other => {
    max(offset, other.offset) >= min(offset + width, other.offset + other.width)
      or max(sill, other.sill) >= min(sill + height, other.sill + other.height)
  })
}

// Where each gap in the skirting starts, and its width. One low opening can be above another.
pub fn doorways(openings: [Opening]) -> List<(Int, Int)> {
  var gaps = List<(Int, Int)>(), reached = 0
  for hole in openings.filter(each => each.sill < 100).sorted_by(each => each.offset) {
    from = max(hole.offset, reached)
    reached = max(hole.offset + hole.width, reached)
    if from < reached { gaps.push((from, reached - from)) }
  }

  gaps
}

// The same room for each seed, with sizes such as a real one has.
pub fn drawn(seed: u32) -> Site {
  var rng = random.new(seed)
  var columns: [Side; 6] = [1; 6], rows: [Side; 5] = [1; 5]
  for edit side in columns { side = 1 + rng.below(1_500) }
  for edit side in rows { side = 1 + rng.below(1_500) }
  Sketch {
    columns,
    rows,
    height: 2_000 + rng.below(2_000),
    is_mirrored: rng.below(2) == 0,
    seed,
  }.site()
}

test "the drawn rooms have every feature that the other tests count on" {
  sites = List.filled_by(30, seed => drawn(u32(seed)))
  walls = sites.flat_map(site => site.walls)
  expect sites.any(site => site.walls.size == 4) and sites.any(site => site.walls.size >= 20)

  // Some floor lies behind the line of wall 1, and some before its start.
  expect sites.any(site => site.tiles.any(tile => tile.low.x < 0 and tile.low.y < 0))
  expect walls.any(wall => wall.openings.any(hole => hole.kind is :door and hole.width > 530))
  expect walls.any(wall => wall.openings.count(hole => hole.offset == 0) > 1)
  for sill in [99, 100] {
    expect walls.any(wall => wall.openings.any(hole => hole.sill == sill))
  }
}
