// Does the job as a worker and a fitter would. It types a room and a product into the dialogue, and
// then follows the plan's text in the room as it was drawn. The allowances are those in README.md
// and NOTES.md.
import ./rooms { Site, SiteWall, Sketch, Tile }
import ./workers { after, Worker }

fn doubt(name: Str, size: Int, is_unlikely: Bool) -> List<Text> {
  if is_unlikely { ["  hint: is the {name} really {size} mm?"] } else { [] }
}

// Returns the text of the one finish's plan, and its line in the shopping list.
fn plan_and_purchase(site: Site, finish: Str, product: Str, doubts: [Text]) -> (List<Text>, Text) {
  var worker = after(site.typed().join("; "))
  checked = worker.ok_lines("check")
  chosen = worker.ok_lines("{finish} {product}")
  quoted = chosen[0].trim_prefix("OK ")
  expect chosen[1..] == doubts
  expect worker.ok_lines("estimate") == ["OK shopping list", "  {quoted}"] + doubts + checked[1..]

  // Every size that was typed is said back, so a slip can be seen. A repeat of 0 means none.
  expect numbers_in(product).all(size => size == 0 or numbers_in(quoted).has(size))
  (worker.ok_lines("plan {finish}"), quoted)
}

// ## Reading a plan

// `at` is where the piece goes, and `item` and `start` are where it's cut from.
data Listed { length: Int, at: Int, item: Int, start: Int }

data Run { heading: Text, pieces: List<Listed> }

fn numbers_in(line: Str) -> List<Int> {
  line.words().filter_map(word => word.trim_chars(ascii_set(":,")).to_int())
}

fn read_runs(plan: [Text], axis: Str, item_name: Str) -> List<Run> {
  var runs = List<Run>()
  for line in plan[1..] {
    if not line.starts_with("    ") {
      runs.push(Run { heading: line.trim(), pieces: [] })
      continue
    }

    [length, at, item, start, _] = numbers_in(line) else panic("not a piece: {line}")
    expect line == "    {length} mm at {axis}{at}: {item_name} {item}, {start} to {start + length}"
    runs[runs.size - 1].pieces.push(Listed { length, at, item, start })
  }

  runs
}

// Cuts every piece as the plan says, and returns how many boards, lengths or rolls that took.
fn cut_up(runs: [Run], usable: Int, kerf: Int) -> Int {
  var items = 0, uncut_from = 0
  for piece in runs.flat_map(run => run.pieces).sorted_by(each => (each.item, each.start)) {
    if piece.item == items + 1 {
      items += 1
      uncut_from = 0
    }

    expect items > 0 and piece.item == items
    expect uncut_from <= piece.start and piece.start + piece.length <= usable
    uncut_from = piece.start + piece.length + kerf
  }

  items
}

// A rectangle of floor or wall.
data Patch { x: Int, y: Int, width: Int, height: Int }

fn Patch.area_within(self, other: Patch) -> Int {
  width = min(@x + @width, other.x + other.width) - max(@x, other.x)
  height = min(@y + @height, other.y + other.height) - max(@y, other.y)
  max(width, 0) * max(height, 0)
}

// ## Flooring

type Direction = along | across

table Bond | rows: Int {
  stack    | 1
  half     | 2
  third    | 3
  quarter  | 4
}

type BoardSide = Int where 60 <= it <= 2_000
type PerPack = Int where 1 <= it <= 20

data Boards {
  length: BoardSide,
  width: BoardSide,
  per_pack: PerPack,
  direction: Direction,
  bond: Bond,
}

fn patch_of(tile: Tile) -> Patch {
  Tile { low, high } = tile
  Patch { x: low.x, y: low.y, width: high.x - low.x, height: high.y - low.y }
}

fn lay_floor(site: Site, boards: Boards) {
  Boards { length, width, per_pack, direction, bond } = boards
  product = "{length} {width} {per_pack} {direction.name} {bond.name}"
  doubts = doubt("board length", length, length < 300) + doubt("board width", width, width < 50)
  (plan, purchase) = plan_and_purchase(site, "floor", product, doubts)
  (lengthways, sideways) = if direction is :along { ("x", "y") } else { ("y", "x") }
  rows = read_runs(plan, "{lengthways} ", "board")
  count = rows.size.with_noun("row", "rows")
  expect plan[0] == "OK {count}; from the start of wall 1, x is along it and y is into the room"

  // No two pieces overlap, so the floor is covered if the areas under them add up to it.
  tiles = site.tiles.map(tile => patch_of(tile))
  var covered = 0, next_edge: Int? = none
  for i, row in rows {
    [_, breadth, edge] = numbers_in(row.heading) else panic("not a row: {row.heading}")
    expect row.heading == "row {i + 1}: {breadth} mm wide, at {sideways} {edge}"
    expect breadth == width or (breadth < width and (i == 0 or i == rows.size - 1))
    expect edge == (next_edge else edge)
    next_edge = edge + breadth
    for j, piece in row.pieces {
      expect j == 0 or row.pieces[j - 1].at + row.pieces[j - 1].length <= piece.at
      laid = match direction {
        :along => Patch { x: piece.at, y: edge, width: piece.length, height: breadth }
        :across => Patch { x: edge, y: piece.at, width: breadth, height: piece.length }
      }

      under = tiles.sum(tile => tile.area_within(laid))
      expect under > 0
      covered += under
    }
  }

  expect covered == tiles.sum(tile => tile.width * tile.height)
  check_joints(rows, boards)

  used = cut_up(rows, length, 3)
  packs = (used + per_pack - 1) / per_pack
  bought = "{packs.with_noun("pack", "packs")} of {per_pack}, boards {length} x {width} mm"
  expect purchase == "floor: {bought} ({used} used, {packs * per_pack - used} spare)"
}

// Each piece lies where it would if its board were whole, and each row's joints are a step further
// on than the last's.
fn check_joints(rows: [Run], boards: Boards) {
  first = rows[0].pieces[0]
  for i, row in rows {
    joint = first.at - first.start + i * boards.length / boards.bond.rows
    expect row.pieces.all(piece => (piece.at - piece.start - joint) % boards.length == 0)
  }
}

test "following the floor plan covers any floor once" (sketch: Sketch, boards: Boards) {
  lay_floor(sketch.site(), boards)
}

test "following the floor plan covers ordinary rooms, either way and in each bond" {
  seed = each(0..32)
  (direction, bond) = (Direction.all[seed % 2], Bond.all[seed / 2 % 4])
  lay_floor(rooms.drawn(u32(seed)), Boards {
    length: 1285,
    width: 192,
    per_pack: 9,
    direction,
    bond,
  })
}

// ## Skirting

type TrimLength = Int where 100 <= it <= 5_000

fn fit_skirting(site: Site, length: TrimLength) {
  doubts = doubt("skirting length", length, length < 1_000)
  (plan, purchase) = plan_and_purchase(site, "trim", "{length}", doubts)
  runs = read_runs(plan, "", "length")
  count = runs.sum(run => run.pieces.size).with_noun("piece", "pieces")
  expect plan[0] == "OK {count}, each with 50 mm over for mitres"

  // The pieces and the doorways follow one another, from one corner to the next.
  var unread = runs.reversed()
  for i, wall in site.walls {
    var filled = rooms.doorways(wall.openings)
    if unread.last()?.heading == "wall {i + 1}" and unread.pop() is some(run) {
      filled.append(run.pieces.map(piece => (piece.at, piece.length - 50)))
    }

    var at = 0
    for (from, width) in filled.sorted() {
      expect from == at and width > 0
      at += width
    }

    expect at == wall.leg.length
  }

  expect unread.is_empty()
  expect purchase == "trim: {cut_up(runs, length, 3).with_noun("length", "lengths")} of {length} mm"
}

test "following the trim plan fills the foot of any wall" (sketch: Sketch, length: TrimLength) {
  fit_skirting(sketch.site(), length)
}

test "following the trim plan fills the foot of ordinary walls" {
  fit_skirting(rooms.drawn(u32(each(0..32))), 2400)
}

// ## Wallpaper

type PaperWidth = Int where 50 <= it <= 1_200
type Repeat = Int where 0 <= it <= 1_000
type Extra = Int where 0 <= it <= 20_000

// The roll is `extra` longer than one that's sure to give a strip.
data Paper { width: PaperWidth, repeat: Repeat, is_half_drop: Bool, extra: Extra }

fn hang_paper(site: Site, paper: Paper) {
  Paper { width, repeat, is_half_drop, extra } = paper
  roll = site.height + 100 + 2 * repeat + extra
  drop = if is_half_drop { "half-drop" } else { "" }
  doubts = doubt("paper width", width, width < 200) + doubt("repeat", repeat, 1 <= repeat <= 99)
  (plan, purchase) = plan_and_purchase(site, "paper", "{roll} {width} {repeat} {drop}", doubts)
  strips = read_runs(plan, "depth ", "roll")
  expect plan[0].contains(", with 50 mm over at both ends of each piece")
  expect plan[0].ends_with("; measure every roll from the same motif") == (repeat > 1)

  // What each wall has been given, with y measured down from the ceiling.
  var hung = site.walls.map(_ => List<Patch>())
  for strip in strips {
    [number, wall, offset] = numbers_in(strip.heading) else panic("not a strip: {strip.heading}")
    expect strip.heading == "strip {number}: wall {wall}, at {offset}"
    expect 0 <= offset < site.walls[wall - 1].leg.length
    shift = if is_half_drop and number % 2 == 0 { repeat / 2 } else { 0 }
    for piece in strip.pieces {
      expect (piece.start - piece.at - shift) % max(repeat, 1) == 0
      expect piece.at >= 0 and piece.at + piece.length - 100 <= site.height
      paste(edit hung, site, wall - 1, Patch {
        x: offset,
        y: piece.at,
        width,
        height: piece.length - 100,
      })
    }
  }

  for i, wall in site.walls { check_is_papered(wall, site.height, hung[i]) }
  rolls = cut_up(strips, roll - max(repeat - 1, 0), 0).with_noun("roll", "rolls")
  var expected = "paper: {rolls} of {roll} x {width} mm"
  if repeat > 0 { expected.add(", repeat {repeat} mm") }
  if repeat > 0 and is_half_drop { expected.add(", half drop") }
  expect purchase == expected
}

// What's left of a piece at a corner goes on the next wall, less the 20 mm that it overlaps.
fn paste(edit hung: List<List<Patch>>, site: Site, wall: Size, piece: Patch) {
  hung[wall].push(piece)
  left = piece.x + piece.width - site.walls[wall].leg.length - 20
  if left > 0 and wall + 1 < site.walls.size {
    paste(edit hung, site, wall + 1, Patch { ..piece, x: 0, width: left })
  }
}

// No two pieces overlap, so the wall is covered if the areas under them add up to it.
fn check_is_papered(wall: SiteWall, ceiling: Int, pieces: [Patch]) {
  whole = Patch { x: 0, y: 0, width: wall.leg.length, height: ceiling }
  holes = wall.openings.map(hole => Patch {
    x: hole.offset,
    y: ceiling - hole.sill - hole.height,
    width: hole.width,
    height: hole.height,
  })

  var bare = whole.width * whole.height - holes.sum(hole => hole.width * hole.height)
  for i, piece in pieces {
    expect pieces[..i].all(other => other.area_within(piece) == 0)
    bare -= piece.area_within(whole) - holes.sum(hole => hole.area_within(piece))
  }

  expect bare == 0
}

test "following the paper plan covers any wall, in pattern" (sketch: Sketch, paper: Paper) {
  hang_paper(sketch.site(), paper)
}

test "following the paper plan covers ordinary walls, plain, straight or half-drop" {
  seed = each(0..33)
  (repeat, is_half_drop) = [(0, false), (640, false), (640, true)][seed % 3]
  hang_paper(rooms.drawn(u32(seed)), Paper { width: 530, repeat, is_half_drop, extra: 6_000 })
}
