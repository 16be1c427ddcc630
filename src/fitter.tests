// Does the job as a worker and a fitter would. It types a room and a product into the dialogue, and
// then follows the plan's text in the room as it was drawn. The allowances are those in NOTES.md.
import ./dialogue { Dialogue }
import ./rooms { Site, Sketch, Tile }

// Returns the lines of a reply that says OK, without its prompt.
fn ask(edit worker: Dialogue, line: Str) -> List<Text> {
  lines = worker.respond(line).lines().map(each => "{each}")
  expect lines[0].starts_with("OK ")
  lines[..lines.size - 1]
}

// Returns the text of the one finish's plan, and its line in the shopping list.
fn plan_and_purchase(site: Site, finish: Str, product: Str) -> (List<Text>, Text) {
  var worker = Dialogue()
  for line in site.typed() + ["check"] { _ = ask(edit worker, line) }
  quoted = ask(edit worker, "{finish} {product}")[0].trim_prefix("OK ")
  expect ask(edit worker, "estimate") == ["OK shopping list", "  {quoted}"]
  (ask(edit worker, "plan {finish}"), quoted)
}

// ## Reading a plan

// `at` is where the piece goes, and `item` and `start` are where it's cut from.
data Listed { length: Int, at: Int, item: Int, start: Int }

data Run { heading: Text, pieces: List<Listed> }

fn numbers_in(line: Str) -> List<Int> {
  line.words().filter_map(word => word.trim_chars(ascii_set(":,")).to_int())
}

fn read_runs(plan: [Text], axis: Str, item_name: Str) -> List<Run> {
  var runs = List<Run>()
  for line in plan[1..] {
    if not line.starts_with("    ") {
      runs.push(Run { heading: line.trim(), pieces: [] })
      continue
    }

    [length, at, item, start, _] = numbers_in(line) else panic("not a piece: {line}")
    expect line == "    {length} mm at {axis}{at}: {item_name} {item}, {start} to {start + length}"
    runs[runs.size - 1].pieces.push(Listed { length, at, item, start })
  }

  runs
}

// Cuts every piece as the plan says, and returns how many boards, lengths or rolls that took.
fn cut_up(runs: [Run], usable: Int, kerf: Int) -> Int {
  var items = 0, uncut_from = 0
  for piece in runs.flat_map(run => run.pieces).sorted_by(each => (each.item, each.start)) {
    if piece.item == items + 1 {
      items += 1
      uncut_from = 0
    }

    expect items > 0 and piece.item == items
    expect uncut_from <= piece.start and piece.start + piece.length <= usable
    uncut_from = piece.start + piece.length + kerf
  }

  items
}

// A rectangle of floor or wall.
data Patch { x: Int, y: Int, width: Int, height: Int }

fn Patch.area_within(self, other: Patch) -> Int {
  width = min(@x + @width, other.x + other.width) - max(@x, other.x)
  height = min(@y + @height, other.y + other.height) - max(@y, other.y)
  max(width, 0) * max(height, 0)
}

// ## Flooring

type Direction = along | across

table Bond | rows: Int {
  stack    | 1
  half     | 2
  third    | 3
  quarter  | 4
}

type BoardSide = Int where 60 <= it <= 2_000
type PerPack = Int where 1 <= it <= 20

data Boards {
  length: BoardSide,
  width: BoardSide,
  per_pack: PerPack,
  direction: Direction,
  bond: Bond,
}

fn patch_of(tile: Tile) -> Patch {
  Tile { low, high } = tile
  Patch { x: low.x, y: low.y, width: high.x - low.x, height: high.y - low.y }
}

fn lay_floor(site: Site, boards: Boards) {
  Boards { length, width, per_pack, direction, bond } = boards
  (plan, purchase) =
    plan_and_purchase(site, "floor", "{length} {width} {per_pack} {direction.name} {bond.name}")
  (lengthways, sideways) = if direction is :along { ("x", "y") } else { ("y", "x") }
  rows = read_runs(plan, "{lengthways} ", "board")
  count = rows.size.with_noun("row", "rows")
  expect plan[0] == "OK {count}; from the start of wall 1, x is along it and y is into the room"

  // No two pieces overlap, so the floor is covered if the areas under them add up to it.
  tiles = site.tiles.map(tile => patch_of(tile))
  var covered = 0, next_edge: Int? = none
  for i, row in rows {
    [_, breadth, edge] = numbers_in(row.heading) else panic("not a row: {row.heading}")
    expect row.heading == "row {i + 1}: {breadth} mm wide, at {sideways} {edge}"
    expect breadth == width or (breadth < width and (i == 0 or i == rows.size - 1))
    expect edge == (next_edge else edge)
    next_edge = edge + breadth
    for j, piece in row.pieces {
      expect j == 0 or row.pieces[j - 1].at + row.pieces[j - 1].length <= piece.at
      laid = match direction {
        :along => Patch { x: piece.at, y: edge, width: piece.length, height: breadth }
        :across => Patch { x: edge, y: piece.at, width: breadth, height: piece.length }
      }

      under = tiles.sum(tile => tile.area_within(laid))
      expect under > 0
      covered += under
    }
  }

  expect covered == tiles.sum(tile => tile.width * tile.height)
  check_joints(rows, boards)

  used = cut_up(rows, length, 3)
  packs = (used + per_pack - 1) / per_pack
  bought = "{packs.with_noun("pack", "packs")} of {per_pack}, boards {length} x {width} mm"
  expect purchase == "floor: {bought} ({used} used, {packs * per_pack - used} spare)"
}

// Each piece lies where it would if its board were whole, and each row's joints are a step further
// on than the last's.
fn check_joints(rows: [Run], boards: Boards) {
  first = rows[0].pieces[0]
  for i, row in rows {
    joint = first.at - first.start + i * boards.length / boards.bond.rows
    expect row.pieces.all(piece => (piece.at - piece.start - joint) % boards.length == 0)
  }
}

test "following the floor plan covers any floor once" (sketch: Sketch, boards: Boards) {
  lay_floor(sketch.site(), boards)
}

test "following the floor plan covers ordinary rooms, either way and in each bond" {
  seed = each(0..32)
  (direction, bond) = (Direction.all[seed % 2], Bond.all[seed / 2 % 4])
  lay_floor(rooms.drawn(u32(seed)), Boards {
    length: 1285,
    width: 192,
    per_pack: 9,
    direction,
    bond,
  })
}
