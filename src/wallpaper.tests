import ./rooms { Site, Sketch }
import ./survey { Opening }

const plain = Paper { roll_length: 10_050, width: 530 }

test "a plain roll gives four strips, and a large repeat only three" {
  room = rooms.room(rooms.rectangle_legs)
  expect hang(room, plain).strips.size == 27
  expect hang(room, plain).rolls.item_count() == 7
  expect hang(room, Paper { ..plain, repeat: 640 }).rolls.item_count() == 9
}

test "a half drop moves every second strip on by half a repeat" {
  paper = Paper { ..plain, repeat: 640, is_half_drop: true }
  cuts = hang(rooms.room(rooms.rectangle_legs), paper).rolls.cuts
  expect cuts.first_items(3).map(cut => Int(cut.start)) == [0, 2880, 5760]
}

test "a strip within a window's width is two short pieces, still in step with the pattern" {
  var measured = rooms.measured(rooms.rectangle_legs)
  measured.add_opening(0, Opening {
    kind: :window,
    offset: 530,
    width: 1059,
    height: 1000,
    sill: 900,
  })

  cuts = hang(outline.enclose(measured), Paper { ..plain, repeat: 640 }).rolls.cuts
  expect cuts.map(cut => cut.piece).filter(piece => piece.length < 2500) == [
    Piece { run: 1, from: 1500, length: 1000, phase: 220 },
    Piece { run: 1, from: 0, length: 600, phase: 0 },
  ]
}

test "a roll that's too short for one strip is refused" {
  room = rooms.room(rooms.rectangle_legs)
  expect hang(room, Paper { ..plain, roll_length: 2500 }).rolls.item_count() == 27
  expect hang(room, Paper { ..plain, roll_length: 2499 }) fails :too_long(2500, 2499)
  expect hang(room, Paper { ..plain, roll_length: 2500, repeat: 2 }) fails :too_long(2500, 2499)
}

// Looks at every 37th millimetre, and at both sides of every edge of the wall and its openings.
fn check_wall_is_covered(room: Room, index: Size, hanging: Hanging, width: Length, carried: Int) {
  wall = room.survey.walls[index]
  ceiling = room.survey.height
  var xs: List<Int> = List.filled_by(wall.leg.length / 37, i => i * 37) + [wall.leg.length - 1]
  var heights: List<Int> = [0, ceiling / 2, ceiling - 1]
  for opening in wall.openings {
    xs.extend([opening.offset - 1, opening.end()])
    heights.extend([opening.sill - 1, Int(opening.sill), opening.top()])
  }

  for x in xs.filter(each => carried <= each < wall.leg.length) {
    strip = hanging.strips.find_where(each => each.wall == index and 0 <= x - each.offset < width)
    pieces = hanging.rolls.cuts.map(cut => cut.piece).filter(piece => strip == piece.run)
    for up in heights.filter(each => 0 <= each < ceiling) {
      is_open =
        wall.openings.any(hole => hole.offset <= x < hole.end() and hole.sill <= up < hole.top())
      expect is_open or pieces.any(piece => 0 <= ceiling - 1 - up - piece.from < piece.length - 100)
    }
  }
}

test "no wall is left bare" (sketch: Sketch, is_narrow: Bool) {
  room = sketch.room()
  width = if is_narrow { 100 } else { 530 }
  hanging = hang(room, Paper { ..plain, width, repeat: 320 })

  var carried = 0  // how much of this wall is covered by what came round the corner
  for index, wall in room.survey.walls {
    check_wall_is_covered(room, index, hanging, width, carried)
    hung = carried + width * hanging.strips.count(strip => strip.wall == index)
    carried = max(hung - wall.leg.length - 20, 0)
  }
}

// ## How many rolls it takes

// Tries every sequence of cuts from `at` on. `most[i]` is the most dropped strips that a roll gives
// along with i undropped ones.
fn try_cuts(edit most: List<Int>, paper: Paper, length: Int, at: Int, so_far: (Int, Int)) {
  (undropped, dropped) = so_far
  most.grow_to(max(most.size, undropped + 1), 0)
  most[undropped] = max(most[undropped], dropped)
  for (phase, next) in [
    (0, (undropped + 1, dropped)),
    (paper.repeat / 2, (undropped, dropped + 1)),
  ] {
    end = at + (phase - at).floor_mod(paper.repeat) + length
    if end + paper.repeat - 1 <= paper.roll_length { try_cuts(edit most, paper, length, end, next) }
  }
}

// Buys one roll at a time, and cuts it in every way, until there are enough whole strips.
fn fewest_rolls(paper: Paper, height: Int, strips: Int) -> Int {
  var per_roll = List<Int>()
  try_cuts(edit per_roll, paper, height + 100, 0, (0, 0))

  (undropped, dropped) = ((strips + 1) / 2, strips / 2)
  var most: List<Int> = [0], rolls = 0
  while most.size <= undropped or most[undropped] < dropped {
    var next = List.filled(min(most.size + per_roll.size - 1, undropped + 1), 0)
    for i, had in most {
      for j, more in per_roll.first_items(next.size - i) {
        next[i + j] = max(next[i + j], had + more)
      }
    }

    most = next
    rolls += 1
  }

  rolls
}

fn without_openings_under(take site: Site, height: Int) -> Room {
  for edit wall in site.walls { wall.openings.retain(opening => opening.height >= height) }
  site.room()
}

// Cuts the same pieces, longest first, each from the first roll that has room.
fn longest_first(rolls: CutList) -> CutList {
  pieces = rolls.cuts.map(cut => cut.piece)
  cutting.cut_all(rolls.stock, pieces.sorted_by(piece => (-piece.length, piece.run, piece.from)))
}

fn check_roll_count(site: Site, paper: Paper) {
  rolls = hang(site.room(), paper).rolls
  expect rolls.item_count() <= longest_first(rolls).item_count()

  whole = hang(without_openings_under(site, site.height + 1), paper)
  if whole.strips.size > 200 { return }
  fewest = fewest_rolls(paper, site.height, whole.strips.size)
  expect whole.rolls.item_count() == fewest
  expect hang(without_openings_under(site, 100), paper).rolls.item_count() <= fewest
}

type PaperWidth = Int where 50 <= it <= 1_200
type Repeat = Int where 1 <= it <= 2_000
type Percent = Int where 100 <= it <= 800

test "a half drop takes the fewest rolls, and openings of 100 mm or more add none" (
  sketch: Sketch,
  width: PaperWidth,
  repeat: Repeat,
  share_of_a_strip: Percent,
) {
  roll_length = (sketch.height + 100) * share_of_a_strip / 100 + 2 * repeat
  check_roll_count(sketch.site(), Paper { roll_length, width, repeat, is_half_drop: true })
}

test "a half drop takes the fewest rolls in ordinary rooms" {
  site = rooms.drawn(u32(each(0..20)))
  check_roll_count(site, Paper { ..plain, repeat: each(265, 640, 686, 915), is_half_drop: true })
}

test "a half drop takes the fewest rolls for as many as 200 strips" {
  room = rooms.room("26480r 26480r 26480r 26480r", 2800)
  paper = Paper { ..plain, repeat: 686, is_half_drop: true }
  hanging = hang(room, paper)
  expect hanging.strips.size == 200
  expect hanging.rolls.item_count() == fewest_rolls(paper, 2800, 200)
}

test "a half drop of 201 strips is cut longest first" {
  room = rooms.room("26480r 26600r 26480r 26600r", 2800)
  hanging = hang(room, Paper { ..plain, repeat: 686, is_half_drop: true })
  expect hanging.strips.size == 201 and hanging.rolls.item_count() == 100
  expect hanging.rolls.cuts == longest_first(hanging.rolls).cuts
}

test "paper with no drop is cut longest first" {
  (repeat, is_half_drop) = each((0, false), (0, true), (1, true), (640, false))
  rolls = hang(rooms.drawn(u32(each(0..20))).room(), Paper { ..plain, repeat, is_half_drop }).rolls
  expect rolls.cuts == longest_first(rolls).cuts
}
