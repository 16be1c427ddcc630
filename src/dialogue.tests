import random
import system { FakeDisk, FakeEnv }
import server/saved_state
import ./rooms { Site, SiteWall, Sketch }
import ./survey { Leg, Opening }
import ./workers { after, plain_room, rectangle, Worker }

with Env = FakeEnv {}, Fs, Disk, FileInfo, FileControl = FakeDisk.new()

test "the prompt offers what can be done next" {
  var worker = Dialogue()
  wall = "wall LENGTH left|right"
  for (line, prompt) in [
    ("height 2400", "wall 1: {wall}"),
    ("wall 4000 right", "wall 2: {wall}, enter"),
    ("wall 3000 right", "wall 3: {wall}, enter"),
    ("wall 4000 right", "wall 4: {wall}, enter"),
    ("wall 3000 right", "wall 5: {wall}, enter, check"),
    ("check", "finishes: floor, trim, paper"),
    ("trim 2400", "finishes: floor, trim, paper, plan, estimate"),
    ("skip trim", "finishes: floor, trim, paper"),
  ] {
    expect worker.respond(line).ends_with("\n? {prompt}\n")
  }
}

test "a worker steps into a wall to add doors and windows" {
  var worker = after(plain_room)
  expect worker.status("door 100 800 2000") == "ERR order: enter a wall first"
  expect worker.status("enter 5") == "ERR missing: there's no such wall"
  expect worker.status("enter 0") == "ERR usage: enter [WALL]"
  expect worker.status("enter") == "OK wall 4 is 3000 mm, with 0 openings"
  expect worker.respond("enter 1").contains("\n? in wall 1: door OFFSET")
  expect worker.status("door 100 800 2000") == "OK added the door 800 x 2000 at 100"
  expect worker.status("window 2m 1.2m 1m 90cm").starts_with("OK")
  expect worker.status("remove 3") == "ERR missing: this wall has no such opening"
  expect worker.status("remove 1") == "OK removed the door 800 x 2000 at 100"
  expect worker.respond("leave")
    .contains("1 opening\n  opening 1: window 1200 x 1000 at 2000 (sill 900)\n? wall 5:")
}

test "there's no wall to enter at first" {
  var worker = after("height 2400")
  expect worker.status("enter") == "ERR missing: there's no such wall"
}

test "an opening may fill its wall, but not go a millimetre further" {
  var worker = after("{plain_room}; enter 1")
  expect worker.status("door 1 4000 2400")
    == "ERR fit: the door 4000 x 2400 at 1 ends at 4001 mm, in a wall of 4000 mm"
  expect worker.status("window 0 4000 2400 1").ends_with("2401 mm, under a ceiling of 2400 mm")
  expect worker.status("door 0 4000 2400").starts_with("OK")
  expect worker.status("height 2399").starts_with("ERR fit:")
}

test "openings may touch, side by side or one above another, but not overlap" {
  var worker = after("{plain_room}; enter 1; door 1000 800 2000")
  clash = each("1799 500 500 900", "1000 800 300 1999", "1100 100 100 900", "0 4000 2400 0")
  expect worker.status("window {clash}") == "ERR overlap: the door 800 x 2000 at 1000 is in the way"
  expect worker.status("window 1800 500 500 900").starts_with("OK")
  expect worker.status("window 1000 800 300 2000").starts_with("OK")
}

test "walls and openings have quotas" {
  var worker = after("height 2400{"; wall 1000 left".repeat(200)}; enter")
  for i in 0..20 {
    expect worker.status("door {i * 10} 10 2000").starts_with("OK")
  }

  expect worker.status("door 900 10 2000") == "ERR limit: a wall can have 20 openings"
  expect worker.status("wall 1000 left") == "ERR limit: a room can have 200 walls"
}

test "walls can be fixed, inserted and deleted, and keep their openings" {
  var worker = after("{plain_room}; enter 2; door 100 800 2000")
  expect worker.status("fix 2 900 left") == "OK wall 2 is 900 mm, then left"
  expect worker.status("insert 2 500 right") == "OK wall 2 is 500 mm, then right"
  expect worker.status("delete 4").starts_with("OK deleted wall 4")
  expect worker.respond("show").starts_with("""
    OK the ceiling is 2400 mm high
      wall 1 is 4000 mm, then right
      wall 2 is 500 mm, then right
      wall 3 is 900 mm, then left
        opening 1: door 800 x 2000 at 100
      wall 4 is 3000 mm, then right
    ? wall 5:
    """)
  expect worker.status(each("fix 5 1 left", "insert 6 1 left", "delete 5"))
    == "ERR missing: there's no such wall"
}

test "a wall can't be shortened through its door" {
  var worker = after("{plain_room}; enter 2; door 100 800 2000")
  expect worker.status("fix 2 899 right")
    == "ERR fit: the door 800 x 2000 at 100 ends at 900 mm, in a wall of 899 mm"
}

test "check says whether the outline closes" {
  var worker = after(plain_room)
  expect worker.status("check")
    == "OK the outline closes: 4 walls, 14000 mm around, 12.00 m2 of floor"
  _ = worker.status("fix 2 3100 right")
  expect worker.status("check")
    == "ERR open: the walls miss the start by 0 mm along wall 1, and 100 mm across it"
}

test "check says when only the last turn is wrong" {
  var worker = after("{plain_room}; fix 4 3000 left")
  expect worker.status("check") == "ERR open: the last turn doesn't lead into wall 1"
}

const figure_of_eight: Text = "height 2400; wall 2m right; wall 1m right; wall 1m right; "
  + "wall 2m left; wall 1m left; wall 1m left"

test "check names the walls that cross" {
  var worker = after(figure_of_eight)
  expect worker.status("check") == "ERR crossing: wall 4 runs into wall 1"
}

test "a hint ends with the line that puts it right" {
  var worker = after("{plain_room}; fix 3 400 right")
  expect worker.respond("check").lines()[1]
    == "  hint: is a length in the wrong unit? fix 3 4000 right"
  _ = worker.status("fix 3 4000 right")
  expect worker.status("check").starts_with("OK")
}

const finishes = "check; paper 10.05m 53cm 64cm; trim 2.4m; floor 1000 200 8 stack"
const unchecked = "ERR order: the outline has to pass check first"

test "the shopping list has whole packs, lengths and rolls" {
  var worker = after("{plain_room}; {finishes}")
  expect worker.respond("estimate").starts_with("""
    OK shopping list
      floor: 8 packs of 8, boards 1000 x 200 mm (60 used, 4 spare)
      trim: 7 lengths of 2400 mm
      paper: 9 rolls of 10050 x 530 mm, repeat 640 mm
    ? finishes:
    """)
  expect worker.status("skip trim") == "OK no trim"
  expect worker.status("paper 10.05m 53cm 0") == "OK paper: 7 rolls of 10050 x 530 mm"
  expect worker.respond("estimate").contains("4 spare)\n  paper: 7 rolls")
}

test "a patterned paper's line ends with its repeat, when it's chosen and in the list" {
  var worker = after("{plain_room}; height 2200; check")
  (pattern, line) = each(
    ("64", "paper: 7 rolls of 10050 x 530 mm, repeat 64 mm"),
    ("64cm half-drop", "paper: 9 rolls of 10050 x 530 mm, repeat 640 mm, half drop"),
    ("1", "paper: 7 rolls of 10050 x 530 mm, repeat 1 mm"),
    ("", "paper: 7 rolls of 10050 x 530 mm"),
    ("0", "paper: 7 rolls of 10050 x 530 mm"),
    ("0 half-drop", "paper: 7 rolls of 10050 x 530 mm"),
  )
  expect worker.status("paper 10.05m 53cm {pattern}") == "OK {line}"
  expect worker.details("estimate")[0] == line
}

test "a half drop takes 13 rolls for 35 strips, and no more with a door and a window" {
  var worker = after("{rectangle(5000, 4000, height: 2800)}; check")
  line = "paper: 13 rolls of 10050 x 530 mm, repeat 686 mm, half drop"
  expect worker.status("paper 10.05m 53cm 686 half-drop") == "OK {line}"
  expect worker.status("plan paper").starts_with("OK 35 strips")

  worker.type_in("enter 1; door 400 840 2040; enter 3; window 900 1200 1200 900; check")
  expect worker.details("estimate")[0].words().get(1)?.to_int() is some(rolls) and rolls <= 13
}

test "a half drop can take fewer rolls than a straight match" {
  var worker = after("{plain_room}; height 2800; check")
  (pattern, rolls) = each(("686 half-drop", 10), ("64cm half-drop", 12), ("686", 14))
  expect worker.status("paper 10.05m 53cm {pattern}").starts_with("OK paper: {rolls} rolls")
}

test "a product's name is in its line, until it's chosen again" {
  var worker = after("{plain_room}; check")
  (product, finish, rest) = each(
    ("floor 1285 192 9 across", "floor", "7 packs of 9, boards 1285 x 192 mm (56 used, 7 spare)"),
    ("trim 2400", "trim", "7 lengths of 2400 mm"),
    ("paper 10.05m 53cm 64cm", "paper", "9 rolls of 10050 x 530 mm, repeat 640 mm"),
  )
  for (ending, label) in [("as Oak", " (oak)"), ("as no-2", " (no-2)"), ("", "")] {
    expect worker.status("{product} {ending}") == "OK {finish}{label}: {rest}"
    expect worker.status("{product} as light_oak")
      == "ERR usage: a name is 1 to 30 letters, digits or hyphens"
    expect worker.details("estimate") == ["{finish}{label}: {rest}"]
  }
}

test "there are no finishes until the outline passes its check" {
  var worker = after(each(figure_of_eight, "{plain_room}; fix 1 4001 right", "height 2400"))
  expect worker.status("check").starts_with("ERR")
  expect worker.status(each("floor 1000 200 8", "trim 2400", "paper 10m 530", "estimate"))
    == unchecked
}

test "changing a measurement calls for another check" {
  change = each("fix 1 4001 right", "delete 1", "wall 1m left", "height 3m", "enter; door 0 1m 2m")
  var worker = after("{plain_room}; {finishes}; {change}")
  expect worker.status("estimate") == unchecked
}

test "the finishes are planned again for a room that has changed" {
  var worker = after("{plain_room}; {finishes}; height 4m; check")
  expect worker.respond("estimate").contains("paper: 14 rolls")
  worker.type_in("height 9.4m; check")
  expect worker.status(each("estimate", "plan paper"))
    == "ERR short: the paper has to give 9500 mm in one piece, and only 9411 mm can be relied on"
}

test "a new room starts with no finishes" {
  var worker = after("{plain_room}; {finishes}; new; {plain_room}; check")
  expect worker.status("estimate") == "ERR order: choose the finish first"
}

test "a product that makes no sense is refused" {
  var worker = after("{plain_room}; check")
  (line, code) = each(
    ("floor 1000 200 0", "usage"),
    ("floor 1000 200 8 half third", "usage"),
    ("floor 1 1 8", "limit"),
    ("trim 50", "short"),
    ("paper 10m 530 11m", "short"),
    ("paper 10m 530 640 drop", "usage"),
    ("paper 530 10m", "short"),
  )
  expect worker.status(line).starts_with("ERR {code}:")
}

test "a line that can't be read is refused with its reason, and no detail" {
  var worker = after("{plain_room}; check")
  (line, refusal) = each(
    ("floor 1285 192 1001", "usage: a pack holds from 1 to 1000 boards"),
    ("paper 2m 53cm 2001", "short: the paper's repeat is longer than its roll"),
    (
      "swap black oak floor 1285 192 9 half",
      "usage: each floor keeps its own direction and stagger",
    ),
    ("measure 4000", "unknown: that isn't a command, and help lists them"),
  )
  expect worker.ask(line) == "ERR {refusal}"
}

test "a plan says where each piece goes, and what it's cut from" {
  var worker = after("{plain_room}; enter 1; door 0 800 2000; {finishes}")
  expect worker.respond("plan paper").starts_with("""
    OK 27 strips, with 50 mm over at both ends of each piece; measure every roll from the same motif
      strip 1: wall 1, at 0
        500 mm at depth 0: roll 1, 7680 to 8180
      strip 2: wall 1, at 530
        2500 mm at depth 0: roll 1, 0 to 2500
    """)
  expect worker.respond("plan trim").starts_with("""
    OK 8 pieces, each with 50 mm over for mitres
      wall 1
        2400 mm at 800: length 1, 0 to 2400
    """)
  expect worker.respond("plan floor").starts_with("""
    OK 15 rows; from the start of wall 1, x is along it and y is into the room
      row 1: 200 mm wide, at y 0
        1000 mm at x 0: board 1, 0 to 1000
        1000 mm at x 1000: board 2, 0 to 1000
    """)
  _ = worker.status("skip floor")
  expect worker.status("plan floor") == "ERR order: choose the finish first"
}

test "skirting stops at a French window whose sill is under 100 mm" {
  sill = each(20, 99, 100)
  var worker = after("{plain_room}; enter 1; window 1000 1800 2100 {sill}; check")
  (lengths, pieces) = if sill < 100 {
    (6, "1050 mm at 0, 1250 mm at 2800")
  } else {
    (7, "2400 mm at 0, 1700 mm at 2350")
  }

  expect worker.status("trim 2400") == "OK trim: {lengths} lengths of 2400 mm"
  places = worker.details("plan trim").map(line => "{line.cut(':').0.trim()}")
  expect places[..4].join(", ") == "wall 1, {pieces}, wall 2"
}

// ## Any conversation

const numbers: List<Text> = [
  "0", "1", "2", "4", "5", "51", "530", "3m", "4m", "100m", "-1", "9223372036854775807",
]

type Pick = Int where 0 <= it < 12

data Said { verb: Verb, picks: [Pick; 7] }

// Fills in the command's usage, so that most lines get past the parser.
fn Said.line(self) -> Text {
  var line: Text = @verb.name
  for i, slot in @verb.arguments.words().list() {
    if slot.starts_with("[") and @picks[i] == 0 { break }
    name = slot.trim_chars(ascii_set("[]"))
    choices = if name == name.upper_ascii() {
      numbers
    } else {
      name.split('|').map(word => "{word}")
    }

    line.add(" {choices[@picks[i] % choices.size]}")
  }

  line
}

test "every line gets a status and a prompt, and a refused one changes nothing" (said: List<Said>)
    with saved_state.Store = database.open() {
  var worker = after("{plain_room}; {finishes}")
  database.upkeep().run(() => {
    for step in said.filter(each => each.verb is not :quit) {
      before = copy worker
      lines = worker.respond(step.line()).lines().map(line => "{line}")
      expect lines[0].starts_with("OK ") or (lines[0].starts_with("ERR ") and worker == before)
      expect lines[1..lines.size - 1].all(line => line.starts_with("  "))
      expect lines[lines.size - 1].starts_with("? ")
    }
  })
}

test "an export enters the same room again" {
  var worker = after("{plain_room}; enter 2; door 100 800 2000; window 1m 1200 1100 900")
  lines = worker.respond("export").lines().map(line => "{line}")
  var other = after("{figure_of_eight}; {lines[1..lines.size - 1].join("; ")}")
  _ = worker.status("leave")
  expect other.respond("show") == worker.respond("show")
}

test "an export is the lines that were typed, for any room" (sketch: Sketch) {
  site = sketch.site()
  expect_holds(after(site.typed().join("; ")), site)
}

// The export is this site, and pasting it over another room gives the same measurements. It's
// pasted with the indent that it was sent with.
fn expect_holds(take worker: Dialogue, site: Site) {
  exported = worker.details("export")
  expect exported == ["new"] + site.typed()
  var other = after("{figure_of_eight}; {exported.join(";   ")}")
  expect other.details("show") == worker.details("show")
}

// ## A worker's notebook
// A plain model of measuring. It makes any change, and then looks at whether everything still fits.

data Notebook { site: Site, entered: Int? = none }

fn Notebook.all_fits(self) -> Bool {
  @site.walls.all(wall => {
    var taken = Set<(Int, Int)>()
    for hole in wall.openings {
      for x in hole.offset..hole.offset + hole.width {
        for y in hole.sill..hole.sill + hole.height {
          if x >= wall.leg.length or y >= @site.height or not taken.add((x, y)) { return false }
        }
      }
    }

    true
  })
}

// Makes up a change in a tiny room. Returns its line, and false if it names something that isn't
// there.
fn Notebook.change(edit self, edit rng: random.Rng) -> (Text, Bool) {
  count = @site.walls.size
  wall = rng.below(count + 2)
  leg = Leg { length: 1 + rng.below(6), turn: if rng.below(2) == 0 { :left } else { :right } }
  match rng.below(16) {
    0 => {
      @site.height = 1 + rng.below(5)
      ("height {@site.height}", true)
    }
    1 => {
      @site.walls.push(SiteWall { leg, openings: [] })
      @entered = none
      ("wall {leg.length} {leg.turn.name}", true)
    }
    2 => {
      if wall <= count { @site.walls.insert(wall, SiteWall { leg, openings: [] }) }
      @entered = none
      ("insert {wall + 1} {leg.length} {leg.turn.name}", wall <= count)
    }
    3 => {
      if wall < count { @site.walls[wall].leg = leg }
      @entered = none
      ("fix {wall + 1} {leg.length} {leg.turn.name}", wall < count)
    }
    4 => {
      if wall < count { _ = @site.walls.remove(wall) }
      @entered = none
      ("delete {wall + 1}", wall < count)
    }
    5 => ("leave", @entered.take() is not none)
    6..=8 => {
      @entered = wall
      ("enter {wall + 1}", wall < count)
    }
    9 => {
      index = rng.below(3)
      line = "remove {index + 1}"
      edit holder = @site.walls.get(@entered else -1) else return (line, false)
      if index >= holder.openings.size { return (line, false) }
      _ = holder.openings.remove(index)
      (line, true)
    }
    else => {
      is_door = rng.below(2) == 0
      opening = Opening {
        kind: if is_door { :door } else { :window },
        offset: rng.below(4),
        width: 1 + rng.below(2),
        height: 1 + rng.below(2),
        sill: if is_door { 0 } else { rng.below(3) },
      }

      if @entered is some(index) { @site.walls[index].openings.push(opening) }
      (rooms.typed_opening(opening), @entered is not none)
    }
  }
}

test "the server accepts and keeps just what a notebook would" (seed: u64) {
  var rng = random.new(seed), worker = after("height 4")
  var notebook = Notebook { site: Site { height: 4, walls: [], tiles: [] } }
  for _ in 0..100 {
    var draft = copy notebook
    (line, is_there) = draft.change(edit rng)
    is_valid = is_there and draft.all_fits()
    expect worker.status(line).starts_with(if is_valid { "OK " } else { "ERR " })
    if is_valid { notebook = draft }
    expect_holds(worker, notebook.site)
  }
}
