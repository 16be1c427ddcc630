import random
import ./describe
import ./dialogue { Dialogue }
import ./rooms { Site, SiteWall, Sketch }
import ./workers { after, Worker }

fn hints_for(legs: Str) -> List<Text> {
  suggest(rooms.measured(legs)).hints.map(hint => describe.hint(hint))
}

test "a sound outline needs no hints" {
  expect hints_for(each(rooms.rectangle_legs, rooms.l_shape_legs)).is_empty()
}

test "the first hint names the slip" {
  (legs, expected) = each(
    ("5230r 2110r 1720r 1940r 3510r 4050r", "is a turn the wrong way? fix 3 1720 left"),
    ("5230r 2110r 1720l 1940r 3510r 4050l", "is a turn the wrong way? fix 6 4050 right"),
    ("5230r 211r 1720l 1940r 3510r 4050r", "is a length in the wrong unit? fix 2 2110 right"),
    ("5230r 2110r 1720l 1940r 3150r 4050r", "are two digits swapped? fix 5 3510 right"),
    ("5230r 2110r 2110r 1720l 1940r 3510r 4050r", "was a wall entered twice? delete 3"),
    ("5230r 2110r 1940r 3510r 4050r", "was a wall missed? insert 3 1720 left"),
    ("4000r 3000r 4000r", "was a wall missed? insert 4 3000 right"),
    (
      "5230r 2110l 1720r 1940r 3510r 4050r",
      "are two turns swapped? fix 2 2110 right; fix 3 1720 left",
    ),
  )
  expect hints_for(legs)[0] == "hint: {expected}"
}

test "a wall that's measured a second time is named" {
  (legs, expected) = each(
    ("4000r 3000r 4000r 3000r 4000r", "delete 5"),
    ("4000r 3000r 3002r 4000r 3000r", "delete 3"),
  )
  expect hints_for(legs).first() == "hint: was a wall entered twice? {expected}"
}

test "tape error is closed by lengthening, and doesn't hide a blunder" {
  expect hints_for("4004r 3000r 4000r 3020r")
    == ["hint: is it just tape error? fix 3 4004 right; fix 2 3020 right"]
  expect hints_for("4004r 3000l 4000r 3000r")
    == ["hint: is a turn the wrong way? fix 2 3000 right; fix 3 4004 right"]
}

test "a gap in both directions is put down to two lengths" {
  expect hints_for("5230r 211r 1720l 1940r 3150r 4050r")[0]
    == "hint: are two lengths wrong? fix 5 3510 right; fix 2 2110 right"
}

test "a wall isn't suspected of being too short for its own door" {
  var measured = rooms.measured("4100r 3000r 4000r 3000r")
  expect suggest(measured).hints.size == 2
  measured.add_opening(0, survey.Opening {
    kind: :door,
    offset: 3250,
    width: 800,
    height: 2000,
    sill: 0,
  })

  expect suggest(measured).hints.map(hint => describe.hint(hint))
    == ["hint: was a length misread? fix 3 4100 right"]
}

test "a wrong length is still suspected when the likeliest reading wouldn't fit" {
  // Wall 1 is really 3153 mm. With its digits swapped back it's 3150, which would cut the door.
  var measured = rooms.measured("3510r 3000r 3153r 3000r")
  measured.add_opening(0, survey.Opening {
    kind: :door,
    offset: 2353,
    width: 800,
    height: 2000,
    sill: 0,
  })

  expect suggest(measured).hints.map(hint => describe.hint(hint)) == [
    "hint: are two digits swapped? fix 3 3510 right",
    "hint: are two digits swapped? fix 1 3153 right",
  ]

  // Wall 12 is really 60 mm. In another unit it's 56, and the outline would cross itself.
  expect hints_for("1r 1l 2r 63r 1r 1l 1l 1r 2r 1l 1r 560r 1r 57l 1l 58l 1r 1r 1l 1r")
    .has("hint: is a length in the wrong unit? fix 12 60 right")
}

test "whichever length is misread, one of the hints is the truth" {
  truth = rooms.measured(rooms.l_shape_legs)
  wall = each(0..6)
  var measured = truth
  measured.correct(resized(truth, wall, truth.walls[wall].leg.length + each(-1000, -50, 21, 3000)))
  expect suggest(measured).hints.any(hint => corrected(measured, hint.corrections) == truth)
}

type Slip = wrong_turn | misread | missed | measured_twice | walked_past_the_start

type TapeError = Int where -20 <= it <= 20

// What the worker enters, having made this slip at this wall.
fn Slip.made_in(self, site: Site, wall: Size, error: TapeError) -> List<SiteWall> {
  var walls = copy site.walls
  match self {
    :wrong_turn => walls[wall].leg.turn = if walls[wall].leg.turn is :left { :right } else { :left }
    :misread => walls[wall].leg.length += 500
    :missed => _ = walls.remove(wall)
    :measured_twice => walls.insert(wall + 1, measured_again(site, wall, error))
    :walked_past_the_start => walls.push(measured_again(site, 0, error))
  }

  walls
}

// The second entry has openings of its own, which may overlap those of the first.
fn measured_again(site: Site, wall: Size, error: TapeError) -> SiteWall {
  leg = site.walls[wall].leg
  length = max(leg.length + error, 1)
  var rng = random.new(u64(length))
  SiteWall {
    leg: Leg { ..leg, length },
    openings: rooms.cut_openings(edit rng, length, site.height),
  }
}

// Some hint leads back to the real room, give or take tape error, unless five others come first.
fn check_is_hinted(site: Site, slip: Slip, wall: Size, error: TapeError) {
  slipped = wall % site.walls.size
  var measured = Survey(site.height)
  for i, entry in slip.made_in(site, slipped, error) { measured.correct(:insert(i, entry.leg)) }

  // A worker who misses the first wall has started at the second.
  legs = site.walls.map(each => each.leg)
  start = if slip is :missed and slipped == 0 { 1 } else { 0 }
  truth = legs[start..] + legs[..start]

  hints = suggest(measured).hints
  expect hints.size == 5 or hints.any(hint => {
    var mended = copy measured
    for correction in hint.corrections { mended.correct(correction) }
    is_about(mended.walls.map(each => each.leg), truth)
  })
}

fn is_about(legs: [Leg], truth: [Leg]) -> Bool {
  if legs.size != truth.size { return false }
  for i, leg in legs {
    if leg.turn != truth[i].turn or (leg.length - truth[i].length).abs() > 20 { return false }
  }

  true
}

test "one slip at any wall of any room is among the hints" (
  sketch: Sketch,
  slip: Slip,
  wall: Size,
  error: TapeError,
) {
  check_is_hinted(sketch.site(), slip, wall, error)
}

test "each slip is among the hints in ordinary rooms" {
  seed = each(0..21)
  check_is_hinted(rooms.drawn(u32(seed)), each(Slip.all), seed, [0, -20, 20][seed % 3])
}

test "any hint, once followed, gives a sound outline" (legs: List<Leg>) {
  var measured = Survey(2400)
  for leg in legs.first_items(survey.max_walls) { measured.correct(:insert(0, leg)) }
  for hint in suggest(measured).hints {
    var mended = copy measured
    for correction in hint.corrections { mended.correct(correction) }
    expect outline.enclose(mended).survey == mended
  }
}

// ## Following a hint
// These type a hint's own words into the dialogue, as a worker would.

fn commands_in(hint: Str) -> Str { hint.cut_text("? ").1 else panic("not a hint: {hint}") }

fn follow(edit worker: Dialogue, hint: Str) { worker.type_in("{commands_in(hint)}; check") }

// Each wall is its length and then any openings, as in "4000; door 400 840 2040". It turns right.
fn walked(walls: [Str]) -> Dialogue {
  var worker = after("new; height 2400")
  for wall in walls {
    (length, openings) = wall.cut_text("; ")
    worker.type_in("wall {length} right")
    if openings is some(lines) { worker.type_in("enter; {lines}") }
  }

  worker
}

const twice = "hint: was a wall entered twice?"

test "a wall that's entered twice keeps the door of one entry and the window of the other" {
  var worker =
    walked(["4000; door 400 840 2040", "3000", "4000", "3000", "4000; window 2000 1200 1200 900"])
  hint = worker.details("check")[0]
  follow(edit worker, hint)
  expect worker.details("enter 1")
    == ["opening 1: door 840 x 2040 at 400", "opening 2: window 1200 x 1200 at 2000 (sill 900)"]
  expect hint == "{twice} delete 5; enter 1; window 2000 1200 1200 900; leave"
}

test "walking past the start and entering a door there doesn't turn the floor" {
  var worker = walked(["4000", "3000", "4000", "3000", "4000; door 400 840 2040"])
  hints = worker.details("check")
  follow(edit worker, hints[0])
  expect worker.respond("floor 1285 192 9 along")
    .starts_with("OK floor: 6 packs of 9, boards 1285 x 192 mm (54 used, 0 spare)\n")
  expect hints == ["{twice} delete 5; enter 1; door 400 840 2040; leave"]
}

test "wall 1 is lengthened to take the door of a longer last wall" {
  var worker =
    walked(["4000; window 900 1200 1200 900", "3000", "4000", "3000", "4004; door 3164 840 2040"])
  hint = worker.details("check")[0]
  follow(edit worker, hint)
  expect worker.details("show") == [
    "wall 1 is 4004 mm, then right",
    "  opening 1: window 1200 x 1200 at 900 (sill 900)",
    "  opening 2: door 840 x 2040 at 3164",
    "wall 2 is 3000 mm, then right",
    "wall 3 is 4004 mm, then right",
    "wall 4 is 3000 mm, then right",
  ]
}

test "a wall that was missed at the start goes after the last" {
  var worker = walked(["4000", "3000", "4000"])
  expect worker.details("check") == ["hint: was a wall missed? insert 4 3000 right"]
}

test "a wall with a wrong turn and tape error is fixed once" {
  expect hints_for("4000r 3000l 4000r 3004r") == ["hint: is a turn the wrong way? fix 2 3004 right"]
}

test "the shorter entry is deleted, and an opening that was measured again is left out" {
  (window, carried) =
    each(("; window 1500 600 600 1200", "; enter 2; window 1500 600 600 1200; leave"), ("", ""))
  var worker =
    walked(["4000", "3000; door 100 840 2040{window}", "3002; door 102 840 2040", "4000", "3000"])
  hint = worker.details("check")[0]
  expect hint == "{twice} delete 2; fix 4 3002 right{carried}"
  follow(edit worker, hint)
}

test "of two neighbours, which is kept depends on its length only if both have openings" {
  (door, window) = ("door 400 840 2040", "window 2802 1200 1200 900")
  (first, second, commands) = each(
    ("4000", "4002", "delete 2"),
    ("4000; {door}", "4002", "delete 2"),
    ("4002", "4000; {door}", "delete 1"),
    ("4002; {window}", "4000; {door}", "delete 2; fix 3 4002 right; enter 1; {door}; leave"),
    ("4000; {door}", "4002; {window}", "delete 1; fix 3 4002 right; enter 1; {door}; leave"),
  )
  var worker = walked([first, second, "3000", "4000", "3000"])
  hint = worker.details("check")[0]
  expect hint == "{twice} {commands}"
  follow(edit worker, hint)
}

test "a last wall that repeats wall 1 is deleted, and lengthens it only if it has openings" {
  (door, window) = ("door 400 840 2040", "window 2802 1200 1200 900")
  (first, second, commands) = each(
    ("4000", "4002", "delete 5"),
    ("4000; {door}", "4002", "delete 5"),
    ("4002", "4000; {door}", "delete 5; fix 3 4002 right; enter 1; {door}; leave"),
    ("4002; {window}", "4000; {door}", "delete 5; fix 3 4002 right; enter 1; {door}; leave"),
    (
      "4000; {door}",
      "4002; {window}",
      "delete 5; fix 1 4002 right; fix 3 4002 right; enter 1; {window}; leave",
    ),
    ("4000; {door}", "4002; {door}", "delete 5; fix 1 4002 right; fix 3 4002 right"),
    ("3990", "3995; {door}", "delete 5; fix 1 4000 right; enter 1; {door}; leave"),
  )
  var worker = walked([first, "3000", "4000", "3000", second])
  hint = worker.details("check")[0]
  expect hint == "{twice} {commands}"
  follow(edit worker, hint)
}

test "any of five equal walls could be the extra one, so the last isn't the first to be named" {
  var worker = walked(["3000", "3000; door 400 840 2040", "3000", "3000", "3000"])
  expect worker.details("check") == [1, 3, 4, 5].map(wall => "{twice} delete {wall}")
}

test "an outline that no one slip explains gets no hint" {
  var worker = walked(["4000", "3000", "3500", "2000", "1000"])
  expect worker.ask("check") == """
    ERR open: the walls miss the start by 1500 mm along wall 1, and 1000 mm across it
      no one slip explains it, so type show and go round again
    """
}

test "two guesses that come to the same commands give one hint" {
  door = "door 400 840 2040"
  var worker = walked(["4000; {door}", "4004", "4004", "4004; {door}", "4004; {door}"])
  expect worker.details("check").count(hint => hint == "{twice} delete 5; fix 1 4004 right") == 1
}

test "openings that only touch a kept one are carried, in their order" {
  touching = "door 1240 840 2040; window 400 840 300 2040; window 0 400 2040 0"
  var worker = walked(["4000; door 400 840 2040", "4000; {touching}", "3000", "4000", "3000"])
  hint = worker.details("check")[0]
  expect hint == "{twice} delete 2; enter 1; {touching}; leave"
  follow(edit worker, hint)
}

test "a doubled wall is named only if the kept entry would have at most 20 openings" {
  count = each(20, 21)
  doors = List.filled_by(count, i => "door {i * 100} 90 2000")

  // Ten doors are in both entries, and count once.
  (first, second) = (doors[..15].join("; "), doors[5..].join("; "))
  var worker = walked(["4000; {first}", "3000", "4000", "3000", "4000; {second}"])
  offered = worker.details("check").filter(line => line.starts_with(twice))
  expect offered.size == if count == 20 { 1 } else { 0 }
  for hint in offered { follow(edit worker, hint) }
}

// The doors and windows of each wall, as they're typed.
fn openings_in(lines: [Text]) -> List<List<Text>> {
  var walls = List<List<Text>>()
  for line in lines {
    match line.cut(' ').0 {
      "wall" => walls.push([])
      "door" | "window" => walls[walls.size - 1].push(line)
      else => {}
    }
  }

  walls
}

// What's left if two entries are one wall. The kept one gains each opening that it has room for.
fn merged(take site: Site, kept: Size, deleted: Size) -> Site {
  gained =
    site.walls[deleted].openings.filter(each => rooms.is_clear(each, site.walls[kept].openings))
  site.walls[kept].openings.append(gained)
  _ = site.walls.remove(deleted)
  site
}

// Every opening is on its own wall. A wall that's gone was a second entry of one next to it.
fn has_every_opening(now: [List<Text>], entered: Site) -> Bool {
  before = openings_in(entered.typed())
  if now == before { return true }
  for i in 0..=before.size {
    if now == before[..i] + [List<Text>()] + before[i..] { return true }
  }

  for i, wall in entered.walls {
    next = (i + 1) % entered.walls.size
    if not is_about([wall.leg], [entered.walls[next].leg]) { continue }
    for site in [merged(entered, i, next), merged(entered, next, i)] {
      if now == openings_in(site.typed()) { return true }
    }
  }

  false
}

// Follows each wall through a hint's commands by the number that it was entered with.
fn check_wall_numbers(hint: Str, entered: Site) {
  var numbers = List.filled_by(entered.walls.size, i => i + 1), fixed = Set<Int>()
  for command in commands_in(hint).split_text("; ") {
    words = command.words().list()
    number = words.get(1)?.to_int() else continue
    match words[0] {
      "insert" => numbers.insert(number - 1, 0)
      "delete" => _ = numbers.remove(number - 1)
      "fix" => expect fixed.add(numbers[number - 1])
      else => {}
    }
  }

  // If wall 1 was entered twice running, either entry is the wall where the worker started.
  is_doubled = is_about([entered.walls[0].leg], [entered.walls[1].leg])
  expect numbers[0] == 1 or (numbers[0] == 2 and is_doubled)
}

// Tries the slip by itself, and then with tape error in the next wall that runs the same way.
fn check_each_hint(site: Site, slip: Slip, wall: Size, error: TapeError) {
  slipped = wall % site.walls.size
  var entered = Site { ..site, walls: slip.made_in(site, slipped, error) }
  follow_each_hint(entered)
  entered.walls[(slipped + 2) % entered.walls.size].leg.length += error.abs()
  follow_each_hint(entered)
}

fn follow_each_hint(entered: Site) {
  var worker = after(entered.typed().join("; "))
  for hint in worker.details("check").filter(line => line.starts_with("hint: ")) {
    var follower = copy worker
    follow(edit follower, hint)
    expect has_every_opening(openings_in(follower.details("export")), entered)
    check_wall_numbers(hint, entered)
  }
}

test "any hint can be typed in, passes the check, and keeps wall 1 and every opening" (
  sketch: Sketch,
  slip: Slip,
  wall: Size,
  error: TapeError,
) {
  check_each_hint(sketch.site(), slip, wall, error)
}

test "each hint in ordinary rooms can be typed in, and keeps wall 1 and every opening" {
  seed = each(0..30)
  check_each_hint(rooms.drawn(u32(seed)), each(Slip.all), seed, [0, -20, 20][seed % 3])
}

// ## More suspects than hints

fn entered(legs: Str) -> Dialogue { after(describe.script(rooms.measured(legs)).join("; ")) }

// The first wall that a hint's commands name.
fn wall_in(hint: Str) -> Int {
  commands_in(hint).words().get(1)?.to_int() else panic("no wall in {hint}")
}

test "a wrong wall that five hints leave out is named after them" {
  var worker = entered("3240r 4580r 630r 380l 1090l 380r 3320r 4580r 400r 340l 1130l 340r")
  lines = worker.details("check")
  expect lines[..5].map(hint => wall_in(hint)) == [3, 1, 9, 11, 5]
  expect lines[5..] == ["also measure: wall 7"]
  worker.type_in("fix 7 3050 right; check")
}

test "a wall isn't named after the hints if its door wouldn't fit the other length" {
  var worker = entered("3240r 4580r 630r 380l 1090l 380r 3320r 4580r 400r 340l 1130l 340r")
  hints = worker.details("check")[..5]
  worker.type_in("enter 7; door 2210 840 2040")
  expect worker.details("check") == hints + ["also measure: wall 7"]
  worker.type_in("remove 1; door 2211 840 2040")
  expect worker.details("check") == hints
}

test "several more suspects are named by rising number" {
  var worker = entered(
    "3240r 4580r 630r 380l 1090l 380r 1200r 380l 900l 380r 1220r 4580r 400r 340l 1130l 340r"
  )
  lines = worker.details("check")
  expect lines[..5].map(hint => wall_in(hint)) == [3, 1, 13, 15, 5]
  expect lines[5..] == ["also measure: walls 7, 9, 11"]
}

const length_questions: List<Text> = [
  "is a length in the wrong unit?",
  "are two digits swapped?",
  "was a length misread?",
]

// The numbers of the walls that would close the outline, if they alone were `gap` longer or
// shorter.
fn walls_that_could_be_out(measured: Survey, gap: Int) -> List<Int> {
  var numbers = List<Int>()
  for i, wall in measured.walls {
    for change in [-gap, gap] {
      length = Length.of(wall.leg.length + change) else continue
      var trial = copy measured
      trial.correct(:fix(i, Leg { ..wall.leg, length })) catch _ { continue }
      _ = outline.enclose(trial) catch _ { continue }
      numbers.push(i + 1)
    }
  }

  numbers
}

fn check_suspects_are_named(site: Site, wall: Size, error: Int) {
  // A wall that can't be that much too short is that much too long.
  wrong = wall % site.walls.size
  SiteWall { leg, openings } = site.walls[wrong]
  least = openings.map(opening => opening.end()).max() else 1
  length = if leg.length + error >= least { leg.length + error } else { leg.length - error }
  var measured = copy site.room().survey
  measured.correct(:fix(wrong, Leg { ..leg, length }))

  var worker = after(describe.script(measured).join("; "))
  lines = worker.details("check")
  hints = lines.first_items(5)
  hinted = hints
    .filter(hint => length_questions.any(question => hint.starts_with("hint: {question}")))
    .map(hint => wall_in(hint))

  suspects = walls_that_could_be_out(measured, error.abs())
  expect suspects.has(wrong + 1) and hints.all(hint => hint.starts_with("hint: "))
  others = suspects.filter(number => not hinted.has(number)).map(number => "{number}")
  noun = if others.size == 1 { "wall" } else { "walls" }
  expect lines[hints.size..]
    == if others.is_empty() { [] } else { ["also measure: {noun} {others.join(", ")}"] }
}

type Blunder = Int where 21 <= it <= 2_000

test "check names every wall whose length alone could be what's wrong" (
  sketch: Sketch,
  wall: Size,
  error: Blunder,
  is_short: Bool,
) {
  check_suspects_are_named(sketch.site(), wall, if is_short { -error } else { error })
}

test "check names every such wall in ordinary rooms" {
  seed = each(0..30)
  check_suspects_are_named(rooms.drawn(u32(seed)), seed, each(-270, -21, 21, 1_000))
}

test "tape error the other way hides no suspect, and two wrong lengths add none" {
  (second, last) = each((4590, "also measure: wall 7"), (4680, "hint: are two lengths wrong?"))
  var worker = entered("3240r {second}r 630r 380l 1090l 380r 3320r 4580r 400r 340l 1130l 340r")
  lines = worker.details("check")
  expect lines[lines.size - 1].starts_with(last)
}
