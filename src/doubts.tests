// Which sizes are doubted, and which replies say so.
import system { FakeDisk, FakeEnv }
import server/saved_state
import ./dialogue { Dialogue }
import ./jobs { database }
import ./rooms
import ./workers { after, plain_room, rectangle, square_room, Worker }

with Env = FakeEnv {}, Fs, Disk, FileInfo, FileControl = FakeDisk.new()
with saved_state.Store = database.open_in("data")

test "a room that closes in the wrong unit is doubted" {
  expect about_room(rooms.measured(rooms.rectangle_legs)).is_empty()
  expect about_room(rooms.measured("400r 300r 400r 300r", 240))
    == [:short_walls, :unlikely_ceiling(240)]
}

test "an unlikely size is planned as typed, and doubted" {
  var worker = after("{plain_room}; height 2200; check")
  expect worker.respond("floor 128 19 9").starts_with("""
    OK floor: 551 packs of 9, boards 128 x 19 mm (4951 used, 8 spare)
      hint: is the board length really 128 mm?
      hint: is the board width really 19 mm?
    ? finishes:
    """)
  for line in ["floor 300 50 9", "trim 1000", "paper 10.05m 200 100"] {
    expect worker.details(line).is_empty()
  }

  expect worker.details("estimate").map(line => "{line.cut(':').0}") == ["floor", "trim", "paper"]
}

test "each size is doubted just under its limit, and plain paper's repeat never is" {
  var worker = after("{plain_room}; height 2200; check")
  (line, doubted) = each(
    ("floor 299 50 9", "board length really 299"),
    ("floor 300 49 9", "board width really 49"),
    ("trim 999", "skirting length really 999"),
    ("paper 10.05m 199", "paper width really 199"),
    ("paper 10.05m 53cm 99", "repeat really 99"),
    ("paper 10.05m 53cm 64", "repeat really 64"),
    ("paper 10.05m 53cm 1", "repeat really 1"),
  )
  expect worker.details(line) == ["hint: is the {doubted} mm?"]
  for pattern in ["", "0", "64cm half-drop"] {
    expect worker.details("paper 10.05m 53cm {pattern}").is_empty()
  }
}

test "the list ends with the doubts about the products that are now chosen" {
  var worker = after("{plain_room}; height 2200; check; paper 10.05m 53 64cm; trim 240")
  expect worker.respond("estimate").starts_with("""
    OK shopping list
      trim: 75 lengths of 240 mm
      paper: 89 rolls of 10050 x 53 mm, repeat 640 mm
      hint: is the skirting length really 240 mm?
      hint: is the paper width really 53 mm?
    ? finishes:
    """)
  for line in ["paper 10.05m 53 64", "skip trim", "floor 128 192 9"] { _ = worker.status(line) }
  expect worker.details("estimate")[2..] == [
    "hint: is the board length really 128 mm?",
    "hint: is the paper width really 53 mm?",
    "hint: is the repeat really 64 mm?",
  ]
}

// ## In a job's order

test "an order gives each line's doubts, and then the rooms with no finishes" {
  database.upkeep().run(() => {
    var ann = after("{square_room}; check; save smith d; save smith a; save smith b")
    ann.type_in("paper 10m 150 as thin; trim 900; save smith c")
    var bo = Dialogue()
    expect bo.ask("order smith") == """
      OK order for smith: 4 rooms
        trim: 16 lengths of 900 mm, for b
        trim: 16 lengths of 900 mm, for c
        paper (thin): 40 rolls of 10000 x 150 mm, for b, c
        hint: is the skirting length really 900 mm?
        hint: is the skirting length really 900 mm?
        hint: is the paper width really 150 mm?
        hint: room a has no finishes
        hint: room d has no finishes
      """
    expect bo == Dialogue()
    ann.type_in("estimate")
  })
}

test "an estimate and an order end with the doubts about their rooms" {
  database.upkeep().run(() => {
    var ann = after("{rectangle(4000, 3000, height: 240)}; check; trim 420; paper 10.05m 53cm")
    expect ann.ask("estimate") == """
      OK shopping list
        trim: 39 lengths of 420 mm
        paper: 1 roll of 10050 x 530 mm
        hint: is the skirting length really 420 mm?
        hint: is the ceiling really 240 mm high?
      """

    ann.type_in("save grey hall; new; {rectangle(400, 300)}; check; save grey attic")
    expect ann.ask("order grey") == """
      OK order for grey: 2 rooms
        trim: 39 lengths of 420 mm, for hall
        paper: 1 roll of 10050 x 530 mm, for hall
        hint: is the skirting length really 420 mm?
        hint: room attic has no finishes
        hint: room attic: every wall is under a metre, so are they in the right unit?
        hint: room hall: is the ceiling really 240 mm high?
      """
  })
}

test "only an order names the room that it doubts" {
  database.upkeep().run(() => {
    var ann = after("{rectangle(900, 580, height: 6001)}; check")
    ann.type_in("trim 2400; floor 290 45 10 stack; save white box")
    expect ann.ask("order white") == """
      OK order for white: 1 room
        floor: 6 packs of 10, boards 290 x 45 mm (52 used, 8 spare), for box
        trim: 2 lengths of 2400 mm, for box
        hint: is the board length really 290 mm?
        hint: is the board width really 45 mm?
        hint: room box: every wall is under a metre, so are they in the right unit?
        hint: room box: is the ceiling really 6001 mm high?
      """
    expect ann.details("estimate") == ann.details("order white")
      .map(line => line.replace(", for box", "").replace("room box: ", ""))
  })
}

// These are on both sides of each limit for a doubt.
const ceilings = [240, 1_499, 1_500, 2_400, 6_000, 6_001]
const sides = [300, 999, 1_000, 4_000]
const products: List<Text> = ["skip trim", "trim 420", "floor 1285 192 9 as oak", "paper 10m 53cm"]

type Pick = Int where 0 <= it < 12

data Visit { ceiling: Pick, length: Pick, width: Pick, finish: Pick }

test "every shopping list ends with what check doubts about its rooms" (visits: [Visit; 3]) {
  database.upkeep().run(() => {
    var ann = after("{square_room}; check; trim 3m; save grey porch"), expected = List<Text>()
    for i, visit in visits {
      name = ["a", "a-b", "a1"][i]
      room = rectangle(sides[visit.length % 4], sides[visit.width % 4], ceilings[visit.ceiling % 6])
      ann.type_in("new; {room}; save grey {name}")
      doubts = ann.details("check")
      expected.append(doubts.map(doubt => doubt.replace("hint: ", "hint: room {name}: ")))

      // A room with no finish is refused an estimate, and a refusal has no doubts.
      product_doubts = ann.details(products[visit.finish % 4])
      hints = ann.details("estimate").filter(line => line.starts_with("hint: "))
      expect hints == if visit.finish % 4 == 0 { [] } else { product_doubts + doubts }
    }

    order = ann.details("order grey")
    expect order.last_items(expected.size) == expected
    expect order.count(line => line.starts_with("hint: room") and line.ends_with("?"))
      == expected.size

    ann.type_in("open grey porch; enter")
    expect ann.details("order grey") == ["room porch"]
  })
}
