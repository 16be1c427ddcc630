// Workers who share a real store, on a fake disk. Crashes and races are in main.tests.
import system { FakeDisk, FakeEnv }
import ./dialogue { Dialogue }
import ./flooring { Boards }
import ./workers { after, plain_room, rectangle, Worker }

with Env = FakeEnv {}, Fs, Disk, FileInfo, FileControl = FakeDisk.new()
with saved_state.Store = database.open_in("data")

const square: Text = rectangle(3000, 3000)
const gone = "ERR gone: this room was taken over or forgotten, so type open or new"

test "a room that's opened is as its last change left it, whatever that was" {
  (change, summary) = each(
    ("check", "4 walls, checked"),
    ("check; show; export; plan trim; estimate", "4 walls, checked"),
    ("check; paper 10m 53cm 64cm half-drop as fern", "4 walls, checked"),
    ("check; floor 1285 192 9 across half; trim 3m", "4 walls, checked"),
    ("check; skip trim", "4 walls, checked"),
    ("check; height 3m", "4 walls, not checked"),
    ("check; enter 2", "4 walls, not checked"),
    ("check; fix 1 3m right", "4 walls, not checked"),
    ("wall 1m left", "5 walls, not checked"),
    ("insert 1 1m left", "5 walls, not checked"),
    ("delete 2", "3 walls, not checked"),
    ("window 1m 1m 1m 1m", "4 walls, not checked"),
    ("remove 1", "4 walls, not checked"),
  )
  database.upkeep().run(() => {
    var ann = after("{square}; check; trim 2400 as torus; enter 1; door 0 800 2000")
    ann.type_in("save smith hall; {change}")
    probes = ["show", "estimate", "check", "estimate", "plan floor"]
    var unsaved = after("{square}; check; trim 2400 as torus; enter 1; door 0 800 2000; {change}")

    var bo = after("height 1m")
    expect bo.ask("open Smith HALL") == "OK opened smith hall: {summary}"
    expect bo.ask("leave") == "ERR order: enter a wall first"
    for line in probes { expect bo.ask(line) == unsaved.ask(line) }
  })
}

test "a room that's been taken over is gone, until open or new" {
  database.upkeep().run(() => {
    var ann = after("{square}; check; trim 2400; save smith hall")
    var bo = after("open smith hall")
    lines = """
      height 3m;wall 1m left;enter;door 0 1m 2m;window 0 1m 1m 1m;remove 1;leave;fix 1 1m left;
      insert 1 1m left;delete 1;check;floor 1285 192 9;trim 3m;paper 10m 53cm;skip trim;plan trim;
      estimate;show;export;save smith hall;save smith porch
      """
    for line in lines.split(';') { expect ann.ask(line) == gone }
    expect ann.ask("help").starts_with("OK commands")
    expect ann.ask("open smith porch") == "ERR missing: that job has no such room"
    expect ann.ask("show") == gone

    bo.type_in("delete 4")
    expect ann.ask("open smith hall") == "OK opened smith hall: 3 walls, not checked"
    expect bo.ask("show") == gone
    bo.type_in("new; height 2m; show")
    ann.type_in("open smith hall; wall 3m right; check; estimate")
  })
}

test "a copy, a new room and a refused name all leave the saved room alone" {
  database.upkeep().run(() => {
    var ann = after("{square}; save smith hall")
    expect ann.ask("save smith hall").starts_with("ERR taken:")
    expect ann.ask("open jones hall") == "ERR missing: there's no such job"
    ann.type_in("delete 4; save jones hall; delete 3")

    var bo = after("open smith hall")
    ann.type_in("delete 2; new; height 2m")
    expect ann.ask("save smith hall").starts_with("ERR taken:")
    ann.type_in("wall 1m left")
    expect bo.ask("open smith hall") == "OK opened smith hall: 3 walls, not checked"
    expect bo.ask("open jones hall") == "OK opened jones hall: 1 wall, not checked"
  })
}

test "a job can have 40 rooms" {
  database.upkeep().run(() => {
    var ann = after("height 2400; save smith-2 hall")
    for i in 0..40 { ann.type_in("save smith {i}") }
    expect ann.ask("save smith 40") == "ERR limit: a job can have 40 rooms"
    expect ann.ask("save smith 0").starts_with("ERR taken:")
    ann.type_in("wall 1m left; save smit hall")
  })
}

test "the server can have 2,000 rooms" {
  var full = Jobs {}
  room = Frozen.of(worksheet.Worksheet(2400).saved())
  for i in 0..2_000 { _ = full.add(("job-{i / 30}", "{i}"), room, new_token()) }
  expect full.add((each("job-66", "smith"), "hall"), room, new_token()) fails :server_is_full
  full.forget(("job-0", "0"))
  _ = full.add(("smith", "hall"), room, new_token())
}

test "jobs and rooms are listed in ASCII order" {
  database.upkeep().run(() => {
    var ann = after(square)
    expect ann.ask("jobs") == "OK 0 jobs"
    ann.type_in("save a-b z; save a b; save ab a; save a 9; save a 10; check; save a b-; save - a")
    expect ann.ask("jobs") == """
      OK 4 jobs
        -: 1 room
        a: 4 rooms
        a-b: 1 room
        ab: 1 room
      """
    expect ann.ask("rooms A") == """
      OK a: 4 rooms
        10: 4 walls, checked
        9: 4 walls, not checked
        b: 4 walls, not checked
        b-: 4 walls, checked
      """
  })
}

test "a room that's forgotten is gone for whoever had it, even if its name is used again" {
  database.upkeep().run(() => {
    var ann = after("{square}; save smith hall"), bo = after("height 2m; save smith porch")
    expect bo.ask("forget smith attic") == "ERR missing: that job has no such room"
    expect bo.ask("forget Smith Hall") == "OK forgot smith hall"
    expect ann.ask("show") == gone
    bo.type_in("save smith hall")
    expect ann.ask("wall 1m left") == gone

    bo.type_in("forget smith porch; show; forget smith hall")
    expect bo.ask("save smith hall") == gone
    expect bo.ask(each("rooms smith", "forget smith hall")) == "ERR missing: there's no such job"
    expect bo.ask("jobs") == "OK 0 jobs"
  })
}

// ## Orders

test "an order is refused for the first room that would get no estimate" {
  unchecked = "ERR order: the outline has to pass check first\n  room"
  database.upkeep().run(() => {
    var ann = after("{square}; check; save smith c; save smith b")
    expect ann.ask("order smith") == "ERR order: choose the finish first"
    ann.type_in("paper 3m 53cm; height 3m; check; open smith c; enter")
    expect ann.ask("order smith").starts_with("ERR short:")
    expect ann.ask("order smith").ends_with("relied on\n  room b")
    ann.type_in("save smith a")
    expect ann.ask("order smith") == "{unchecked} a"
    ann.type_in("forget smith a; forget smith b")
    expect ann.ask("order smith") == "{unchecked} c"
  })
}

test "an order gives each line's doubts, and then the rooms with no finishes" {
  database.upkeep().run(() => {
    var ann = after("{square}; check; save smith d; save smith a; save smith b")
    ann.type_in("paper 10m 150 as thin; trim 900; save smith c")
    var bo = Dialogue()
    expect bo.ask("order smith") == """
      OK order for smith: 4 rooms
        trim: 16 lengths of 900 mm, for b
        trim: 16 lengths of 900 mm, for c
        paper (thin): 40 rolls of 10000 x 150 mm, for b, c
        hint: is the skirting length really 900 mm?
        hint: is the skirting length really 900 mm?
        hint: is the paper width really 150 mm?
        hint: room a has no finishes
        hint: room d has no finishes
      """
    expect bo == Dialogue()
    ann.type_in("estimate")
  })
}

test "an estimate and an order end with the doubts about their rooms" {
  database.upkeep().run(() => {
    var ann = after("{rectangle(4000, 3000, height: 240)}; check; trim 420; paper 10.05m 53cm")
    expect ann.ask("estimate") == """
      OK shopping list
        trim: 39 lengths of 420 mm
        paper: 1 roll of 10050 x 530 mm
        hint: is the skirting length really 420 mm?
        hint: is the ceiling really 240 mm high?
      """

    ann.type_in("save grey hall; new; {rectangle(400, 300)}; check; save grey attic")
    expect ann.ask("order grey") == """
      OK order for grey: 2 rooms
        trim: 39 lengths of 420 mm, for hall
        paper: 1 roll of 10050 x 530 mm, for hall
        hint: is the skirting length really 420 mm?
        hint: room attic has no finishes
        hint: room attic: every wall is under a metre, so are they in the right unit?
        hint: room hall: is the ceiling really 240 mm high?
      """
  })
}

// These are on both sides of each limit for a doubt.
const ceilings = [240, 1_499, 1_500, 2_400, 6_000, 6_001]
const sides = [300, 999, 1_000, 4_000]
const products: List<Text> = ["skip trim", "trim 420", "floor 1285 192 9 as oak", "paper 10m 53cm"]

type Pick = Int where 0 <= it < 12

data Visit { ceiling: Pick, length: Pick, width: Pick, finish: Pick }

test "every shopping list ends with what check doubts about its rooms" (visits: [Visit; 3]) {
  database.upkeep().run(() => {
    var ann = after("{square}; check; trim 3m; save grey porch"), expected = List<Text>()
    for i, visit in visits {
      name = ["a", "a-b", "a1"][i]
      room = rectangle(sides[visit.length % 4], sides[visit.width % 4], ceilings[visit.ceiling % 6])
      ann.type_in("new; {room}; save grey {name}")
      doubts = ann.details("check")
      expected.append(doubts.map(doubt => doubt.replace("hint: ", "hint: room {name}: ")))

      // A room with no finish is refused an estimate, and a refusal has no doubts.
      product_doubts = ann.details(products[visit.finish % 4])
      hints = ann.details("estimate").filter(line => line.starts_with("hint: "))
      expect hints == if visit.finish % 4 == 0 { [] } else { product_doubts + doubts }
    }

    order = ann.details("order grey")
    expect order.last_items(expected.size) == expected
    expect order.count(line => line.starts_with("hint: room") and line.ends_with("?"))
      == expected.size

    ann.type_in("open grey porch; enter")
    expect ann.details("order grey") == ["room porch"]
  })
}

// ## Swaps

const oak_for_ash: Swap = Swap {
  old_name: "oak",
  product: :floor(Boards { length: 1380, width: 193, per_pack: 8 }),
  new_name: "ash",
}

test "a swap leaves each room as retyping its floor would, if that floor has the name" {
  // A room's address, its finishes, and what they should be afterwards.
  rooms = [
    ("smith a", "floor 1285 192 9 across half as oak", "floor 1380 193 8 across half as ash"),
    ("smith 9", "floor 900 90 20 stack as oak; enter", "floor 1380 193 8 stack as ash; enter"),
    ("smith 10", "floor 1m 90 2 as oak; trim 3m as oak", "floor 1380 193 8 as ash; trim 3m as oak"),
    ("smith b", "floor 1285 192 9; trim 3m as oak", "floor 1285 192 9; trim 3m as oak"),
    ("smith c", "floor 1380 193 8 stack as ash", "floor 1380 193 8 stack as ash"),
    ("smith-2 a", "floor 1285 192 9 as oak", "floor 1285 192 9 as oak"),
  ]
  database.upkeep().run(() => {
    for (address, finishes, _) in rooms { _ = after("{square}; check; {finishes}; save {address}") }
    expect change((edit saved, _) => saved.swap("smith", oak_for_ash)) == ["10", "9", "a"]
    expect change(
      (edit saved, _) => saved.swap("smith", oak_for_ash)
    ) fails JobError.no_such_product
    expect change((edit saved, _) => saved.swap("smit", oak_for_ash)) fails JobError.no_such_job

    for (address, _, finishes) in rooms {
      _ = after("{square}; check; {finishes}; save retyped-{address}")
    }

    state = database.state()
    expect state.rooms_of("smith") == state.rooms_of("retyped-smith")
    expect state.rooms_of("smith-2") == state.rooms_of("retyped-smith-2")
  })
}

test "whoever has a room that's swapped carries on as if they'd chosen the new product" {
  line = each(
    "estimate",
    "plan floor",
    "show",
    "check",
    "height 3m",
    "fix 1 3m right",
    "enter 2",
    "door 0 800 2000",
    "leave",
    "trim 3m",
    "skip trim",
    "trim 50",
    "skip floor",
    "floor 1285 192 9 across as oak",
    "save smith copy",
  )
  place = each("", "enter 1")
  database.upkeep().run(() => {
    start = "{square}; check; trim 2400 as oak"
    var ann = after("{start}; floor 1285 192 9 across as oak; save smith hall; {place}")
    var bo = after("{start}; floor 1380 193 8 across as ash; save jones hall; {place}")
    _ = change((edit saved, _) => saved.swap("smith", oak_for_ash))

    for typed in [line, "leave", "check", "estimate"] {
      expected = bo.respond(typed.replace("smith", "jones"))
      expect ann.respond(typed) == expected.replace("jones", "smith")
      expect database.state().rooms_of("smith") == database.state().rooms_of("jones")
    }
  })
}

test "a worker can swap their own room's product, or swap once their room is gone" {
  database.upkeep().run(() => {
    papered = "{square}; check; paper 10m 53cm 64cm half-drop as fern"
    var ann = after("{papered}; save smith hall"), unsaved = after(papered)
    ann.type_in("swap smith fern paper 10m 686")
    expect ann.ask("estimate") == "OK shopping list\n  paper (fern): 5 rolls of 10000 x 686 mm"

    _ = after("open smith hall")
    expect ann.ask("swap smith fern paper 10m 686") == "OK swapped fern in 1 room: hall"
    expect ann.ask("show") == gone
    expect ann.ask("help").contains("\n  swap JOB NAME PRODUCT - ")

    unsaved.type_in("swap smith fern paper 10m 1m")
    expect unsaved == after(papered)
  })
}

test "a swap can't take the name of a product with other sizes" {
  database.upkeep().run(() => {
    var ann = after("{plain_room}; check; floor 1285 192 9 as oak")
    ann.type_in("save green hall; save green lounge; floor 1200 150 10 as ash; new")
    before = ann.ask("order green")

    refusal = ann.ask("swap green oak floor 1380 193 8 as ash")
    expect refusal.starts_with("ERR taken:") and refusal.lines()[1..] == ["  room lounge"]
    expect ann.ask("order green") == before
    expect ann.ask("swap green elm floor 1380 193 8 as ash").starts_with("ERR missing:")

    expect ann.ask("swap green oak floor 1200 150 10 as ash") == "OK swapped oak in 1 room: hall"
    expect ann.details("order green")
      == ["floor (ash): 15 packs of 10, boards 1200 x 150 mm (146 used, 4 spare), for hall, lounge"]
  })
}

test "a name is taken only by other sizes of the same finish, in the same job" {
  // What another room has, the new product, and whether that room is in the way.
  (job, other, product, is_taken) = each(
    ("smith", "floor 1380 193 8 across half as ash", "floor 1380 193 8 as ash", false),
    ("smith", "floor 1381 193 8 as ash", "floor 1380 193 8 as ash", true),
    ("smith", "floor 1380 194 8 as ash", "floor 1380 193 8 as ash", true),
    ("smith", "floor 1380 193 9 as ash", "floor 1380 193 8 as ash", true),
    ("smith", "trim 3m as ash", "trim 3001 as ash", true),
    ("smith", "paper 10m 530 640 as ash", "paper 10m 530 640 half-drop as ash", true),
    ("smith", "paper 10m 530 as ash", "paper 10m 530 0 half-drop as ash", false),
    ("smith", "trim 3m as ash", "floor 1380 193 8 as ash", false),
    ("smith", "trim 3m as oak", "trim 4m as oak", false),
    ("smith", "trim 3m", "trim 4m as ash", false),
    ("smith-2", "trim 3m as ash", "trim 4m as ash", false),
  )
  database.upkeep().run(() => {
    var ann = after("{square}; check; {other}; save {job} c; save {job} b")
    _ = after(
      "{square}; check; floor 1m 90 2 as oak; trim 2m as oak; paper 9m 1m as oak; save smith a"
    )
    before = database.state().rooms_of("smith")
    reply = ann.ask("swap smith oak {product}")
    if is_taken {
      expect reply.starts_with("ERR taken:") and reply.ends_with("\n  room b")
      expect database.state().rooms_of("smith") == before
    } else {
      expect reply.starts_with("OK swapped oak")
    }
  })
}

test "a refusal names the first room whose sizes differ, past any that match" {
  database.upkeep().run(() => {
    var ann = after("{square}; check; trim 4m as ash; save smith a; save smith b; trim 2m as oak")
    ann.type_in("save smith d; trim 3m as ash; save smith c; enter")
    expect ann.details("swap smith oak trim 4m as ash") == ["room c"]
  })
}
