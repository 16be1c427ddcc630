// Swaps in a real store, on a fake disk. Crashes and races are in main.tests.
import system { FakeDisk, FakeEnv }
import server/saved_state
import ./jobs { change, database, JobError }
import ./workers { after, gone, plain_room, square_room, Worker }

with Env = FakeEnv {}, Fs, Disk, FileInfo, FileControl = FakeDisk.new()
with saved_state.Store = database.open_in("data")

const oak_for_ash: Swap = Swap {
  old_name: "oak",
  product: :floor(Boards { length: 1380, width: 193, per_pack: 8 }),
  new_name: "ash",
}

test "a swap leaves each room as retyping its floor would, if that floor has the name" {
  // A room's address, its finishes, and what they should be afterwards.
  rooms = [
    ("smith a", "floor 1285 192 9 across half as oak", "floor 1380 193 8 across half as ash"),
    ("smith 9", "floor 900 90 20 stack as oak; enter", "floor 1380 193 8 stack as ash; enter"),
    ("smith 10", "floor 1m 90 2 as oak; trim 3m as oak", "floor 1380 193 8 as ash; trim 3m as oak"),
    ("smith b", "floor 1285 192 9; trim 3m as oak", "floor 1285 192 9; trim 3m as oak"),
    ("smith c", "floor 1380 193 8 stack as ash", "floor 1380 193 8 stack as ash"),
    ("smith-2 a", "floor 1285 192 9 as oak", "floor 1285 192 9 as oak"),
  ]
  database.upkeep().run(() => {
    for (address, finishes, _) in rooms {
      _ = after("{square_room}; check; {finishes}; save {address}")
    }

    expect change((edit saved, _) => saved.swap("smith", oak_for_ash)) == ["10", "9", "a"]
    expect change(
      (edit saved, _) => saved.swap("smith", oak_for_ash)
    ) fails JobError.no_such_product
    expect change((edit saved, _) => saved.swap("smit", oak_for_ash)) fails JobError.no_such_job

    for (address, _, finishes) in rooms {
      _ = after("{square_room}; check; {finishes}; save retyped-{address}")
    }

    state = database.state()
    expect state.rooms_of("smith") == state.rooms_of("retyped-smith")
    expect state.rooms_of("smith-2") == state.rooms_of("retyped-smith-2")
  })
}

test "whoever has a room that's swapped carries on as if they'd chosen the new product" {
  line = each(
    "estimate",
    "plan floor",
    "show",
    "check",
    "height 3m",
    "fix 1 3m right",
    "enter 2",
    "door 0 800 2000",
    "leave",
    "trim 3m",
    "skip trim",
    "trim 50",
    "skip floor",
    "floor 1285 192 9 across as oak",
    "save smith copy",
  )
  place = each("", "enter 1")
  database.upkeep().run(() => {
    start = "{square_room}; check; trim 2400 as oak"
    var ann = after("{start}; floor 1285 192 9 across as oak; save smith hall; {place}")
    var bo = after("{start}; floor 1380 193 8 across as ash; save jones hall; {place}")
    _ = change((edit saved, _) => saved.swap("smith", oak_for_ash))

    for typed in [line, "leave", "check", "estimate"] {
      expected = bo.respond(typed.replace("smith", "jones"))
      expect ann.respond(typed) == expected.replace("jones", "smith")
      expect database.state().rooms_of("smith") == database.state().rooms_of("jones")
    }
  })
}

test "a worker can swap their own room's product, or swap once their room is gone" {
  database.upkeep().run(() => {
    papered = "{square_room}; check; paper 10m 53cm 64cm half-drop as fern"
    var ann = after("{papered}; save smith hall"), unsaved = after(papered)
    ann.type_in("swap smith fern paper 10m 686")
    expect ann.ask("estimate") == "OK shopping list\n  paper (fern): 5 rolls of 10000 x 686 mm"

    _ = after("open smith hall")
    expect ann.ask("swap smith fern paper 10m 686") == "OK swapped fern in 1 room: hall"
    expect ann.ask("show") == gone
    expect ann.ask("help").contains("\n  swap JOB NAME PRODUCT - ")

    unsaved.type_in("swap smith fern paper 10m 1m")
    expect unsaved == after(papered)
  })
}

test "a swap to a floor that can't be planned is accepted, and stops the lists until it's skipped" {
  database.upkeep().run(() => {
    var ann = after("{plain_room}; check; floor 1285 192 9 as oak; trim 2400; save black hall")
    expect ann.ask("swap black oak floor 10 10 9") == """
      OK swapped oak in 1 room: hall
        hint: is the board length really 10 mm?
        hint: is the board width really 10 mm?
      """

    refusal = "ERR limit: the floor would take over 20000 pieces"
    expect ann.ask("order black") == "{refusal}\n  room hall"
    expect ann.ask("estimate") == refusal
    ann.type_in("skip floor")
    expect ann.details("order black") == ["trim: 7 lengths of 2400 mm, for hall"]
  })
}

test "a swap can't take the name of a product with other sizes" {
  database.upkeep().run(() => {
    var ann = after("{plain_room}; check; floor 1285 192 9 as oak")
    ann.type_in("save green hall; save green lounge; floor 1200 150 10 as ash; new")
    before = ann.ask("order green")

    refusal = ann.ask("swap green oak floor 1380 193 8 as ash")
    expect refusal.starts_with("ERR taken:") and refusal.lines()[1..] == ["  room lounge"]
    expect ann.ask("order green") == before
    expect ann.ask("swap green elm floor 1380 193 8 as ash").starts_with("ERR missing:")

    expect ann.ask("swap green oak floor 1200 150 10 as ash") == "OK swapped oak in 1 room: hall"
    expect ann.details("order green")
      == ["floor (ash): 15 packs of 10, boards 1200 x 150 mm (146 used, 4 spare), for hall, lounge"]
  })
}

test "a name is taken only by other sizes of the same finish, in the same job" {
  // What another room has, the new product, and whether that room is in the way.
  (job, other, product, is_taken) = each(
    ("smith", "floor 1380 193 8 across half as ash", "floor 1380 193 8 as ash", false),
    ("smith", "floor 1381 193 8 as ash", "floor 1380 193 8 as ash", true),
    ("smith", "floor 1380 194 8 as ash", "floor 1380 193 8 as ash", true),
    ("smith", "floor 1380 193 9 as ash", "floor 1380 193 8 as ash", true),
    ("smith", "trim 3m as ash", "trim 3001 as ash", true),
    ("smith", "paper 10m 530 640 as ash", "paper 10m 530 640 half-drop as ash", true),
    ("smith", "paper 10m 530 as ash", "paper 10m 530 0 half-drop as ash", false),
    ("smith", "trim 3m as ash", "floor 1380 193 8 as ash", false),
    ("smith", "trim 3m as oak", "trim 4m as oak", false),
    ("smith", "trim 3m", "trim 4m as ash", false),
    ("smith-2", "trim 3m as ash", "trim 4m as ash", false),
  )
  database.upkeep().run(() => {
    var ann = after("{square_room}; check; {other}; save {job} c; save {job} b")
    _ = after(
      "{square_room}; check; floor 1m 90 2 as oak; trim 2m as oak; paper 9m 1m as oak; save smith a"
    )
    before = database.state().rooms_of("smith")
    reply = ann.ask("swap smith oak {product}")
    if is_taken {
      expect reply.starts_with("ERR taken:") and reply.ends_with("\n  room b")
      expect database.state().rooms_of("smith") == before
    } else {
      expect reply.starts_with("OK swapped oak")
    }
  })
}

test "a refusal names the first room whose sizes differ, past any that match" {
  database.upkeep().run(() => {
    var ann =
      after("{square_room}; check; trim 4m as ash; save smith a; save smith b; trim 2m as oak")
    ann.type_in("save smith d; trim 3m as ash; save smith c; enter")
    expect ann.details("swap smith oak trim 4m as ash") == ["room c"]
  })
}
