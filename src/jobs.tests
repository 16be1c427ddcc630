// Workers who share a real store, on a fake disk. Crashes and races are in main.tests.
import system { FakeDisk, FakeEnv }
import ./workers { after, gone, square_room, Worker }

with Env = FakeEnv {}, Fs, Disk, FileInfo, FileControl = FakeDisk.new()
with saved_state.Store = database.open_in("data")

test "a room that's opened is as its last change left it, whatever that was" {
  (change, summary) = each(
    ("check", "4 walls, checked"),
    ("check; show; export; plan trim; estimate", "4 walls, checked"),
    ("check; paper 10m 53cm 64cm half-drop as fern", "4 walls, checked"),
    ("check; floor 1285 192 9 across half; trim 3m", "4 walls, checked"),
    ("check; skip trim", "4 walls, checked"),
    ("check; height 3m", "4 walls, not checked"),
    ("check; enter 2", "4 walls, not checked"),
    ("check; fix 1 3m right", "4 walls, not checked"),
    ("wall 1m left", "5 walls, not checked"),
    ("insert 1 1m left", "5 walls, not checked"),
    ("delete 2", "3 walls, not checked"),
    ("window 1m 1m 1m 1m", "4 walls, not checked"),
    ("remove 1", "4 walls, not checked"),
  )
  database.upkeep().run(() => {
    var ann = after("{square_room}; check; trim 2400 as torus; enter 1; door 0 800 2000")
    ann.type_in("save smith hall; {change}")
    probes = ["show", "estimate", "check", "estimate", "plan floor"]
    var unsaved =
      after("{square_room}; check; trim 2400 as torus; enter 1; door 0 800 2000; {change}")

    var bo = after("height 1m")
    expect bo.ask("open Smith HALL") == "OK opened smith hall: {summary}"
    expect bo.ask("leave") == "ERR order: enter a wall first"
    for line in probes { expect bo.ask(line) == unsaved.ask(line) }
  })
}

test "a room that's been taken over is gone, until open or new" {
  database.upkeep().run(() => {
    var ann = after("{square_room}; check; trim 2400; save smith hall")
    var bo = after("open smith hall")
    lines = """
      height 3m;wall 1m left;enter;door 0 1m 2m;window 0 1m 1m 1m;remove 1;leave;fix 1 1m left;
      insert 1 1m left;delete 1;check;floor 1285 192 9;trim 3m;paper 10m 53cm;skip trim;plan trim;
      estimate;show;export;save smith hall;save smith porch
      """
    for line in lines.split(';') { expect ann.ask(line) == gone }
    expect ann.ask("help").starts_with("OK commands")
    expect ann.ask("open smith porch") == "ERR missing: that job has no such room"
    expect ann.ask("show") == gone

    bo.type_in("delete 4")
    expect ann.ask("open smith hall") == "OK opened smith hall: 3 walls, not checked"
    expect bo.ask("show") == gone
    bo.type_in("new; height 2m; show")
    ann.type_in("open smith hall; wall 3m right; check; estimate")
  })
}

test "a copy, a new room and a refused name all leave the saved room alone" {
  database.upkeep().run(() => {
    var ann = after("{square_room}; save smith hall")
    expect ann.ask("save smith hall").starts_with("ERR taken:")
    expect ann.ask("open jones hall") == "ERR missing: there's no such job"
    ann.type_in("delete 4; save jones hall; delete 3")

    var bo = after("open smith hall")
    ann.type_in("delete 2; new; height 2m")
    expect ann.ask("save smith hall").starts_with("ERR taken:")
    ann.type_in("wall 1m left")
    expect bo.ask("open smith hall") == "OK opened smith hall: 3 walls, not checked"
    expect bo.ask("open jones hall") == "OK opened jones hall: 1 wall, not checked"
  })
}

test "a job can have 40 rooms" {
  database.upkeep().run(() => {
    var ann = after("height 2400; save smith-2 hall")
    for i in 0..40 { ann.type_in("save smith {i}") }
    expect ann.ask("save smith 40") == "ERR limit: a job can have 40 rooms"
    expect ann.ask("save smith 0").starts_with("ERR taken:")
    ann.type_in("wall 1m left; save smit hall")
  })
}

test "the server can have 2,000 rooms" {
  var full = Jobs {}
  room = Frozen.of(worksheet.Worksheet(2400).saved())
  for i in 0..2_000 { _ = full.add(("job-{i / 30}", "{i}"), room, new_token()) }
  expect full.add((each("job-66", "smith"), "hall"), room, new_token()) fails :server_is_full
  full.forget(("job-0", "0"))
  _ = full.add(("smith", "hall"), room, new_token())
}

test "jobs and rooms are listed in ASCII order" {
  database.upkeep().run(() => {
    var ann = after(square_room)
    expect ann.ask("jobs") == "OK 0 jobs"
    ann.type_in("save a-b z; save a b; save ab a; save a 9; save a 10; check; save a b-; save - a")
    expect ann.ask("jobs") == """
      OK 4 jobs
        -: 1 room
        a: 4 rooms
        a-b: 1 room
        ab: 1 room
      """
    expect ann.ask("rooms A") == """
      OK a: 4 rooms
        10: 4 walls, checked
        9: 4 walls, not checked
        b: 4 walls, not checked
        b-: 4 walls, checked
      """
  })
}

test "a room that's forgotten is gone for whoever had it, even if its name is used again" {
  database.upkeep().run(() => {
    var ann = after("{square_room}; save smith hall"), bo = after("height 2m; save smith porch")
    expect bo.ask("forget smith attic") == "ERR missing: that job has no such room"
    expect bo.ask("forget Smith Hall") == "OK forgot smith hall"
    expect ann.ask("show") == gone
    bo.type_in("save smith hall")
    expect ann.ask("wall 1m left") == gone

    bo.type_in("forget smith porch; show; forget smith hall")
    expect bo.ask("save smith hall") == gone
    expect bo.ask(each("rooms smith", "forget smith hall")) == "ERR missing: there's no such job"
    expect bo.ask("jobs") == "OK 0 jobs"
  })
}
