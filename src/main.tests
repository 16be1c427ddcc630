// These tests run the real main on a simulated network and clock.
import tasks
import server/scenarios {
  checkpoint, kill, power_loss, send_sigterm, set_disk_fault, start, wait, write_bytes,
}
import ./workers { plain_room, rectangle, Worker }

with scenarios

fn with_server(scenario: fn()) {
  scenarios.run(main, settings: ["--listen", "127.0.0.1:8090"], scenario)
}

// A connection, which is opened by whatever is first sent on it, and then stays open.
data Client { name: Text }

// Returns what arrives within a second.
fn Client.send(self, text: Str) -> Text { write_bytes(@name, text, 1s).bytes().utf8_lossy() }

fn Client.receive(self) -> Text { @send("") }

Client is Worker {
  fn reply_to(edit self, line: Str) -> Text { @send("{line}\n") }
}

// Opens a connection, and reads past the greeting.
fn connect(name: Str) -> Client {
  client = Client { name }
  _ = client.receive()
  client
}

test "the server asks for the height, and then for each wall" {
  with_server(() => {
    ann = Client { name: "ann" }
    expect ann.receive().ends_with("\n? ceiling: height LENGTH\n")
    expect ann.send("wall 4m right\n")
      == "ERR order: give the ceiling's height first\n? ceiling: height LENGTH\n"
    expect ann.send("Height 2.4m\r\n")
      == "OK the ceiling is 2400 mm high\n? wall 1: wall LENGTH left|right\n"
    expect ann.send("wall 4m right\n").starts_with("OK wall 1 is 4000 mm, then right\n? wall 2:")

    goodbye = write_bytes(ann.name, "quit\nshow\n", 1s)
    expect goodbye.bytes() == "OK goodbye\n"
    expect goodbye.is_closed()
  })
}

test "a bad line doesn't lose the room" {
  with_server(() => {
    ann = Client { name: "ann" }
    _ = ann.send("height 2400\nwall 4000 right\n")
    expect ann.send("wlal 3000 right\n").starts_with("ERR unknown:")
    expect ann.send("wall 3000\n").starts_with("ERR usage: wall LENGTH left|right\n")
    expect ann.send("wall 0 left\n").starts_with("ERR length:")
    expect ann.send("{"x".repeat(5_000)}\n").starts_with("ERR limit:")
    expect write_bytes(ann.name, [0xff, '\n'], 1s).bytes().starts_with("ERR unknown:")
    expect ann.send("show\n").contains("\n  wall 1 is 4000 mm, then right\n? wall 2:")
  })
}

test "a line that's too long is dropped to its end, and no further" {
  size = each(1_025, 100_000)
  with_server(() => {
    var ann = connect("ann")
    expect ann.send("{" ".repeat(size)}quit\nheight 2400\n") == """
      ERR limit: a line can have 1024 bytes
      ? ceiling: height LENGTH
      OK the ceiling is 2400 mm high
      ? wall 1: wall LENGTH left|right

      """
  })
}

test "workers who measure at once each have a room of their own" {
  with_server(() => {
    replies = simulate(only: [], () => tasks.map_index(3, i => {
      worker = Client { name: "worker-{i}" }
      _ = worker.send("height 2400\nwall {1000 + i} left\n")
      worker.send("show\n")
    }))

    for i, shown in replies {
      expect shown.contains("high\n  wall 1 is {1000 + i} mm, then left\n? wall 2:")
    }
  })
}

test "a connection outlasts a lunch break, but not an afternoon" {
  with_server(() => {
    ann = Client { name: "ann" }
    _ = ann.send("\n")
    wait(90m)
    expect ann.send("\n").starts_with("OK still here\n")
    wait(3h)
    expect ann.receive() == "BYE you've been silent for too long\n"
  })
}

test "a shutdown doesn't wait for an idle client" {
  with_server(() => {
    ann = Client { name: "ann" }
    _ = ann.send("\n")
    since = checkpoint()
    send_sigterm()
    expect since.exit_codes() == [0]
    elapsed_ms = checkpoint().at - since.at
    expect elapsed_ms < 1000
    expect ann.receive() == "BYE the server is stopping\n"
  })
}

test "the server hands back the measurements before it hangs up, wherever the worker has got to" {
  is_stopping = each(true, false)
  unfinished = each("", "wall 3", "x".repeat(1_025), "x".repeat(100_000))
  with_server(() => {
    ann = Client { name: "ann" }
    _ = ann.send("height 2.4m\nwall 4m right\n{unfinished}")
    if is_stopping { send_sigterm() } else { wait(3h) }
    why = if is_stopping { "the server is stopping" } else { "you've been silent for too long" }
    expect ann.receive() == """
      OK paste these lines to enter the room again
        new
        height 2400
        wall 4000 right
      BYE {why}

      """
  })
}

// ## Saved rooms

test "a change that can't be saved is refused, and the room can still be opened as it was" {
  with_server(() => {
    var ann = connect("ann")
    ann.type_in("height 2400; wall 4m right; save smith hall")
    set_disk_fault(:full)
    for line in ["delete 1", "height 3m", "save smith porch", "forget smith hall"] {
      expect ann.ask(line).starts_with("ERR storage:")
    }

    shown = "OK the ceiling is 2400 mm high\n  wall 1 is 4000 mm, then right"
    expect ann.ask("show") == shown
    var bo = connect("bo")
    bo.type_in("open smith hall")
    expect bo.ask("show") == shown

    set_disk_fault(:ok)
    wait(10s)
    bo.type_in("wall 3m left; save smith porch")
    expect ann.ask("open smith hall") == "OK opened smith hall: 2 walls, not checked"
  })
}

test "a change that may have reached the disk doesn't outlast the next one" {
  with_server(() => {
    var ann = connect("ann")
    ann.type_in("height 2400; save smith hall")
    set_disk_fault(:error)
    expect ann.ask("height 3m") == "ERR storage: that may not have been saved, so try it again"
    set_disk_fault(:ok)
    wait(10s)
    ann.type_in("height 2400")
    kill()
    start([])
    var bo = connect("bo")
    bo.type_in("open smith hall")
    expect bo.ask("show") == "OK the ceiling is 2400 mm high"
  })
}

test "whatever fails, a room keeps every change that got its OK" {
  with_server(() => {
    var ann = connect("ann")
    lines = ["height 2400", "save smith hall", "wall 1m left", "wall 2m left", "wall 3m left"]
    replies = simulate(() => lines.map(line => ann.ask(line)))
    power_loss()
    start([])

    // After a crash the line goes to a new connection, whose greeting also begins with OK.
    if replies[1] != "OK saved as smith hall" { return }
    var bo = connect("bo")
    bo.type_in("open smith hall")
    shown = bo.ask("show")
    for i in 1..=3 {
      if replies[i + 1].starts_with("OK wall") { expect shown.contains(" is {i}000 mm") }
    }
  })
}

test "workers who take a room from each other never overwrite a change that got its OK" {
  with_server(() => {
    var ann = connect("ann")
    ann.type_in("height 2400; save smith hall")
    transcripts = simulate(only: [], () => tasks.map_index(3, i => {
      lines = List.filled_by(4, j => "open smith hall\nwall {i + 1}00{j} left\n")
      Client { name: "worker-{i}" }.send(lines.join(""))
    }))

    ann.type_in("open smith hall")
    shown = ann.ask("show")
    for i, transcript in transcripts {
      expect transcript.count("\nOK wall ") + transcript.count("\nERR gone:") == 4
      for j in 0..4 {
        wall = " is {i + 1}00{j} mm"
        expect shown.count(wall) == transcript.count(wall)
      }
    }
  })
}

test "a room that's opened while a change is being saved has that change" {
  with_server(() => {
    var ann = connect("ann")
    ann.type_in("height 2400; save smith hall")
    var bo = connect("bo")
    set_disk_fault(:slow(3s))
    expect ann.send("wall 1m left\n") == ""
    early = bo.send("open smith hall\n")
    wait(10s)
    expect ann.receive().starts_with("OK wall 1")
    expect (early + bo.receive()).starts_with("OK opened smith hall: 1 wall,")
    expect ann.ask("show").starts_with("ERR gone:")
  })
}

test "whatever fails as a room is taken over, its new holder has the change only if it was saved" {
  with_server(() => {
    var ann = connect("ann")
    ann.type_in("height 2400; save smith hall")
    var bo = connect("bo")
    (changed, opened) =
      simulate(() => tasks.all(() => ann.ask("wall 1m left"), () => bo.send("open smith hall\n")))

    if changed.starts_with("OK wall") and opened.starts_with("OK opened") {
      expect opened.starts_with("OK opened smith hall: 1 wall, not checked\n? ")
    }

    if changed == "ERR storage: that couldn't be saved, so try it again" {
      expect not opened.contains("1 wall")
    }
  })
}

test "an order is for one moment, while another worker changes its rooms" {
  with_server(() => {
    var ann = connect("ann")
    ann.type_in("{plain_room}; check; trim 2400 as torus; save smith a")
    ann.type_in("skip trim; save smith b")
    bo = Client { name: "bo" }

    // At no moment do both rooms have trim.
    moves = "open smith a\nskip trim\nopen smith b\ntrim 2400 as torus\n"
    (_, orders) = simulate(
      only: [],
      () => tasks.all(() => ann.send(moves), () => bo.send("order smith\n".repeat(8))),
    )
    only_a = orders.count("7 lengths of 2400 mm, for a\n  hint: room b has no finishes\n")
    only_b = orders.count("7 lengths of 2400 mm, for b\n  hint: room a has no finishes\n")
    expect only_a + only_b + orders.count("ERR order: choose the finish first\n") == 8
  })
}

test "a shutdown hands a room back while the disk is still saving it" {
  with_server(() => {
    var ann = connect("ann")
    ann.type_in("height 2400")
    set_disk_fault(:slow(3s))
    expect ann.send("save smith hall\n") == ""
    send_sigterm()
    expect ann.receive().ends_with("  new\n  height 2400\nBYE the server is stopping\n")
  })
}

test "a web page can't post commands, however long its address is" {
  path = "a".repeat(each(1, 2_000, 100_000))
  with_server(() => {
    var ann = connect("ann")
    ann.type_in("height 2400; save smith hall")
    page = Client { name: "page" }
    _ = page.send("POST /{path} HTTP/1.1\r\nHost: localhost\r\n\r\nforget smith hall\n")
    expect ann.ask("jobs") == "OK 1 job\n  smith: 1 room"
  })
}

// ## Swaps

const torus_for_ogee = "swap smith torus trim 4200 as ogee"
const all_torus = "OK order for smith: 3 rooms\n  trim (torus): 21 lengths of 2400 mm, for a, b, c"
const all_ogee = "OK order for smith: 3 rooms\n  trim (ogee): 12 lengths of 4200 mm, for a, b, c"

// Returns Ann, who is left with room c at hand.
fn save_three_rooms_with_torus() -> Client {
  var ann = connect("ann")
  ann.type_in("{plain_room}; check; trim 2400 as torus")
  ann.type_in("save smith a; save smith b; save smith c")
  ann
}

test "a swap that can't be saved reaches no room, and can be tried again" {
  fault = each(scenarios.DiskFault.full, scenarios.DiskFault.error)
  with_server(() => {
    var ann = save_three_rooms_with_torus()
    var bo = connect("bo")
    set_disk_fault(fault)
    expect bo.ask(torus_for_ogee).starts_with("ERR storage:")
    set_disk_fault(:ok)
    wait(10s)
    expect bo.ask("order smith") == all_torus
    expect ann.ask("estimate").contains("trim (torus)")

    expect bo.ask(torus_for_ogee) == "OK swapped torus in 3 rooms: a, b, c"
    kill()
    start([])
    var cy = connect("cy")
    expect cy.ask("order smith") == all_ogee
  })
}

test "a change that may have reached the disk isn't in the room at hand, or in a copy of it" {
  line = each("skip trim", "trim 3m", "height 3m")
  with_server(() => {
    var ann = save_three_rooms_with_torus()
    before = ann.ask("estimate")
    set_disk_fault(:error)
    expect ann.ask(line).starts_with("ERR storage: that may not have been saved")
    set_disk_fault(:ok)
    wait(10s)
    expect ann.ask("estimate") == before
    ann.type_in("save smith d; open smith d")
    expect ann.ask("estimate") == before
  })
}

test "whatever fails, a swap reaches all of its rooms or none" {
  with_server(() => {
    _ = save_three_rooms_with_torus()
    var bo = connect("bo")
    reply = simulate(() => bo.ask(torus_for_ogee))
    power_loss()
    start([])

    var cy = connect("cy")
    order = cy.ask("order smith")
    expect order == all_torus or order == all_ogee
    if reply.starts_with("OK swapped") { expect order == all_ogee }
    if reply.starts_with("ERR storage: that couldn't") { expect order == all_torus }
  })
}

test "a line that's typed while a swap is being saved neither undoes it nor misses it" {
  (line, trim) = each(
    ("height 2500\ncheck", "(ogee): 12 lengths of 4200 mm, for a, b, c"),
    ("paper 10m 53cm", "(ogee): 12 lengths of 4200 mm, for a, b, c"),
    ("save smith d", "(ogee): 16 lengths of 4200 mm, for a, b, c, d"),
    ("open smith a\ncheck", "(ogee): 12 lengths of 4200 mm, for a, b, c"),
    ("trim 2400 as torus", "(ogee): 8 lengths of 4200 mm, for a, b"),  // This is meant to undo it.
  )
  with_server(() => {
    ann = save_three_rooms_with_torus()
    var bo = connect("bo")
    set_disk_fault(:slow(3s))
    expect bo.send("{torus_for_ogee}\n") == ""
    early = ann.send("{line}\n")
    wait(20s)
    expect bo.receive().starts_with("OK swapped torus in 3 rooms: a, b, c\n")
    expect not (early + ann.receive()).contains("ERR")
    expect bo.ask("order smith").lines()[1] == "  trim {trim}"
  })
}

test "workers who swap, measure, copy and order at once lose nothing, and see no half swap" {
  with_server(() => {
    ann = save_three_rooms_with_torus()
    var bo = connect("bo")
    cy = Client { name: "cy" }
    edits = "check\nsave smith d\ncheck\nsave smith e\nskip floor\nheight 2500\ncheck\n"
    swaps = List.filled_by(4, i => "swap smith n{i} trim 4200 as n{i + 1}\n").join("")
    (edited, swapped, orders) = simulate(
      only: [],
      () => tasks.all(
        () => ann.send(edits),
        () => bo.send("swap smith torus trim 3m as n0\n{swaps}"),
        () => cy.send("order smith\n".repeat(4)),
      ),
    )
    expect edited.count("OK ") == 7 and swapped.count("OK ") == 5
    expect orders.count("\n  trim (") == orders.count("OK order")

    expect bo.ask("order smith").ends_with("trim (n4): 20 lengths of 4200 mm, for a, b, c, d, e")
    bo.type_in("open smith e")
    expect bo.ask("show").starts_with("OK the ceiling is 2500 mm high")
  })
}

test "of workers who swap to one name with different sizes at once, only one succeeds" {
  with_server(() => {
    var ann = connect("ann")
    ann.type_in("{plain_room}; check")
    for i in 0..3 { ann.type_in("save smith {i}; trim 2400 as n{i}") }
    others = List.filled_by(3, i => connect("worker-{i}"))

    replies = simulate(
      only: [],
      () => tasks.map_index(3, i => others[i].send("swap smith n{i} trim {3000 + i} as ogee\n")),
    )
    expect replies.count(reply => reply.starts_with("OK swapped")) == 1
    expect replies.count(reply => reply.starts_with("ERR taken:")) == 2
    expect ann.ask("order smith").count("trim (ogee)") == 1
  })
}

// ## The Smiths' job, across restarts

// Kills the server and starts it again, and returns Ann's new connection to it.
fn restart() -> Client {
  kill()
  start([])
  scenarios.close("ann")
  connect("ann")
}

// Returns Ann after a restart, with no room at hand.
fn save_the_lounge() -> Client {
  var ann = connect("ann")
  ann.type_in("{plain_room}; save smith lounge; check; floor 1285 192 9 across as oak")
  ann.type_in("trim 2400 as torus; paper 10.05m 53cm 64cm as fern")
  restart()
}

// Returns Ann, who is left with the hall at hand.
fn save_the_lounge_and_hall(hall_length: Int) -> Client {
  var ann = save_the_lounge()
  ann.type_in("{rectangle(hall_length, 1100)}; save smith hall; check")
  ann.type_in("floor 1285 192 9 along half as oak")
  ann.type_in("trim 2400 as torus; paper 10.05m 53cm 64cm as stripe")
  ann
}

// Makes a second job from the Smiths' hall. Returns Bo, who is left with its porch at hand.
fn copy_the_hall_for_the_joneses() -> Client {
  var bo = connect("bo")
  bo.type_in("open smith hall; save jones hall; skip floor; skip paper; trim 2400")
  bo.type_in("save jones landing; save jones porch; skip trim")
  bo
}

test "a room that was saved before it was measured is all there after a restart" {
  with_server(() => {
    var ann = connect("ann")
    expect ann.ask("save smith lounge") == "ERR order: give the ceiling's height first"
    ann.type_in("height 2400")
    expect ann.ask("save Smith Lounge") == "OK saved as smith lounge"
    ann.type_in("wall 4m right; wall 3m right; wall 4m right; wall 3m right; check")
    expect ann.ask("floor 1285 192 9 across as Oak")
      == "OK floor (oak): 7 packs of 9, boards 1285 x 192 mm (56 used, 7 spare)"
    ann.type_in("trim 2400 as torus; paper 10.05m 53cm 64cm as fern")
    ann = restart()
    expect ann.ask("open smith lounge") == "OK opened smith lounge: 4 walls, checked"
    expect ann.ask("estimate") == """
      OK shopping list
        floor (oak): 7 packs of 9, boards 1285 x 192 mm (56 used, 7 spare)
        trim (torus): 7 lengths of 2400 mm
        paper (fern): 9 rolls of 10050 x 530 mm, repeat 640 mm
      """
  })
}

test "a room that's added after a restart shares an order with the first" {
  with_server(() => {
    var ann = save_the_lounge()
    ann.type_in("open smith lounge; new; {rectangle(3000, 1100)}")
    expect ann.ask("save smith lounge").starts_with("ERR taken:")
    expect ann.ask("save smith back_hall").starts_with("ERR usage:")
    ann.type_in("save smith hall; check")
    expect ann.ask("floor 1285 192 9 along half as oak")
      == "OK floor (oak): 2 packs of 9, boards 1285 x 192 mm (15 used, 3 spare)"
    ann.type_in("trim 2400 as torus; paper 10.05m 53cm 64cm as stripe")
    expect ann.ask("order smith") == """
      OK order for smith: 2 rooms
        floor (oak): 8 packs of 9, boards 1285 x 192 mm (71 used, 1 spare), for hall, lounge
        trim (torus): 11 lengths of 2400 mm, for hall, lounge
        paper (stripe): 6 rolls of 10050 x 530 mm, repeat 640 mm, for hall
        paper (fern): 9 rolls of 10050 x 530 mm, repeat 640 mm, for lounge
      """
  })
}

test "an order follows the products that a room has now" {
  with_server(() => {
    var ann = save_the_lounge_and_hall(hall_length: 3000)
    before = ann.ask("order smith")
    ann.type_in("floor 1285 192 8 along half as oak; trim 240")
    expect ann.ask("order smith") == """
      OK order for smith: 2 rooms
        floor (oak): 2 packs of 8, boards 1285 x 192 mm (15 used, 1 spare), for hall
        floor (oak): 7 packs of 9, boards 1285 x 192 mm (56 used, 7 spare), for lounge
        trim: 44 lengths of 240 mm, for hall
        trim (torus): 7 lengths of 2400 mm, for lounge
        paper (stripe): 6 rolls of 10050 x 530 mm, repeat 640 mm, for hall
        paper (fern): 9 rolls of 10050 x 530 mm, repeat 640 mm, for lounge
        hint: is the skirting length really 240 mm?
      """
    ann.type_in("floor 1285 192 9 along half as oak; trim 2400 as torus")
    expect ann.ask("order smith") == before
  })
}

test "a room that's taken over and changed holds up the order until it's checked" {
  with_server(() => {
    var ann = save_the_lounge_and_hall(hall_length: 3000)
    var bo = connect("bo")
    bo.type_in("open smith hall; fix 1 3600 right; fix 3 3600 right")
    for line in ["fix 2 1200 right", "estimate", "save smith porch"] {
      expect ann.ask(line).starts_with("ERR gone:")
    }

    expect ann.ask("order smith") == "ERR order: the outline has to pass check first\n  room hall"
    expect ann.ask("rooms smith")
      == "OK smith: 2 rooms\n  hall: 4 walls, not checked\n  lounge: 4 walls, checked"
    expect bo.ask("check").starts_with("OK the outline closes: 4 walls, 9400 mm around")
    expect ann.ask("order smith").lines()[1..3] == [
      "  floor (oak): 9 packs of 9, boards 1285 x 192 mm (74 used, 7 spare), for hall, lounge",
      "  trim (torus): 12 lengths of 2400 mm, for hall, lounge",
    ]
  })
}

test "copying a room to another job leaves the first job's order as it was" {
  with_server(() => {
    var ann = save_the_lounge_and_hall(hall_length: 3600)
    before = ann.ask("order smith")
    var bo = copy_the_hall_for_the_joneses()
    expect ann.ask("order smith") == before
    expect bo.ask("jobs") == "OK 2 jobs\n  jones: 3 rooms\n  smith: 2 rooms"
    expect bo.ask("order jones") == """
      OK order for jones: 3 rooms
        trim: 5 lengths of 2400 mm, for hall
        trim: 5 lengths of 2400 mm, for landing
        hint: room porch has no finishes
      """
  })
}

test "a ceiling that outgrows its paper stops the order, and a refused open keeps the room" {
  with_server(() => {
    _ = save_the_lounge_and_hall(hall_length: 3600)
    var bo = copy_the_hall_for_the_joneses()
    bo.type_in("paper 3m 53cm; height 3000; check")
    expect bo.ask("order jones") == """
      ERR short: the paper has to give 3100 mm in one piece, and only 3000 mm can be relied on
        room porch
      """
    expect bo.ask("open jones attic").starts_with("ERR missing:")
    expect bo.ask("show").starts_with("OK the ceiling is 3000 mm high")
  })
}

test "a job whose rooms are all forgotten is still gone after a restart" {
  with_server(() => {
    var ann = save_the_lounge_and_hall(hall_length: 3600)
    var bo = copy_the_hall_for_the_joneses()
    expect ann.ask("forget jones porch") == "OK forgot jones porch"
    ann.type_in("new; height 2400; save jones porch")
    expect bo.ask("wall 1000 right").starts_with("ERR gone:")
    expect bo.ask("rooms jones").ends_with("\n  porch: 0 walls, not checked")
    ann.type_in("forget jones hall; forget jones landing; forget jones porch")
    expect ann.ask("order jones").starts_with("ERR missing:")
    ann = restart()
    expect ann.ask("jobs") == "OK 1 job\n  smith: 2 rooms"
    ann.type_in("open smith hall; save jones hall")
  })
}

// ## Swaps in the Smiths' job

// Returns Ann after a restart, with no room at hand. The Joneses have a copy of the Smiths' hall.
fn save_two_jobs_with_oak() -> Client {
  _ = save_the_lounge_and_hall(hall_length: 3600)
  var ann = restart()
  ann.type_in("open smith hall; save jones hall; new")
  ann
}

const oak_for_ash = "swap smith oak floor 1380 193 8 as ash"
const longer_torus = "swap smith torus trim 4.2m"
const fern_for_stripe = "swap smith fern paper 10.05m 53cm 64cm as stripe"

const order_after_swaps = """
  OK order for smith: 2 rooms
    floor (ash): 9 packs of 8, boards 1380 x 193 mm (67 used, 5 spare), for hall, lounge
    trim (torus): 7 lengths of 4200 mm, for hall, lounge
    paper (stripe): 15 rolls of 10050 x 530 mm, repeat 640 mm, for hall, lounge
  """

// Makes all three of those swaps too, and returns Ann after another restart.
fn save_two_jobs_and_swap() -> Client {
  var ann = save_two_jobs_with_oak()
  ann.type_in("{oak_for_ash}; {longer_torus}; {fern_for_stripe}")
  restart()
}

test "a swap changes its own job's order, and no other's" {
  with_server(() => {
    var ann = save_two_jobs_with_oak()
    expect ann.ask("swap Smith Oak floor 1380 193 8 as Ash")
      == "OK swapped oak in 2 rooms: hall, lounge"
    expect ann.ask("order smith").lines()[1]
      == "  floor (ash): 9 packs of 8, boards 1380 x 193 mm (67 used, 5 spare), for hall, lounge"
    expect ann.ask("order jones").lines()[1]
      == "  floor (oak): 2 packs of 9, boards 1285 x 192 mm (18 used, 0 spare), for hall"
  })
}

test "a swap doubts an unlikely size once, and can be put right" {
  with_server(() => {
    var ann = save_two_jobs_with_oak()
    swapped = "OK swapped torus in 2 rooms: hall, lounge"
    expect ann.ask("swap smith torus trim 420")
      == "{swapped}\n  hint: is the skirting length really 420 mm?"
    expect ann.ask(longer_torus) == swapped
    expect ann.details("order smith")[1] == "trim (torus): 7 lengths of 4200 mm, for hall, lounge"
  })
}

test "a paper that's too short stops the order until it's swapped, and swaps outlast a restart" {
  with_server(() => {
    var ann = save_two_jobs_with_oak()
    ann.type_in("{oak_for_ash}; {longer_torus}")
    expect ann.ask("swap smith fern paper 2m 53cm") == "OK swapped fern in 1 room: lounge"
    expect ann.ask("order smith") == """
      ERR short: the paper has to give 2500 mm in one piece, and only 2000 mm can be relied on
        room lounge
      """
    ann.type_in(fern_for_stripe)
    ann = restart()
    expect ann.ask("order smith") == order_after_swaps
  })
}

test "a swap that's refused leaves the order as it was" {
  with_server(() => {
    var ann = save_two_jobs_and_swap()
    for (line, code) in [
      ("swap smith oak floor 1285 192 9", "missing"),
      ("swap smith ash trim 2400", "missing"),
      ("swap brown ash floor 1285 192 9", "missing"),
      ("swap smith ash", "usage"),
      ("swap smith ash floor 1285 192 9 along", "usage"),
      ("swap smith ash floor 1285 192 9 half", "usage"),
      ("swap smith torus trim 0", "length"),
    ] {
      expect ann.ask(line).starts_with("ERR {code}:")
    }

    expect ann.ask("order smith") == order_after_swaps
  })
}

test "a swap reaches a name whatever its sizes, and leaves each room checked or not" {
  with_server(() => {
    var ann = save_two_jobs_with_oak()
    ann.type_in("open jones hall; floor 1380 244 8 along half as oak; save jones landing")
    ann.type_in("floor 1285 192 9 along half as oak; height 2500; new")
    expect ann.ask("swap jones oak floor 1285 192 8") == "OK swapped oak in 2 rooms: hall, landing"
    expect ann.ask("rooms jones")
      == "OK jones: 2 rooms\n  hall: 4 walls, checked\n  landing: 4 walls, not checked"
    ann.type_in("open jones landing; check; new")
    expect ann.ask("order jones").lines()[1]
      == "  floor (oak): 5 packs of 8, boards 1285 x 192 mm (36 used, 4 spare), for hall, landing"
  })
}

test "a swap passes by a room whose holder has skipped that finish" {
  with_server(() => {
    var ann = save_two_jobs_and_swap()
    var bo = connect("bo")
    bo.type_in("open smith hall; skip paper")
    expect ann.ask("swap smith stripe paper 10.05m 686") == "OK swapped stripe in 1 room: lounge"
    expect bo.ask("show").starts_with("OK the ceiling is 2400 mm high")
    expect ann.ask("order smith")
      .ends_with("\n  paper (stripe): 6 rolls of 10050 x 686 mm, for lounge")
  })
}
