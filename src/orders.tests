// Orders from a real store, on a fake disk. Crashes and races are in main.tests.
import system { FakeDisk, FakeEnv }
import server/saved_state
import ./protocol
import ./rooms
import ./workers { after, square_room, Worker }

with Env = FakeEnv {}, Fs, Disk, FileInfo, FileControl = FakeDisk.new()
with saved_state.Store = database.open_in("data")

test "an order is refused for the first room that would get no estimate" {
  unchecked = "ERR order: the outline has to pass check first\n  room"
  database.upkeep().run(() => {
    var ann = after("{square_room}; check; save smith c; save smith b")
    expect ann.ask("order smith") == "ERR order: choose the finish first"
    ann.type_in("paper 3m 53cm; height 3m; check; open smith c; enter")
    expect ann.ask("order smith").starts_with("ERR short:")
    expect ann.ask("order smith").ends_with("relied on\n  room b")
    ann.type_in("save smith a")
    expect ann.ask("order smith") == "{unchecked} a"
    ann.type_in("forget smith a; forget smith b")
    expect ann.ask("order smith") == "{unchecked} c"
  })
}

// ## Sharing lines

// What the product calls for in a made-up room.
fn need_of(room: Name, typed: Str) -> Need {
  :room(:choose(choice)) = protocol.parse(typed) else panic("not a product: {typed}")
  Need { room, purchase: shopping.purchase(rooms.drawn(1).room(), choice) }
}

test "products share a line if only the way they're laid differs" {
  (first, second) = each(
    ("floor 1285 192 9 along half as oak", "floor 128.5cm 192 9 across stack as OAK"),
    ("trim 2400 as torus", "trim 2.4m as torus"),
    ("paper 10m 530 640 half-drop as fern", "paper 10m 530 640 half-drop as fern"),
    ("paper 10m 530 as white", "paper 10m 530 0 half-drop as white"),
  )
  needs = [need_of("hall", first), need_of("porch", second)]
  [line] = combine(needs) else panic("not one line")
  expect line.needs == needs
  expect line.total.used == needs[0].purchase.used + needs[1].purchase.used
}

test "any other difference, or having no name, keeps them apart" {
  products = [
    "floor 1285 192 9 as a",
    "floor 1286 192 9 as a",
    "floor 1285 193 9 as a",
    "floor 1285 192 8 as a",
    "floor 1285 192 9 as b",
    "floor 1285 192 9",
    "floor 1285 192 9",
    "trim 2400 as a",
    "trim 2401 as a",
    "trim 2400 as b",
    "trim 2400",
    "trim 2400",
    "paper 10m 530 as a",
    "paper 11m 530 as a",
    "paper 10m 531 as a",
    "paper 10m 530 1 as a",
    "paper 10m 530 640 as a",
    "paper 10m 530 640 half-drop as a",
    "paper 10m 530 1 half-drop as a",
    "paper 10m 530 as b",
    "paper 10m 530",
    "paper 10m 530",
  ]
  needs = List.filled_by(products.size, i => need_of("{i}", products[i]))
  expect combine(needs).map(line => line.total) == needs.map(need => need.purchase)
}

test "floors come first, then trim, then paper, each by its first room" {
  lines = combine([
    need_of("a", "paper 10m 530 as z"),
    need_of("b", "trim 2400"),
    need_of("b", "paper 10m 530 as y"),
    need_of("c", "floor 1285 192 9"),
    need_of("c", "paper 10m 530 as z"),
  ])
  expect lines.map(line => line.needs.map(need => need.room).join(" ")) == ["c", "b", "a c", "b"]
}
