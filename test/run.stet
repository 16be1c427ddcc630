// Checks the built server over real sockets.
import exec
import net
import tasks
import unix
import ./server

// Sends all the lines and a `quit`, and returns everything that the server says.
fn converse(port: net.Port, lines: Str) -> Text {
  client = net.connect("127.0.0.1", port)
  (_, transcript) = tasks.all(
    () => client.add("{lines}quit\n".bytes),
    () => {
      var received = List<u8>()
      while client.next() is some(chunk) { received.extend(chunk) }
      received.utf8_lossy()
    },
  )
  transcript
}

fn check_has(transcript: Str, wanted: Str) {
  if not transcript.contains(wanted) { panic("no {wanted} in {transcript.last_bytes(600)}") }
}

fn check_many_workers(port: net.Port) {
  _ = tasks.map_index(100, i => {
    walls = "wall {1000 + i} right\n".repeat(4)
    transcript = converse(port, "height 2400\n{walls}show\ncheck\ntrim 2400\nestimate\n")
    check_has(transcript, "  wall 1 is {1000 + i} mm")
    check_has(transcript, "  trim: 2 lengths of 2400 mm")
  })
}

// A staircase of 200 walls with 20 doors in each, and plans that come near the quota of pieces.
fn largest_room() -> Text {
  doors = List.filled_by(20, i => "door {i * 50} 40 2000\n").join("")
  var lines = "height 2400\n"
  for i in 0..200 {
    length = if i < 198 { "1m" } else { "99m" }
    turn = if i % 2 == 1 and i < 196 { "left" } else { "right" }
    lines.add("wall {length} {turn}\nenter\n{doors}")
  }

  lines + "check\nfloor 1300 200 8\ntrim 66\npaper 2500 21\n"
}

fn check_largest_room(port: net.Port) {
  var lines = largest_room()
  lines.add("plan floor\nplan trim\nplan paper\nestimate\nshow\nexport\n")
  lines.add("paper 10.05m 2m 686 half-drop\nplan paper\n")
  lines.add("fix 200 99.1m right\ncheck\nfix 200 99m right\n")
  lines.add("fix 100 1500 left\ncheck\ndelete 100\ncheck\n")

  transcript = converse(port, lines)
  check_has(transcript, "200 walls, 396000 mm around, 4950.00 m2 of floor")
  check_has(transcript, "  row 495: 200 mm wide")
  check_has(transcript, "OK shopping list\n  floor: 2,391 packs of 8")
  check_has(transcript, "OK paper: 67 rolls of 10050 x 2000 mm")
  check_has(transcript, "OK 200 strips")

  // The five hints are about walls 200, 2, 4, 6 and 8.
  suspects = List.filled_by(95, i => "{10 + 2 * i}")
  check_has(transcript, "  also measure: walls {suspects.join(", ")}\n")
  check_has(transcript, "was a length misread? fix 100 1000 left")
  check_has(transcript, "was a wall missed? insert 100 1000 left")
  if transcript.count("\nERR ") != 3 {
    panic("something besides the last three checks was refused")
  }
}

// Returns the job's order, and what `others` were told while it was being worked out.
fn order_while(port: net.Port, job: Str, others: Str) -> (Text, Text) {
  ((order, ordered_at), (transcript, answered_at)) = tasks.all(
    () => (converse(port, "order {job}\n"), Clock.monotonic()),
    () => {
      _ = tasks.sleep(100ms)
      (converse(port, others), Clock.monotonic())
    },
  )
  if ordered_at <= answered_at { panic("the order for {job} held another worker up") }
  (order, transcript)
}

fn check_largest_job(port: net.Port) {
  saves = List.filled_by(40, i => "save mansion {i}\n") + List.filled_by(10, i => "save wing {i}\n")
  _ = converse(port, "{largest_room()}floor 1300 200 8 as oak\n{saves.join("")}")

  (order, other) = order_while(port, "mansion", "open mansion 9\nskip floor\nestimate\n")
  check_has(other, "OK shopping list\n  trim:")
  check_has(order, "OK order for mansion: 40 rooms\n  floor (oak): 95,635 packs of 8")
  check_has(order, "  paper: 15,894 rolls of 2500 x 21 mm, for 9\n")

  // A room that loses its check after it's been counted still stops the order.
  (refusal, _) = order_while(port, "wing", "open wing 0\nheight 2300\n")
  check_has(refusal, "ERR order: the outline has to pass check first\n  room 0\n")
}

fn check_largest_swap(port: net.Port) {
  transcript =
    converse(port, "open mansion 39\nswap mansion oak floor 1400 200 8 as ash\nestimate\n")
  check_has(transcript, "OK swapped oak in 39 rooms: 0, 1, 10, 11,")
  check_has(transcript, "OK shopping list\n  floor (ash):")

  lines = "open mansion 9\nfloor 1300 200 8 as ash\nswap mansion ash floor 1500 200 8\n"
  check_has(converse(port, lines), "OK swapped ash in 40 rooms:")
}

fn main() {
  port = server.free_port()
  running = server.start(port)

  check_many_workers(port)
  check_largest_room(port)
  check_largest_job(port)
  check_largest_swap(port)

  // On Windows, :term is a kill.
  stopped = exec.stop(running, :term, 10s)
  if stopped is not :exited(0) and Process.system() is not :windows {
    panic("the server didn't stop cleanly")
  }
}
