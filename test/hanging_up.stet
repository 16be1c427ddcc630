// A worker gets the room back when a busy server hangs up. A simulated server has no memory limit,
// and its work takes no time, so this needs the built one.
import exec
import net
import tasks
import ./server

// Returns what arrives, until it includes `wanted` or the server hangs up.
fn read_until(client: net.Conn, wanted: Str) -> Text {
  var received = List<u8>()
  while not received.contains(wanted) and client.next() is some(chunk) { received.extend(chunk) }
  received.utf8_lossy()
}

// With 32 MB, the server works on one reply at a time, so these large plans keep others waiting.
fn keep_busy(port: net.Port) -> List<net.Conn> {
  room = "height 2400\n{"wall 70m right\n".repeat(4)}check\nfloor 1300 200 8\n"
  clients = List.filled_by(16, _ => net.connect("127.0.0.1", port))
  for client in clients { client.add("{room}{"plan floor\n".repeat(20)}".bytes) }
  _ = read_until(clients[0], "OK floor:")
  clients
}

fn check_failed_wait_for_memory(port: net.Port) {
  running = server.start(port, "32M")
  worker = net.connect("127.0.0.1", port)
  worker.add("height 2400\nwall 4000 left\n".bytes)
  _ = read_until(worker, "? wall 2:")
  others = keep_busy(port)

  // The wait for memory would last 30 s, but it ends at once when the worker stops sending.
  worker.add("show\n".bytes)
  Net.shutdown(worker)
  goodbye = read_until(worker, "BYE the server is full\n")
  if not goodbye.ends_with("  new\n  height 2400\n  wall 4000 left\nBYE the server is full\n") {
    panic("with {others.size} others waiting, the worker got {goodbye}")
  }

  _ = exec.stop(running, :term, 10s)
}

// The workers have sent more than can be done in the time that a shutdown allows. So it finds them
// being worked on, waiting for a core or for memory, or reading a reply.
fn check_shutdown(port: net.Port, memory: Setting, count: Size) {
  running = server.start(port, memory)
  workers = List.filled_by(count, _ => net.connect("127.0.0.1", port))
  walls = "wall 70000 right\n".repeat(4)
  for worker in workers {
    worker.add("height 2400\n{walls}check\n".bytes)
    _ = read_until(worker, "? finishes:")
  }

  for worker in workers {
    worker.add("floor 1300 200 8\nplan floor\n".repeat(500).bytes)
  }

  (goodbyes, _) = tasks.all(
    () => tasks.map(workers, worker => last_words(worker)),
    () => {
      _ = tasks.sleep(300ms)
      exec.stop(running, :term, 10s)
    },
  )

  exported = "  new\n  height 2400\n{"  wall 70000 right\n".repeat(4)}"
  for goodbye in goodbyes {
    if not goodbye.ends_with("{exported}BYE the server is stopping\n") {
      panic("with {memory} of memory, one of {count} workers got {goodbye}")
    }
  }
}

// Returns the end of what arrives before the server hangs up.
fn last_words(client: net.Conn) -> Text {
  var received = List<u8>()
  while client.next() is some(chunk) { received = concat([received.last_items(200), chunk]) }
  received.last_items(200).utf8_lossy()
}

fn main() {
  port = server.free_port()
  check_failed_wait_for_memory(port)
  check_shutdown(port, "1G", 1)
  check_shutdown(port, "1G", 60)
  check_shutdown(port, "64M", 20)
}
