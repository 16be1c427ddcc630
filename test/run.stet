// Checks the built server over real sockets. Its path is in PROGRAM, and a free port is in PORT.
import exec
import net
import settings
import tasks
import unix

// Sends all the lines and a `quit`, and returns everything that the server says.
fn converse(port: net.Port, lines: Str) -> Text {
  client = net.connect("127.0.0.1", port)
  (_, transcript) = tasks.all(
    () => client.add("{lines}quit\n".bytes),
    () => {
      var received = List<u8>()
      while client.next() is some(chunk) { received.extend(chunk) }
      received.utf8_lossy()
    },
  )
  transcript
}

fn check_has(transcript: Str, wanted: Str) {
  if not transcript.contains(wanted) { panic("no {wanted} in {transcript.last_bytes(600)}") }
}

fn check_many_workers(port: net.Port) {
  _ = tasks.map_index(100, i => {
    transcript = converse(port, "height 2400\nwall {1000 + i} right\nshow\n")
    check_has(transcript, "  wall 1 is {1000 + i} mm")
  })
}

fn main() {
  program = Env.get("PROGRAM") else panic("PROGRAM isn't set")
  port = settings.port("PORT") else panic("PORT isn't set")
  command = exec.any_program(program, ["--listen", "127.0.0.1:{port}"])
  :started(server) = exec.start(command, exec.Start { output: :pipe, error: :inherit })
    else panic("the server didn't start")
  if Exec.stream(server, :output)?.next() is none { panic("the server didn't start") }

  check_many_workers(port)

  // On Windows, :term is a kill.
  stopped = exec.stop(server, :term, 10s)
  if stopped is not :exited(0) and Process.system() is not :windows {
    panic("the server didn't stop cleanly")
  }
}
