// These tests run the real main on a simulated network and clock.
import tasks
import server/scenarios {
  checkpoint, kill, power_loss, send_sigterm, set_disk_fault, start, wait, write_bytes,
}

with scenarios

fn with_server(scenario: fn()) {
  scenarios.run(main, settings: ["--listen", "127.0.0.1:8090"], scenario)
}

// Sends text on the named connection, which stays open, and returns what arrives within a second.
fn send(connection: Str, text: Str) -> Text {
  write_bytes(connection, text, 1s).bytes().utf8_lossy()
}

fn receive(connection: Str) -> Text { send(connection, "") }

test "the server asks for the height, and then for each wall" {
  with_server(() => {
    expect receive("ann").ends_with("\n? ceiling: height LENGTH\n")
    expect send("ann", "wall 4m right\n")
      == "ERR order: give the ceiling's height first\n? ceiling: height LENGTH\n"
    expect send("ann", "Height 2.4m\r\n")
      == "OK the ceiling is 2400 mm high\n? wall 1: wall LENGTH left|right\n"
    expect send("ann", "wall 4m right\n").starts_with("OK wall 1 is 4000 mm, then right\n? wall 2:")

    goodbye = write_bytes("ann", "quit\nshow\n", 1s)
    expect goodbye.bytes() == "OK goodbye\n"
    expect goodbye.is_closed()
  })
}

test "a bad line doesn't lose the room" {
  with_server(() => {
    _ = send("ann", "height 2400\nwall 4000 right\n")
    expect send("ann", "wlal 3000 right\n").starts_with("ERR unknown:")
    expect send("ann", "wall 3000\n").starts_with("ERR usage: wall LENGTH left|right\n")
    expect send("ann", "wall 0 left\n").starts_with("ERR length:")
    expect send("ann", "{"x".repeat(5_000)}\n").starts_with("ERR limit:")
    expect write_bytes("ann", [0xff, '\n'], 1s).bytes().starts_with("ERR unknown:")
    expect send("ann", "show\n").contains("\n  wall 1 is 4000 mm, then right\n? wall 2:")
  })
}

test "a line that's too long is dropped to its end, and no further" {
  size = each(1_025, 100_000)
  with_server(() => {
    _ = receive("ann")
    expect send("ann", "{" ".repeat(size)}quit\nheight 2400\n") == """
      ERR limit: a line can have 1024 bytes
      ? ceiling: height LENGTH
      OK the ceiling is 2400 mm high
      ? wall 1: wall LENGTH left|right

      """
  })
}

test "workers who measure at once each have a room of their own" {
  with_server(() => {
    replies = simulate(only: [], () => tasks.map_index(3, i => {
      _ = send("worker-{i}", "height 2400\nwall {1000 + i} left\n")
      send("worker-{i}", "show\n")
    }))

    for i, shown in replies {
      expect shown.contains("high\n  wall 1 is {1000 + i} mm, then left\n? wall 2:")
    }
  })
}

test "a connection outlasts a lunch break, but not an afternoon" {
  with_server(() => {
    _ = send("ann", "\n")
    wait(90m)
    expect send("ann", "\n").starts_with("OK still here\n")
    wait(3h)
    expect receive("ann") == "BYE you've been silent for too long\n"
  })
}

test "a shutdown doesn't wait for an idle client" {
  with_server(() => {
    _ = send("ann", "\n")
    since = checkpoint()
    send_sigterm()
    expect since.exit_codes() == [0]
    elapsed_ms = checkpoint().at - since.at
    expect elapsed_ms < 1000
    expect receive("ann") == "BYE the server is stopping\n"
  })
}

test "the server hands back the measurements before it hangs up, wherever the worker has got to" {
  is_stopping = each(true, false)
  unfinished = each("", "wall 3", "x".repeat(1_025), "x".repeat(100_000))
  with_server(() => {
    _ = send("ann", "height 2.4m\nwall 4m right\n{unfinished}")
    if is_stopping { send_sigterm() } else { wait(3h) }
    why = if is_stopping { "the server is stopping" } else { "you've been silent for too long" }
    expect receive("ann") == """
      OK paste these lines to enter the room again
        new
        height 2400
        wall 4000 right
      BYE {why}

      """
  })
}

// ## Saved rooms

// Returns the reply to one line, without its prompt.
fn ask(connection: Str, line: Str) -> Text { send(connection, "{line}\n").cut_text("\n? ").0 }

fn type_in(connection: Str, script: Str) {
  _ = receive(connection)
  for line in script.split(';') { expect ask(connection, line).starts_with("OK ") }
}

test "a change that can't be saved is refused, and the room can still be opened as it was" {
  with_server(() => {
    type_in("ann", "height 2400;wall 4m right;save smith hall")
    set_disk_fault(:full)
    for line in ["delete 1", "height 3m", "save smith porch", "forget smith hall"] {
      expect ask("ann", line).starts_with("ERR storage:")
    }

    shown = "OK the ceiling is 2400 mm high\n  wall 1 is 4000 mm, then right"
    expect ask("ann", "show") == shown
    type_in("bo", "open smith hall")
    expect ask("bo", "show") == shown

    set_disk_fault(:ok)
    wait(10s)
    type_in("bo", "wall 3m left;save smith porch")
    expect ask("ann", "open smith hall") == "OK opened smith hall: 2 walls, not checked"
  })
}

test "a change that may have reached the disk doesn't outlast the next one" {
  with_server(() => {
    type_in("ann", "height 2400;save smith hall")
    set_disk_fault(:error)
    expect ask("ann", "height 3m") == "ERR storage: that may not have been saved, so try it again"
    set_disk_fault(:ok)
    wait(10s)
    type_in("ann", "height 2400")
    kill()
    start([])
    type_in("bo", "open smith hall")
    expect ask("bo", "show") == "OK the ceiling is 2400 mm high"
  })
}

test "whatever fails, a room keeps every change that got its OK" {
  with_server(() => {
    _ = receive("ann")
    lines = ["height 2400", "save smith hall", "wall 1m left", "wall 2m left", "wall 3m left"]
    replies = simulate(() => lines.map(line => ask("ann", line)))
    power_loss()
    start([])

    // After a crash the line goes to a new connection, whose greeting also begins with OK.
    if replies[1] != "OK saved as smith hall" { return }
    type_in("bo", "open smith hall")
    shown = ask("bo", "show")
    for i in 1..=3 {
      if replies[i + 1].starts_with("OK wall") { expect shown.contains(" is {i}000 mm") }
    }
  })
}

test "workers who take a room from each other never overwrite a change that got its OK" {
  with_server(() => {
    type_in("ann", "height 2400;save smith hall")
    transcripts = simulate(only: [], () => tasks.map_index(3, i => {
      lines = List.filled_by(4, j => "open smith hall\nwall {i + 1}00{j} left\n")
      send("worker-{i}", lines.join(""))
    }))

    type_in("ann", "open smith hall")
    shown = ask("ann", "show")
    for i, transcript in transcripts {
      expect transcript.count("\nOK wall ") + transcript.count("\nERR gone:") == 4
      for j in 0..4 {
        wall = " is {i + 1}00{j} mm"
        expect shown.count(wall) == transcript.count(wall)
      }
    }
  })
}

test "a shutdown hands a room back while the disk is still saving it" {
  with_server(() => {
    type_in("ann", "height 2400")
    set_disk_fault(:slow(3s))
    expect send("ann", "save smith hall\n") == ""
    send_sigterm()
    expect receive("ann").ends_with("  new\n  height 2400\nBYE the server is stopping\n")
  })
}

test "a web page can't post commands, however long its address is" {
  path = "a".repeat(each(1, 2_000, 100_000))
  with_server(() => {
    type_in("ann", "height 2400;save smith hall")
    _ = send("page", "POST /{path} HTTP/1.1\r\nHost: localhost\r\n\r\nforget smith hall\n")
    expect ask("ann", "jobs") == "OK 1 job\n  smith: 1 room"
  })
}
