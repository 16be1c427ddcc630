// Handles one connection, which has a dialogue of its own.
import net
import tasks
import server/listener
import ./dialogue { Dialogue }
import ./reply

const max_line_size = 1_024

// These were measured with the largest room and the largest plan that the quotas allow.
const memory_for_a_room = 512 << 10
const memory_for_a_reply = 8 << 20

pub const options: listener.Options = listener.Options {
  idle_timeout: 2h,  // A worker may break for lunch halfway round a room.
  shutdown_timeout: 4s,
  files_per_connection: 0,
  memory_per_connection: memory_for_a_room,
  limits: tasks.Limits { cpu: :per_slice(10s), memory: 4 * memory_for_a_reply },
}

pub fn handle_connection(edit connection: listener.Connection) {
  var conversation = Dialogue()
  converse(edit connection, edit conversation) catch reason {
    // The room may not be saved, so hand the measurements back before hanging up on the worker.
    if reason is :idle | :draining | :full and conversation.export() is some(measurements) {
      connection.send(measurements.lines())
      connection.flush()
      connection.mark_idle()
    }

    fail reason
  }
}

fn converse(edit connection: listener.Connection, edit conversation: Dialogue) {
  connection.send(conversation.greeting())

  // A bad line doesn't close the connection, since a typing slip would then lose the room. A web
  // page can't use that to post commands, because the listener closes a connection that begins as
  // HTTP.
  while not conversation.is_over {
    connection.mark_idle()  // A shutdown doesn't wait for a connection that is between requests.
    line = connection.read_line(max_line_size) catch :too_long {
      discard_line(edit connection)
      refusal = reply.refused("limit", "a line can have {max_line_size} bytes")
      connection.send(conversation.with_prompt(refusal))
      continue
    }

    answer(edit connection, edit conversation, line)
  }
}

// The listener's own skip_line won't let anything be sent once it's been interrupted, and the room
// would then be lost.
fn discard_line(edit connection: listener.Connection) {
  loop {
    if connection.buffered().find('\n') is some(end) { return connection.skip(end + 1) }
    connection.skip(connection.buffered_size())
    connection.fill_buffer()
  }
}

// A shutdown drops the line unanswered, which leaves its time for handing the room back.
fn answer(edit connection: listener.Connection, edit conversation: Dialogue, line: [u8]) {
  connection.flush()
  connection.reserve_memory(memory_for_a_reply)
  text = tasks.cancel_when(() => conversation.respond(line), wait_for_shutdown) catch _ {
    fail listener.EndReason.draining
  }

  connection.send(text)
}

fn wait_for_shutdown() {
  while not listener.is_draining() and tasks.sleep(100ms) is :woke {}
}

// The listener calls this whenever a connection ends, unless handle_connection returned normally.
pub fn send_goodbye(socket: net.Conn, reason: listener.EndReason) {
  match reason {
    :full => _ = Net.write(socket, "BYE the server is full\n")
    :draining => _ = Net.write(socket, "BYE the server is stopping\n")
    :idle => _ = Net.write(socket, "BYE you've been silent for too long\n")
    :too_long | :stopped(_) | :closed | :aborted => {}
  }
}
