// room-measure --listen HOST:PORT
//
// Walks a renovator around a room, checks the measurements, and works out what to buy. README.md
// describes the dialogue. Jobs are kept in the folder that DATA names, or else in ./data.

import cli
import net
import tasks
import server/listener
import server/saved_state
import ./jobs { database }
import ./talk

data Options is cli.Cli {
  listen: net.Address,  // where clients connect
}

// The exit code is 2 for a bad option, 3 if another server has the jobs open, 4 if they're damaged,
// 143 if a shutdown interrupted a save, and 1 for any other failure.
fn main() {
  Options { listen: address } = cli.read<Options>("room-measure")
  has_listened = with saved_state.Store = database.open() {
    database.upkeep().run(() => serve(address))
  }

  if not has_listened { tasks.quit(1) }
}

fn serve(address: net.Address) -> Bool {
  listener.serve(
    address.host,
    address.port,
    talk.options,
    port => Console.line("listening on {address.line_with_port(port)}"),
    connection => talk.handle_connection(edit connection),
    talk.send_goodbye,
  )
}
