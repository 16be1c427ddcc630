// Starts the built server for the scripts in this folder.
import exec
import net
import settings

// Each script is given a free port of its own.
pub fn free_port() -> net.Port { settings.port("PORT") else panic("PORT isn't set") }

// Returns once the server is listening. `memory` is a limit for its process, such as "32M".
pub fn start(port: net.Port, memory: Setting? = none) -> exec.Child {
  program = Env.get("PROGRAM") else panic("PROGRAM isn't set")
  command = exec.any_program(program, ["--listen", "127.0.0.1:{port}"])
  var options = exec.Start { output: :pipe, error: :inherit }
  if memory is some(value) {
    options.settings.push(exec.EnvVar { name: "STET_MEMORY", value })
  }

  :started(child) = exec.start(command, options) else panic("the server didn't start")
  if Exec.stream(child, :output)?.next() is none { panic("the server didn't start") }
  child
}
