// Types README.md's examples into an empty server, in sequence.
import system { FakeDisk, FakeEnv }
import server/saved_state
import ./dialogue { Dialogue }
import ./jobs { database }
import ./workers { Worker }

with Env = FakeEnv {}, Fs, Disk, FileInfo, FileControl = FakeDisk.new()
with saved_state.Store = database.open_in("data")

const readme: [u8] = embed "../README.md"

test "the examples run as shown" {
  // An example's line is indented and marked, and its reply runs to the next one or a blank line.
  exchanges = readme.utf8_lossy().split_text("\n    > ").map(each => "{each.cut_text("\n\n").0}")
  expect exchanges.size > 1

  database.upkeep().run(() => {
    var worker = Dialogue()
    for exchange in exchanges[1..] {
      (line, shown) = exchange.cut('\n')
      expect shown?.trim() == worker.ask(line).replace("\n", "\n    ")
    }
  })
}
