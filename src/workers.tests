// How the other tests type lines and read the replies.
import ./dialogue { Dialogue }
import ./jobs { Interrupted }

// Most tests talk straight to a Dialogue. Those in main.tests go through a connection.
pub trait Worker {
  // Types one line, and returns all that comes back, including the prompt.
  reply_to(edit self, line: Str) -> Text fails Interrupted
}

pub Dialogue is Worker {
  fn reply_to(edit self, line: Str) -> Text { @respond(line) }
}

// Returns the reply without its prompt, whether or not it's a refusal.
pub fn Worker.ask(edit self, line: Str) -> Text { @reply_to(line).cut_text("\n? ").0 }

// Returns the reply's first line.
pub fn Worker.status(edit self, line: Str) -> Text { @ask(line).lines()[0] }

// Returns the reply's other lines, less the two spaces that each has to begin with.
pub fn Worker.details(edit self, line: Str) -> List<Text> {
  @ask(line)
    .lines()[1..]
    .map(detail => "{detail.strip_prefix("  ") else panic("not a detail: {detail}")}")
}

// Returns all the lines of a reply that has to say OK.
pub fn Worker.ok_lines(edit self, line: Str) -> List<Text> {
  lines = @ask(line).lines().map(each => "{each}")
  expect lines[0].starts_with("OK ")
  lines
}

// Each line has to be accepted. They're separated by "; ", as a hint's commands are.
pub fn Worker.type_in(edit self, script: Str) {
  for line in script.split_text("; ") { _ = @ok_lines(line) }
}

// Returns a new dialogue that has accepted this script.
pub fn after(script: Str) -> Dialogue {
  var worker = Dialogue()
  worker.type_in(script)
  worker
}

// The script that measures a rectangular room.
pub fn rectangle(length: Int, width: Int, height: Int = 2400) -> Text {
  walls = [length, width, length, width].map(side => "wall {side} right")
  "height {height}; {walls.join("; ")}"
}

pub const plain_room: Text = rectangle(4000, 3000)
pub const square_room: Text = rectangle(3000, 3000)

pub const gone = "ERR gone: this room was taken over or forgotten, so type open or new"
