// One worker's conversation: a line goes in, and a reply and the next question come out.
import ./protocol { Command, ParseError, Verb }
import ./refusals
import ./reply { ok, Reply }
import ./survey { SurveyError }
import ./worksheet { BadOutline, BadProduct, OrderError, Worksheet }

// There's no worksheet until the ceiling's height is known.
pub type Dialogue { sheet: Worksheet? = none, pub readonly is_over: Bool = false }

pub fn Dialogue.new() -> Dialogue { Dialogue {} }

pub fn Dialogue.greeting(self) -> Text {
  @with_prompt(ok("room measuring", [
    "Start in a corner, and walk along each wall in turn.",
    "Lengths are in mm, unless they end in cm or m. Type help for the commands.",
  ]))
}

pub fn Dialogue.respond(edit self, line: [u8]) -> Text {
  // Whatever the line holds, the worker loses nothing unless the reply says OK.
  claim result.starts_with("OK ") or self == old self

  if line.trim().is_empty() { return @with_prompt(ok("still here")) }
  answer = @run(protocol.parse(line)) catch e {
    match e {
      ParseError(error) => refusals.of_line(error)
      OrderError(error) => refusals.of_order(error)
      SurveyError(error) => refusals.of_measurement(error)
      BadOutline(error) => refusals.of_outline(error)
      BadProduct(error) => refusals.of_product(error)
    }
  }

  if @is_over { answer.lines() } else { @with_prompt(answer) }
}

pub fn Dialogue.export(self) -> Reply? { @sheet?.export() }

pub fn Dialogue.with_prompt(self, answer: Reply) -> Text {
  claim if answer.is_ok() { result.starts_with("OK ") }

  prompt = @sheet?.prompt() else "ceiling: {Verb.height.usage()}"
  "{answer.lines()}? {prompt}\n"
}

fn Dialogue.run(edit self, command: Command) -> Reply {
  claim if succeeds { result.is_ok() } else { self == old self }

  match command {
    :height(height) => {
      if edit @sheet is some(current) {
        current.set_height(height)
      } else {
        @sheet = Worksheet(height)
      }

      ok("the ceiling is {height} mm high")
    }
    :room(room_command) => {
      edit current = @sheet else fail OrderError.no_height
      current.run(room_command)
    }
    :new => {
      @sheet = none
      ok("new room")
    }
    :help => ok("commands", Verb.all.map(verb => "{verb.usage()} - {protocol.purpose(verb)}"))
    :quit => {
      @is_over = true
      ok("goodbye")
    }
  }
}
