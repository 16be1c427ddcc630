// Parses a line into a command.
import ./measure { Length }
import ./survey { Leg, Turn }

pub table Verb | arguments: Str      | purpose: Str {
  height       | "LENGTH"            | "set the ceiling's height"
  wall         | "LENGTH left|right" | "add the next wall, and the turn at its far end"
  show         | ""                  | "list the measurements"
  new          | ""                  | "forget this room, and start another"
  help         | ""                  | "list the commands"
  quit         | ""                  | "hang up"
}

pub fn Verb.usage(self) -> Text { "{@name} {@arguments}".trim_end() }

// A command about a room whose height is known.
pub type JobCommand = add_wall(Leg) | show

pub type Command = height(Length) | job(JobCommand) | new | help | quit

pub type ParseError = unknown | usage(Verb) | bad_length

pub fn parse(line: [u8]) -> Command {
  text = (line.utf8() else fail ParseError.unknown).lower_ascii()
  words = text.words().list()
  verb = Verb.from_name(words.first() else "") else fail ParseError.unknown
  match (verb, words[1..]) {
    (:height, [height]) => :height(parse_length(height))
    (:wall, [length, turn]) => :job(:add_wall(parse_leg(verb, length, turn)))
    (:show, []) => :job(:show)
    (:new, []) => :new
    (:help, []) => :help
    (:quit, []) => :quit
    else => fail ParseError.usage(verb)
  }
}

fn parse_leg(verb: Verb, length: Str, turn: Str) -> Leg {
  Leg { length: parse_length(length), turn: Turn.from_name(turn) else fail ParseError.usage(verb) }
}

fn parse_length(word: Str) -> Length {
  millimetres = measure.parse_millimetres(word) else fail ParseError.bad_length
  Length.of(millimetres) else fail ParseError.bad_length
}
