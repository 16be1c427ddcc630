// Parses a line into a command.
import ./measure { Length, Offset }
import ./survey { Correction, Leg, Opening, OpeningKind, Turn }

pub table Verb | arguments: Str             | purpose: Str {
  height       | "LENGTH"                   | "set the ceiling's height"
  wall         | "LENGTH left|right"        | "add the next wall, and the turn at its far end"
  enter        | "[WALL]"                   | "step into a wall, or else the last one"
  door         | "OFFSET WIDTH HEIGHT"      | "add a door, OFFSET from the start of this wall"
  window       | "OFFSET WIDTH HEIGHT SILL" | "add a window, SILL above the floor"
  remove       | "OPENING"                  | "take an opening out of this wall"
  leave        | ""                         | "step out of this wall"
  fix          | "WALL LENGTH left|right"   | "correct a wall, keeping its openings"
  insert       | "WALL LENGTH left|right"   | "add a missed wall, which gets this number"
  delete       | "WALL"                     | "take out a wall, with its openings"
  check        | ""                         | "check the outline, once you're back at the start"
  show         | ""                         | "list the measurements"
  new          | ""                         | "forget this room, and start another"
  help         | ""                         | "list the commands"
  quit         | ""                         | "hang up"
}

pub fn Verb.usage(self) -> Text { "{@name} {@arguments}".trim_end() }

// A command about a room whose height is known. Walls and openings are indexed from 0 here.
pub type JobCommand =
  | add_wall(Leg)
  | enter(wall: Size?)
  | add_opening(Opening)
  | remove_opening(Size)
  | leave
  | correct(Correction)
  | check
  | show

pub type Command = height(Length) | job(JobCommand) | new | help | quit

pub type ParseError = unknown | usage(Verb) | bad_length

pub fn parse(line: [u8]) -> Command {
  text = (line.utf8() else fail ParseError.unknown).lower_ascii()
  words = text.words().list()
  verb = Verb.from_name(words.first() else "") else fail ParseError.unknown
  match (verb, words[1..]) {
    (:height, [height]) => :height(parse_length(height))
    (:wall, [length, turn]) => :job(:add_wall(parse_leg(verb, length, turn)))
    (:enter, []) => :job(:enter(none))
    (:enter, [wall]) => :job(:enter(parse_index(verb, wall)))
    (:door, [offset, width, height]) => parse_opening(:door, offset, width, height, "0")
    (:window, [offset, width, height, sill]) => parse_opening(:window, offset, width, height, sill)
    (:remove, [opening]) => :job(:remove_opening(parse_index(verb, opening)))
    (:leave, []) => :job(:leave)
    (:fix, [wall, length, turn]) => {
      :job(:correct(:fix(parse_index(verb, wall), parse_leg(verb, length, turn))))
    }
    (:insert, [wall, length, turn]) => {
      :job(:correct(:insert(parse_index(verb, wall), parse_leg(verb, length, turn))))
    }
    (:delete, [wall]) => :job(:correct(:delete(parse_index(verb, wall))))
    (:check, []) => :job(:check)
    (:show, []) => :job(:show)
    (:new, []) => :new
    (:help, []) => :help
    (:quit, []) => :quit
    else => fail ParseError.usage(verb)
  }
}

fn parse_leg(verb: Verb, length: Str, turn: Str) -> Leg {
  Leg { length: parse_length(length), turn: Turn.from_name(turn) else fail ParseError.usage(verb) }
}

fn parse_opening(kind: OpeningKind, offset: Str, width: Str, height: Str, sill: Str) -> Command {
  :job(:add_opening(Opening {
    kind,
    offset: parse_offset(offset),
    width: parse_length(width),
    height: parse_length(height),
    sill: parse_offset(sill),
  }))
}

// The worker counts from 1.
fn parse_index(verb: Verb, word: Str) -> Size {
  if word.to_int() is some(number) and number >= 1 and Size.of(number - 1) is some(index) {
    return index
  }

  fail ParseError.usage(verb)
}

fn parse_length(word: Str) -> Length {
  Length.of(parse_offset(word)) else fail ParseError.bad_length
}

fn parse_offset(word: Str) -> Offset {
  millimetres = measure.parse_millimetres(word) else fail ParseError.bad_length
  Offset.of(millimetres) else fail ParseError.bad_length
}
