// Parses a line into a command.
import ./flooring { Boards, Bond, Direction, PackSize }
import ./jobs { Address }
import ./measure { Length, Offset }
import ./names { Name }
import ./shopping { Choice, Finish, Product }
import ./survey { Correction, Leg, Opening, OpeningKind, Turn }
import ./swaps { Swap }
import ./wallpaper { Paper }

pub table Verb | arguments: Str {
  height       | "LENGTH"
  wall         | "LENGTH left|right"
  enter        | "[WALL]"
  door         | "OFFSET WIDTH HEIGHT"
  window       | "OFFSET WIDTH HEIGHT SILL"
  remove       | "OPENING"
  leave        | ""
  fix          | "WALL LENGTH left|right"
  insert       | "WALL LENGTH left|right"
  delete       | "WALL"
  check        | ""
  floor        | "LENGTH WIDTH PER_PACK [along|across] [stack|half|third|quarter] [as NAME]"
  trim         | "LENGTH [as NAME]"
  paper        | "ROLL_LENGTH WIDTH [REPEAT [half-drop]] [as NAME]"
  skip         | "floor|trim|paper"
  plan         | "floor|trim|paper"
  estimate     | ""
  show         | ""
  export       | ""
  save         | "JOB ROOM"
  open         | "JOB ROOM"
  jobs         | ""
  rooms        | "JOB"
  forget       | "JOB ROOM"
  order        | "JOB"
  swap         | "JOB NAME PRODUCT"
  new          | ""
  help         | ""
  quit         | ""
}

pub table purpose(verb: Verb) -> Str {
  :height   => "set the ceiling's height"
  :wall     => "add the next wall, and the turn at its far end"
  :enter    => "step into a wall, or else the last one"
  :door     => "add a door, OFFSET from the start of this wall"
  :window   => "add a window, SILL above the floor"
  :remove   => "take an opening out of this wall"
  :leave    => "step out of this wall"
  :fix      => "correct a wall, keeping its openings"
  :insert   => "add a missed wall, which gets this number"
  :delete   => "take out a wall, with its openings"
  :check    => "check the outline, once you're back at the start"
  :floor    => "choose floorboards"
  :trim     => "choose skirting, by the length that it's sold in"
  :paper    => "choose wallpaper"
  :skip     => "do without a finish that you chose"
  :plan     => "list where each piece goes, and what it's cut from"
  :estimate => "get the shopping list"
  :show     => "list the measurements"
  :export   => "list them as commands, to paste in another time"
  :save     => "save this room, and every change to it from now on"
  :open     => "carry on with a saved room, taking it over from anyone else"
  :jobs     => "list the saved jobs"
  :rooms    => "list a job's rooms"
  :forget   => "delete a saved room"
  :order    => "get one shopping list for all of a job's rooms"
  :swap     => "replace a named product throughout a job, with a floor, trim or paper line"
  :new      => "start another room, and lose this one unless it's saved"
  :help     => "list the commands"
  :quit     => "hang up"
}

pub fn Verb.usage(self) -> Text { "{@name} {@arguments}".trim_end() }

// A command about the room at hand. Walls and openings are indexed from 0 here.
pub type RoomCommand =
  | set_height(Length)
  | add_wall(Leg)
  | enter(wall: Size?)
  | add_opening(Opening)
  | remove_opening(Size)
  | leave
  | correct(Correction)
  | check
  | choose(Choice)
  | skip(Finish)
  | plan(Finish)
  | estimate
  | show
  | export

pub type Command =
  | room(RoomCommand)
  | save(Address)
  | open(Address)
  | jobs
  | rooms(job: Name)
  | forget(Address)
  | order(job: Name)
  | swap(job: Name, wanted: Swap)
  | new
  | help
  | quit

pub type ParseError =
  | unknown
  | usage(Verb)
  | bad_length
  | bad_pack_size
  | bad_name
  | repeat_too_long
  | layout_in_a_swap

pub fn parse(line: [u8]) -> Command {
  text = (line.utf8() else fail ParseError.unknown).lower_ascii()
  words = text.words().list()
  verb = Verb.from_name(words.first() else "") else fail ParseError.unknown
  match (verb, words[1..]) {
    (:height, [height]) => :room(:set_height(parse_length(height)))
    (:wall, [length, turn]) => :room(:add_wall(parse_leg(verb, length, turn)))
    (:enter, []) => :room(:enter(none))
    (:enter, [wall]) => :room(:enter(parse_index(verb, wall)))
    (:door, [offset, width, height]) => parse_opening(:door, offset, width, height, "0")
    (:window, [offset, width, height, sill]) => parse_opening(:window, offset, width, height, sill)
    (:remove, [opening]) => :room(:remove_opening(parse_index(verb, opening)))
    (:leave, []) => :room(:leave)
    (:fix, [wall, length, turn]) => {
      :room(:correct(:fix(parse_index(verb, wall), parse_leg(verb, length, turn))))
    }
    (:insert, [wall, length, turn]) => {
      :room(:correct(:insert(parse_index(verb, wall), parse_leg(verb, length, turn))))
    }
    (:delete, [wall]) => :room(:correct(:delete(parse_index(verb, wall))))
    (:check, []) => :room(:check)
    (:floor | :trim | :paper, _) => :room(:choose(parse_choice(verb, words[1..])))
    (:skip, [finish]) => :room(:skip(parse_finish(verb, finish)))
    (:plan, [finish]) => :room(:plan(parse_finish(verb, finish)))
    (:estimate, []) => :room(:estimate)
    (:show, []) => :room(:show)
    (:export, []) => :room(:export)
    (:save, [job, room]) => :save((parse_name(job), parse_name(room)))
    (:open, [job, room]) => :open((parse_name(job), parse_name(room)))
    (:jobs, []) => :jobs
    (:rooms, [job]) => :rooms(parse_name(job))
    (:forget, [job, room]) => :forget((parse_name(job), parse_name(room)))
    (:order, [job]) => :order(parse_name(job))
    (:swap, [job, name, finish, ..]) => :swap(parse_name(job), parse_swap(name, finish, words[4..]))
    (:new, []) => :new
    (:help, []) => :help
    (:quit, []) => :quit
    else => fail ParseError.usage(verb)
  }
}

fn parse_leg(verb: Verb, length: Str, turn: Str) -> Leg {
  Leg { length: parse_length(length), turn: Turn.from_name(turn) else fail ParseError.usage(verb) }
}

fn parse_opening(kind: OpeningKind, offset: Str, width: Str, height: Str, sill: Str) -> Command {
  :room(:add_opening(Opening {
    kind,
    offset: parse_offset(offset),
    width: parse_length(width),
    height: parse_length(height),
    sill: parse_offset(sill),
  }))
}

fn parse_swap(name: Str, finish: Str, words: [Str]) -> Swap {
  old_name = parse_name(name)
  verb = Verb.from_name(finish) else fail ParseError.usage(:swap)
  if verb is not (:floor | :trim | :paper) { fail ParseError.usage(:swap) }

  // A product may be called "half", so its new name doesn't count.
  sizes = words[..words.find("as") else words.size]
  if verb is :floor and sizes.any(word => is_layout(word)) { fail ParseError.layout_in_a_swap }

  choice = parse_choice(verb, words)
  Swap { old_name, product: choice.product, new_name: choice.name else old_name }
}

fn is_layout(word: Str) -> Bool {
  Direction.from_name(word) is not none or Bond.from_name(word) is not none
}

fn parse_choice(verb: Verb, words: [Str]) -> Choice {
  at = words.find("as") else return Choice { product: parse_product(verb, words) }
  [name] = words[at + 1..] else fail ParseError.usage(verb)
  Choice { product: parse_product(verb, words[..at]), name: parse_name(name) }
}

fn parse_product(verb: Verb, words: [Str]) -> Product {
  match (verb, words) {
    (:floor, [length, width, per_pack, ..]) =>
      :floor(parse_boards(length, width, per_pack, words[3..]))
    (:trim, [length]) => :trim(parse_length(length))
    (:paper, [length, width, ..]) => :paper(parse_paper(length, width, words[2..]))
    else => fail ParseError.usage(verb)
  }
}

fn parse_boards(length: Str, width: Str, per_pack: Str, options: [Str]) -> Boards {
  count = per_pack.to_int() else fail ParseError.bad_pack_size
  var boards = Boards {
    length: parse_length(length),
    width: parse_length(width),
    per_pack: PackSize.of(count) else fail ParseError.bad_pack_size,
  }

  for i, option in options {
    if i == 0 and Direction.from_name(option) is some(direction) {
      boards.direction = direction
    } else if i == options.size - 1 and Bond.from_name(option) is some(bond) {
      boards.bond = bond
    } else {
      fail ParseError.usage(:floor)
    }
  }

  boards
}

fn parse_paper(length: Str, width: Str, options: [Str]) -> Paper {
  (repeat, is_half_drop) = match options {
    [] => (Offset(0), false)
    [word] => (parse_offset(word), false)
    [word, "half-drop"] => (parse_offset(word), true)
    else => fail ParseError.usage(:paper)
  }

  roll_length = parse_length(length)
  if repeat > roll_length { fail ParseError.repeat_too_long }
  Paper { roll_length, width: parse_length(width), repeat, is_half_drop }
}

fn parse_finish(verb: Verb, word: Str) -> Finish {
  Finish.from_name(word) else fail ParseError.usage(verb)
}

fn parse_name(word: Str) -> Name { Name.of(word) else fail ParseError.bad_name }

// The worker counts from 1.
fn parse_index(verb: Verb, word: Str) -> Size {
  if word.to_int() is some(number) and number >= 1 and Size.of(number - 1) is some(index) {
    return index
  }

  fail ParseError.usage(verb)
}

fn parse_length(word: Str) -> Length {
  Length.of(parse_offset(word)) else fail ParseError.bad_length
}

fn parse_offset(word: Str) -> Offset {
  millimetres = measure.parse_millimetres(word) else fail ParseError.bad_length
  Offset.of(millimetres) else fail ParseError.bad_length
}
