test "a floor's options are the ones that were typed" {
  (options, direction, bond) = each(
    ("", Direction.along, Bond.third),
    ("along", Direction.along, Bond.third),
    ("across", Direction.across, Bond.third),
    ("stack", Direction.along, Bond.stack),
    ("along half", Direction.along, Bond.half),
    ("across quarter", Direction.across, Bond.quarter),
  )
  boards = Boards { length: 1285, width: 192, per_pack: 9, direction, bond }
  expect parse("floor 1285 192 9 {options}") == :room(:choose(Choice { product: :floor(boards) }))
}

test "a paper's pattern is the one that was typed" {
  (options, repeat, is_half_drop) = each(
    ("", 0, false),
    ("0", 0, false),
    ("1", 1, false),
    ("64cm", 640, false),
    ("64cm half-drop", 640, true),
  )
  paper = Paper { roll_length: 10_050, width: 530, repeat, is_half_drop }
  expect parse("paper 10.05m 53cm {options}") == :room(:choose(Choice { product: :paper(paper) }))
}

test "a name is 1 to 30 letters, digits or hyphens" {
  for name in ["a", "-", "7", "as", "half", "Oak-2", "abcdefghijklmnopqrstuvwxyz0189"] {
    expect parse("trim 2400 AS {name}") is :room(:choose(choice))
      and choice.product == :trim(2400)
      and "{choice.name else "?"}" == name.lower_ascii()
  }

  expect parse(
    "trim 2400 as {each("a_b", "a.b", "a/b", "(a)", "café", "x".repeat(31))}"
  ) fails :bad_name
}

test "a word that doesn't belong is refused, and never ignored" {
  expect parse(
    each(
      "wall 4000 straight",
      "wall 4000 right 3000",
      "door 0 800 2000 100",
      "window 0 800 1000",
      "floor 1000 200 8 acros",
      "floor 1000 200 8 half across",
      "floor 1000 200 8 along across",
      "paper 10m 530 640 half-drop 5",
      "paper 10m 530 as",
      "paper 10m as fern",
      "paper 10m 530 as fern 640",
      "trim 2400 torus",
      "trim 2400 as light oak",
      "wall 4000 right as north",
      "plan walls",
      "skip",
      "new room",
    )
  ) fails :usage(_)
  expect parse(
    each("paper 10m 530 half-drop", "height 2.4", "height 100001", "door -1 800 2000")
  ) fails :bad_length
}

test "a swap's floor has no direction or stagger, though it may be named like one" {
  word = each("along", "across", "stack", "half", "third", "quarter")
  for rest in ["9 {word}", "9 {word} as ash", "9 across {word}", "0 {word}", "{word} 9"] {
    expect parse("swap smith oak floor 1285 192 {rest}") fails :layout_in_a_swap
  }

  expect parse("swap as {word} floor 1285 192 9 as {word}") is :swap(job, wanted)
    and job == "as"
    and wanted.old_name == word
    and wanted.new_name == word
}

test "a swap needs two names and a product" {
  expect parse(
    "swap smith {each("", "oak", "trim 3m", "oak carpet 3m", "oak wall 3m left")}"
  ) fails :usage(:swap)
  expect parse(each("swap a_b oak trim 3m", "swap smith a_b trim 3m")) fails :bad_name
}

test "a swap's product gets the usual refusals" {
  product = each(
    "floor",
    "floor 1285 192 0",
    "floor 1285 192 9 acros",
    "trim 0",
    "trim 3m along",
    "trim 3m as",
    "trim 3m as a_b",
    "paper 10m 530 11m",
    "paper 10m 530 half",
  )
  expect fault_in("swap smith oak {product}") == fault_in(product)
}

fn fault_in(line: Str) -> ParseError {
  _ = parse(line) catch error { return error }
  panic("the line was accepted")
}

type Unit = bare | mm | cm | m

fn Unit.write(self, length: Offset) -> Text {
  match self {
    :bare => "{length}"
    :mm => "{length}mm"
    :cm => "{length / 10}.{length % 10}cm"
    :m => "{length / 1000}.{(length % 1000).zero_pad(3)}m"
  }
}

// The line for a command, as README.md's table gives it.
fn typed(command: RoomCommand, unit: Unit) -> Text {
  match command {
    :set_height(height) => "height {unit.write(height)}"
    :add_wall(leg) => "wall {unit.write(leg.length)} {leg.turn.name}"
    :enter(none) => "enter"
    :enter(some(wall)) => "enter {wall + 1}"
    :add_opening(Opening { kind, offset, width, height, sill }) => {
      line = "{kind.name} {unit.write(offset)} {unit.write(width)} {unit.write(height)}"
      if kind is :door { line } else { "{line} {unit.write(sill)}" }
    }
    :remove_opening(index) => "remove {index + 1}"
    :correct(:fix(wall, leg)) => "fix {wall + 1} {unit.write(leg.length)} {leg.turn.name}"
    :correct(:insert(wall, leg)) => "insert {wall + 1} {unit.write(leg.length)} {leg.turn.name}"
    :correct(:delete(wall)) => "delete {wall + 1}"
    :choose(Choice { product, name: none }) => typed_product(product, unit)
    :choose(Choice { product, name: some(name) }) => "{typed_product(product, unit)} as {name}"
    :skip(finish) => "skip {finish.name}"
    :plan(finish) => "plan {finish.name}"
    :leave => "leave"
    :check => "check"
    :estimate => "estimate"
    :show => "show"
    :export => "export"
  }
}

fn typed_product(product: Product, unit: Unit) -> Text {
  match product {
    :floor(Boards { length, width, per_pack, direction, bond }) => {
      "floor {unit.write(length)} {unit.write(width)} {per_pack} {direction.name} {bond.name}"
    }
    :trim(length) => "trim {unit.write(length)}"
    :paper(Paper { roll_length, width, repeat, is_half_drop }) => {
      drop = if is_half_drop { " half-drop" } else { "" }
      "paper {unit.write(roll_length)} {unit.write(width)} {unit.write(repeat)}{drop}"
    }
  }
}

test "any command is read as it was meant, in any unit and either case" (
  command: RoomCommand,
  unit: Unit,
) {
  // A door's sill can't be typed, since it's always on the floor.
  meant: RoomCommand = match command {
    :add_opening(opening) if opening.kind is :door => :add_opening(Opening { ..opening, sill: 0 })
    else => command
  }

  line = typed(meant, unit)
  expect parse(line) == :room(meant) and parse(line.upper_ascii()) == :room(meant)
}
