// Puts things into words. The worker counts walls and openings from 1.
import ./doubts { Doubt }
import ./flooring
import ./hints { Advice, Hint }
import ./orders { Order }
import ./outline { Room }
import ./shopping { Choice, Purchase }
import ./survey { Correction, Leg, Opening, Survey, Wall }
import ./wallpaper { Paper }
import ./worksheet { SavedRoom }

pub fn wall(index: Int, leg: Leg) -> Text {
  "wall {index + 1} is {leg.length} mm, then {leg.turn.name}"
}

pub fn opening(hole: Opening) -> Text {
  size_and_place = "{hole.width} x {hole.height} at {hole.offset}"
  match hole.kind {
    :door => "door {size_and_place}"
    :window => "window {size_and_place} (sill {hole.sill})"
  }
}

pub fn openings(holder: Wall) -> List<Text> {
  List.filled_by(holder.openings.size, i => "opening {i + 1}: {opening(holder.openings[i])}")
}

pub fn measurements(measured: Survey) -> List<Text> {
  var lines = List<Text>()
  for index, each in measured.walls {
    lines.push(wall(index, each.leg))
    for line in openings(each) { lines.push("  {line}") }
  }

  lines
}

// The commands that would enter these measurements again.
pub fn script(measured: Survey) -> List<Text> {
  var lines: List<Text> = ["new", "height {measured.height}"]
  for each in measured.walls {
    lines.push("wall {each.leg.length} {each.leg.turn.name}")
    if each.openings.is_empty() { continue }
    lines.push("enter")
    for hole in each.openings { lines.push(opening_command(hole)) }
    lines.push("leave")
  }

  lines
}

fn opening_command(hole: Opening) -> Text {
  match hole.kind {
    :door => "door {hole.offset} {hole.width} {hole.height}"
    :window => "window {hole.offset} {hole.width} {hole.height} {hole.sill}"
  }
}

pub fn size(room: Room) -> Text {
  walls = room.survey.walls
  perimeter = walls.sum(each => each.leg.length)
  square_metres = (F64(flooring.area(room)) / 1_000_000.0).to_fixed(2)
  "the outline closes: {walls.size} walls, {perimeter} mm around, {square_metres} m2 of floor"
}

pub fn room_count(count: Size) -> Text { count.with_noun("room", "rooms") }

pub fn saved_room(room: SavedRoom) -> Text {
  walls = room.survey.walls.size.with_noun("wall", "walls")
  "{walls}, {if room.is_checked { "checked" } else { "not checked" }}"
}

pub fn advice(given: Advice) -> List<Text> {
  lines = given.hints.map(found => hint(found))
  numbers = given.other_suspects.map(index => "{index + 1}")
  if numbers.is_empty() { return lines }
  noun = if numbers.size == 1 { "wall" } else { "walls" }
  lines + ["also measure: {noun} {numbers.join(", ")}"]
}

pub fn hint(found: Hint) -> Text {
  var commands = found.corrections.map(each => command(each))
  if found.carried is some(carried) {
    commands.push("enter {carried.wall + 1}")
    for hole in carried.openings { commands.push(opening_command(hole)) }
    commands.push("leave")
  }

  "hint: {found.mistake.question} {commands.join("; ")}"
}

// The line that the worker would type to make a correction.
fn command(correction: Correction) -> Text {
  match correction {
    :fix(index, leg) => "fix {index + 1} {leg.length} {leg.turn.name}"
    :insert(index, leg) => "insert {index + 1} {leg.length} {leg.turn.name}"
    :delete(index) => "delete {index + 1}"
  }
}

pub fn purchase(needed: Purchase) -> Text {
  Choice { product, name } = needed.choice
  label = if name is some(given) { " ({given})" } else { "" }
  match product {
    :floor(boards) => {
      packs = "{needed.packs.with_noun("pack", "packs")} of {boards.per_pack}"
      use = "{needed.used} used, {needed.spare()} spare"
      "floor{label}: {packs}, boards {boards.length} x {boards.width} mm ({use})"
    }
    :trim(length) => "trim{label}: {needed.packs.with_noun("length", "lengths")} of {length} mm"
    :paper(paper) => {
      rolls = needed.packs.with_noun("roll", "rolls")
      "paper{label}: {rolls} of {paper.roll_length} x {paper.width} mm{pattern(paper)}"
    }
  }
}

fn pattern(paper: Paper) -> Text {
  if paper.repeat == 0 { return "" }
  drop = if paper.is_half_drop { ", half drop" } else { "" }
  ", repeat {paper.repeat} mm{drop}"
}

pub fn order(whole: Order) -> List<Text> {
  products = whole.lines.map(line => {
    "{purchase(line.total)}, for {line.needs.map(need => need.room).join(", ")}"
  })

  products + doubted(whole.doubts)
}

pub fn doubted(found: [Doubt]) -> List<Text> { found.map(each => "hint: {doubt(each)}") }

fn doubt(found: Doubt) -> Text {
  match found {
    :small_product(dimension, given) => "is the {dimension.label} really {given} mm?"
    :short_walls => "every wall is under a metre, so are they in the right unit?"
    :unlikely_ceiling(height) => "is the ceiling really {height} mm high?"
    :no_finishes(room) => "room {room} has no finishes"
    :in_room(room, inner) => "room {room}: {doubt(inner)}"
  }
}
