// Puts measurements into words. The worker counts walls and openings from 1.
import ./outline { Room }
import ./survey { Leg, Opening, Survey, Wall }

pub fn wall(index: Int, leg: Leg) -> Text {
  "wall {index + 1} is {leg.length} mm, then {leg.turn.name}"
}

pub fn opening(hole: Opening) -> Text {
  size_and_place = "{hole.width} x {hole.height} at {hole.offset}"
  match hole.kind {
    :door => "door {size_and_place}"
    :window => "window {size_and_place} (sill {hole.sill})"
  }
}

pub fn openings(holder: Wall) -> List<Text> {
  List.filled_by(holder.openings.size, i => "opening {i + 1}: {opening(holder.openings[i])}")
}

pub fn measurements(measured: Survey) -> List<Text> {
  var lines = List<Text>()
  for index, each in measured.walls {
    lines.push(wall(index, each.leg))
    for line in openings(each) { lines.push("  {line}") }
  }

  lines
}

pub fn size(room: Room) -> Text {
  walls = room.survey.walls
  "the outline closes: {walls.size} walls, {walls.sum(each => each.leg.length)} mm around"
}
