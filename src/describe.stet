// Puts measurements into words. The worker counts walls from 1.
import ./survey { Leg, Survey }

pub fn wall(index: Int, leg: Leg) -> Text {
  "wall {index + 1} is {leg.length} mm, then {leg.turn.name}"
}

pub fn measurements(measured: Survey) -> List<Text> {
  var lines = List<Text>()
  for index, each in measured.walls { lines.push(wall(index, each.leg)) }
  lines
}
