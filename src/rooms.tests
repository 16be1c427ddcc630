// Rooms for the other tests to use.
import ./measure { Length }
import ./outline { Room }
import ./survey { Leg, Opening, Survey, Turn }

// Takes legs such as "4000r 3000l", which end in the turn's first letter.
pub fn measured(legs: Str, height: Length = 2400) -> Survey {
  var entered = Survey(height)
  for word in legs.words() {
    length = word[..word.size - 1].to_int() else panic("not a leg")
    leg = Leg { length, turn: if word.ends_with("r") { :right } else { :left } }
    entered.correct(:insert(entered.walls.size, leg))
  }

  entered
}

pub fn room(legs: Str, height: Length = 2400) -> Room { outline.enclose(measured(legs, height)) }

pub const rectangle = "4000r 3000r 4000r 3000r"
pub const l_shape = "5230r 2110r 1720l 1940r 3510r 4050r"

// ## Generated rooms

pub type Side = Int where 1 <= it <= 1_500
pub type Place = Int where 0 <= it <= 1_200

pub data Bay { width: Side, depth: Side }

pub data Hole { wall: u8, offset: Place, sill: Place, width: Side, height: Side }

// Bays side by side, along one long wall. The walk may start at any wall, and go either way round.
pub data Sketch { first: Bay, others: List<Bay>, start: u8, is_mirrored: Bool, holes: List<Hole> }

pub fn Sketch.room(self) -> Room {
  legs = @legs()
  var entered = Survey(2400)
  for i in 0..legs.size { entered.correct(:insert(i, legs[(i + @start) % legs.size])) }
  for Hole { wall, offset, sill, width, height } in @holes {
    opening = Opening { kind: :window, offset, width, height, sill }
    entered.add_opening(Int(wall) % legs.size, opening) catch _ {}  // Many have no room.
  }

  outline.enclose(entered)
}

fn Sketch.legs(self) -> List<Leg> {
  (inward, outward) = if @is_mirrored { (Turn.left, Turn.right) } else { (Turn.right, Turn.left) }
  var legs: List<Leg> = [Leg { length: @first.depth, turn: inward }]
  var bay = @first, total: Int = @first.width
  for next in @others.first_items(5) {
    if next.depth == bay.depth { continue }
    (before, after) = if next.depth > bay.depth { (outward, inward) } else { (inward, outward) }
    legs.push(Leg { length: bay.width, turn: before })
    legs.push(Leg { length: (next.depth - bay.depth).abs(), turn: after })
    bay = next
    total += next.width
  }

  for length in [Int(bay.width), bay.depth, total] { legs.push(Leg { length, turn: inward }) }
  legs
}
