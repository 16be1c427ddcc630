// The measurements of one room, as the worker has entered them so far.
import ./measure { Length }

pub const max_walls = 200

pub type Turn = left | right

// One leg of the walk around the room: along a wall, and then a square turn at its far end.
pub data Leg { length: Length, turn: Turn }

pub data Wall { leg: Leg }

pub type Survey { pub readonly height: Length, pub readonly walls: List<Wall> = [] }
  claim @walls.size <= max_walls

pub type SurveyError = too_many_walls

pub fn Survey.new(height: Length) -> Survey { Survey { height } }

pub fn Survey.set_height(edit self, height: Length) { @height = height }

pub fn Survey.add_wall(edit self, leg: Leg) {
  if @walls.size >= max_walls { fail SurveyError.too_many_walls }
  @walls.push(Wall { leg })
}
