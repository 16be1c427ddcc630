// Rooms for the other tests to use.
import ./measure { Length }
import ./outline { Room }
import ./survey { Leg, Survey }

// Takes legs such as "4000r 3000l", which end in the turn's first letter.
pub fn measured(legs: Str, height: Length = 2400) -> Survey {
  var entered = Survey(height)
  for word in legs.words() {
    length = word[..word.size - 1].to_int() else panic("not a leg")
    leg = Leg { length, turn: if word.ends_with("r") { :right } else { :left } }
    entered.correct(:insert(entered.walls.size, leg))
  }

  entered
}

pub fn room(legs: Str, height: Length = 2400) -> Room { outline.enclose(measured(legs, height)) }

pub const rectangle = "4000r 3000r 4000r 3000r"
pub const l_shape = "5230r 2110r 1720l 1940r 3510r 4050r"
