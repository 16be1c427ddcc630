// The measurements of one room, as the worker has entered them so far. The outline may still be
// wrong, but the openings never are.
import server/store
import ./measure { Length, Offset }

pub const max_walls = 200
pub const max_openings = 20  // in each wall

pub type Turn = left | right

// One leg of the walk around the room: along a wall, and then a square turn at its far end.
pub data Leg { length: Length, turn: Turn }

pub type OpeningKind = door | window

// `offset` is from the corner where the wall starts, and `sill` is from the floor.
pub data Opening { kind: OpeningKind, offset: Offset, width: Length, height: Length, sill: Offset }

pub fn Opening.end(self) -> Int { @offset + @width }

pub fn Opening.top(self) -> Int { @sill + @height }

// Whether the opening takes up the square millimetre that starts at this point of its wall.
pub spec fn covers(opening: Opening, along: Int, up: Int) -> Bool {
  0 <= along - opening.offset < opening.width and 0 <= up - opening.sill < opening.height
}

// Openings may touch, as a door does with the fanlight above it.
pub fn overlap(a: Opening, b: Opening) -> Bool {
  claim result == any along: Int {
    any up: Int { covers(a, along, up) and covers(b, along, up) }
  }

  overlaps = a.offset < b.end() and b.offset < a.end() and a.sill < b.top() and b.sill < a.top()
  spec first = max(a.offset, b.offset)
  spec lowest = max(a.sill, b.sill)
  prove if overlaps { covers(a, first, lowest) and covers(b, first, lowest) }
  overlaps
}

pub type Wall { pub readonly leg: Leg, pub readonly openings: List<Opening> = [] }
  // No opening runs past the end of its wall, or overlaps another.
  claim every opening in @openings { opening.offset + opening.width <= @leg.length }
  // allow(slow-guard): a saved wall has at most `max_openings`.
  claim every i in 0..@openings.size {
    every j in 0..i { not overlap(@openings[j], @openings[i]) }
  }

pub type Survey { pub readonly height: Length, pub readonly walls: List<Wall> = [] }
  claim @walls.size <= max_walls
  // No opening goes through the ceiling.
  claim every wall in @walls {
    every opening in wall.openings { opening.sill + opening.height <= @height }
  }

pub Wall is store.Row
pub Survey is store.Row

pub type SurveyError =
  | too_many_walls
  | too_many_openings
  | no_such_wall
  | no_such_opening
  | past_the_end(opening: Opening, wall_length: Length)
  | above_the_ceiling(opening: Opening, ceiling: Length)
  | overlaps(other: Opening)

pub fn Survey.new(height: Length) -> Survey {
  claim result.height == height and result.walls.is_empty()

  Survey { height }
}

// A height is refused only if it would cut through an opening.
pub spec fn fit_under(walls: [Wall], height: Length) -> Bool {
  every wall in walls {
    every opening in wall.openings { opening.sill + opening.height <= height }
  }
}

pub fn Survey.set_height(edit self, height: Length) {
  claim succeeds == fit_under(old @walls, height)
  claim if succeeds { @height == height and @walls == old @walls } else { self == old self }

  for wall in @walls {
    if wall.openings.first_where(opening => opening.top() > height) is some(tall) {
      fail SurveyError.above_the_ceiling(tall, height)
    }
  }

  @height = height
}

// ## Walls

pub fn Survey.check_has_wall(self, index: Size) {
  if index >= @walls.size { fail SurveyError.no_such_wall }
}

pub type Correction = fix(wall: Size, leg: Leg) | insert(wall: Size, leg: Leg) | delete(wall: Size)

// A correction is refused only for a wall that isn't there, one too many, or a stranded opening.
pub spec fn can_correct(walls: [Wall], correction: Correction) -> Bool {
  match correction {
    :fix(wall, leg) => wall < walls.size
      and every opening in walls[wall].openings { opening.offset + opening.width <= leg.length }
    :insert(wall, _) => wall <= walls.size and walls.size < max_walls
    :delete(wall) => wall < walls.size
  }
}

// The named wall has changed as asked, and the rest are as they were, with their openings.
pub spec fn is_corrected(before: [Wall], correction: Correction, after: [Wall]) -> Bool {
  match correction {
    :fix(wall, leg) => differ_only_at(before, after, wall)
      and after[wall].leg == leg
      and after[wall].openings == before[wall].openings
    :insert(wall, leg) => wall < after.size
      and after.without(wall) == before
      and after[wall].leg == leg
      and after[wall].openings.is_empty()
    :delete(wall) => wall < before.size and after == before.without(wall)
  }
}

spec fn differ_only_at(before: [Wall], after: [Wall], wall: Size) -> Bool {
  wall < before.size and wall < after.size and after == before.with_item_at(wall, after[wall])
}

pub fn Survey.correct(edit self, correction: Correction) {
  claim succeeds == can_correct(old @walls, correction)
  claim if succeeds {
    is_corrected(old @walls, correction, @walls) and @height == old @height
  }

  claim if fails { self == old self }

  match correction {
    :fix(wall, leg) => {
      @check_has_wall(wall)
      @walls[wall].set_leg(leg)
    }
    :insert(wall, leg) => {
      if wall > @walls.size { fail SurveyError.no_such_wall }
      if @walls.size >= max_walls { fail SurveyError.too_many_walls }
      @walls.insert(wall, Wall { leg })
    }
    :delete(wall) => {
      @check_has_wall(wall)
      _ = @walls.remove(wall)
    }
  }
}

fn Wall.set_leg(edit self, leg: Leg) {
  if @openings.first_where(opening => opening.end() > leg.length) is some(stranded) {
    fail SurveyError.past_the_end(stranded, leg.length)
  }

  @leg = leg
}

// ## Openings

fn Wall.add_opening(edit self, opening: Opening) {
  // An opening is refused only if there's no room for it.
  claim succeeds
    == (old @openings.size < max_openings
      and opening.offset + opening.width <= @leg.length
      and every other in old @openings { not overlap(other, opening) })
  claim @openings == if succeeds { old @openings + [opening] } else { old @openings }

  if @openings.size >= max_openings { fail SurveyError.too_many_openings }
  if opening.end() > @leg.length { fail SurveyError.past_the_end(opening, @leg.length) }
  if @openings.first_where(other => overlap(other, opening)) is some(clash) {
    fail SurveyError.overlaps(clash)
  }

  @openings.push(opening)
}

pub spec fn has_room_for(measured: Survey, wall: Size, opening: Opening) -> Bool {
  wall < measured.walls.size
    and measured.walls[wall].openings.size < max_openings
    and opening.offset + opening.width <= measured.walls[wall].leg.length
    and opening.sill + opening.height <= measured.height
    and every other in measured.walls[wall].openings { not overlap(other, opening) }
}

// This wall now has these openings, and nothing else has changed.
pub spec fn has_new_openings(
  before: Survey,
  wall: Size,
  openings: [Opening],
  after: Survey,
) -> Bool {
  differ_only_at(before.walls, after.walls, wall)
    and after.walls[wall].openings == openings
    and after.walls[wall].leg == before.walls[wall].leg
    and after.height == before.height
}

pub fn Survey.add_opening(edit self, wall: Size, opening: Opening) {
  claim succeeds == has_room_for(old self, wall, opening)
  claim if succeeds {
    has_new_openings(old self, wall, (old @walls)[wall].openings + [opening], self)
  }

  claim if fails { self == old self }

  @check_has_wall(wall)
  if opening.top() > @height { fail SurveyError.above_the_ceiling(opening, @height) }
  @walls[wall].add_opening(opening)
}

pub fn Survey.remove_opening(edit self, wall: Size, index: Size) -> Opening {
  claim succeeds == (wall < old @walls.size and index < (old @walls)[wall].openings.size)
  claim if succeeds {
    result == (old @walls)[wall].openings[index]
      and has_new_openings(old self, wall, (old @walls)[wall].openings.without(index), self)
  }

  claim if fails { self == old self }

  @check_has_wall(wall)
  if index >= @walls[wall].openings.size { fail SurveyError.no_such_opening }
  @walls[wall].openings.remove(index)
}
