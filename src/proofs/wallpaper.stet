// Why no wall is left bare: some strip reaches each point, and a strip only lacks paper over an
// opening.
part of wallpaper

// Whether one opening takes up the strip's whole width at this depth.
spec fn is_spared(room: Room, strip: Strip, width: Int, depth: Int) -> Bool {
  strip.wall < room.survey.walls.size and any opening in room.survey.walls[strip.wall].openings {
    opening.offset <= strip.offset
      and strip.offset + width <= opening.offset + opening.width
      and 0 <= room.survey.height - 1 - depth - opening.sill < opening.height
  }
}

// A strip within an opening's width can't reach another wall, so it's only ever over that opening.
proof fn spared_is_open(room: Room, strip: Strip, width: Int, wall: Int, x: Int, depth: Int) {
  require 0 <= wall < room.survey.walls.size, 0 <= x < room.survey.walls[wall].leg.length
  require reaches(room.survey.walls, strip, width, wall, x)
  claim if is_spared(room, strip, width, depth) { is_open(room, room.survey.walls[wall], x, depth) }
}

spec fn is_reached(walls: [Wall], strips: [Strip], width: Int, wall: Int, x: Int) -> Bool {
  any strip in strips { reaches(walls, strip, width, wall, x) }
}

spec fn is_reached_up_to(walls: [Wall], strips: [Strip], width: Int, wall: Int, end: Int) -> Bool {
  every x in 0..end { is_reached(walls, strips, width, wall, x) }
}

// The strips reach all along the first `count` walls.
spec fn are_reached(walls: [Wall], strips: [Strip], width: Int, count: Int) -> Bool {
  every i in 0..min(count, walls.size) {
    is_reached_up_to(walls, strips, width, i, walls[i].leg.length)
  }
}

proof fn round_the_corner(walls: [Wall], strips: [Strip], width: Int, wall: Int, end: Int) {
  require 0 <= wall < walls.size, is_reached_up_to(walls, strips, width, wall, end)
  claim is_reached_up_to(walls, strips, width, wall + 1, end - walls[wall].leg.length - 20)

  lost = walls[wall].leg.length + 20
  prove every x in 0..end - lost { is_reached(walls, strips, width, wall + 1, x) }
}

// The first `count` strips have paper from ceiling to floor, except where they're spared.
spec fn is_hung(room: Room, strips: [Strip], width: Int, pieces: [Piece], count: Int) -> Bool {
  every i in 0..min(count, strips.size) {
    every depth in 0..room.survey.height {
      is_spared(room, strips[i], width, depth) or has_paper(pieces, i, depth)
    }
  }
}

proof fn hung_strips_leave_nothing_bare(room: Room, strips: [Strip], width: Int, pieces: [Piece]) {
  require are_reached(room.survey.walls, strips, width, room.survey.walls.size)
  require is_hung(room, strips, width, pieces, strips.size)
  claim nothing_is_bare(room, strips, width, pieces)

  walls = room.survey.walls
  prove every index, wall in walls {
    every x in 0..wall.leg.length {
      every depth in 0..room.survey.height {
        is_open(room, wall, x, depth) or any i, strip in strips {
          reaches(walls, strip, width, index, x) and has_paper(pieces, i, depth)
        }
      }
    }
  } by {
    if strips.find_where(strip => reaches(walls, strip, width, index, x)) is some(i) {
      spared_is_open(room, strips[i], width, index, x, depth)
    }
  }
}
