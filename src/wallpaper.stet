// Hangs strips of paper around a room, from the start of wall 1.
part proofs/wallpaper

import ./cutting { CutList, Piece, Stock }
import ./cutting_sequence { WholeStrips }
import ./measure { Length, Offset }
import ./outline { Room }
import ./spans { Span }
import ./survey { Wall }

pub const trimming = 50  // extra at the top and at the bottom of each piece

// A strip is split at a corner, and the rest of it is hung on the next wall with this overlap.
const corner_overlap = 20

// Plain paper has a `repeat` of 0. With a half drop, every second strip is half a repeat further
// on.
pub data Paper {
  roll_length: Length,
  width: Length,
  repeat: Offset = 0,
  is_half_drop: Bool = false,
} where repeat <= roll_length

// How often the paper matches itself. Plain paper does so at every millimetre.
fn Paper.period(self) -> Length {
  // The claims below measure with this function, so it needs one of its own.
  claim if @repeat == 0 { result == 1 } else { result == @repeat }

  max(@repeat, 1)
}

// How much further through the pattern every second strip is.
fn Paper.drop(self) -> Offset {
  if @is_half_drop { @period() / 2 } else { 0 }
}

// A roll may begin just past the pattern's start, so nearly a whole repeat can be lost.
fn Paper.stock(self) -> Stock {
  Stock { length: @roll_length - (@period() - 1), repeat: @period() }
}

// Where a strip's first edge is.
pub data Strip { wall: Size, offset: Size }

// A piece's `run` is its strip, and its `from` is how far below the ceiling it starts.
pub data Hanging { strips: List<Strip>, rolls: CutList }

// ## What it means to be papered

// How much width of paper it takes to get to the start of a wall, with 20 mm lost at each corner.
spec fn distance_to(walls: [Wall], wall: Int) -> Int {
  if not (1 <= wall <= walls.size) { return 0 }
  distance_to(walls, wall - 1) + walls[wall - 1].leg.length + 20
}

// Whether a strip hangs over this point of this wall, which may be round a corner from its own.
spec fn reaches(walls: [Wall], strip: Strip, width: Int, wall: Int, x: Int) -> Bool {
  0 <= (distance_to(walls, wall) + x) - (distance_to(walls, strip.wall) + strip.offset) < width
}

// Whether a piece of this strip is at this depth, once its 50 mm at each end is trimmed off.
spec fn has_paper(pieces: [Piece], strip: Int, depth: Int) -> Bool {
  any piece in pieces {
    piece.run == strip and 0 <= depth - piece.from < piece.length - 100
  }
}

spec fn is_open(room: Room, wall: Wall, x: Int, depth: Int) -> Bool {
  any opening in wall.openings { survey.covers(opening, x, room.survey.height - 1 - depth) }
}

// Every square millimetre of every wall is in an opening, or under a piece of paper.
spec fn nothing_is_bare(room: Room, strips: [Strip], width: Int, pieces: [Piece]) -> Bool {
  walls = room.survey.walls
  every index, wall in walls {
    every x in 0..wall.leg.length {
      every depth in 0..room.survey.height {
        is_open(room, wall, x, depth) or any i, strip in strips {
          reaches(walls, strip, width, index, x) and has_paper(pieces, i, depth)
        }
      }
    }
  }
}

// How far through the pattern this strip is, at the ceiling.
spec fn drop_of(paper: Paper, strip: Int) -> Int {
  if paper.is_half_drop and strip % 2 == 1 { paper.period() / 2 } else { 0 }
}

spec fn is_in_phase(paper: Paper, piece: Piece) -> Bool {
  piece.phase == (drop_of(paper, piece.run) + piece.from) % paper.period()
}

// ## Hanging

pub fn hang(room: Room, paper: Paper) -> Hanging {
  // Every piece fits within a single roll, wherever in the pattern that roll happens to begin.
  claim if succeeds {
    every cut in result.rolls.cuts {
      every lost in 0..paper.period() { lost + cut.start + cut.piece.length <= paper.roll_length }
    }
  }

  // The pattern is level all round the room, above and below openings too.
  claim if succeeds {
    every cut in result.rolls.cuts {
      cut.start % paper.period()
        == (drop_of(paper, cut.piece.run) + cut.piece.from) % paper.period()
    }
  }

  claim if succeeds {
    nothing_is_bare(room, result.strips, paper.width, result.rolls.pieces())
  }

  strips = place_strips(room.survey.walls, paper.width)
  pieces = pieces_for(room, paper, strips)
  whole = WholeStrips {
    count: strips.size,
    length: room.survey.height + 2 * trimming,
    drop: paper.drop(),
  }

  rolls = cutting_sequence.cut_from_rolls(paper.stock(), pieces, whole)
  proof hung_strips_leave_nothing_bare(room, strips, paper.width, rolls.pieces())
  Hanging { strips, rolls }
}

fn place_strips(walls: [Wall], width: Length) -> List<Strip> {
  claim if succeeds { are_reached(walls, result, width, walls.size) }

  var strips = List<Strip>(), offset = 0
  for index, wall in walls {
    // The earlier walls are covered.
    invariant offset >= 0 and are_reached(walls, strips, width, index)

    // So is this one, as far as `offset`.
    invariant is_reached_up_to(walls, strips, width, index, offset)

    while offset < wall.leg.length {
      strips.push(Strip { wall: index, offset })
      cutting.check_quota(strips.size)
      offset += width
    }

    proof round_the_corner(walls, strips, width, index, offset)

    // An offcut that's no wider than the overlap is of no use, so a new strip starts the next wall.
    offset = max(offset - wall.leg.length - corner_overlap, 0)
  }

  strips
}

fn pieces_for(room: Room, paper: Paper, strips: [Strip]) -> List<Piece> {
  claim if succeeds {
    every piece in result { is_in_phase(paper, piece) }
  }

  claim if succeeds { is_hung(room, strips, paper.width, result, strips.size) }

  var pieces = List<Piece>()
  for index, strip in strips {
    bare = bare_parts(room, strip, paper.width)
    pieces.append(bare.map(span => piece_for(paper, index, span)))
    cutting.check_quota(pieces.size)
  }

  pieces
}

// Returns the parts of a strip that need paper, measured down from the ceiling. An opening saves
// paper only where it takes up the strip's whole width.
fn bare_parts(room: Room, strip: Strip, width: Length) -> List<Span> {
  claim every depth in 0..room.survey.height {
    spans.any_has(result, depth) != is_spared(room, strip, width, depth)
  }

  height = room.survey.height
  holes = room.survey.walls[strip.wall].openings
    .filter(opening => opening.offset <= strip.offset and strip.offset + width <= opening.end())
    .map(opening => Span { from: height - opening.top(), to: height - opening.sill })
  spans.without(Span { from: 0, to: height }, holes)
}

fn piece_for(paper: Paper, strip: Size, span: Span) -> Piece {
  claim is_in_phase(paper, result)

  drop = strip % 2 * paper.drop()
  Piece {
    run: strip,
    from: span.from,
    length: span.length() + 2 * trimming,
    phase: (span.from + drop) % paper.period(),
  }
}
