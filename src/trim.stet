// Runs skirting along the foot of each wall.
import ./cutting { CutError, CutList, Piece, Stock }
import ./measure { Length }
import ./outline { Room }
import ./spans { Grid, Span }
import ./survey { Wall }

pub const mitre_allowance = 50  // extra on each piece
const skirting_height = 100     // assumed, since the worker isn't asked

// ## What it means to be skirted

spec fn is_doorway(wall: Wall, x: Int) -> Bool {
  any opening in wall.openings {
    opening.sill < 100 and 0 <= x - opening.offset < opening.width
  }
}

// Whether the piece reaches this point of this wall, once the 50 mm for its mitres is cut off.
spec fn covers(piece: Piece, wall: Int, x: Int) -> Bool {
  piece.run == wall and 0 <= x - piece.from < piece.length - 50
}

spec fn is_skirted(pieces: [Piece], wall: Int, x: Int) -> Bool {
  any piece in pieces { covers(piece, wall, x) }
}

// Every millimetre along the foot of each wall is a doorway, or has skirting.
spec fn nothing_is_bare(walls: [Wall], pieces: [Piece]) -> Bool {
  every index, wall in walls {
    every x in 0..wall.leg.length { is_doorway(wall, x) or is_skirted(pieces, index, x) }
  }
}

// No piece runs across any millimetre of a doorway.
spec fn doorways_are_clear(walls: [Wall], pieces: [Piece]) -> Bool {
  every index, wall in walls {
    every x in 0..wall.leg.length { not (is_doorway(wall, x) and is_skirted(pieces, index, x)) }
  }
}

// ## Fitting

// A piece's `run` is its wall.
pub fn fit(room: Room, stock_length: Length) -> CutList {
  claim if succeeds {
    result.stock.length == stock_length and result.stock.kerf == 3
  }

  claim if succeeds { nothing_is_bare(room.survey.walls, result.pieces()) }
  claim if succeeds { doorways_are_clear(room.survey.walls, result.pieces()) }

  reach = Length.of(stock_length - mitre_allowance)
    else fail CutError.too_long(mitre_allowance + 1, stock_length)

  var pieces = List<Piece>()
  for index, wall in room.survey.walls {
    invariant nothing_is_bare(room.survey.walls[..index], pieces)
    invariant doorways_are_clear(room.survey.walls, pieces)

    stretches = between_doorways(wall)
    for done, stretch in stretches {
      invariant every each in stretches[..done] {
        every x in each.from..each.to { is_skirted(pieces, index, x) }
      }

      grid = joints(stretch, reach)
      cutting.check_quota(pieces.size + grid.count(stretch))
      pieces.append(grid.split(stretch).map(span => Piece {
        run: index,
        from: span.from,
        length: span.length() + mitre_allowance,
      }))
    }
  }

  // Short pieces come last, to use up the offcuts.
  pieces.sort_by(piece => -piece.length)
  cutting.cut_all(Stock { length: stock_length, kerf: cutting.saw_kerf }, pieces)
}

// A window with no room for skirting under it counts as a doorway.
fn between_doorways(wall: Wall) -> List<Span> {
  claim every x in 0..wall.leg.length { spans.any_has(result, x) != is_doorway(wall, x) }

  doorways = wall.openings
    .filter(opening => opening.sill < skirting_height)
    .map(opening => Span { from: opening.offset, to: opening.end() })
  spans.without(Span { from: 0, to: wall.leg.length }, doorways)
}

// Uses as few joints as it can, and moves them back if the last piece would be a stub.
fn joints(stretch: Span, reach: Length) -> Grid {
  last = (stretch.length() - 1) % reach + 1
  Grid { origin: stretch.from - max(reach / 4 - last, 0), pitch: reach }
}
