// Runs skirting along the foot of each wall.
import ./cutting { CutError, CutList, Piece, Stock }
import ./measure { Length }
import ./outline { Room }
import ./spans { Grid, Span }
import ./survey { Wall }

pub const mitre_allowance = 50  // extra on each piece

// A piece's `run` is its wall.
pub fn fit(room: Room, stock_length: Length) -> CutList {
  claim if succeeds { result.stock.length == stock_length }

  reach = Length.of(stock_length - mitre_allowance)
    else fail CutError.too_long(mitre_allowance + 1, stock_length)

  var pieces = List<Piece>()
  for index, wall in room.survey.walls {
    for stretch in between_doorways(wall) {
      grid = joints(stretch, reach)
      cutting.check_quota(pieces.size + grid.count(stretch))
      for span in grid.split(stretch) {
        pieces.push(Piece { run: index, from: span.from, length: span.length() + mitre_allowance })
      }
    }
  }

  // Short pieces come last, to use up the offcuts.
  pieces.sort_by(piece => -piece.length)
  cutting.cut_all(Stock { length: stock_length, kerf: cutting.saw_kerf }, pieces)
}

// A window that comes down to the floor counts as a doorway.
fn between_doorways(wall: Wall) -> List<Span> {
  doorways = wall.openings
    .filter(opening => opening.sill == 0)
    .map(opening => Span { from: opening.offset, to: opening.end() })
  spans.without(Span { from: 0, to: wall.leg.length }, doorways)
}

// Uses as few joints as it can, and moves them back if the last piece would be a stub.
fn joints(stretch: Span, reach: Length) -> Grid {
  last = (stretch.length() - 1) % reach + 1
  Grid { origin: stretch.from - max(reach / 4 - last, 0), pitch: reach }
}
