// Chooses the sequence in which a room's pieces of paper are cut from their rolls.
import ./cutting { CutList, Piece, Stock }
import ./measure { Offset }

// The search for a half drop's sequence takes time and memory by the square of this.
const max_strips_to_search = 200

// The strips that the pieces belong to, as if no opening broke any. Every second one is dropped,
// which means that it begins `drop` into the pattern.
pub data WholeStrips { count: Size, length: Size, drop: Offset }

// A piece's `run` is its strip.
pub fn cut_from_rolls(stock: Stock, take pieces: List<Piece>, strips: WholeStrips) -> CutList {
  require every piece in pieces { piece.phase < stock.repeat }

  // Only the sequence of the pieces is changed.
  claim if succeeds {
    result.stock == stock and is_permutation(result.pieces(), old pieces)
  }

  // Short pieces come last, to use up the ends of the rolls.
  pieces.sort_by(piece => -piece.length)
  longest_first = cutting.cut_all(stock, pieces)
  if strips.drop == 0 or strips.count > max_strips_to_search { return longest_first }

  // A strip's pieces fit where the whole strip would have, if the openings between them are high
  // enough for their trimming. Cutting from the first roll with room can then only save rolls.
  places = best_places(stock, strips)
  pieces.sort_by(piece => (places[piece.run], piece.from))
  searched = cutting.cut_all(stock, pieces)

  // Where openings leave many short pieces, longest first may still be better.
  if searched.item_count() < longest_first.item_count() { searched } else { longest_first }
}

// ## The search
// What's wasted before a strip depends on whether it's dropped, and on whether the one that was cut
// before it is.

// How much paper has been used. Of two ways to cut the same strips, the one that uses less is never
// worse for those that are left.
data Usage { finished_rolls: Int = 0, along_next_roll: Int = 0 }

Usage is Ordered

fn Usage.after_cut(self, stock: Stock, length: Size, phase: Offset) -> Usage {
  end = @along_next_roll + (phase - @along_next_roll).floor_mod(stock.repeat) + length
  if end <= stock.length { return Usage { ..self, along_next_roll: end } }
  Usage { finished_rolls: @finished_rolls + 1, along_next_roll: phase + length }
}

// Item [i][j] is the least that i undropped strips and j dropped ones can use.
fn least_usages(stock: Stock, strips: WholeStrips) -> List<List<Usage>> {
  require strips.count <= max_strips_to_search

  (undropped, dropped) = ((strips.count + 1) / 2, strips.count / 2)
  var least = List.filled(undropped + 1, List.filled(dropped + 1, Usage {}))
  for i in 0..=undropped {
    for j in 0..=dropped {
      if i > 0 {
        least[i][j] = least[i - 1][j].after_cut(stock, strips.length, 0)
      }

      if j > 0 {
        other = least[i][j - 1].after_cut(stock, strips.length, strips.drop)
        if i == 0 or other < least[i][j] { least[i][j] = other }
      }
    }
  }

  least
}

// Returns each strip's place in the sequence that takes the fewest rolls.
fn best_places(stock: Stock, strips: WholeStrips) -> List<Size> {
  least = least_usages(stock, strips)

  // Working back from the last item, each cut is of a kind that could have led to the least.
  var undropped_left = least.size - 1, dropped_left = least[0].size - 1
  var places = List<Size>.filled(strips.count, 0)
  for place in reverse 0..strips.count {
    if undropped_left > 0
        and least[undropped_left][dropped_left]
          == least[undropped_left - 1][dropped_left].after_cut(stock, strips.length, 0) {
      undropped_left -= 1
      places[2 * undropped_left] = place
    } else {
      dropped_left -= 1
      places[2 * dropped_left + 1] = place
    }
  }

  places
}
