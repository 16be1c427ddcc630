// Finds the sequence in which a half drop's strips take the fewest rolls. What's wasted before a
// strip depends on whether it's dropped, and on whether the one that was cut before it is.
import ./cutting { Stock }

// The search takes time and memory by the square of the number of strips.
pub const max_strips = 200

// How many rolls are finished, and how far along the next one the last cut ends. Of two ways to cut
// the same strips, the one with the smaller pair is never worse for those that are left.
type Used = (Int, Int)

fn after_cut(stock: Stock, used: Used, length: Size, phase: Int) -> Used {
  (rolls, at) = used
  end = at + (phase - at).floor_mod(stock.repeat) + length
  if end <= stock.length { (rolls, end) } else { (rolls + 1, phase + length) }
}

// Returns each strip's place in the sequence. The strips are all `length` long, and every second
// one begins `drop` into the pattern.
pub fn places(stock: Stock, strips: Size, length: Size, drop: Int) -> List<Size> {
  require strips <= max_strips

  // least[i][j] is the least that i undropped strips and j dropped ones can use.
  var undropped = (strips + 1) / 2, dropped = strips / 2
  var least = List.filled(undropped + 1, List<Used>.filled(dropped + 1, (0, 0)))
  for i in 0..=undropped {
    for j in 0..=dropped {
      if i > 0 { least[i][j] = after_cut(stock, least[i - 1][j], length, 0) }
      if j > 0 {
        other = after_cut(stock, least[i][j - 1], length, drop)
        if i == 0 or other < least[i][j] { least[i][j] = other }
      }
    }
  }

  // Working back from the end, each cut is of a kind that could have led to the least.
  var found = List<Size>.filled(strips, 0)
  for place in reverse 0..strips {
    if undropped > 0
        and least[undropped][dropped]
          == after_cut(stock, least[undropped - 1][dropped], length, 0) {
      undropped -= 1
      found[2 * undropped] = place
    } else {
      dropped -= 1
      found[2 * dropped + 1] = place
    }
  }

  found
}
