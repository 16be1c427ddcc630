// Shares out pieces among items of stock, which are rolls of paper, floorboards or lengths of trim.
import ./measure { Length, Offset }

pub const max_pieces = 20_000  // in each plan
pub const saw_kerf = 3

// `length` is the part of each item that can be used. Plain stock has a `repeat` of 1, and `kerf`
// is what's lost between two pieces.
pub data Stock { length: Length, repeat: Length = 1, kerf: Offset = 0 }

// A run is a strip of paper, a row of boards or a wall's trim, and a piece starts `from` along it.
// `phase` is how far into the pattern the piece has to begin.
pub data Piece { run: Size, from: Int, length: Size, phase: Offset = 0 }

// The piece is cut from this item, beginning at `start`.
pub data Cut { piece: Piece, item: Size, start: Size }

pub type CutList {
  pub readonly stock: Stock,
  pub readonly cuts: List<Cut> = [],
  free_from: List<Size> = [],  // where the uncut part of each item begins
}
  // Every piece lies within a single item.
  claim every cut in @cuts {
    cut.item < @free_from.size and cut.start + cut.piece.length <= @stock.length
  }
  // Every piece begins at its own point in the pattern.
  claim every cut in @cuts { cut.start % @stock.repeat == cut.piece.phase }
  // No two pieces need the same part of an item, and there's room for the saw between them.
  claim every i in 0..@cuts.size {
    every j in 0..i {
      if @cuts[j].item == @cuts[i].item {
        @cuts[j].start + @cuts[j].piece.length + @stock.kerf <= @cuts[i].start
      }
    }
  }
  claim every cut in @cuts {
    cut.start + cut.piece.length + @stock.kerf <= @free_from[cut.item]
  }
  // No item is left unused.
  claim every item in 0..@free_from.size {
    any cut in @cuts { cut.item == item }
  }

pub type CutError = too_long(needed: Int, usable: Length) | too_many_pieces

pub fn CutList.item_count(self) -> Size { @free_from.size }

pub spec fn CutList.pieces(self) -> [Piece] { @cuts.map(cut => cut.piece) }

// Takes the pieces in the order given, and cuts each from the first item that has room for it.
pub fn cut_all(stock: Stock, pieces: [Piece]) -> CutList {
  require every piece in pieces { piece.phase < stock.repeat }

  // Every piece is cut, exactly once.
  claim if succeeds { result.stock == stock and result.cuts.size == pieces.size }
  claim if succeeds { result.pieces() == pieces }
  claim if succeeds {
    every i, piece in pieces { result.cuts[i].piece == piece }
  }

  // Within the quota, it fails only for a piece that no item could hold.
  claim succeeds
    == (pieces.size <= max_pieces
      and every piece in pieces { piece.phase + piece.length <= stock.length })

  check_quota(pieces.size)
  var list = CutList { stock }
  for piece in pieces {
    needed = piece.phase + piece.length
    if needed > stock.length { fail CutError.too_long(needed, stock.length) }
    list.add(piece)
  }

  list
}

// A layout calls this as it goes, so that a tiny board in a huge room can't exhaust memory.
pub fn check_quota(piece_count: Int) {
  if piece_count > max_pieces { fail CutError.too_many_pieces }
}

fn CutList.add(edit self, piece: Piece) {
  require piece.phase < @stock.repeat, piece.phase + piece.length <= @stock.length
  claim @cuts.size == old @cuts.size + 1 and @cuts[@cuts.size - 1].piece == piece
  claim every i in 0..old @cuts.size { @cuts[i] == (old @cuts)[i] }

  latest_start = last_match(@stock.length - piece.length, piece.phase, @stock.repeat)
  item = @free_from.find_where(free => free <= latest_start) else @free_from.size
  if item == @free_from.size { @free_from.push(0) }

  start = next_match(@free_from[item], latest_start, @stock.repeat)
  @cuts.push(Cut { piece, item, start })
  @free_from[item] = start + piece.length + @stock.kerf
}

// The last point, up to `limit`, that's `phase` into the pattern.
fn last_match(limit: Size, phase: Offset, repeat: Length) -> Size {
  require phase < repeat, phase <= limit
  claim result <= limit and result % repeat == phase

  phase + (limit - phase) / repeat * repeat
}

// The first point, from `from` on, where the pattern is the same as it is at `later`.
fn next_match(from: Size, later: Size, repeat: Length) -> Size {
  require from <= later
  claim from <= result <= later and result % repeat == later % repeat

  later - (later - from) / repeat * repeat
}
