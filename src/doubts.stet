// What's worth a second look before anything is bought. A room that's all in the wrong unit still
// closes, and such a product can often be planned, so their sizes are all there is to go by.
import ./measure { Length, Offset }
import ./names { Name }
import ./shopping { Product, Purchase }
import ./survey { Survey }
import ./worksheet { SavedRoom }

pub table Dimension | label: Str        | smallest_likely: Length {
  board_length      | "board length"    | 300
  board_width       | "board width"     | 50
  skirting_length   | "skirting length" | 1_000
  paper_width       | "paper width"     | 200
  repeat            | "repeat"          | 100
}

// A reply that's about several rooms has to say which one it means, and uses `in_room`.
pub type Doubt =
  | small_product(dimension: Dimension, size: Offset)
  | short_walls
  | unlikely_ceiling(height: Length)
  | no_finishes(room: Name)
  | in_room(room: Name, doubt: Doubt)

pub fn about_product(product: Product) -> List<Doubt> {
  match product {
    :floor(boards) => if_small(:board_length, boards.length) + if_small(:board_width, boards.width)
    :trim(length) => if_small(:skirting_length, length)
    :paper(paper) => if_small(:paper_width, paper.width) + if_small(:repeat, paper.repeat)
  }
}

// Only a repeat can be 0, which means that there is none.
fn if_small(dimension: Dimension, size: Offset) -> List<Doubt> {
  if 0 < size < dimension.smallest_likely { [:small_product(dimension, size)] } else { [] }
}

pub fn about_room(measured: Survey) -> List<Doubt> {
  var found = List<Doubt>()
  if measured.walls.all(wall => wall.leg.length < 1_000) { found.push(:short_walls) }
  if not (1_500 <= measured.height <= 6_000) { found.push(:unlikely_ceiling(measured.height)) }
  found
}

// ## What a shopping list ends with

pub fn about_estimate(list: [Purchase], measured: Survey) -> List<Doubt> {
  about_purchases(list) + about_room(measured)
}

pub fn about_order(list: [Purchase], rooms: [(Name, Frozen<SavedRoom>)]) -> List<Doubt> {
  var found = about_purchases(list)
  for (name, room) in rooms {
    if room.chosen.is_empty() { found.push(:no_finishes(name)) }
  }

  for (name, room) in rooms {
    for doubt in about_room(room.survey) { found.push(:in_room(name, doubt)) }
  }

  found
}

fn about_purchases(list: [Purchase]) -> List<Doubt> {
  list.flat_map(needed => about_product(needed.choice.product))
}
