// One shopping list for all of a job's rooms.
import cores
import ./flooring { Boards }
import ./jobs { database, Interrupted }
import ./names { Name }
import ./shopping { Choice, Product, Purchase }
import ./wallpaper { Paper }
import ./worksheet { BadProduct, OrderError, SavedRoom }

// What one room's own plan calls for, for one finish.
pub data Need { room: Name, purchase: Purchase }

pub type Line { pub readonly total: Purchase, pub readonly needs: List<Need> }

// `bare_rooms` are those with no finishes.
pub data Order { room_count: Size, lines: List<Line>, bare_rooms: List<Name> }

// The first room that would get no estimate.
pub type BadRoom = unchecked(room: Name) | unplanned(room: Name, product: BadProduct)

pub fn for_job(job: Name) -> Order {
  order = for_rooms(database.state().rooms_of(job))

  // A large job takes seconds. If a room has lost its check meanwhile, this gives the refusal.
  latest = database.state().rooms_of(job)
  if latest.any(((_, room)) => not room.is_checked) { return for_rooms(latest) }
  order
}

fn for_rooms(rooms: [(Name, Frozen<SavedRoom>)]) -> Order {
  var needs = List<Need>(), bare_rooms = List<Name>()
  for (name, room) in rooms {
    // Taking one room at a time lets other workers' plans in between.
    list = cores.compute(() => shopping_list(name, room)) else fail Interrupted {}
    if list.is_empty() { bare_rooms.push(name) }
    needs.append(list.map(purchase => Need { room: name, purchase }))
  }

  if needs.is_empty() { fail OrderError.not_chosen }
  Order { room_count: rooms.size, lines: combine(needs), bare_rooms }
}

fn shopping_list(name: Name, room: SavedRoom) -> List<Purchase> {
  worksheet.restore(room).shopping_list() catch e {
    match e {
      OrderError(_) => fail BadRoom.unchecked(name)
      BadProduct(product) => fail BadRoom.unplanned(name, product)
    }
  }
}

// ## Sharing lines

// Floors come first, then trim, then paper, and otherwise the lines are in the order of their
// needs.
pub fn combine(needs: [Need]) -> List<Line> {
  var lines = List<Line>()
  for need in needs {
    if lines.find_where(line => can_share(line.total.choice, need.purchase.choice)) is some(i) {
      lines[i].add(need)
    } else {
      lines.push(Line { total: need.purchase, needs: [need] })
    }
  }

  lines.sort_by(line => Int(line.total.choice.product.finish()))
  lines
}

fn Line.add(edit self, need: Need) {
  @total = @total.plus(need.purchase.used)
  @needs.push(need)
}

fn can_share(a: Choice, b: Choice) -> Bool {
  a.name is not none and a.name == b.name and as_sold(a.product) == as_sold(b.product)
}

// Leaves out how the product is laid, which makes no difference to what's bought.
fn as_sold(product: Product) -> Product {
  match product {
    :floor(boards) => :floor(Boards { ..boards, direction: :along, bond: :third })
    :trim(_) => product
    :paper(paper) =>
      :paper(Paper { ..paper, is_half_drop: paper.is_half_drop and paper.repeat > 0 })
  }
}
