// One shopping list for all of a job's rooms.
import cores
import ./doubts { Doubt }
import ./jobs { database, Interrupted }
import ./names { Name }
import ./shopping { can_share, Choice, is_same_product, Purchase }
import ./worksheet { BadProduct, SavedRoom, TooEarly }

// What one room's own plan calls for, for one finish.
pub data Need { room: Name, purchase: Purchase }

pub type Line { pub readonly total: Purchase, pub readonly needs: List<Need> }
  // It buys for its needs and nothing more. A Purchase has no pack that would stay unopened.
  claim @total.used == @needs.sum(need => need.purchase.used)
  claim not @needs.is_empty() and @total.choice == @needs[0].purchase.choice
  claim every need in @needs[1..] { is_same_product(@total.choice, need.purchase.choice) }

spec fn are_distinct(lines: [Line]) -> Bool {
  every i in 0..lines.size {
    every j in 0..lines.size {
      i == j or not is_same_product(lines[i].total.choice, lines[j].total.choice)
    }
  }
}

// How many times the lines buy for this need.
spec fn times_covered(lines: [Line], need: Need) -> Int {
  lines.sum(line => line.needs.count(each => each == need))
}

spec fn is_for(need: Need, room: Name, choice: Choice) -> Bool {
  need.room == room and need.purchase.choice == choice
}

spec fn times_bought(lines: [Line], room: Name, choice: Choice) -> Int {
  lines.sum(line => line.needs.count(need => is_for(need, room, choice)))
}

spec fn has_chosen(room: SavedRoom, choice: Choice) -> Bool {
  room.chosen.get(choice.product.finish()) == choice
}

spec fn times_chosen(rooms: [(Name, Frozen<SavedRoom>)], name: Name, choice: Choice) -> Int {
  rooms.count(room => room.0 == name and has_chosen(room.1, choice))
}

pub data Order { room_count: Size, lines: List<Line>, doubts: List<Doubt> }

// An order is refused for the first of its rooms that would get no estimate.
pub type OrderRefusal = unchecked(room: Name) | unplanned(room: Name, product: BadProduct)

pub fn for_job(job: Name) -> Order {
  claim if succeeds {
    last jobs.Jobs.rooms_of(_, asked) returned rooms
      and asked == job
      and every (_, room) in rooms { room.is_checked }
  }

  order = for_rooms(database.state().rooms_of(job))

  // A large job takes seconds. If a room has lost its check meanwhile, this gives the refusal.
  latest = database.state().rooms_of(job)
  if latest.any(((_, room)) => not room.is_checked) { return for_rooms(latest) }
  order
}

fn for_rooms(rooms: [(Name, Frozen<SavedRoom>)]) -> Order {
  claim if succeeds {
    every (_, room) in rooms { room.is_checked }
  }

  // It covers every chosen finish of every room once, and nothing else.
  claim if succeeds {
    every name: Name {
      every choice: Choice {
        times_bought(result.lines, name, choice) == times_chosen(rooms, name, choice)
      }
    }
  }

  var needs = List<Need>()
  for done, (name, room) in rooms {
    invariant every other: Name {
      every choice: Choice {
        needs.count(need => is_for(need, other, choice))
          == times_chosen(rooms[..done], other, choice)
      }
    }

    // Taking one room at a time lets other workers' plans in between.
    list = cores.compute(() => shopping_list(name, room)) else fail Interrupted {}
    needs.append(list.map(purchase => Need { room: name, purchase }))
  }

  if needs.is_empty() { fail TooEarly.not_chosen }
  lines = combine(needs)
  doubted = doubts.about_order(lines.map(line => line.total), rooms)
  Order { room_count: rooms.size, lines, doubts: doubted }
}

fn shopping_list(name: Name, room: SavedRoom) -> List<Purchase> {
  claim if succeeds { room.is_checked }
  claim if succeeds {
    every choice: Choice {
      result.count(needed => needed.choice == choice)
        == if has_chosen(room, choice) { 1 } else { 0 }
    }
  }

  worksheet.restore(room).shopping_list() catch e {
    match e {
      TooEarly(_) => fail OrderRefusal.unchecked(name)
      BadProduct(product) => fail OrderRefusal.unplanned(name, product)
    }
  }
}

// ## Sharing lines

// Floors come first, then trim, then paper, and otherwise the lines are in the order of their
// needs.
pub fn combine(needs: [Need]) -> List<Line> {
  // Every need is covered once, and nothing else is.
  claim every need: Need {
    times_covered(result, need) == needs.count(each => each == need)
  }

  claim every room: Name {
    every choice: Choice {
      times_bought(result, room, choice) == needs.count(need => is_for(need, room, choice))
    }
  }

  // No product is rounded up twice.
  claim are_distinct(result)

  var lines = List<Line>()
  for done, need in needs {
    invariant every other: Need {
      times_covered(lines, other) == needs[..done].count(each => each == other)
    }

    invariant every room: Name {
      every choice: Choice {
        times_bought(lines, room, choice) == needs[..done].count(each => is_for(each, room, choice))
      }
    }

    invariant are_distinct(lines)

    if lines.find_where(line => can_share(line.total.choice, need.purchase.choice)) is some(i) {
      lines[i].add(need)
    } else {
      lines.push(Line { total: need.purchase, needs: [need] })
    }
  }

  lines.sort_by(line => Int(line.total.choice.product.finish()))
  lines
}

fn Line.add(edit self, need: Need) {
  proved require is_same_product(@total.choice, need.purchase.choice)

  @total = @total.plus(need.purchase.used)
  @needs.push(need)
}
