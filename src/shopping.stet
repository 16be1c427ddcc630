// What to buy for each finish.
import ./cutting { CutList }
import ./flooring { Boards, PackSize }
import ./measure { Length }
import ./names { Name }
import ./outline { Room }
import ./trim
import ./wallpaper { Paper }

pub type Finish = floor | trim | paper

pub type Product = floor(Boards) | trim(Length) | paper(Paper)

pub fn Product.finish(self) -> Finish {
  claim (result is :floor) == (self is :floor(_)) and (result is :trim) == (self is :trim(_))

  match self {
    :floor(_) => :floor
    :trim(_) => :trim
    :paper(_) => :paper
  }
}

// Different products come in the same size, so the worker may name the one that's chosen.
pub data Choice { product: Product, name: Name? = none }

// Trim and paper are sold singly.
fn Product.per_pack(self) -> PackSize {
  // The claims below count with this function, so it needs one of its own.
  claim if self is :floor(boards) { result == boards.per_pack } else { result == 1 }

  match self {
    :floor(boards) => boards.per_pack
    :trim(_) | :paper(_) => 1
  }
}

fn cut_list(room: Room, product: Product) -> CutList {
  match product {
    :floor(boards) => flooring.lay(room, boards).boards
    :trim(length) => trim.fit(room, length)
    :paper(paper) => wallpaper.hang(room, paper).rolls
  }
}

// `used` counts the boards, lengths or rolls that the plan cuts.
pub type Purchase { pub readonly choice: Choice, pub readonly used: Size, pub readonly packs: Size }
  // The packs hold enough, and one fewer wouldn't.
  claim (@packs - 1) * @choice.product.per_pack() < @used <= @packs * @choice.product.per_pack()

pub fn Purchase.spare(self) -> Size {
  claim @used + result == @packs * @choice.product.per_pack()

  @packs * @choice.product.per_pack() - @used
}

// The same product, with more of it used, and rounded up to whole packs afresh.
pub fn Purchase.plus(self, more: Size) -> Purchase { in_whole_packs(@choice, @used + more) }

fn in_whole_packs(choice: Choice, used: Size) -> Purchase {
  Purchase { choice, used, packs: used.ceil_div(choice.product.per_pack()) }
}

// The plan cuts into each of the items that are counted as used, and into no others.
spec fn Purchase.supplies(self, list: CutList) -> Bool {
  (every cut in list.cuts { cut.item < @used }) and every item in 0..@used {
    any cut in list.cuts { cut.item == item }
  }
}

pub fn purchase(room: Room, choice: Choice) -> Purchase {
  // It's the chosen product, in the amount that its layout in this room calls for.
  claim if succeeds { result.choice == choice }
  claim if succeeds {
    match choice.product {
      :floor(boards) => result.supplies(flooring.lay(room, boards).boards)
      :trim(length) => result.supplies(trim.fit(room, length))
      :paper(paper) => result.supplies(wallpaper.hang(room, paper).rolls)
    }
  }

  // Whatever can be laid out can be bought.
  claim match choice.product {
    :floor(boards) => if flooring.lay(room, boards) returns _ { succeeds }
    :trim(length) => if trim.fit(room, length) returns _ { succeeds }
    :paper(paper) => if wallpaper.hang(room, paper) returns _ { succeeds }
  }

  enough_for(cut_list(room, choice.product), choice)
}

fn enough_for(list: CutList, choice: Choice) -> Purchase {
  // Every piece comes out of something that's bought, and every pack is opened.
  claim every cut in list.cuts { cut.item < result.packs * choice.product.per_pack() }
  claim every item in 0..result.used {
    any cut in list.cuts { cut.item == item }
  }

  in_whole_packs(choice, list.item_count())
}

// ## Telling products apart

pub spec fn is_same_product(a: Choice, b: Choice) -> Bool {
  a.name is not none and a.name == b.name and match (a.product, b.product) {
    (:floor(x), :floor(y)) =>
      x.length == y.length and x.width == y.width and x.per_pack == y.per_pack
    (:trim(x), :trim(y)) => x == y
    (:paper(x), :paper(y)) => x.roll_length == y.roll_length
      and x.width == y.width
      and x.repeat == y.repeat
      and (x.repeat == 0 or x.is_half_drop == y.is_half_drop)
    else => false
  }
}

// Whether the two can be bought together, on one line of an order.
pub fn can_share(a: Choice, b: Choice) -> Bool {
  claim result == is_same_product(a, b)

  a.name is not none and a.name == b.name and as_sold(a.product) == as_sold(b.product)
}

// Leaves out how the product is laid, which makes no difference to what's bought.
fn as_sold(product: Product) -> Product {
  match product {
    :floor(boards) => :floor(Boards { ..boards, direction: :along, bond: :third })
    :trim(_) => product
    :paper(paper) =>
      :paper(Paper { ..paper, is_half_drop: paper.is_half_drop and paper.repeat > 0 })
  }
}
