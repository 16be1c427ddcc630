// What swapping a product does to one room.
import ./flooring { Boards }
import ./names { Name }
import ./shopping { Choice, Finish, Product }
import ./worksheet { SavedRoom }

// It's for the finish that `product` is. A floor's direction and stagger are ignored here.
pub data Swap { old_name: Name, product: Product, new_name: Name }

// ## What a swap should do
// These are for the claims, and the code below doesn't call them.

pub spec fn Swap.should_apply_to(self, room: SavedRoom) -> Bool {
  room.chosen.get(@product.finish()) is some(choice) and choice.name == @old_name
}

// The room already has the new name for this finish, but on a product with other sizes.
pub spec fn Swap.should_clash_with(self, room: SavedRoom) -> Bool {
  @new_name != @old_name
    and room.chosen.get(@product.finish()) is some(choice)
    and choice.name == @new_name
    and not shopping.is_same_product(choice, Choice { product: @product, name: @new_name })
}

// The room has the new product under its new name, and a floor is laid as it was.
pub spec fn Swap.has_reached(self, was: SavedRoom, now: SavedRoom) -> Bool {
  now.chosen.get(@product.finish()) is some(choice)
    and choice.name == @new_name
    and match @product {
      :floor(boards) => was.chosen.get(:floor)?.product is some(:floor(laid))
        and choice.product == :floor(Boards {
          ..laid,
          length: boards.length,
          width: boards.width,
          per_pack: boards.per_pack,
        })
      else => choice.product == @product
    }
}

// No measurement, check or other product has changed.
pub spec fn Swap.spares_the_rest(self, was: SavedRoom, now: SavedRoom) -> Bool {
  now.survey == was.survey and now.is_checked == was.is_checked and every finish: Finish {
    now.chosen.get(finish) == was.chosen.get(finish)
      or (finish == @product.finish() and @should_apply_to(was))
  }
}

// ## Swapping

// Returns none unless the room has this finish under the old name.
fn Swap.product_to_replace(self, room: SavedRoom) -> Product? {
  current = try room.chosen.get(@product.finish())
  if current.name == @old_name { current.product } else { none }
}

pub fn Swap.applies_to(self, room: SavedRoom) -> Bool {
  claim result == @should_apply_to(room)

  @product_to_replace(room) is not none
}

pub fn Swap.clashes_with(self, room: SavedRoom) -> Bool {
  claim result == @should_clash_with(room)

  if @new_name == @old_name { return false }
  current = room.chosen.get(@product.finish()) else return false
  wanted = Choice { product: @product, name: @new_name }
  current.name == wanted.name and not shopping.can_share(current, wanted)
}

// Returns the room with the new product, or none if the swap doesn't apply to it.
pub fn Swap.rewrite(self, room: SavedRoom) -> SavedRoom? {
  claim (result is not none) == @should_apply_to(room)
  claim if result is some(now) { @has_reached(room, now) and @spares_the_rest(room, now) }

  replaced = try @product_to_replace(room)
  var chosen = copy room.chosen
  chosen[@product.finish()] = Choice { product: laid_like(@product, replaced), name: @new_name }
  SavedRoom { ..room, chosen }
}

fn laid_like(product: Product, original: Product) -> Product {
  match (product, original) {
    (:floor(boards), :floor(Boards { direction, bond, .. })) =>
      :floor(Boards { ..boards, direction, bond })
    else => product
  }
}
