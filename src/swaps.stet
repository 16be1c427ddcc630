// What swapping a product does to one room.
import ./flooring { Boards }
import ./names { Name }
import ./shopping { Choice, Product }
import ./worksheet { SavedRoom }

// It's for the finish that `product` is. A floor's direction and stagger are ignored here.
pub data Swap { old_name: Name, product: Product, new_name: Name }

// Returns none if the room doesn't have that finish under the old name.
pub fn Swap.applied_to(self, room: SavedRoom) -> SavedRoom? {
  finish = @product.finish()
  current = try room.chosen.get(finish)
  if current.name != @old_name { return none }

  var chosen = copy room.chosen
  chosen[finish] = Choice { product: laid_like(@product, current.product), name: @new_name }
  SavedRoom { ..room, chosen }
}

fn laid_like(product: Product, original: Product) -> Product {
  match (product, original) {
    (:floor(boards), :floor(Boards { direction, bond, .. })) =>
      :floor(Boards { ..boards, direction, bond })
    else => product
  }
}
