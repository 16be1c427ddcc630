// One shopping list for all of a job's rooms.
import ./flooring { Boards }
import ./names { Name }
import ./shopping { Choice, Product, Purchase }
import ./wallpaper { Paper }

// What one room's own plan calls for, for one finish.
pub data Need { room: Name, purchase: Purchase }

pub type Line { pub readonly total: Purchase, pub readonly needs: List<Need> }

// Floors come first, then trim, then paper, and otherwise the lines are in the order of their
// needs.
pub fn combine(needs: [Need]) -> List<Line> {
  var lines = List<Line>()
  for need in needs {
    if lines.find_where(line => can_share(line.total.choice, need.purchase.choice)) is some(i) {
      lines[i].add(need)
    } else {
      lines.push(Line { total: need.purchase, needs: [need] })
    }
  }

  lines.sort_by(line => Int(line.total.choice.product.finish()))
  lines
}

fn Line.add(edit self, need: Need) {
  @total = @total.plus(need.purchase.used)
  @needs.push(need)
}

fn can_share(a: Choice, b: Choice) -> Bool {
  a.name is not none and a.name == b.name and as_sold(a.product) == as_sold(b.product)
}

// Leaves out how the product is laid, which makes no difference to what's bought.
fn as_sold(product: Product) -> Product {
  match product {
    :floor(boards) => :floor(Boards { ..boards, direction: :along, bond: :third })
    :trim(_) => product
    :paper(paper) =>
      :paper(Paper { ..paper, is_half_drop: paper.is_half_drop and paper.repeat > 0 })
  }
}
