type Small = Int where 1 <= it <= 12

fn Span.has(self, point: Int) -> Bool { @from <= point < @to }

fn spans_of(pairs: [(Small, Small)]) -> List<Span> {
  pairs.map(((from, length)) => Span { from, to: from + length })
}

test "what's left is exactly what's in no hole" (pairs: [(Small, Small)]) {
  whole = Span { from: 3, to: 11 }
  holes = spans_of(pairs)
  parts = without(whole, holes)
  for point in 0..25 {
    is_left = whole.has(point) and not holes.any(hole => hole.has(point))
    expect parts.count(each => each.has(point)) == if is_left { 1 } else { 0 }
  }
}

test "merged spans cover the same points, once each" (pairs: [(Small, Small)]) {
  all = spans_of(pairs)
  for point in 0..25 {
    expect merged(all).count(each => each.has(point)) == min(all.count(each => each.has(point)), 1)
  }
}
