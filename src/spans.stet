// Stretches of a line.

// It includes `from`, and stops just short of `to`.
pub data Span { from: Int, to: Int } where from < to

pub fn Span.length(self) -> Size { @to - @from }

pub fn Span.has(self, point: Int) -> Bool { @from <= point < @to }

// Returns what's left of `whole`, in order. The holes can be in any order, and can overlap.
pub fn without(whole: Span, holes: [Span]) -> List<Span> {
  var parts = List<Span>(), at = whole.from
  for hole in holes.sorted_by(each => each.from) {
    if hole.from >= whole.to { break }
    if at < hole.from { parts.push(Span { from: at, to: hole.from }) }
    at = max(at, hole.to)
  }

  if at < whole.to { parts.push(Span { from: at, to: whole.to }) }
  parts
}
