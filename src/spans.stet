// Stretches of a line.
import ./measure { Length, Offset }

// It includes `from`, and stops just short of `to`.
pub data Span { from: Int, to: Int } where from < to

pub fn Span.length(self) -> Size { @to - @from }

pub spec fn any_has(all: [Span], point: Int) -> Bool {
  any span in all { span.from <= point < span.to }
}

// Returns what's left of `whole`, in order. The holes can be in any order, and can overlap.
pub fn without(whole: Span, holes: [Span]) -> List<Span> {
  claim every point in whole.from..whole.to { any_has(result, point) != any_has(holes, point) }
  claim every part in result { whole.from <= part.from and part.to <= whole.to }

  var parts = List<Span>(), at = whole.from
  sorted = holes.sorted_by(each => each.from)
  for done, hole in sorted {
    // Everything before `at` is settled, and no hole so far reaches beyond it.
    invariant at >= whole.from
    invariant every point in whole.from..at { any_has(parts, point) != any_has(sorted, point) }
    invariant every part in parts { whole.from <= part.from and part.to <= min(at, whole.to) }
    invariant every i in 0..done { sorted[i].to <= at }

    if hole.from >= whole.to { break }
    if at < hole.from { parts.push(Span { from: at, to: hole.from }) }
    at = max(at, hole.to)
  }

  if at < whole.to { parts.push(Span { from: at, to: whole.to }) }
  parts
}

// Joins the spans that overlap or touch, and returns them in order.
pub fn merged(all: [Span]) -> List<Span> {
  claim every point: Int { any_has(result, point) == any_has(all, point) }

  var joined = List<Span>()
  sorted = all.sorted_by(each => each.from)
  for done, span in sorted {
    invariant every point: Int { any_has(joined, point) == any_has(sorted[..done], point) }
    invariant joined.is_empty()
      or (done > 0 and joined[joined.size - 1].from <= sorted[done - 1].from)

    if joined.last() is some(last) and span.from <= last.to {
      joined[joined.size - 1] = Span { from: last.from, to: max(last.to, span.to) }
    } else {
      joined.push(span)
    }
  }

  joined
}

// Lines that are `pitch` apart, one of which is at `origin`.
pub data Grid { origin: Int, pitch: Length }

pub fn Grid.slid(self, distance: Int) -> Grid { Grid { ..self, origin: @origin + distance } }

// How far a point is past the line before it.
pub fn Grid.phase(self, point: Int) -> Offset { (point - @origin).floor_mod(@pitch) }

// How many parts `split` would return.
pub fn Grid.count(self, span: Span) -> Size { (@phase(span.from) + span.length()).ceil_div(@pitch) }

// Cuts a span at each of the lines.
pub fn Grid.split(self, span: Span) -> List<Span> {
  claim every point in span.from..span.to { any_has(result, point) }
  claim every part in result {
    span.from <= part.from and part.to <= min(span.to, part.from + @pitch)
  }

  first_line = span.from - @phase(span.from)
  parts = List.filled_by(@count(span), i => {
    line = first_line + i * @pitch
    Span { from: max(line, span.from), to: min(line + @pitch, span.to) }
  })

  prove every point in span.from..span.to { any_has(parts, point) } by {
    i = (point - first_line) / @pitch
    prove parts[i].from <= point < parts[i].to
  }

  parts
}
