// The seconds from `start` up to, but not including, `end`.
pub data Span { start: Int, end: Int }

pub fn Span.has(self, second: Int) -> Bool { @start <= second < @end }
pub fn Span.length(self) -> Int { @end - @start }
pub fn Span.is_empty(self) -> Bool { @end <= @start }
pub fn Span.middle(self) -> Int { @start + @length() / 2 }

pub fn Span.overlap(self, other: Span) -> Span {
  Span { start: max(@start, other.start), end: min(@end, other.end) }
}

pub spec fn Span.is_apart_from(self, other: Span) -> Bool {
  @end <= other.start or other.end <= @start
}

pub spec fn cover(spans: [Span], second: Int) -> Bool {
  any span in spans { span.start <= second < span.end }
}

// The parts of 0..length that none of the spans has. They may be unsorted, and may overlap.
pub fn uncovered(spans: [Span], length: Int) -> List<Span> {
  claim every hole in result {
    every span in spans { span.is_empty() or hole.is_apart_from(span) }
  }

  claim every hole in result { hole.start < hole.end }
  claim every second in 0..length { cover(spans, second) or cover(result, second) }

  var holes = List<Span>(), reached = 0
  in_order = spans.sorted_by(span => span.start)
  for i, span in in_order {
    invariant every j in 0..i { in_order[j].is_empty() or in_order[j].end <= reached }
    invariant every second in 0..reached { cover(in_order, second) or cover(holes, second) }

    if span.is_empty() { continue }
    if reached < span.start { holes.push(Span { start: reached, end: span.start }) }
    reached = max(reached, span.end)
  }

  if reached < length { holes.push(Span { start: reached, end: length }) }
  holes
}
