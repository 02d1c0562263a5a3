type Edge = Int where 0 <= it <= 12

test "each second that no span has is in exactly one hole" (edges: List<(Edge, Edge)>) {
  spans = edges.map(((start, end)) => Span { start, end })
  holes = uncovered(spans, 12)
  for second in 0..12 {
    is_covered = spans.any(span => span.has(second))
    expect holes.count(hole => hole.has(second)) == if is_covered { 0 } else { 1 }
  }
}
