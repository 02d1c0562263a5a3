// The two-way map between the versions' timelines.
import ./pieces { are_apart, Piece }
import ./span { Span, uncovered }
import ./survey { Survey }
import ./version { Second }

// Seconds that both versions have. Adding the shift to the original's second gives the export's.
pub data Match { export: Span, shift: Int }

pub fn Match.original(self) -> Span {
  Span { start: @export.start - @shift, end: @export.end - @shift }
}

// Whether they send no second of either version to two places.
spec fn Match.agrees_with(self, other: Match) -> Bool {
  @shift == other.shift or (@export.is_apart_from(other.export) and @is_apart_in_original(other))
}

spec fn Match.is_apart_in_original(self, other: Match) -> Bool {
  @export.end - @shift <= other.export.start - other.shift
    or other.export.end - other.shift <= @export.start - @shift
}

spec fn Match.is_part_of(self, whole: Match) -> Bool {
  @shift == whole.shift and whole.export.start <= @export.start and @export.end <= whole.export.end
}

spec fn Match.is_from(self, piece: Piece) -> Bool {
  piece.finding is :matched(shift)
    and shift == @shift
    and piece.span.start <= @export.start - shift
    and @export.end - shift <= piece.span.end
}

// This lists only what's settled, so any second that it leaves out is uncertain.
pub type TimeMap {
  pub readonly matches: List<Match>,
  pub readonly removed: List<Span>,  // Only the original has these.
  pub readonly added: List<Span>,    // Only the export has these, such as its titles and recaps.
}
  claim every a in @matches {
    every b in @matches { a.agrees_with(b) }
  }

pub type Conversion = matched(Int) | removed | added | uncertain

// Whether the map says nothing about this second of the original.
pub spec fn TimeMap.leaves_open(self, second: Int) -> Bool {
  (every m in @matches { not (m.export.start <= second + m.shift < m.export.end) })
    and every span in @removed { not (span.start <= second < span.end) }
}

pub fn TimeMap.to_export(self, second: Int) -> Conversion {
  claim (result is :uncertain) == @leaves_open(second)

  if @matches.first_where(m => m.original().has(second)) is some(found) {
    return :matched(second + found.shift)
  }

  if @removed.any(span => span.has(second)) { :removed } else { :uncertain }
}

pub spec fn TimeMap.calls_added(self, second: Int) -> Bool {
  any span in @added { span.start <= second < span.end }
}

pub fn TimeMap.to_original(self, second: Int) -> Conversion {
  claim @calls_added(second) or result is :matched(_) | :uncertain

  if @matches.first_where(m => m.export.has(second)) is some(found) {
    return :matched(second - found.shift)
  }

  if @added.any(span => span.has(second)) { :added } else { :uncertain }
}

pub fn of(survey: Survey) -> TimeMap {
  spec marks = survey.marks

  // The original is uncertain at an open mark, beside one, and between answers that differ.
  claim every mark in marks {
    if mark.is_open() { result.leaves_open(mark.at) }
  }

  claim every i in 1..marks.size {
    if marks[i - 1].is_open() or marks[i].is_open() or marks[i - 1].differs_from(marks[i]) {
      every second in marks[i - 1].at + 1..marks[i].at { result.leaves_open(second) }
    }
  }

  // The export's side of a gap between different shifts is never written off as added.
  claim every i in 1..marks.size {
    if marks[i - 1].differs_from(marks[i])
        and marks[i - 1].at + 1 < marks[i].at
        and marks[i - 1].standing.found() is some(from)
        and marks[i].standing.found() is some(to) {
      every second in from + 1..to { not result.calls_added(second) }
    }
  }

  of_pieces(pieces.of(survey), survey.export_length)
}

fn of_pieces(all: [Piece], export_length: Second) -> TimeMap {
  proved require are_apart(all)
  claim every piece in all {
    if piece.finding is :open(_) | :waiting {
      every second in piece.span.start..piece.span.end { result.leaves_open(second) }
    }
  }

  claim every piece in all {
    if piece.finding is :open(_) | :waiting {
      every second in piece.window.start..piece.window.end { not result.calls_added(second) }
    }
  }

  var matches = List<Match>(), removed = List<Span>()
  var spoken_for = List<Span>()  // The export's seconds that are, or may be, from the original.
  for i, piece in all {
    invariant every done in all[..i] {
      if done.finding is :open(_) | :waiting and not done.window.is_empty() {
        spoken_for.has(done.window)
      }
    }

    invariant every m in matches {
      any source in all { m.is_from(source) }
    }

    match piece.finding {
      :matched(shift) => {
        export = Span { start: piece.span.start + shift, end: piece.span.end + shift }
        matches.push(Match { export, shift })
        spoken_for.push(export)
      }
      :removed => removed.push(piece.span)
      :open(_) | :waiting => spoken_for.push(piece.whereabouts(export_length))
    }
  }

  TimeMap { matches: unshared(matches), removed, added: uncovered(spoken_for, export_length) }
}

// Cuts out every second of the export that two matches share, as when a flashback was located at
// the scene that it repeats. Such a second couldn't convert back to both.
fn unshared(matches: [Match]) -> List<Match> {
  claim every a in result {
    every b in result { a == b or a.export.is_apart_from(b.export) }
  }

  claim every part in result {
    any whole in matches { part.is_part_of(whole) }
  }

  var kept = List<Match>()

  // The end of the match that reaches farthest, from where it has passed all the others.
  var tail = Match { export: Span { start: 0, end: 0 }, shift: 0 }
  for next in matches.sorted_by(m => m.export.start) {
    invariant every part in kept { part.export.end <= tail.export.start }
    invariant tail.export.is_empty() or any whole in matches { tail.is_part_of(whole) }

    alone = Span { start: tail.export.start, end: min(tail.export.end, next.export.start) }
    if not alone.is_empty() { kept.push(Match { export: alone, shift: tail.shift }) }

    overlap_end = min(tail.export.end, next.export.end)
    start = max(max(tail.export.start, next.export.start), overlap_end)
    if next.export.end > tail.export.end { tail = next }
    tail.export.start = start
  }

  if not tail.export.is_empty() { kept.push(tail) }
  kept
}

pub proof fn there_and_back(map: TimeMap, second: Int) {
  claim if map.to_export(second) is :matched(there) { map.to_original(there) == :matched(second) }
  claim if map.to_original(second) is :matched(there) { map.to_export(there) == :matched(second) }
}
