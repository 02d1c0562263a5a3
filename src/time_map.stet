// The two-way map between the versions' timelines.
import ./pieces { Piece }
import ./span { Span, uncovered }
import ./survey { Survey }
import ./version { Second }

// Seconds that both versions have. Adding the shift to the original's second gives the export's.
pub data Match { export: Span, shift: Int }

pub fn Match.original(self) -> Span {
  Span { start: @export.start - @shift, end: @export.end - @shift }
}

// This lists only what's settled, so any second that it leaves out is uncertain.
pub type TimeMap {
  pub readonly matches: List<Match>,
  pub readonly removed: List<Span>,  // Only the original has these.
  pub readonly added: List<Span>,    // Only the export has these, such as its titles and recaps.
}

pub type Conversion = matched(Int) | removed | added | uncertain

pub fn TimeMap.to_export(self, second: Int) -> Conversion {
  if @matches.first_where(m => m.original().has(second)) is some(found) {
    return :matched(second + found.shift)
  }

  if @removed.any(span => span.has(second)) { :removed } else { :uncertain }
}

pub fn TimeMap.to_original(self, second: Int) -> Conversion {
  if @matches.first_where(m => m.export.has(second)) is some(found) {
    return :matched(second - found.shift)
  }

  if @added.any(span => span.has(second)) { :added } else { :uncertain }
}

pub fn of(survey: Survey) -> TimeMap { of_pieces(pieces.of(survey), survey.export_length) }

fn of_pieces(all: [Piece], export_length: Second) -> TimeMap {
  var matches = List<Match>(), removed = List<Span>()
  var spoken_for = List<Span>()  // The export's seconds that are, or may be, from the original.
  for piece in all {
    match piece.finding {
      :matched(shift) => {
        export = Span { start: piece.span.start + shift, end: piece.span.end + shift }
        matches.push(Match { export, shift })
        spoken_for.push(export)
      }
      :removed => removed.push(piece.span)
      :open(_) | :waiting => spoken_for.push(piece.whereabouts(export_length))
    }
  }

  TimeMap { matches: unshared(matches), removed, added: uncovered(spoken_for, export_length) }
}

// Cuts out every second of the export that two matches share, as when a flashback was located at
// the scene that it repeats. Such a second couldn't convert back to both.
fn unshared(matches: [Match]) -> List<Match> {
  var kept = List<Match>()

  // The end of the match that reaches farthest, from where it has passed all the others.
  var tail = Match { export: Span { start: 0, end: 0 }, shift: 0 }
  for next in matches.sorted_by(m => m.export.start) {
    alone = Span { start: tail.export.start, end: min(tail.export.end, next.export.start) }
    if not alone.is_empty() { kept.push(Match { export: alone, shift: tail.shift }) }

    overlap_end = min(tail.export.end, next.export.end)
    start = max(max(tail.export.start, next.export.start), overlap_end)
    if next.export.end > tail.export.end { tail = next }
    tail.export.start = start
  }

  if not tail.export.is_empty() { kept.push(tail) }
  kept
}
