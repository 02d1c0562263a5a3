// The two-way map between the versions' timelines.
import ./implied
import ./mark { Tolerance }
import ./pieces { are_in_order, Piece }
import ./span { cover, Span, uncovered }
import ./survey { Survey }
import ./version { max_length, Second }

// Seconds that both versions have. Adding the shift to the original's second gives the export's.
pub data Match { export: Span, shift: Int }

pub fn Match.original(self) -> Span {
  Span { start: @export.start - @shift, end: @export.end - @shift }
}

spec fn Match.has(self, there: Int) -> Bool { @export.start <= there < @export.end }

// Whether it has a second or more, and they could all be times in both versions.
spec fn Match.is_in_range(self) -> Bool {
  0 <= @export.start < @export.end <= max_length + 1
    and 0 <= @export.start - @shift
    and @export.end - @shift <= max_length + 1
}

// Whether they send no second of either version to two places.
spec fn Match.agrees_with(self, other: Match) -> Bool {
  @shift == other.shift or (@export.is_apart_from(other.export) and @is_apart_in_original(other))
}

spec fn Match.is_apart_in_original(self, other: Match) -> Bool {
  @export.end - @shift <= other.export.start - other.shift
    or other.export.end - other.shift <= @export.start - @shift
}

spec fn Match.is_part_of(self, whole: Match) -> Bool {
  @shift == whole.shift and whole.export.start <= @export.start and @export.end <= whole.export.end
}

spec fn Match.is_from(self, piece: Piece) -> Bool {
  piece.finding is :matched(shift)
    and shift == @shift
    and piece.span.start == @export.start - shift
    and piece.span.end == @export.end - shift
}

// This lists only what's settled, so any second that it leaves out is uncertain.
pub type TimeMap {
  pub readonly matches: List<Match>,
  pub readonly removed: List<Span>,  // Only the original has these.
  pub readonly added: List<Span>,    // Only the export has these, such as its titles and recaps.
}
  claim every m in @matches { m.is_in_range() }
  claim every span in @removed + @added { span.start < span.end }
  claim every a in @matches {
    every b in @matches { a.agrees_with(b) }
  }
  claim every m in @matches {
    every span in @removed {
      m.export.end - m.shift <= span.start or span.end <= m.export.start - m.shift
    }
  }
  claim every m in @matches {
    every span in @added { m.export.is_apart_from(span) }
  }

pub type Conversion = matched(Int) | removed | added | uncertain

// Whether the map says nothing about this second of the original.
pub spec fn TimeMap.leaves_open(self, second: Int) -> Bool {
  (every m in @matches { not (m.export.start <= second + m.shift < m.export.end) })
    and every span in @removed { not (span.start <= second < span.end) }
}

// Whether the map matches this second of the original with that one of the export.
pub spec fn TimeMap.links(self, second: Int, there: Int) -> Bool {
  land_on(@matches, there, there - second)
}

pub spec fn TimeMap.calls_removed(self, second: Int) -> Bool {
  any span in @removed { span.start <= second < span.end }
}

pub fn TimeMap.to_export(self, second: Int) -> Conversion {
  claim never panics
  claim every there: Int { (result == :matched(there)) == @links(second, there) }
  claim if result is :matched(there) { @links(second, there) }
  claim (result is :removed) == @calls_removed(second)
  claim (result is :uncertain) == @leaves_open(second)

  if @matches.first_where(m => m.original().has(second)) is some(found) {
    return :matched(second + found.shift)
  }

  if @removed.any(span => span.has(second)) { :removed } else { :uncertain }
}

pub spec fn TimeMap.calls_added(self, second: Int) -> Bool {
  any span in @added { span.start <= second < span.end }
}

pub fn TimeMap.to_original(self, second: Int) -> Conversion {
  claim never panics
  claim every from: Int { (result == :matched(from)) == @links(from, second) }
  claim if result is :matched(from) { @links(from, second) }
  claim (result is :added) == @calls_added(second)
  claim result is not :removed

  if @matches.first_where(m => m.export.has(second)) is some(found) {
    return :matched(second - found.shift)
  }

  if @added.any(span => span.has(second)) { :added } else { :uncertain }
}

pub fn of(survey: Survey) -> TimeMap {
  // It matches, removes and adds all that the answers imply, and nothing else. So the rest is
  // uncertain, as proofs/conversions.stet shows of each unresolved gap and open mark.
  claim every second: Int {
    every there: Int {
      result.links(second, there) == implied.matches(survey, second, there)
    }
  }

  claim every second: Int {
    result.calls_removed(second) == implied.removes(survey, second)
  }

  claim every there in 0..survey.export_length {
    result.calls_added(there) == implied.adds(survey, there)
  }

  // An answer could lie past the export's end, and even then nothing is wrongly added.
  claim every there: Int {
    if result.calls_added(there) { implied.adds(survey, there) }
  }

  all = pieces.of(survey)
  prove every second: Int {
    every there: Int {
      pieces.put(all, second, there) == implied.puts(survey, second, there)
    }
  }

  prove every there: Int {
    pieces.add(all, there, survey.export_length, survey.tolerance) == implied.adds(survey, there)
  } by {
    pieces.add_what_is_implied(all, survey, there)
  }

  of_pieces(all, survey.export_length, survey.tolerance)
}

// Its claims are steps of the proof of `of`, and say the same in terms of the pieces.
fn of_pieces(all: [Piece], export_length: Second, tolerance: Tolerance) -> TimeMap {
  proved require are_in_order(all), every piece in all { piece.is_in_range() }
  claim every second: Int {
    every there: Int {
      result.links(second, there)
        == (pieces.put(all, second, there)
          and every other: Int { other == second or not pieces.put(all, other, there) })
    }
  }

  claim every second: Int { result.calls_removed(second) == pieces.remove(all, second) }
  claim every there in 0..export_length {
    result.calls_added(there) == pieces.add(all, there, export_length, tolerance)
  }

  claim every there: Int {
    if result.calls_added(there) { pieces.add(all, there, export_length, tolerance) }
  }

  var matches = List<Match>(), removed = List<Span>()
  var spoken_for = List<Span>()  // The export's seconds that are, or may be, from the original.
  for i, piece in all {
    invariant every done in all[..i] {
      if done.finding is :open(_) | :waiting and not done.window.is_empty() {
        spoken_for.has(done.window)
      }
    }

    invariant every m in matches {
      any j in 0..i { m.is_from(all[j]) }
    }

    invariant every j in 0..i {
      if all[j].finding is :matched(_) {
        any m in matches { m.is_from(all[j]) }
      }
    }

    invariant every m in matches { spoken_for.has(m.export) }
    invariant every there: Int {
      cover(spoken_for, there)
        == ((any m in matches { m.has(there) })
          or any j in 0..i { all[j].may_be_at(there, export_length, tolerance) })
    }

    invariant every span in removed {
      any j in 0..i { all[j].finding is :removed and all[j].span == span }
    }

    invariant every j in 0..i {
      if all[j].finding is :removed { removed.has(all[j].span) }
    }

    match piece.finding {
      :matched(shift) => {
        export = Span { start: piece.span.start + shift, end: piece.span.end + shift }
        matches.push(Match { export, shift })
        spoken_for.push(export)
      }
      :removed => removed.push(piece.span)
      :open(_) | :waiting => spoken_for.push(piece.whereabouts(export_length, tolerance))
    }
  }

  prove every m in matches {
    every there in m.export.start..m.export.end {
      0 <= there - m.shift <= max_length and pieces.put(all, there - m.shift, there)
    }
  }

  prove every second: Int {
    every there: Int {
      if share(matches, there) {
        any m in matches {
          m.has(there) and there - m.shift != second and pieces.put(all, there - m.shift, there)
        }
      }
    }
  }

  TimeMap { matches: unshared(matches), removed, added: uncovered(spoken_for, export_length) }
}

spec fn land_on(matches: [Match], there: Int, shift: Int) -> Bool {
  any m in matches { m.has(there) and m.shift == shift }
}

spec fn share(matches: [Match], there: Int) -> Bool {
  any a in matches {
    any b in matches { a.has(there) and b.has(there) and a.shift != b.shift }
  }
}

// Whether no two of them say the same of any second.
spec fn are_distinct(matches: [Match]) -> Bool {
  every j, b in matches {
    every i, a in matches {
      i == j or a.shift != b.shift or a.export.is_apart_from(b.export)
    }
  }
}

// Cuts out every second of the export that two matches share, as when a flashback was located at
// the scene that it repeats. Such a second couldn't convert back to both.
fn unshared(matches: [Match]) -> List<Match> {
  proved require are_distinct(matches)
  claim every a in result {
    every b in result { a == b or a.export.is_apart_from(b.export) }
  }

  claim every part in result {
    not part.export.is_empty() and any whole in matches { part.is_part_of(whole) }
  }

  // It cuts out every shared second, and no other.
  claim every part in result {
    every m in matches { m.shift == part.shift or m.export.is_apart_from(part.export) }
  }

  claim every m in matches {
    every there in max(m.export.start, 0)..m.export.end {
      land_on(result, there, m.shift) or share(matches, there)
    }
  }

  var kept = List<Match>()
  in_order = matches.sorted_by(m => m.export.start)
  prove are_distinct(in_order)

  // The end of the match that reaches farthest, from where it has passed all the others.
  var tail = Match { export: Span { start: 0, end: 0 }, shift: 0 }
  for i, next in in_order {
    invariant every part in kept { part.export.end <= tail.export.start }
    invariant tail.export.is_empty() or any j in 0..i { tail.is_part_of(in_order[j]) }

    invariant every j in 0..i {
      in_order[j].export.end <= tail.export.end
        and (in_order[j].shift == tail.shift or in_order[j].export.end <= tail.export.start)
    }

    invariant every there in 0..tail.export.start {
      i > 0 and (there < in_order[i - 1].export.start or share(in_order, there))
    }

    invariant every j in 0..i {
      every there in max(in_order[j].export.start, 0)..in_order[j].export.end {
        land_on(kept, there, in_order[j].shift)
          or (tail.has(there) and tail.shift == in_order[j].shift)
          or share(in_order, there)
      }
    }

    // An earlier match has each of next's seconds up to the tail's end, so those are rightly cut.
    prove every there in next.export.start..next.export.end {
      if 0 <= there < max(tail.export.start, tail.export.end) { share(in_order, there) }
    }

    alone = Span { start: tail.export.start, end: min(tail.export.end, next.export.start) }
    if not alone.is_empty() { kept.push(Match { export: alone, shift: tail.shift }) }

    overlap_end = min(tail.export.end, next.export.end)
    start = max(max(tail.export.start, next.export.start), overlap_end)
    if next.export.end > tail.export.end { tail = next }
    tail.export.start = start
  }

  if not tail.export.is_empty() { kept.push(tail) }
  kept
}

pub proof fn there_and_back(map: TimeMap, second: Int) {
  claim if map.to_export(second) is :matched(there) { map.to_original(there) == :matched(second) }
  claim if map.to_original(second) is :matched(there) { map.to_export(there) == :matched(second) }
}
