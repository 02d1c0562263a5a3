// What a survey's answers imply about each second, as README.md and NOTES.md put it. The claims on
// the pieces, the questions and the map are in these terms. Nothing here is built, or calls the
// code that it judges.
import ./mark { Mark }
import ./span { Span }
import ./survey { Survey }

pub spec fn has_shift(mark: Mark, shift: Int) -> Bool {
  mark.standing.found() is some(second) and second - mark.at == shift
}

pub spec fn is_missing(mark: Mark) -> Bool { mark.standing.in_use() is some(:missing) }

// Gap i is the seconds between mark i - 1 and mark i, if there are any.
pub spec fn has_gap(survey: Survey, i: Int) -> Bool {
  1 <= i < survey.marks.size and survey.marks[i - 1].at + 1 < survey.marks[i].at
}

pub spec fn is_in_gap(survey: Survey, i: Int, second: Int) -> Bool {
  has_gap(survey, i) and survey.marks[i - 1].at < second < survey.marks[i].at
}

// Whether its two ends were found in different episodes of the export.
pub spec fn gap_crosses_break(survey: Survey, i: Int) -> Bool {
  has_gap(survey, i)
    and survey.marks[i - 1].standing.found() is some(from)
    and survey.marks[i].standing.found() is some(to)
    and any start in survey.export_breaks { from < start <= to or to < start <= from }
}

pub spec fn gap_has_shift(survey: Survey, i: Int, shift: Int) -> Bool {
  has_gap(survey, i)
    and has_shift(survey.marks[i - 1], shift)
    and has_shift(survey.marks[i], shift)
    and not gap_crosses_break(survey, i)
}

// Whether the nearest found answers around gap i are on consecutive seconds, or else tie or cross
// by less than four times the tolerance.
pub spec fn neighbors_meet(survey: Survey, i: Int) -> Bool {
  (before, after) = (survey.window_start(i) - 1, survey.window_end(i))
  after == before + 1 or (after <= before and before - after < 4 * survey.tolerance)
}

// Both of its ends are missing, and one of the versions has no room there for a 10-second scene.
pub spec fn gap_is_removed(survey: Survey, i: Int) -> Bool {
  if not has_gap(survey, i) { return false }
  (left, right) = (survey.marks[i - 1], survey.marks[i])
  is_missing(left)
    and is_missing(right)
    and (right.at - left.at - 1 < 10
      or 0 <= survey.window_end(i) - survey.window_start(i) < 10
      or neighbors_meet(survey, i))
}

// One of its ends is open, their answers differ or lie in different episodes of the export, or a
// kept scene could hide between them.
pub spec fn gap_is_unresolved(survey: Survey, i: Int) -> Bool {
  if not has_gap(survey, i) { return false }
  (left, right) = (survey.marks[i - 1], survey.marks[i])
  left.is_open()
    or right.is_open()
    or left.differs_from(right)
    or gap_crosses_break(survey, i)
    or (is_missing(left) and is_missing(right) and not gap_is_removed(survey, i))
}

// Whether this second of the original was found `there` in the export, or lies between neighbors
// with equal shifts, in one episode of the export, that put it there.
pub spec fn puts(survey: Survey, second: Int, there: Int) -> Bool {
  any i, mark in survey.marks {
    (mark.at == second and has_shift(mark, there - second))
      or (is_in_gap(survey, i, second) and gap_has_shift(survey, i, there - second))
  }
}

// Whether they put it there, and put no other second there too.
pub spec fn matches(survey: Survey, second: Int, there: Int) -> Bool {
  puts(survey, second, there)
    and every other: Int { other == second or not puts(survey, other, there) }
}

pub spec fn removes(survey: Survey, second: Int) -> Bool {
  any i, mark in survey.marks {
    (mark.at == second and is_missing(mark))
      or (is_in_gap(survey, i, second) and gap_is_removed(survey, i))
  }
}

// Whether mark i is unanswered or held, or the gap before it is unresolved.
pub spec fn is_unresolved(survey: Survey, i: Int) -> Bool {
  0 <= i < survey.marks.size and (survey.marks[i].is_open() or gap_is_unresolved(survey, i))
}

// The export's side of mark i and the gap before it is between the nearest found answers. If those
// meet, it's from one to the other, with both included. If they cross by more, it's the whole
// export. Where there's no such answer, the second just outside that end of the export stands in
// for it.
pub spec fn export_side(survey: Survey, i: Int) -> Span {
  (before, after) = (survey.window_start(i) - 1, survey.window_end(i))
  if neighbors_meet(survey, i) {
    (first, last) = (min(before, after), max(before, after))
    return Span { start: max(first, 0), end: min(last + 1, survey.export_length) }
  }

  if before < after { return Span { start: before + 1, end: after } }
  Span { start: 0, end: survey.export_length }
}

pub spec fn is_on_export_side(survey: Survey, i: Int, there: Int) -> Bool {
  export_side(survey, i).start <= there < export_side(survey, i).end
}

// Whether `look_in` is the export's side of the mark or the gap that has this second.
pub spec fn is_hint_for(survey: Survey, second: Int, look_in: Span) -> Bool {
  any i, mark in survey.marks {
    (mark.at == second or is_in_gap(survey, i, second)) and look_in == export_side(survey, i)
  }
}

// Whether no second of the original is put on this one of the export, or may yet be.
pub spec fn adds(survey: Survey, there: Int) -> Bool {
  (every second: Int { not puts(survey, second, there) }) and every i in 0..survey.marks.size {
    not (is_unresolved(survey, i) and is_on_export_side(survey, i, there))
  }
}
