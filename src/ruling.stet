// Decides whether a new answer is used, or goes to a second viewer first.
import ./mark { Answer, Mark, Report, Standing }
import ./survey { Survey }
import ./version { Second }

// `standing` is for the moment that was answered, and `doubted` replaces some of its neighbors.
pub data Ruling { standing: Standing, doubted: List<Mark> }

// Whether nothing was found strictly between these two seconds of the original.
pub spec fn is_clear(marks: [Mark], from: Int, to: Int) -> Bool {
  every mark in marks {
    if from < mark.at < to { mark.standing.found() is none }
  }
}

// Whether `mark` is a neighbor of the moment `at`, and this answer would pass it or tie with it.
spec fn crosses(marks: [Mark], at: Int, answer: Answer, mark: Mark) -> Bool {
  :found(second) = answer else return false
  its = mark.standing.found() else return false
  (mark.at < at and its >= second and is_clear(marks, mark.at, at))
    or (at < mark.at and its <= second and is_clear(marks, at, mark.at))
}

pub spec fn breaks_order(marks: [Mark], at: Int, answer: Answer) -> Bool {
  any mark in marks { crosses(marks, at, answer, mark) }
}

// Whether these are the neighbors of the moment `at`, and they pass or tie with each other.
spec fn cross_at(marks: [Mark], at: Int, left: Mark, right: Mark) -> Bool {
  earlier = left.standing.found() else return false
  later = right.standing.found() else return false
  left.at < at < right.at
    and earlier >= later
    and is_clear(marks, left.at, at)
    and is_clear(marks, at, right.at)
}

// Whether `mark` is a neighbor of the moment `at`, and is out of order once this answer is in use.
pub spec fn is_upset(marks: [Mark], at: Int, answer: Answer, mark: Mark) -> Bool {
  if answer is :found(_) { return crosses(marks, at, answer, mark) }
  any other in marks {
    cross_at(marks, at, mark, other) or cross_at(marks, at, other, mark)
  }
}

// Whether `now` is the same moment, with its one viewer's answer held for a second viewer.
spec fn is_held_again(was: Mark, now: Mark) -> Bool {
  now.at == was.at
    and was.standing is :accepted(report)
    and now.standing is :disputed(reports)
    and reports == [report]
}

spec fn is_seconded(standing: Standing, report: Report, tolerance: Int) -> Bool {
  :disputed(reports) = standing else return false
  any first in reports {
    first.viewer != report.viewer and first.answer.is_near(report.answer, tolerance)
  }
}

pub fn on(survey: Survey, at: Second, report: Report) -> Ruling {
  // An answer is used just when it's within the tolerance of another viewer's, or it's the first,
  // and is a time that keeps the order.
  spec was = survey.standing_at(at)
  spec is_used = is_seconded(was, report, survey.tolerance)
    or (was is :asked
      and report.answer is :found(_)
      and not breaks_order(survey.marks, at, report.answer))
  claim result.standing.in_use() == if is_used { some(report.answer) } else { none }

  claim (result.standing is :confirmed(_)) == is_seconded(was, report, survey.tolerance)

  // Otherwise it's kept for a second viewer.
  claim is_used or (result.standing is :disputed(reports) and reports.has(report))

  // Either way it's listed once, after all the moment's others, and no other moment's list changes.
  claim result.standing.extends(was, report, survey.tolerance)
  claim if result.standing.answers() returns listed { listed == was.answers() + [report.answer] }
  claim every mark in result.doubted {
    mark.at != at and mark.standing.answers() == survey.standing_at(mark.at).answers()
  }

  // The only other moments that change are the neighbors that a used answer leaves out of order.
  // Each of those that had one viewer's word is held for a second.
  claim every now in result.doubted {
    is_used and any mark in survey.marks {
      is_upset(survey.marks, at, report.answer, mark) and is_held_again(mark, now)
    }
  }

  claim every mark in survey.marks {
    if is_used
        and is_upset(survey.marks, at, report.answer, mark)
        and mark.standing is :accepted(_) {
      any now in result.doubted { is_held_again(mark, now) }
    }
  }

  // What two viewers agreed on is never put in doubt, and one answer never upsets more than two.
  claim every now in result.doubted { survey.standing_at(now.at) is not :confirmed(_) }
  claim result.doubted.size <= 2

  crossed = crossed_neighbors(survey, at, report.answer)
  standing =
    survey.standing_at(at).with_report(report, keeps_order: crossed.is_empty(), survey.tolerance)

  // Either the scene was moved, or it's the neighbor that's wrong. So a neighbor that has only one
  // viewer's word against these two now needs a second viewer itself. A missing moment leaves its
  // neighbors next to each other, so the same goes for them if they cross.
  upset = match standing.in_use() {
    some(:found(_)) => crossed
    some(:missing) => crossing_pair(survey, at)
    none => []
  }

  Ruling { standing, doubted: upset.filter_map(mark => put_in_doubt(mark)) }
}

// The neighbors whose order this answer breaks. Sharing a neighbor's second breaks it too.
fn crossed_neighbors(survey: Survey, at: Second, answer: Answer) -> List<Mark> {
  claim result.size <= 2
  claim result.is_empty() == not breaks_order(survey.marks, at, answer)
  claim every mark in result {
    survey.marks.has(mark) and crosses(survey.marks, at, answer, mark)
  }

  claim every mark in survey.marks {
    if crosses(survey.marks, at, answer, mark) { result.has(mark) }
  }

  :found(second) = answer else return []
  before = neighbor_before(survey, at)
  after = neighbor_after(survey, at)

  var crossed = List<Mark>()
  if before is some(mark) and mark.standing.found() is some(its) and its >= second {
    crossed.push(mark)
  }

  if after is some(mark) and mark.standing.found() is some(its) and its <= second {
    crossed.push(mark)
  }

  crossed
}

// Both of the moment's neighbors if they're out of order with each other, and otherwise neither.
fn crossing_pair(survey: Survey, at: Second) -> List<Mark> {
  claim result.size <= 2
  claim every mark in result {
    survey.marks.has(mark) and is_upset(survey.marks, at, :missing, mark)
  }

  claim every mark in survey.marks {
    if is_upset(survey.marks, at, :missing, mark) { result.has(mark) }
  }

  before = neighbor_before(survey, at) else return []
  after = neighbor_after(survey, at) else return []
  if before.standing.found() is some(earlier)
      and after.standing.found() is some(later)
      and earlier >= later {
    return [before, after]
  }

  []
}

fn neighbor_before(survey: Survey, at: Second) -> read Mark? {
  survey.marks.last_where(mark => mark.at < at and mark.standing.found() is not none)
}

fn neighbor_after(survey: Survey, at: Second) -> read Mark? {
  survey.marks.first_where(mark => mark.at > at and mark.standing.found() is not none)
}

fn put_in_doubt(mark: Mark) -> Mark? {
  :accepted(report) = mark.standing else return none
  Mark { at: mark.at, standing: :disputed([report]) }
}
