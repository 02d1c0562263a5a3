// Decides whether a new answer is used, or goes to a second viewer first.
import ./mark { Answer, Mark, Report, Standing }
import ./survey { Survey }
import ./version { Second }

// `standing` is for the moment that was answered, and `doubted` replaces some of its neighbors.
pub data Ruling { standing: Standing, doubted: List<Mark> }

// Whether nothing was found strictly between these two seconds of the original.
pub spec fn is_clear(marks: [Mark], from: Int, to: Int) -> Bool {
  every mark in marks {
    if from < mark.at < to { mark.standing.found() is none }
  }
}

// Whether `mark` is a neighbor of the moment `at`, and this answer would pass it or tie with it.
spec fn crosses(marks: [Mark], at: Int, answer: Answer, mark: Mark) -> Bool {
  :found(second) = answer else return false
  its = mark.standing.found() else return false
  (mark.at < at and its >= second and is_clear(marks, mark.at, at))
    or (at < mark.at and its <= second and is_clear(marks, at, mark.at))
}

pub spec fn breaks_order(marks: [Mark], at: Int, answer: Answer) -> Bool {
  any mark in marks { crosses(marks, at, answer, mark) }
}

// Whether `now` is the same moment, with its one viewer's answer held for a second viewer.
spec fn is_held_again(was: Mark, now: Mark) -> Bool {
  now.at == was.at
    and was.standing is :accepted(report)
    and now.standing is :disputed(reports)
    and reports == [report]
}

spec fn is_seconded(standing: Standing, report: Report) -> Bool {
  :disputed(reports) = standing else return false
  any first in reports {
    first.viewer != report.viewer and first.answer == report.answer
  }
}

pub fn on(survey: Survey, at: Second, report: Report) -> Ruling {
  // An answer is used just when another viewer gave it too, or it's the first and keeps the order.
  spec was = survey.standing_at(at)
  spec is_used = is_seconded(was, report)
    or (was is :asked and not breaks_order(survey.marks, at, report.answer))
  claim result.standing.in_use() == if is_used { some(report.answer) } else { none }

  claim (result.standing is :confirmed(_)) == is_seconded(was, report)

  // Otherwise it's kept for a second viewer.
  claim is_used or (result.standing is :disputed(reports) and reports.has(report))

  // Either way it's listed once, after all the moment's others, and no other moment's list changes.
  claim result.standing.extends(was, report)
  claim if result.standing.answers() returns listed { listed == was.answers() + [report.answer] }
  claim every mark in result.doubted {
    mark.at != at and mark.standing.answers() == survey.standing_at(mark.at).answers()
  }

  // The only other moments that change are the neighbors that a confirmed answer crosses. Each of
  // those that had one viewer's word is held for a second.
  claim every now in result.doubted {
    is_seconded(was, report) and any mark in survey.marks {
      crosses(survey.marks, at, report.answer, mark) and is_held_again(mark, now)
    }
  }

  claim every mark in survey.marks {
    if is_seconded(was, report)
        and crosses(survey.marks, at, report.answer, mark)
        and mark.standing is :accepted(_) {
      any now in result.doubted { is_held_again(mark, now) }
    }
  }

  // What two viewers agreed on is never put in doubt, and one answer never upsets more than two.
  claim every now in result.doubted { survey.standing_at(now.at) is not :confirmed(_) }
  claim result.doubted.size <= 2

  crossed = crossed_neighbors(survey, at, report.answer)
  standing = survey.standing_at(at).with_report(report, keeps_order: crossed.is_empty())

  // Either the scene was moved, or it's the neighbor that's wrong. So a neighbor that has only one
  // viewer's word against these two now needs a second viewer itself.
  doubted = if standing is :confirmed(_) {
    crossed.filter_map(mark => put_in_doubt(mark))
  } else {
    []
  }

  Ruling { standing, doubted }
}

// The neighbors whose order this answer breaks. Sharing a neighbor's second breaks it too.
fn crossed_neighbors(survey: Survey, at: Second, answer: Answer) -> List<Mark> {
  claim result.size <= 2
  claim result.is_empty() == not breaks_order(survey.marks, at, answer)
  claim every mark in result {
    survey.marks.has(mark) and crosses(survey.marks, at, answer, mark)
  }

  claim every mark in survey.marks {
    if crosses(survey.marks, at, answer, mark) { result.has(mark) }
  }

  :found(second) = answer else return []
  before = survey.marks.last_where(mark => mark.at < at and mark.standing.found() is not none)
  after = survey.marks.first_where(mark => mark.at > at and mark.standing.found() is not none)

  var crossed = List<Mark>()
  if before is some(mark) and mark.standing.found() is some(its) and its >= second {
    crossed.push(mark)
  }

  if after is some(mark) and mark.standing.found() is some(its) and its <= second {
    crossed.push(mark)
  }

  crossed
}

fn put_in_doubt(mark: Mark) -> Mark? {
  :accepted(report) = mark.standing else return none
  Mark { at: mark.at, standing: :disputed([report]) }
}
