// Decides whether a new answer is used, or goes to a second viewer first.
import ./mark { Answer, Mark, Report, Standing }
import ./survey { Survey }
import ./version { Second }

// `standing` is for the moment that was answered, and `doubted` replaces some of its neighbors.
pub data Ruling { standing: Standing, doubted: List<Mark> }

// Whether nothing was found strictly between these two seconds of the original.
spec fn is_clear(marks: [Mark], from: Int, to: Int) -> Bool {
  every mark in marks {
    if from < mark.at < to { mark.standing.found() is none }
  }
}

spec fn breaks_order(marks: [Mark], at: Int, answer: Answer) -> Bool {
  :found(second) = answer else return false
  any mark in marks {
    mark.standing.found() is some(its)
      and ((mark.at < at and its >= second and is_clear(marks, mark.at, at))
        or (at < mark.at and its <= second and is_clear(marks, at, mark.at)))
  }
}

spec fn is_seconded(standing: Standing, report: Report) -> Bool {
  :disputed(reports) = standing else return false
  any first in reports {
    first.viewer != report.viewer and first.answer == report.answer
  }
}

pub fn on(survey: Survey, at: Second, report: Report) -> Ruling {
  // An answer is used just when another viewer gave it too, or it's the first and keeps the order.
  spec was = survey.standing_at(at)
  spec is_used = is_seconded(was, report)
    or (was is :asked and not breaks_order(survey.marks, at, report.answer))
  claim result.standing.in_use() == if is_used { some(report.answer) } else { none }

  // Otherwise it's kept for a second viewer.
  claim is_used or (result.standing is :disputed(reports) and reports.has(report))

  // Either way it's listed once, after all the moment's others, and no other moment's list changes.
  claim if result.standing.answers() returns listed { listed == was.answers() + [report.answer] }
  claim every mark in result.doubted {
    mark.at != at and mark.standing.answers() == survey.standing_at(mark.at).answers()
  }

  crossed = crossed_neighbors(survey, at, report.answer)
  standing = survey.standing_at(at).with_report(report, keeps_order: crossed.is_empty())

  // Either the scene was moved, or it's the neighbor that's wrong. So a neighbor that has only one
  // viewer's word against these two now needs a second viewer itself.
  doubted = if standing is :confirmed(_) {
    crossed.filter_map(mark => put_in_doubt(mark))
  } else {
    []
  }

  Ruling { standing, doubted }
}

// The neighbors whose order this answer breaks. Sharing a neighbor's second breaks it too.
fn crossed_neighbors(survey: Survey, at: Second, answer: Answer) -> List<Mark> {
  claim result.is_empty() == not breaks_order(survey.marks, at, answer)

  :found(second) = answer else return []
  before = survey.marks.last_where(mark => mark.at < at and mark.standing.found() is not none)
  after = survey.marks.first_where(mark => mark.at > at and mark.standing.found() is not none)

  var crossed = List<Mark>()
  if before is some(mark) and mark.standing.found() is some(its) and its >= second {
    crossed.push(mark)
  }

  if after is some(mark) and mark.standing.found() is some(its) and its <= second {
    crossed.push(mark)
  }

  crossed
}

fn put_in_doubt(mark: Mark) -> Mark? {
  :accepted(report) = mark.standing else return none
  Mark { at: mark.at, standing: :disputed([report]) }
}
