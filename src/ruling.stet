// Decides whether a new answer is used, or goes to a second viewer first.
import ./mark { Answer, Mark, Report, Standing }
import ./survey { Survey }
import ./version { Second }

// `standing` is for the moment that was answered, and `doubted` replaces some of its neighbors.
pub data Ruling { standing: Standing, doubted: List<Mark> }

pub fn on(survey: Survey, at: Second, report: Report) -> Ruling {
  crossed = crossed_neighbors(survey.marks, at, report.answer)
  standing = survey.standing_at(at).with_report(report, keeps_order: crossed.is_empty())

  // Either the scene was moved, or it's the neighbor that's wrong. So a neighbor that has only one
  // viewer's word against these two now needs a second viewer itself.
  doubted = if standing is :confirmed(_) {
    crossed.filter_map(mark => put_in_doubt(mark))
  } else {
    []
  }

  Ruling { standing, doubted }
}

// The neighbors whose order this answer breaks. Sharing a neighbor's second breaks it too.
fn crossed_neighbors(marks: [Mark], at: Second, answer: Answer) -> List<Mark> {
  :found(second) = answer else return []
  before = marks.last_where(mark => mark.at < at and mark.standing.found() is not none)
  after = marks.first_where(mark => mark.at > at and mark.standing.found() is not none)

  var crossed = List<Mark>()
  if before is some(mark) and mark.standing.found() is some(its) and its >= second {
    crossed.push(mark)
  }

  if after is some(mark) and mark.standing.found() is some(its) and its <= second {
    crossed.push(mark)
  }

  crossed
}

fn put_in_doubt(mark: Mark) -> Mark? {
  :accepted(report) = mark.standing else return none
  Mark { at: mark.at, standing: :disputed([report]) }
}
