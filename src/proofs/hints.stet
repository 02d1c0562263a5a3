// Proves what viewers can count on in a question, in terms of the times that were given.
import ../implied
import ../mark { Mark }
import ../questions
import ../span { Span }
import ../survey { Survey }
import ../version { Second }

// Whether the export has a second or more, and has every time that's in use.
spec fn is_inside_export(survey: Survey) -> Bool {
  survey.export_length > 0 and every mark in survey.marks {
    if mark.standing.found() is some(second) { second < survey.export_length }
  }
}

// Every question has a second or more of the export to look in, and none outside it.
pub proof fn is_never_empty(given: Survey, at: Second) {
  require is_inside_export(given)
  claim if given.aligned() returns survey and questions.of(survey) returns queue {
    every question in queue {
      0 <= question.look_in.start < question.look_in.end <= given.export_length
    }
  }

  claim if given.aligned() returns survey and questions.about(survey, at) returns question {
    0 <= question.look_in.start < question.look_in.end <= given.export_length
  }

  if given.aligned() returns survey {
    prove every i: Int {
      survey.window_start(i) <= survey.export_length
        and survey.window_end(i) <= survey.export_length
    }
  }
}

// Whether these marks have the nearest found answers in use on each side of this second.
spec fn are_neighbors(survey: Survey, second: Int, left: Int, right: Int) -> Bool {
  0 <= left < right < survey.marks.size
    and survey.marks[left].at < second < survey.marks[right].at
    and survey.marks[left].standing.found() is not none
    and survey.marks[right].standing.found() is not none
    and every i in left + 1..right { survey.marks[i].standing.found() is none }
}

// Whether it reaches at most the tolerance beyond these marks' times, if those are in order.
spec fn is_near(look_in: Span, given: Survey, left: Mark, right: Mark) -> Bool {
  if left.standing.found() is some(before)
      and right.standing.found() is some(after)
      and before < after {
    before - given.tolerance <= look_in.start and look_in.end - 1 <= after + given.tolerance
  }
}

// If a question's neighbors were given in order, viewers are never sent more than the tolerance
// beyond them, by the queue or when they renew a claim.
pub proof fn stays_near_neighbors(given: Survey, at: Second, left: Int, right: Int) {
  require are_neighbors(given, at, left, right)
  claim if given.aligned() returns survey and questions.of(survey) returns queue {
    every question in queue {
      if question.at == at {
        is_near(question.look_in, given, given.marks[left], given.marks[right])
      }
    }
  }

  claim if given.aligned() returns survey and questions.about(survey, at) returns question {
    is_near(question.look_in, given, given.marks[left], given.marks[right])
  }

  if given.aligned() returns survey { window_is_between(survey, at, left, right) }
}

// The mark or the gap that has this second has its window between these neighbors.
proof fn window_is_between(survey: Survey, second: Int, left: Int, right: Int) {
  require are_neighbors(survey, second, left, right)
  claim every i, mark in survey.marks {
    if mark.at == second or implied.is_in_gap(survey, i, second) {
      survey.marks[left].standing.found() is some(before)
        and survey.marks[right].standing.found() is some(after)
        and survey.window_start(i) == before + 1
        and survey.window_end(i) == after
    }
  }
}
