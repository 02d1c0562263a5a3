// What to ask viewers next.
import ./implied
import ./pieces { Reason }
import ./span { Span }
import ./survey { Survey }
import ./version { Second }

pub data Question { at: Second, reason: Reason, look_in: Span }

// The most urgent come first, and otherwise the earliest.
pub fn of(survey: Survey) -> List<Question> {
  // Neighbors whose answers differ get a question between them, unless no second is left there.
  spec marks = survey.marks
  claim every i in 1..marks.size {
    if marks[i - 1].differs_from(marks[i]) and marks[i - 1].at + 1 < marks[i].at {
      any question in result { marks[i - 1].at < question.at < marks[i].at }
    }
  }

  // So do those that were found in different episodes of the export, whatever their shifts.
  claim every i in 1..marks.size {
    if implied.gap_crosses_break(survey, i) {
      any question in result { marks[i - 1].at < question.at < marks[i].at }
    }
  }

  // Every unanswered moment is asked about, and every held one goes to a second viewer.
  claim every mark in marks {
    if mark.is_open() {
      any question in result {
        question.at == mark.at
          and (question.reason is :second_opinion) == (mark.standing is :disputed(_))
      }
    }
  }

  // An unresolved gap has a question in it or at one of its ends, so none outlasts the queue.
  claim every i in 1..marks.size {
    if implied.gap_is_unresolved(survey, i) {
      any question in result { marks[i - 1].at <= question.at <= marks[i].at }
    }
  }

  // Nothing that's settled is asked about.
  claim every question in result {
    any i, mark in marks {
      (question.at == mark.at and mark.is_open())
        or (implied.is_in_gap(survey, i, question.at) and implied.gap_is_unresolved(survey, i))
    }
  }

  claim every question in result { implied.is_hint_for(survey, question.at, question.look_in) }

  var questions = pieces.of(survey).filter_map(piece => {
    :open(reason) = piece.finding else return none
    look_in = piece.whereabouts(survey.export_length, survey.tolerance)
    some(Question { at: piece.span.middle(), reason, look_in })
  })

  questions.sort_by(question => Int(question.reason))
  questions
}

// The question for a viewer who already holds this moment. One in the middle of a gap may have left
// the queue since, because the gap was settled or has to wait for a neighbor.
pub fn about(survey: Survey, at: Second) -> Question {
  claim result.at == at and implied.is_hint_for(survey, at, result.look_in)

  all = pieces.of(survey)
  piece = all.first_where(it => it.span.has(at)) else panic("the pieces cover the original")
  reason = match piece.finding {
    :open(why) => why
    :removed => Reason.hidden_scene
    :matched(_) | :waiting => Reason.cut
  }

  Question { at, reason, look_in: piece.whereabouts(survey.export_length, survey.tolerance) }
}
