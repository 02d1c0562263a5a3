// What to ask viewers next.
import ./pieces { Reason }
import ./span { Span }
import ./survey { Survey }
import ./version { Second }

pub data Question { at: Second, reason: Reason, window: Span }

// The most urgent come first, and otherwise the earliest.
pub fn of(survey: Survey) -> List<Question> {
  var questions = pieces.of(survey).filter_map(piece => {
    :open(reason) = piece.finding else return none
    some(Question { at: piece.span.middle(), reason, window: piece.window })
  })

  questions.sort_by(question => Int(question.reason))
  questions
}
