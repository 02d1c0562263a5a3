import ./examples { asked, confirmed, disputed, found, held_as_missing, missing, survey_of }
import ./mark { Mark, Tolerance }

fn asks(marks: [Mark]) -> List<(Second, Reason)> {
  of(survey_of(marks)).map(question => (question.at, question.reason))
}

test "neighbors with different shifts get a question between them" {
  expect asks([found(0, 10), found(100, 110)]) == []
  expect asks([found(0, 10), found(100, 109)]) == [(50, :cut)]
  expect asks([found(0, 10), found(2, 50)]) == [(1, :cut)]
  expect asks([found(0, 10), found(1, 50)]) == []
}

test "both ends of a missing stretch are looked for" {
  expect asks([found(0, 0), missing(100), found(200, 150)]) == [(50, :cut), (150, :cut)]
}

test "a gap waits for the answers at its ends, and second opinions come first" {
  expect asks([found(0, 0), found(100, 90), asked(200), disputed(300, 5)])
    == [(300, :second_opinion), (200, :sample), (50, :cut)]
}

test "a missing stretch is searched only if a scene could hide in it" {
  expect asks([found(0, 0), missing(1), missing(99), found(100, 10)]) == []
  expect asks([found(0, 0), missing(1), missing(99), found(100, 11)]) == [(50, :hidden_scene)]
  expect asks([found(0, 0), missing(1), missing(11), found(12, 500)]) == []
  expect asks([found(0, 0), missing(1), missing(12), found(13, 500)]) == [(7, :hidden_scene)]
  expect asks([confirmed(0, 9), missing(1), missing(99), confirmed(100, 3)])
    == [(50, :hidden_scene)]
}

test "a missing stretch isn't searched where its neighbors meet" {
  (after, searched) = each((501, []), (500, []), (481, []), (480, [50]))
  marks = [confirmed(0, 500), missing(1), missing(99), confirmed(100, Second(after))]
  expect of(survey_of(marks, tolerance: 5)).map(question => Int(question.at)) == searched
}

test "a second opinion gets the hint that an unanswered moment there would" {
  (earlier, later, start, end) = each(
    (found(0, 10), found(100, 90), 11, 90),
    (missing(0), found(100, 90), 0, 90),
    (found(0, 10), disputed(100, 90), 11, 1000),
    (found(0, 10), found(100, 11), 10, 12),
    (found(0, 10), confirmed(100, 10), 0, 1000),
    (found(0, 10), confirmed(100, 5), 0, 1000),
  )

  moment = each(asked(50), disputed(50, 3), disputed(50, 500), held_as_missing(50))
  question = of(survey_of([earlier, moment, later])).first_where(it => it.at == 50)
  expect question?.look_in == Span { start, end }
}

test "neighbors meet until they cross by four times the tolerance" {
  tolerance = Tolerance(each(0..=5))
  after = Second(each(470..=501))
  question = about(survey_of([confirmed(0, 500), confirmed(100, after)], tolerance: tolerance), 50)
  expect question.look_in
    == if after == 501 {
      Span { start: 500, end: 502 }
    } else if 500 - after < 4 * tolerance {
      Span { start: after, end: 501 }
    } else {
      Span { start: 0, end: 1000 }
    }
}

test "an export of one second is all that there is to look in" {
  survey = survey_of([asked(0), found(1, 0), asked(2)], 1, Tolerance(each(0, 5)))
  expect of(survey).map(question => question.look_in) == List.filled(2, Span { start: 0, end: 1 })
}

test "a question reads the same to its holder as it does in the queue" {
  survey =
    survey_of([found(0, 0), missing(10), missing(99), found(100, 50), asked(200), disputed(300, 5)])
  for question in of(survey) { expect about(survey, question.at) == question }
}

test "a question that has left the queue says where to look now" {
  waiting = survey_of([found(0, 10), disputed(100, 50), found(200, 150)])
  expect about(waiting, 50)
    == Question { at: 50, reason: :cut, look_in: Span { start: 11, end: 150 } }

  removed = survey_of([found(0, 0), missing(1), missing(99), found(100, 1)])
  expect about(removed, 50)
    == Question { at: 50, reason: :hidden_scene, look_in: Span { start: 0, end: 2 } }
}
