import ./examples { asked, confirmed, disputed, found, held_as_missing, missing, survey_of, voted }

fn says(viewer: Str, second: Second) -> Report { Report { viewer, answer: :found(second) } }

test "a time that keeps the order is used at once" {
  survey = survey_of([found(0, 10), asked(50), found(100, 90)])
  report = each(says("bo", 11), says("bo", 89))
  expect on(survey, each(50, 60), report) == Ruling { standing: :accepted(report), doubted: [] }
}

test "a missing answer is held until someone else gives it too" {
  (ann, bo) =
    (Report { viewer: "ann", answer: :missing }, Report { viewer: "bo", answer: :missing })
  unanswered = survey_of([found(0, 10), asked(50), found(100, 90)])
  expect on(unanswered, each(50, 60), ann) == Ruling { standing: :disputed([ann]), doubted: [] }

  held = survey_of([found(0, 10), held_as_missing(50), found(100, 90)])
  expect on(held, 50, bo) == Ruling { standing: missing(50).standing, doubted: [] }
  other = each(ann, says("bo", 60))
  expect on(held, 50, other) == Ruling { standing: :disputed([ann, other]), doubted: [] }
}

test "an answer that passes or ties with a neighbor is held, even across missing moments" {
  survey = survey_of([found(0, 10), missing(20), disputed(70, 3), found(100, 90)])
  report = says("bo", each(0, 10, 90, 500))
  expect on(survey, 50, report) == Ruling { standing: :disputed([report]), doubted: [] }
}

test "a held answer needs the same answer from someone else" {
  survey = survey_of([found(0, 10), disputed(50, 5), found(100, 90)])
  report =
    each(says("ann", 5), says("bo", 6), says("bo", 60), Report { viewer: "bo", answer: :missing })
  expect on(survey, 50, report)
    == Ruling { standing: :disputed([says("ann", 5), report]), doubted: [] }
}

test "a time within the tolerance confirms a held one, and is the one in use" {
  survey = survey_of([found(0, 10), disputed(50, 60), found(100, 90)], tolerance: 2)
  near = each(58, 60, 62)
  expect on(survey, 50, says("bo", near)) == Ruling { standing: voted([60], near), doubted: [] }

  other =
    each(says("ann", 61), says("bo", 57), says("bo", 63), Report { viewer: "bo", answer: :missing })
  expect on(survey, 50, other).standing == :disputed([says("ann", 60), other])
  expect on(survey_of([held_as_missing(50)], tolerance: 5), 50, says("bo", 0)).standing
    is :disputed(_)
}

test "the order is judged on the given times, whatever the tolerance" {
  survey = survey_of([found(0, 10), disputed(50, 8), found(100, 90)], tolerance: 5)
  expect on(survey, 60, says("bo", each(10, 90))).standing is :disputed(_)
  expect on(survey, 60, says("bo", each(11, 89))).standing is :accepted(_)
  expect on(survey, 50, says("bo", 10)).doubted == [disputed(0, 10)]
  expect on(survey, 50, says("bo", 11)).doubted == []
}

test "a third viewer can side with the second" {
  split = Mark { at: 50, standing: :disputed([says("ann", 5), says("bo", 60)]) }
  expect on(survey_of([found(0, 10), split]), 50, says("cem", 60))
    == Ruling { standing: voted([5, 60], 60), doubted: [] }
}

test "a confirmed answer puts the neighbor that it crosses in doubt, unless that's confirmed too" {
  expect on(survey_of([found(0, 10), disputed(50, 5), found(100, 90)]), 50, says("bo", 5))
    == Ruling { standing: voted([5], 5), doubted: [disputed(0, 10)] }
  expect on(survey_of([confirmed(0, 10), disputed(50, 5)]), 50, says("bo", 5))
    == Ruling { standing: voted([5], 5), doubted: [] }
}

test "only the nearest found neighbor is put in doubt, on either side" {
  marks = [found(0, 10), found(10, 20), missing(20), disputed(50, 5), found(100, 90)]
  expect on(survey_of(marks), 50, says("bo", 5)).doubted == [disputed(10, 20)]

  crossed_twice = [found(0, 80), disputed(50, 50), asked(60), found(70, 20), found(80, 30)]
  expect on(survey_of(crossed_twice), 50, says("bo", 50)).doubted
    == [disputed(0, 80), disputed(70, 20)]
}

test "a missing moment puts its neighbors in doubt just if they pass or tie with each other" {
  gone = Report { viewer: "bo", answer: :missing }
  (held, later) = (held_as_missing(50), each(5, 10))
  expect on(survey_of([found(0, 10), missing(20), held, found(100, later)]), 50, gone).doubted
    == [disputed(0, 10), disputed(100, later)]
  expect on(survey_of([confirmed(0, 10), held, found(100, later)]), 50, gone).doubted
    == [disputed(100, later)]
  expect on(survey_of([found(0, 10), held, found(100, 11)]), 50, gone).doubted == []

  // These aren't in use yet.
  open = each(asked(50), disputed(50, 7))
  expect on(survey_of([found(0, 10), open, found(100, later)]), 50, gone).doubted == []
}
