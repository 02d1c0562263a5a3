import ./examples { asked, confirmed, disputed, found, missing, survey_of, voted }
import ./mark { Mark, Tolerance }
import ./questions

test "equal shifts match everything between them, in both directions" {
  map = of(survey_of([found(0, 10), found(100, 110)]))
  expect map.to_export(40) == :matched(50) and map.to_original(50) == :matched(40)
  expect map.to_original(each(9, 111)) == :added
}

test "a gap between different shifts is uncertain in both versions" {
  map = of(survey_of([found(0, 10), found(100, 80)]))
  expect map.to_export(100) == :matched(80)
  expect map.to_export(each(1, 99)) == :uncertain and map.to_original(each(11, 79)) == :uncertain
}

test "an open or held moment makes the gap around it uncertain, even between equal shifts" {
  map = of(survey_of([found(0, 10), each(asked(50), disputed(50, 3)), found(100, 110)]))
  for second in 1..100 {
    expect map.to_export(second) == :uncertain and map.to_original(second + 10) == :uncertain
  }
}

test "a cut that's found to the second is removed" {
  map = of(survey_of([found(0, 0), missing(1), missing(60), found(61, 1)]))
  expect map.to_export(each(1, 30, 60)) == :removed
  expect map.to_original(1) == :matched(61)
}

test "a stretch that may hide a kept scene isn't called removed" {
  map = of(survey_of([found(0, 0), missing(1), missing(60), found(61, 30)]))
  expect map.to_export(30) == :uncertain and map.to_original(15) == :uncertain
}

test "while a moved scene's edge is open, nothing is called added" {
  map = of(survey_of([confirmed(0, 500), confirmed(100, 20)]))
  expect map.to_original(each(0, 19, 21, 499, 501, 999)) == :uncertain
}

test "neighbors on consecutive seconds leave none of the export uncertain" {
  map = of(survey_of([found(0, 500), found(100, 501)]))
  expect map.to_original(500) == :matched(0) and map.to_original(501) == :matched(100)
  expect map.to_original(each(499, 502)) == :added and map.to_export(50) == :uncertain
}

test "neighbors that cross but meet leave just the export's seconds between them uncertain" {
  map = of(survey_of([confirmed(0, 500), confirmed(100, 497)], tolerance: 1))
  expect map.to_original(500) == :matched(0) and map.to_original(497) == :matched(100)
  expect map.to_original(each(498, 499)) == :uncertain and map.to_export(50) == :uncertain
  expect map.to_original(each(496, 501)) == :added
}

test "only the seconds that two stretches share are uncertain" {
  map = of(survey_of([found(0, 0), confirmed(100, 100), confirmed(101, 40), found(110, 49)]))
  expect map.to_export(39) == :matched(39) and map.to_export(50) == :matched(50)
  expect map.to_export(each(40, 49, 101, 110)) == :uncertain
  expect map.to_original(45) == :uncertain
}

test "a moved scene is matched inside an unresolved gap, and the rest of it stays uncertain" {
  map = of(survey_of([found(0, 0), found(100, 90), confirmed(101, 40), found(110, 49)]))
  for second in 1..90 {
    expect map.to_original(second)
      == if 40 <= second <= 49 { :matched(second + 61) } else { :uncertain }
  }
}

test "an open first or last moment leaves that end of the export uncertain" {
  map = of(survey_of([each(asked(0), disputed(0, 70)), found(1, 50), found(2, 51), asked(3)]))
  expect map.to_original(each(0, 49, 52, 70, 999)) == :uncertain
}

// On a grid of tens, shifts often match and answers often cross.
type Tens = Int where 0 <= it <= 9
data Ballot { outvoted: List<Tens>, agreed: Tens }

test "outvoted answers change neither the map nor the queue" (ballots: List<Ballot>) {
  clean = survey_of(List.filled_by(ballots.size, i => confirmed(10 * i, 10 * ballots[i].agreed)))
  contested = survey_of(List.filled_by(ballots.size, i => {
    earlier = (ballots[i].outvoted + [ballots[i].agreed]).map(tens => Second(10 * tens))
    Mark { at: 10 * i, standing: voted(earlier, 10 * ballots[i].agreed) }
  }))

  expect of(contested) == of(clean)
  expect questions.of(contested) == questions.of(clean)
}

type Slip = Int where 0 <= it <= 12
data Contest { is_held: Bool, unused: (Slip, Slip), agreed: Slip }

test "at any tolerance, held and outvoted answers change neither the map nor the queue" (
  contests: List<Contest>,
  tolerance: Tolerance,
) {
  [one, other] = [true, false].map(is_first => {
    marks = List.filled_by(contests.size, i => {
      (at, contest) = (10 * i, contests[i])
      unused = Second(at + if is_first { contest.unused.0 } else { contest.unused.1 })
      if contest.is_held { return disputed(at, unused) }
      Mark { at, standing: voted([unused], at + contest.agreed) }
    })

    survey_of(marks, 10 * contests.size + 3, tolerance).aligned()
  }) else panic("there are two")

  expect of(one) == of(other) and questions.of(one) == questions.of(other)
}

type Edge = Int where 0 <= it <= 12

test "a second stays matched just when exactly one match has it" (edges: List<(Edge, Edge)>) {
  matches = List.filled_by(edges.size, i => Match {
    export: Span { start: edges[i].0, end: edges[i].1 },
    shift: i,
  })

  kept = unshared(matches)
  for second in 0..12 {
    shifts = matches.filter(m => m.export.has(second)).map(m => m.shift)
    expect kept.filter(m => m.export.has(second)).map(m => m.shift)
      == if shifts.size == 1 { shifts } else { [] }
  }
}
