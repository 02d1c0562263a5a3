import ./examples { asked, confirmed, missing, survey_of }
import ./mark { Mark }

const original = Version { episodes: [25, 15] }
const export = Version { episodes: [10, 1, 19, 20] }

type Step = Int where 1 <= it <= 15
type Shift = Int where 0 <= it <= 3
type Said = nothing | missing | shifted(Shift)

fn expect_same_as(
  stretches: [Stretch],
  own: Version,
  other: Version,
  convert: fn(Int) -> Conversion,
) {
  var reached = 0
  for stretch in stretches {
    expect stretch.span.start == reached and not stretch.span.is_empty()
    for second in reached..stretch.span.end {
      expect stretch.conversion_at(second) == convert(second)
    }

    extra = stretch.span.length() - 1
    expect own.position_of(reached).episode == own.position_of(reached + extra).episode
    if stretch.conversion is :matched(first) {
      expect other.position_of(first).episode == other.position_of(first + extra).episode
    }

    reached = stretch.span.end
  }

  expect reached == own.length()
}

fn map_of(steps: [(Step, Said)]) -> TimeMap {
  var marks: List<Mark> = [asked(0)], at = 0
  for (step, said) in steps {
    at += step
    if at >= original.length() { break }
    marks.push(match said {
      :nothing => asked(at)
      :missing => missing(at)
      :shifted(shift) => confirmed(at, at + 3 * shift)
    })
  }

  time_map.of(survey_of(marks, export.length()))
}

test "the stretches cover each episode, and agree with converting each second" (
  steps: List<(Step, Said)>,
) {
  map = map_of(steps)
  expect_same_as(
    of_original(map, original, export),
    original,
    export,
    second => map.to_export(second),
  )
  expect_same_as(
    of_export(map, original, export),
    export,
    original,
    second => map.to_original(second),
  )
}

type Start = Int where 0 <= it <= 25

test "a span's conversions are those of its seconds, in either version" (
  steps: List<(Step, Said)>,
  start: Start,
  length: Step,
) {
  (map, span) = (map_of(steps), Span { start, end: start + length })
  expect conversions_in(of_original(map, original, export), span)
    == List.filled_by(length, i => map.to_export(start + i))
  expect conversions_in(of_export(map, original, export), span)
    == List.filled_by(length, i => map.to_original(start + i))
}
