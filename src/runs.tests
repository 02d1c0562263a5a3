fn found(at: Second, export: Second) -> Reading { Reading { at, answer: :found(export) } }
fn missing(at: Second) -> Reading { Reading { at, answer: :missing } }
fn open(at: Second) -> Reading { Reading { at, answer: none } }

test "a run takes its median shift, or the lower of the middle two" {
  expect aligned_times([found(0, 101), found(300, 399), found(600, 700)], 1000, 1)
    == [100, 400, 700]
  expect aligned_times([found(0, 101), found(600, 700)], 1000, 2) == [100, 700]
  expect aligned_times([], 1000, 2) == []
}

test "a median that doesn't fit gives way to the nearest shift that does" {
  expect aligned_times([found(0, 100), found(300, 400), found(600, 704)], 1000, 2)
    == [102, 402, 702]
  expect aligned_times([found(0, 1), found(300, 301), found(600, 600)], 601, 1) == [0, 300, 600]
  expect aligned_times([found(0, 0), found(300, 299), found(600, 599)], 601, 1) == [0, 300, 600]
}

test "an answer that no shift would fit starts a new run" {
  expect aligned_times([found(0, 100), found(300, 400), found(600, 705)], 1000, 2)
    == [100, 400, 705]
  expect aligned_times([found(0, 0), found(300, 300), found(600, 599)], 600, 1) == [0, 300, 599]
}

test "small slips in one direction don't add up to a long run" {
  drifting = List.filled_by(6, i => found(100 * i, 101 * i))
  expect aligned_times(drifting, 1000, 1) == [1, 101, 201, 304, 404, 504]
}

test "a missing answer ends a run, and an open moment doesn't" {
  expect aligned_times([found(0, 100), missing(300), found(600, 701)], 1000, 2) == [100, none, 701]
  expect aligned_times([found(0, 100), open(300), found(600, 701)], 1000, 2) == [100, none, 700]
}

// The rest is a slow model, written from the rules in NOTES.md. It tries every shift.
data Sighting { at: Int, shift: Int }

fn fitting_shifts(run: [Sighting], export_length: Int, tolerance: Int) -> List<Int> {
  List.filled_by(401, i => i - 200).filter(shift => run.all(it => {
    (shift - it.shift).abs() <= tolerance and 0 <= it.at + shift < export_length
  }))
}

fn model(readings: [Reading], export_length: Int, tolerance: Int) -> Map<Int, Int> {
  var runs = List<List<Sighting>>(), current = List<Sighting>()
  for reading in readings {
    match reading.answer {
      some(:found(given)) => {
        next = Sighting { at: reading.at, shift: Int(given) - reading.at }
        if fitting_shifts(current + [next], export_length, tolerance).is_empty() {
          runs.push(replace(edit current, []))
        }

        current.push(next)
      }
      some(:missing) => runs.push(replace(edit current, []))
      none => {}
    }
  }

  var times = Map<Int, Int>()
  for run in runs + [current] {
    shifts = run.map(it => it.shift).sorted()
    median = shifts.first_items(shifts.size.ceil_div(2)).last() else continue
    shift = fitting_shifts(run, export_length, tolerance).min_by(it => (it - median).abs())
      else panic("some shift fits a run")
    for it in run { times[it.at] = it.at + shift }
  }

  times
}

type Step = Int where 1 <= it <= 5
type Slip = Int where -7 <= it <= 7
type Said = nothing | missing | near(Slip) | nearer(Slip)
type Steps = List<(Step, Said)> where it.size <= 30

// The export is about as long as the original, so that runs often meet both of its ends.
test "the aligned times are those of a slow model" (
  steps: Steps,
  extra: Slip,
  tolerance: Tolerance,
) {
  export_length = max(steps.sum(step => Int(step.0)) + extra, 1)
  var readings = List<Reading>(), at = 0
  for (step, said) in steps {
    readings.push(match said {
      :nothing => open(at)
      :missing => missing(at)
      :near(slip) => found(at, (at + slip).clamp(0, export_length - 1))
      :nearer(slip) => found(at, (at + slip / 3).clamp(0, export_length - 1))
    })

    at += step
  }

  expected = model(readings, export_length, tolerance)
  for i, time in aligned_times(readings, export_length, tolerance) {
    expect time.map(second => Int(second)) == expected.get(readings[i].at)
  }
}
