// Evens out viewers' slips, by grouping the found answers into runs that share one shift.
import ./mark { Answer, Tolerance }
import ./span { Span }
import ./version { Second }

// A moment, and its answer in use if it has one. That's all that the runs may depend on.
pub data Reading { at: Second, answer: Answer? }

// Whether the shift is within the tolerance of each found answer, and keeps it inside the export.
spec fn fits(readings: [Reading], shift: Int, export_length: Int, tolerance: Int) -> Bool {
  every reading in readings {
    if reading.answer is some(:found(given)) {
      given - tolerance <= reading.at + shift <= given + tolerance
        and 0 <= reading.at + shift < export_length
    }
  }
}

// Item i is the aligned time of reading i, or none if that wasn't found.
pub fn aligned_times(
  readings: [Reading],
  export_length: Second,
  tolerance: Tolerance,
) -> List<Second?> {
  claim result.size == readings.size
  claim every i, time in result { is_allowed(readings[i], time, export_length, tolerance) }

  var times = List<Second?>()
  while times.size < readings.size {
    rest = readings[times.size..]
    if rest[0].answer is not some(:found(_)) {
      times.push(none)
      continue
    }

    run = first_run(rest, export_length, tolerance)
    for reading in rest[..run.size] {
      is_found = reading.answer is some(:found(_))
      times.push(if is_found { some(Second(reading.at + run.shift)) } else { none })
    }
  }

  times
}

// Whether there's a time just if the moment was found, and it's near that and inside the export.
spec fn is_allowed(reading: Reading, time: Second?, export_length: Int, tolerance: Int) -> Bool {
  if reading.answer is not some(:found(given)) { return time is none }
  time is some(aligned)
    and given - tolerance <= aligned <= given + tolerance
    and aligned < export_length
}

// `size` counts readings, including the unanswered and held ones.
data Run { size: Size, shift: Int }

// The run that starts at the first reading, which has to be found inside the export.
fn first_run(readings: [Reading], export_length: Second, tolerance: Tolerance) -> Run {
  claim result.size <= readings.size
  claim fits(readings[..result.size], result.shift, export_length, tolerance)

  // It ends at the first answer that's missing, or that would leave no shift fitting.
  claim every reading in readings[..result.size] { reading.answer is not some(:missing) }
  claim if result.size < readings.size and readings[result.size].answer is not some(:missing) {
    every shift: Int {
      not fits(readings[..=result.size], shift, export_length, tolerance)
    }
  }

  var size = 0, shifts = List<Int>()
  var fitting = Span { start: Int.min_value(), end: Int.max_value() }
  for i, reading in readings {
    // `fitting` has just the shifts that fit so far. No span can have the largest Int.
    invariant every shift: Int {
      if shift < Int.max_value() {
        fitting.has(shift) == fits(readings[..i], shift, export_length, tolerance)
      }
    }

    if reading.answer is some(:missing) { break }
    if reading.answer is some(:found(given)) {
      shift = Int(given) - reading.at
      near = Span { start: shift - tolerance, end: shift + tolerance + 1 }
      inside = Span { start: -Int(reading.at), end: Int(export_length) - reading.at }
      still_fitting = fitting.overlap(near).overlap(inside)
      if still_fitting.is_empty() { break }
      fitting = still_fitting
      shifts.push(shift)
    }

    size += 1
  }

  if shifts.is_empty() { panic("an answer's own shift fits it") }
  shifts.sort()
  median = shifts[(shifts.size - 1) / 2]
  Run { size, shift: median.clamp(fitting.start, fitting.end - 1) }
}
