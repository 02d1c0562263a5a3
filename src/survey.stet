// All the marks of one pairing, in the order of the original.
import ./mark { Mark, Standing, Tolerance }
import ./runs { Reading }
import ./span { Span }
import ./version { max_length, Second, Version }

const sample_spacing = 5 * 60

pub type Survey {
  pub readonly marks: List<Mark>,
  pub readonly export_length: Second,
  pub readonly export_breaks: List<Second>,
  pub readonly tolerance: Tolerance,
}
  claim every j in 0..@marks.size {
    every i in 0..j { @marks[i].at < @marks[j].at }
  }
  claim @export_breaks.is_sorted()

pub fn Survey.new(take marks: List<Mark>, export: Version, tolerance: Tolerance) -> Survey {
  require every i in 1..marks.size { marks[i - 1].at < marks[i].at }

  Survey { marks, export_length: export.length(), export_breaks: export.breaks(), tolerance }
}

// Which of the export's episodes has this second, counting from 1.
pub fn Survey.export_episode_at(self, second: Int) -> Int {
  @export_breaks.partition_point(start => start <= second) + 1
}

fn Survey.aligned_times(self) -> List<Second?> {
  readings = @marks.map(mark => Reading { at: mark.at, answer: mark.standing.in_use() })
  runs.aligned_times(readings, @export_length, @tolerance)
}

// The survey with aligned times in place of the given ones, for the map and the queue to read. It's
// never ruled on or saved, since those aren't what viewers said.
pub fn Survey.aligned(take self) -> Survey {
  claim result.export_length == @export_length and result.tolerance == @tolerance
  claim result.export_breaks == @export_breaks
  claim result.marks.size == @marks.size
  claim every i, mark in result.marks { mark.is_moved_from(@marks[i], @tolerance) }
  claim if @tolerance == 0 {
    result == self
  } else {
    @aligned_times() returns _
      and every i, mark in result.marks { mark.standing.found() == @aligned_times()[i] }
  }

  if @tolerance == 0 { return self }  // No time would move, so this only saves the work.

  times = @aligned_times()
  spec given = self
  var aligned = self
  for i, time in times {
    invariant every j in 0..i {
      aligned.marks[j].is_moved_from(given.marks[j], given.tolerance)
        and aligned.marks[j].standing.found() == times[j]
    }

    if time is some(second) { aligned.marks[i].standing.move_to(second) }
  }

  aligned
}

// The moments to ask about first: both ends of each episode, and regular samples between them.
pub fn samples(original: Version) -> List<Second> {
  // The longest episode has 72 five-minute samples in its six hours, and then its last second. This
  // is a step of the proof that a new pairing is within the limit on moments.
  claim result.size <= 73 * original.episodes.size

  var seconds = List<Second>(), start = 0
  for length in original.episodes {
    last = start + length - 1
    for second in start..last by sample_spacing { seconds.push(second) }
    seconds.push(last)
    start += length
  }

  seconds
}

// A question in the middle of a gap has no mark until it's answered.
pub fn Survey.standing_at(self, at: Second) -> Standing {
  claim every mark in @marks {
    if mark.at == at { result == mark.standing }
  }

  claim result is :asked or any mark in @marks { mark.at == at }

  @marks.first_where(mark => mark.at == at)?.standing else :asked
}

// The export's second just after the nearest answer that was found before mark i, or else its
// first.
pub spec fn Survey.window_start(self, i: Int) -> Int {
  claim 0 <= result <= max_length + 1

  if not (1 <= i <= @marks.size) { return 0 }
  if @marks[i - 1].standing.found() is some(second) { second + 1 } else { @window_start(i - 1) }
}

// The nearest answer that was found from mark i on, or else the export's end.
pub spec fn Survey.window_end(self, i: Int) -> Int {
  decreases @marks.size - i
  claim 0 <= result <= max_length

  if not (0 <= i < @marks.size) { return @export_length }
  if @marks[i].standing.found() is some(second) { second } else { @window_end(i + 1) }
}

// Item i is the part of the export version where a moment just before mark i would keep the order
// of its neighbors, which are the nearest moments on each side that were found. If those two are
// out of order themselves, it ends before it starts. A last item follows the last mark.
pub fn Survey.windows(self) -> List<Span> {
  claim result.size == @marks.size + 1
  claim every i in 0..@marks.size {
    if @marks[i].standing.found() is some(second) {
      result[i].end == second and result[i + 1].start == second + 1
    } else {
      result[i] == result[i + 1]
    }
  }

  claim every i, window in result {
    window.start == @window_start(i) and window.end == @window_end(i)
  }

  var windows = List.filled(@marks.size + 1, Span { start: 0, end: @export_length })
  for i, mark in @marks {
    invariant every j in 0..=i { windows[j].start == @window_start(j) }

    windows[i + 1].start = if mark.standing.found() is some(second) {
      second + 1
    } else {
      windows[i].start
    }
  }

  for i, mark in reverse @marks {
    invariant every j in i..=@marks.size { windows[j].end == @window_end(j) }

    windows[i].end = mark.standing.found() else windows[i + 1].end
  }

  windows
}
