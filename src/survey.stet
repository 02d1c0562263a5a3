// All the marks of one pairing, in the order of the original.
import ./mark { Mark, Standing }
import ./span { Span }
import ./version { Second, Version }

const sample_spacing = 5 * 60

pub type Survey { pub readonly marks: List<Mark>, pub readonly export_length: Second }
  claim every j in 0..@marks.size {
    every i in 0..j { @marks[i].at < @marks[j].at }
  }

pub fn Survey.new(take marks: List<Mark>, export_length: Second) -> Survey {
  require every i in 1..marks.size { marks[i - 1].at < marks[i].at }

  Survey { marks, export_length }
}

// The moments to ask about first: both ends of each episode, and regular samples between them.
pub fn samples(original: Version) -> List<Second> {
  var seconds = List<Second>(), start = 0
  for length in original.episodes {
    last = start + length - 1
    for second in start..last by sample_spacing { seconds.push(second) }
    seconds.push(last)
    start += length
  }

  seconds
}

// A question in the middle of a gap has no mark until it's answered.
pub fn Survey.standing_at(self, at: Second) -> Standing {
  claim every mark in @marks {
    if mark.at == at { result == mark.standing }
  }

  claim result is :asked or any mark in @marks { mark.at == at }

  @marks.first_where(mark => mark.at == at)?.standing else :asked
}

// Item i is the part of the export version where a moment just before mark i would keep the order
// of its neighbors, which are the nearest moments on each side that were found. If those two are
// out of order themselves, it ends before it starts. A last item follows the last mark.
pub fn Survey.windows(self) -> List<Span> {
  claim result.size == @marks.size + 1
  claim every i in 0..@marks.size {
    if @marks[i].standing.found() is some(second) {
      result[i].end == second and result[i + 1].start == second + 1
    } else {
      result[i] == result[i + 1]
    }
  }

  var windows = List.filled(@marks.size + 1, Span { start: 0, end: @export_length })
  for i, mark in @marks {
    windows[i + 1].start = if mark.standing.found() is some(second) {
      second + 1
    } else {
      windows[i].start
    }
  }

  for i, mark in reverse @marks {
    windows[i].end = mark.standing.found() else windows[i + 1].end
  }

  windows
}
