// Lays out one side of a time map for reading: every second of that version, in order, in stretches
// that are as long as they can be without crossing an episode's end in either version.
import ./span { Span, uncovered }
import ./time_map { Conversion, TimeMap }
import ./version { Version }

// `conversion` is that of the stretch's first second.
pub data Stretch { span: Span, conversion: Conversion }

fn Stretch.conversion_at(self, second: Int) -> Conversion {
  if @conversion is :matched(first) { :matched(first + second - @span.start) } else { @conversion }
}

pub fn of_original(map: TimeMap, original: Version, export: Version) -> List<Stretch> {
  matched =
    map.matches.map(m => Stretch { span: m.original(), conversion: :matched(m.export.start) })
  removed = map.removed.map(span => Stretch { span, conversion: :removed })
  lay_out(matched + removed, original, export)
}

pub fn of_export(map: TimeMap, original: Version, export: Version) -> List<Stretch> {
  matched =
    map.matches.map(m => Stretch { span: m.export, conversion: :matched(m.original().start) })
  added = map.added.map(span => Stretch { span, conversion: :added })
  lay_out(matched + added, export, original)
}

fn lay_out(settled: [Stretch], own: Version, other: Version) -> List<Stretch> {
  holes = uncovered(settled.map(stretch => stretch.span), own.length())
  var all = settled + holes.map(span => Stretch { span, conversion: :uncertain })
  all.sort_by(stretch => stretch.span.start)
  joined(all).flat_map(stretch => split_at_episodes(stretch, own, other))
}

// The stretches have to be in order, with nothing between them.
fn joined(stretches: [Stretch]) -> List<Stretch> {
  var longest = List<Stretch>()
  for next in stretches {
    if edit longest.last() is some(last)
        and last.conversion_at(next.span.start) == next.conversion {
      last.span.end = next.span.end
    } else {
      longest.push(next)
    }
  }

  longest
}

fn split_at_episodes(stretch: Stretch, own: Version, other: Version) -> List<Stretch> {
  var parts = List<Stretch>(), start = stretch.span.start
  while start < stretch.span.end {
    conversion = stretch.conversion_at(start)
    var end = min(stretch.span.end, start + own.left_in_episode(start))
    if conversion is :matched(second) { end = min(end, start + other.left_in_episode(second)) }
    parts.push(Stretch { span: Span { start, end }, conversion })
    start = end
  }

  parts
}
