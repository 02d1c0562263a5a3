// Lays out one side of a time map for reading: every second of that version, in order, in stretches
// that are as long as they can be without crossing an episode's end in either version.
import ./span { cover, Span, uncovered }
import ./time_map { Conversion, TimeMap }
import ./version { Version }

// `conversion` is that of the stretch's first second.
pub data Stretch { span: Span, conversion: Conversion }

fn Stretch.conversion_at(self, second: Int) -> Conversion {
  if @conversion is :matched(first) { :matched(first + second - @span.start) } else { @conversion }
}

pub spec fn Stretch.has(self, second: Int) -> Bool { @span.start <= second < @span.end }

// Whether it gives one of its seconds this conversion.
pub spec fn Stretch.says(self, second: Int, conversion: Conversion) -> Bool {
  match (@conversion, conversion) {
    (:matched(first), :matched(there)) => there - first == second - @span.start
    else => @conversion == conversion
  }
}

// Whether they would convert any second that they shared alike.
spec fn Stretch.is_like(self, other: Stretch) -> Bool {
  match (@conversion, other.conversion) {
    (:matched(mine), :matched(theirs)) => mine - @span.start == theirs - other.span.start
    else => @conversion == other.conversion
  }
}

spec fn Stretch.is_part_of(self, whole: Stretch) -> Bool {
  @is_like(whole) and whole.span.start <= @span.start and @span.end <= whole.span.end
}

// Whether it has a second or more, and crosses no episode's end in either version.
pub spec fn Stretch.is_in_one_episode(self, own: Version, other: Version) -> Bool {
  count = @span.end - @span.start
  count >= 1
    and own.stays_in_episode(@span.start, count)
    and if @conversion is :matched(first) { other.stays_in_episode(first, count) }
}

pub spec fn have(stretches: [Stretch], second: Int) -> Bool {
  any stretch in stretches { stretch.has(second) }
}

// Whether one of the `sources` has this second, and converts it as `stretch` does.
spec fn vouch_for(sources: [Stretch], stretch: Stretch, second: Int) -> Bool {
  any source in sources { source.has(second) and stretch.is_like(source) }
}

pub fn of_original(map: TimeMap, original: Version, export: Version) -> List<Stretch> {
  claim every second in 0..original.episodes.sum() { have(result, second) }
  claim every stretch in result { stretch.is_in_one_episode(original, export) }
  claim every stretch in result {
    every second in stretch.span.start..stretch.span.end {
      stretch.says(second, map.to_export(second))
    }
  }

  matched =
    map.matches.map(m => Stretch { span: m.original(), conversion: :matched(m.export.start) })
  removed = map.removed.map(span => Stretch { span, conversion: :removed })
  lay_out(matched + removed, original, export)
}

pub fn of_export(map: TimeMap, original: Version, export: Version) -> List<Stretch> {
  claim every second in 0..export.episodes.sum() { have(result, second) }
  claim every stretch in result { stretch.is_in_one_episode(export, original) }
  claim every stretch in result {
    every second in stretch.span.start..stretch.span.end {
      stretch.says(second, map.to_original(second))
    }
  }

  matched =
    map.matches.map(m => Stretch { span: m.export, conversion: :matched(m.original().start) })
  added = map.added.map(span => Stretch { span, conversion: :added })
  lay_out(matched + added, export, original)
}

// Whether one of the stretches gives the second this conversion, or else none has that second.
spec fn take_from(stretches: [Stretch], second: Int, conversion: Conversion) -> Bool {
  not have(stretches, second)
    or any stretch in stretches { stretch.has(second) and stretch.says(second, conversion) }
}

// What each second of the span converts to, in order. Asking the map for each would search all of
// its matches every time.
pub fn conversions_in(stretches: [Stretch], span: Span) -> List<Conversion> {
  claim result.size == span.end - span.start
  claim every i, conversion in result { take_from(stretches, span.start + i, conversion) }

  var conversions = List.filled(span.length(), Conversion.uncertain)
  for stretch in stretches {
    common = stretch.span.overlap(span)
    for second in common.start..common.end {
      conversions[second - span.start] = stretch.conversion_at(second)
    }
  }

  conversions
}

fn lay_out(settled: [Stretch], own: Version, other: Version) -> List<Stretch> {
  proved require every stretch in settled { stretch.span.start < stretch.span.end }
  claim every second in 0..own.episodes.sum() { have(result, second) }
  claim every stretch in result { stretch.is_in_one_episode(own, other) }
  claim every stretch in result {
    every second in stretch.span.start..stretch.span.end {
      vouch_for(settled, stretch, second)
        or (stretch.conversion is :uncertain and not have(settled, second))
    }
  }

  holes = uncovered(settled.map(stretch => stretch.span), own.length())
  var all = settled + holes.map(span => Stretch { span, conversion: :uncertain })
  prove every second in 0..own.episodes.sum() { have(all, second) }

  all.sort_by(stretch => stretch.span.start)
  longest = joined(all)
  prove every stretch in longest {
    every second in stretch.span.start..stretch.span.end {
      vouch_for(settled, stretch, second)
        or (stretch.conversion is :uncertain and not have(settled, second))
    }
  }

  var parts = List<Stretch>()
  for i, stretch in longest {
    invariant every j in 0..i {
      every second in longest[j].span.start..longest[j].span.end { have(parts, second) }
    }

    parts.append(split_at_episodes(stretch, own, other))
  }

  parts
}

// Joins each stretch to the one before it, if it carries on from there.
fn joined(stretches: [Stretch]) -> List<Stretch> {
  proved require every stretch in stretches { stretch.span.start < stretch.span.end }
  claim every second: Int {
    if have(stretches, second) { have(result, second) }
  }

  claim every stretch in result {
    every second in stretch.span.start..stretch.span.end { vouch_for(stretches, stretch, second) }
  }

  var longest = List<Stretch>()
  for next in stretches {
    invariant every stretch in longest { stretch.span.start < stretch.span.end }

    if edit longest.last() is some(last)
        and last.span.end == next.span.start
        and last.conversion_at(next.span.start) == next.conversion {
      last.span.end = next.span.end
    } else {
      longest.push(next)
    }
  }

  longest
}

fn split_at_episodes(stretch: Stretch, own: Version, other: Version) -> List<Stretch> {
  claim every second in stretch.span.start..stretch.span.end { have(result, second) }
  claim every part in result {
    part.is_part_of(stretch) and part.is_in_one_episode(own, other)
  }

  var parts = List<Stretch>(), start = stretch.span.start
  while start < stretch.span.end {
    conversion = stretch.conversion_at(start)
    var end = min(stretch.span.end, start + own.left_in_episode(start))
    if conversion is :matched(second) { end = min(end, start + other.left_in_episode(second)) }
    parts.push(Stretch { span: Span { start, end }, conversion })
    start = end
  }

  parts
}
