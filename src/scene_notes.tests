const other = Version { episodes: [4, 1, 5] }

fn place(episode: Int, first: Int, last: Int) -> Place { Place { episode, first, last } }

test status_of {
  [:matched(3), :matched(0)]          => :matched
  [:matched(3), :removed]             => :trimmed
  [:added, :matched(3)]               => :trimmed
  [:removed, :removed]                => :removed
  [:added]                            => :added
  [:matched(3), :uncertain]           => :uncertain
  [:uncertain, :removed]              => :uncertain
  [:added, :uncertain]                => :uncertain
  [:matched(3), :removed, :uncertain] => :uncertain
}

test "places are joined across whatever doesn't convert" {
  between = each(Conversion.removed, :added, :uncertain)
  expect moved([:matched(1), between, :matched(2)], other).places == [place(1, 1, 2)]
}

test "a place ends with its episode" {
  expect moved([:matched(3), :matched(4), :matched(5), :matched(6)], other).places
    == [place(1, 3, 3), place(2, 0, 0), place(3, 0, 1)]
}

test "a place isn't joined to the next second of another episode" {
  expect moved([:matched(1), :matched(7)], other).places == [place(1, 1, 1), place(3, 2, 2)]
}

test "places keep the note's order, and only the one before is joined to" {
  expect moved([:matched(6), :matched(5), :matched(7)], other).places
    == [place(3, 1, 1), place(3, 0, 0), place(3, 2, 2)]
}
