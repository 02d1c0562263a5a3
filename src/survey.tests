import ./examples { disputed, found, missing, survey_of }
import ./version { EpisodeLength }

expect samples(Version { episodes: [700, 1, 301] }) == [0, 300, 600, 699, 700, 701, 1001]

type Length = Int where 1 <= it <= 1000

test "the samples are each episode's last second, and every fifth minute from its first" (
  first: Length,
  rest: List<Length>,
) {
  original = Version {
    episodes: ([first] + rest.first_items(5)).map(length => EpisodeLength(length)),
  }

  var expected = List<Second>()
  for second in 0..original.length() {
    position = original.position_of(second)
    is_last = position.second == original.episodes[position.episode - 1] - 1
    if is_last or position.second % 300 == 0 { expected.push(second) }
  }

  expect samples(original) == expected
}

test "a window lies between the nearest found answers that are in use" {
  windows = survey_of([found(0, 5), missing(10), disputed(20, 1), found(30, 25)]).windows()
  expect windows.map(window => (window.start, window.end))
    == [(0, 5), (6, 25), (6, 25), (6, 25), (26, 1000)]
}
