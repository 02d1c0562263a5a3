import ./examples { disputed, found, missing, survey_of }

expect samples(Version { episodes: [700, 1, 301] }) == [0, 300, 600, 699, 700, 701, 1001]

test "a window lies between the nearest found answers that are in use" {
  windows = survey_of([found(0, 5), missing(10), disputed(20, 1), found(30, 25)]).windows()
  expect windows.map(window => (window.start, window.end))
    == [(0, 5), (6, 25), (6, 25), (6, 25), (26, 1000)]
}
