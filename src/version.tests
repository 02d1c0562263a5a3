const version = Version { episodes: [100, 1, 50] }

expect version.length() == 151
expect version.breaks() == [100, 101]
expect Version { episodes: [100] }.breaks() == []
expect version.second_at(Position { episode: 3, second: 49 }) == 150
expect version.position_of(99) == Position { episode: 1, second: 99 }
expect version.position_of(100) == Position { episode: 2, second: 0 }

test "every second has a position that leads back to it" {
  for second in 0..151 {
    expect version.second_at(version.position_of(second)) == second
  }
}

test "a position outside the episodes has no second" {
  (episode, second) = each((0, 0), (4, 0), (1, -1), (1, 100), (3, 50), (2, Int.max_value()))
  expect version.second_at(Position { episode, second }) is none
}
