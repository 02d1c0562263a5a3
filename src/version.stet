// One version of a series. Its episodes are laid end to end on one timeline, so the matching works
// on plain seconds.
import json { Json }

const max_episodes = 200
const max_episode_length = 6 * 60 * 60
pub const max_length = max_episodes * max_episode_length

pub type EpisodeLength = Int where 1 <= it <= max_episode_length

pub type EpisodeLengths = List<EpisodeLength>
  where 1 <= it.size <= max_episodes, "must list 1 to 200 episodes"

// Counted from the start of a version's first episode.
pub type Second = Int where 0 <= it <= max_episodes * max_episode_length

// A time as people give it. Episodes count from 1, and seconds from 0.
pub data Position { episode: Int, second: Int }
pub Position is Json

pub data Version { episodes: EpisodeLengths }

pub fn Version.length(self) -> Second { @episodes.sum() }

// A break is where one episode gives way to the next, and goes by the later one's first second.
pub fn Version.breaks(self) -> List<Second> {
  claim @has_breaks(result) and result.is_sorted()

  var breaks = List<Second>(), end = 0
  for length in @episodes[..@episodes.size - 1] {
    end += length
    breaks.push(end)
  }

  breaks
}

pub spec fn Version.has_breaks(self, breaks: [Second]) -> Bool {
  breaks.size == @episodes.size - 1 and every i, start in breaks { start == @episodes[..=i].sum() }
}

pub spec fn Version.has(self, position: Position) -> Bool {
  1 <= position.episode <= @episodes.size and 0 <= position.second < @episodes[position.episode - 1]
}

// Whether this version has the position, and that many seconds come before it.
pub spec fn Version.is_at(self, position: Position, second: Int) -> Bool {
  @has(position) and @episodes[..position.episode - 1].sum() + position.second == second
}

// No second has two positions.
pub proof fn has_one_position(version: Version, second: Int, a: Position, b: Position) {
  require version.is_at(a, second), version.is_at(b, second)
  claim a == b
}

// Returns none if this version has no such position.
pub fn Version.second_at(self, position: Position) -> Second? {
  claim (result is not none) == @has(position)
  claim if result is some(second) { @is_at(position, second) and second < @episodes.sum() }

  if not (1 <= position.episode <= @episodes.size) { return none }
  if not (0 <= position.second < @episodes[position.episode - 1]) { return none }
  @episodes[..position.episode - 1].sum() + position.second
}

pub fn Version.position_of(self, second: Second) -> Position {
  claim @is_at(result, second)

  var left = Int(second)
  for index, length in @episodes {
    if left < length { return Position { episode: index + 1, second: left } }
    left -= length
  }

  panic("the second is past the last episode")
}

// Whether `count` seconds from this one on are all in its episode.
pub spec fn Version.stays_in_episode(self, second: Int, count: Int) -> Bool {
  every position: Position {
    if @is_at(position, second) { position.second + count <= @episodes[position.episode - 1] }
  }
}

// How many seconds its episode has from this one on.
pub fn Version.left_in_episode(self, second: Second) -> Int {
  claim result >= 1 and @stays_in_episode(second, result)

  position = @position_of(second)
  @episodes[position.episode - 1] - position.second
}
