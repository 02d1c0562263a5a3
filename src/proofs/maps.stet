// Proves that the replies which editors get agree with each other.
part of maps

// A matched position converts there and back to itself, from either version.
pub proof fn there_and_back(state: State, id: Str, direction: Direction, position: Position) {
  claim if convert_time(state, id, direction, position) returns there and there.status is :matched {
    there.maps_to is some(target)
      and state.pairings.row(id) is some(pairing)
      and direction.target(pairing).has(target)
      and if convert_time(state, id, direction.reversed(), target) returns back {
        back.is_match(position)
      }
  }

  if state.pairings.row(id) is some(pairing)
      and map_of(state, id) returns map
      and direction.source(pairing).second_at(position) is some(second) {
    time_map.there_and_back(map, second)
    prove every other: Position {
      if direction.source(pairing).is_at(other, second) { other == position }
    }
  }
}

spec fn Converted.is_match(self, position: Position) -> Bool {
  @status is :matched and @maps_to == position
}

spec fn StretchView.has(self, position: Position) -> Bool {
  position.episode == @episode and @first <= position.second <= @last
}

// Whether a reader who counts on from `maps_to` gets this reply for one of the stretch's positions.
spec fn StretchView.predicts(self, position: Position, reply: Converted) -> Bool {
  @status == reply.status and match (@maps_to, reply.maps_to) {
    (some(start), some(target)) =>
      target.episode == start.episode and target.second - start.second == position.second - @first
    (none, none) => true
    else => false
  }
}

// Whether the position is listed, and every stretch that has it predicts this reply.
spec fn agree(views: [StretchView], position: Position, reply: Converted) -> Bool {
  (any shown in views { shown.has(position) }) and every shown in views {
    if shown.has(position) { shown.predicts(position, reply) }
  }
}

// The listed map has every position of both versions, and says of it just what converting it does.
pub proof fn listing_agrees(state: State, id: Str, direction: Direction, position: Position) {
  claim if listing(state, id) returns listed
      and convert_time(state, id, direction, position) returns reply {
    agree(listed.side(direction), position, reply)
  }

  if listing(state, id) returns listed
      and convert_time(state, id, direction, position) returns reply
      and state.pairings.row(id) is some(it)
      and map_of(state, id) returns map
      and direction.source(it).second_at(position) is some(second)
      and direction.stretches(map, it) returns all {
    side_agrees(
      listed.side(direction),
      all,
      direction.source(it),
      direction.target(it),
      position,
      second,
      direction.convert(map, second),
      reply,
    )
  }
}

proof fn side_agrees(
  views: [StretchView],
  all: [Stretch],
  own: Version,
  other: Version,
  position: Position,
  second: Int,
  conversion: Conversion,
  reply: Converted,
) {
  require show_all(views, all, own, other),
    own.is_at(position, second),
    reply.reports(conversion, other)
  require stretches.have(all, second)
  require every stretch in all {
    if stretch.has(second) { stretch.says(second, conversion) }
  }

  claim agree(views, position, reply)
}

// Whether this second of the version is one of the note's.
spec fn is_in_note(version: Version, first: Position, last: Int, second: Int) -> Bool {
  version.second_at(first) is some(start) and start <= second <= start + last - first.second
}

// A note never lands on another scene: each second of its places converts back into the note.
pub proof fn note_stays_on_its_scene(
  state: State,
  id: Str,
  direction: Direction,
  first: Position,
  last: Int,
  there: Int,
) {
  claim if move_note(state, id, direction, first, last) returns note
      and state.pairings.row(id) is some(it)
      and note.plays_at(there, direction.target(it)) {
    direction.reversed().convert(map_of(state, id), there) is :matched(back)
      and is_in_note(direction.source(it), first, last, back)
  }
}

// An editor is never told that a note is settled while it reaches into an unresolved gap.
pub proof fn note_in_gap_is_uncertain(
  state: State,
  id: Str,
  first: Position,
  last: Int,
  i: Int,
  second: Int,
) {
  claim if move_note(state, id, :to_export, first, last) returns note
      and state.pairings.row(id) is some(it)
      and is_in_note(it.original, first, last, second)
      and implied.gap_is_unresolved(state.survey(id).aligned(), i)
      and implied.is_in_gap(state.survey(id).aligned(), i, second) {
    note.status is :uncertain
  }

  if move_note(state, id, :to_export, first, last) returns note
      and state.pairings.row(id) is some(it)
      and it.original.second_at(first) is some(start)
      and is_in_note(it.original, first, last, second)
      and state.survey(id) returns given
      and given.aligned() returns survey
      and map_of(state, id) returns map
      and implied.gap_is_unresolved(survey, i)
      and implied.is_in_gap(survey, i, second) {
    // Without this lemma, the next step takes a long search.
    conversions.original_side_is_uncertain(survey, i, second)
    prove map.to_export(second) is :uncertain
    all = List.filled_by(last - first.second + 1, k => Direction.to_export.convert(map, start + k))
    prove all[second - start] is :uncertain
    prove note.reports(all, it.export)
  }
}

// Whether these are one episode's last second, and the following episode's first.
spec fn is_break(version: Version, end: Position, start: Position) -> Bool {
  version.has(end)
    and end.second == version.episodes[end.episode - 1] - 1
    and start.episode == end.episode + 1
    and start.second == 0
}

// Credits and titles are never taken for a scene on trust. A match only runs from one of the
// export's episodes into the next if viewers found the seconds on both sides of the break.
pub proof fn no_match_crosses_a_break_on_trust(
  state: State,
  id: Str,
  earlier: Position,
  later: Position,
) {
  claim if state.pairings.row(id) is some(it)
      and it.original.second_at(earlier) is some(second)
      and it.original.second_at(later) is some(next)
      and next == second + 1
      and convert_time(state, id, :to_export, earlier) returns before
      and convert_time(state, id, :to_export, later) returns after
      and before.maps_to is some(end)
      and after.maps_to is some(start)
      and is_break(it.export, end, start) {
    state.standing((id, second)).found() is not none
      and state.standing((id, next)).found() is not none
  }

  if state.pairings.row(id) is some(it)
      and it.original.second_at(earlier) is some(second)
      and it.original.second_at(later) is some(next)
      and next == second + 1
      and convert_time(state, id, :to_export, earlier) returns before
      and convert_time(state, id, :to_export, later) returns after
      and before.maps_to is some(end)
      and after.maps_to is some(start)
      and is_break(it.export, end, start)
      and state.survey(id) returns given
      and given.aligned() returns survey
      and time_map.of(survey) returns map {
    there = survey.export_breaks[end.episode - 1]
    prove map.to_export(second) == :matched(there - 1) and map.to_export(next) == :matched(there)
    prove implied.puts(survey, second, there - 1) and implied.puts(survey, next, there)
    both_sides_are_found(survey, second, end.episode - 1)
  }
}

proof fn both_sides_are_found(survey: Survey, second: Int, index: Int) {
  require 0 <= index < survey.export_breaks.size
  require implied.puts(survey, second, survey.export_breaks[index] - 1)
  require implied.puts(survey, second + 1, survey.export_breaks[index])
  claim any mark in survey.marks { mark.at == second and mark.standing.found() is not none }
  claim any mark in survey.marks { mark.at == second + 1 and mark.standing.found() is not none }
}
