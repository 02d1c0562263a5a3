// The editors' routes for reading a pairing's time map.
part proofs/maps

import error
import json { Json }
import server/http { Reply, Request, Response, Staff }
import server/verbs { Verbs }
import ./direction { Direction }
import ./implied
import ./inputs { second_in }
import ./proofs/conversions
import ./scene_notes { MovedNote, Status }
import ./span { Span }
import ./state { database, Pairing, State }
import ./stretches { Stretch }
import ./survey { Survey }
import ./time_map { Conversion, TimeMap }
import ./version { Position, Version }

pub fn add_routes(edit router: http.Router<Text>) {
  router.read("GET /pairings/:id/map", show)
  router.read("GET /pairings/:id/to-export", to_export)
  router.read("GET /pairings/:id/to-original", to_original)
}

// With `last`, it's a scene note from `second` to that one. An empty `last` is refused, since the
// editor meant a note.
data Wanted { episode: Int, second: Int, last: Int? }
Wanted is http.Query { null_is_none = false }

fn Wanted.position(self) -> Position { Position { episode: @episode, second: @second } }

// The pairing's map, which goes by its aligned times.
fn map_of(state: State, id: Str) -> TimeMap {
  claim succeeds == (state.pairings.row(id) is not none)
  claim if succeeds { result == time_map.of(state.survey(id).aligned()) }

  time_map.of(state.survey(id).aligned())
}

fn status_of(conversion: Conversion) -> Status {
  match conversion {
    :matched(_) => :matched
    :removed => :removed
    :added => :added
    :uncertain => :uncertain
  }
}

fn target_of(conversion: Conversion, other: Version) -> Position? {
  if conversion is :matched(second) { other.position_of(second) } else { none }
}

data Converted is Json { status: Status, maps_to: Position? }

fn converted(conversion: Conversion, other: Version) -> Converted {
  claim result.reports(conversion, other)

  Converted { status: status_of(conversion), maps_to: target_of(conversion, other) }
}

// Whether a reply reports this conversion, with any match as a position in `other`.
spec fn Converted.reports(self, conversion: Conversion, other: Version) -> Bool {
  match conversion {
    :matched(second) =>
      @status is :matched and @maps_to is some(position) and other.is_at(position, second)
    :removed => @status is :removed and @maps_to is none
    :added => @status is :added and @maps_to is none
    :uncertain => @status is :uncertain and @maps_to is none
  }
}

fn convert_time(state: State, id: Str, direction: Direction, position: Position) -> Converted {
  claim succeeds == (state.pairings.row(id) is some(it) and direction.source(it).has(position))
  claim if succeeds {
    state.pairings.row(id) is some(it)
      and direction.source(it).second_at(position) is some(second)
      and result.reports(direction.convert(map_of(state, id), second), direction.target(it))
  }

  pairing = state.pairing(id)
  second = second_in(direction.source(pairing), position)
  converted(direction.convert(map_of(state, id), second), direction.target(pairing))
}

spec fn has_note(version: Version, first: Position, last: Int) -> Bool {
  version.has(first) and first.second <= last < version.episodes[first.episode - 1]
}

// Reads a scene note that a caller sent.
fn note_in(version: Version, first: Position, last: Int) -> Span {
  claim succeeds == has_note(version, first, last)
  claim if succeeds {
    version.second_at(first) == result.start
      and result.end - result.start == last - first.second + 1
      and result.end <= version.episodes.sum()
  }

  start = second_in(version, first)
  if last < first.second { fail error.bad_request("last can't be before second") }
  Span { start, end: second_in(version, Position { episode: first.episode, second: last }) + 1 }
}

fn move_note(state: State, id: Str, direction: Direction, first: Position, last: Int) -> MovedNote {
  claim succeeds
    == (state.pairings.row(id) is some(it) and has_note(direction.source(it), first, last))
  claim if succeeds {
    map = map_of(state, id)
    state.pairings.row(id) is some(it)
      and direction.source(it).second_at(first) is some(start)
      and result.reports(
        List.filled_by(last - first.second + 1, i => direction.convert(map, start + i)),
        direction.target(it),
      )
  }

  pairing = state.pairing(id)
  note = note_in(direction.source(pairing), first, last)
  all = direction.stretches(map_of(state, id), pairing)
  scene_notes.moved(stretches.conversions_in(all, note), direction.target(pairing))
}

fn convert(request: Request, id: Str, direction: Direction, wanted: Wanted) -> Response {
  database.read(request, state => match wanted.last {
    some(last) => Reply.respond(move_note(state, id, direction, wanted.position(), last))
    none => Reply.respond(convert_time(state, id, direction, wanted.position()))
  })
}

fn to_export(_: Staff<Text>, request: Request, id: Str, wanted: Wanted) -> Response {
  convert(request, id, :to_export, wanted)
}

fn to_original(_: Staff<Text>, request: Request, id: Str, wanted: Wanted) -> Response {
  convert(request, id, :to_original, wanted)
}

// `first` and `last` are seconds of the episode, and `maps_to` is where `first` is in the other
// version.
data StretchView { episode: Int, first: Int, last: Int, status: Status, maps_to: Position? }
data MapView is Json { original: List<StretchView>, export: List<StretchView> }

// Whether it's this stretch, in positions that both versions have.
spec fn StretchView.shows(self, stretch: Stretch, own: Version, other: Version) -> Bool {
  count = stretch.span.end - stretch.span.start
  own.is_at(Position { episode: @episode, second: @first }, stretch.span.start)
    and @last == @first + count - 1
    and @last < own.episodes[@episode - 1]
    and Converted { status: @status, maps_to: @maps_to }.reports(stretch.conversion, other)
    and if @maps_to is some(start) { start.second + count <= other.episodes[start.episode - 1] }
}

fn view(stretch: Stretch, own: Version, other: Version) -> StretchView {
  claim if stretch.is_in_one_episode(own, other) { result.shows(stretch, own, other) }

  start = own.position_of(stretch.span.start)
  StretchView {
    episode: start.episode,
    first: start.second,
    last: start.second + stretch.span.length() - 1,
    status: status_of(stretch.conversion),
    maps_to: target_of(stretch.conversion, other),
  }
}

spec fn show_all(views: [StretchView], all: [Stretch], own: Version, other: Version) -> Bool {
  views.size == all.size and every i, stretch in all { views[i].shows(stretch, own, other) }
}

// The stretches of the direction's source.
fn views_of(map: TimeMap, pairing: Pairing, direction: Direction) -> List<StretchView> {
  (own, other) = (direction.source(pairing), direction.target(pairing))
  direction.stretches(map, pairing).map(stretch => view(stretch, own, other))
}

spec fn MapView.side(self, direction: Direction) -> [StretchView] {
  match direction {
    :to_export => @original
    :to_original => @export
  }
}

fn listing(state: State, id: Str) -> MapView {
  claim succeeds == (state.pairings.row(id) is not none)
  claim if succeeds and state.pairings.row(id) is some(it) {
    map = map_of(state, id)
    every direction: Direction {
      all = direction.stretches(map, it)
      show_all(result.side(direction), all, direction.source(it), direction.target(it))
    }
  }

  (pairing, map) = (state.pairing(id), map_of(state, id))
  MapView {
    original: views_of(map, pairing, :to_export),
    export: views_of(map, pairing, :to_original),
  }
}

fn show(_: Staff<Text>, request: Request, id: Str) -> MapView {
  database.read(request, state => listing(state, id))
}
