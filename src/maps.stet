// The editors' routes for reading a pairing's time map.
part proofs/maps

import error
import json { Json }
import server/http { Reply, Request, Response, Staff }
import server/verbs { Verbs }
import ./implied
import ./inputs { second_in }
import ./proofs/conversions
import ./scene_notes { MovedNote, Status }
import ./span { Span }
import ./state { database, State }
import ./stretches { Stretch }
import ./survey { Survey }
import ./time_map { Conversion, TimeMap }
import ./version { Position, Version }

pub fn add_routes(edit router: http.Router<Text>) {
  router.read("GET /pairings/:id/map", show)
  router.read("GET /pairings/:id/to-export", to_export)
  router.read("GET /pairings/:id/to-original", to_original)
}

// With `last`, it's a scene note from `second` to that one. An empty `last` is refused, since the
// editor meant a note.
data Wanted { episode: Int, second: Int, last: Int? }
Wanted is http.Query { null_is_none = false }

fn Wanted.position(self) -> Position { Position { episode: @episode, second: @second } }

// The pairing's map, which goes by its aligned times.
fn map_of(state: State, id: Str) -> TimeMap {
  claim succeeds == (state.pairings.row(id) is not none)
  claim if succeeds { result == time_map.of(state.survey(id).aligned()) }

  time_map.of(state.survey(id).aligned())
}

fn status_of(conversion: Conversion) -> Status {
  match conversion {
    :matched(_) => :matched
    :removed => :removed
    :added => :added
    :uncertain => :uncertain
  }
}

fn target_of(conversion: Conversion, other: Version) -> Position? {
  if conversion is :matched(second) { other.position_of(second) } else { none }
}

data Converted is Json { status: Status, maps_to: Position? }

fn converted(conversion: Conversion, other: Version) -> Converted {
  claim result.reports(conversion, other)

  Converted { status: status_of(conversion), maps_to: target_of(conversion, other) }
}

// Whether a reply reports this conversion, with any match as a position in `other`.
spec fn Converted.reports(self, conversion: Conversion, other: Version) -> Bool {
  match conversion {
    :matched(second) =>
      @status is :matched and @maps_to is some(position) and other.is_at(position, second)
    :removed => @status is :removed and @maps_to is none
    :added => @status is :added and @maps_to is none
    :uncertain => @status is :uncertain and @maps_to is none
  }
}

fn in_export(state: State, id: Str, position: Position) -> Converted {
  claim succeeds == (state.pairings.row(id) is some(pairing) and pairing.original.has(position))
  claim if succeeds {
    state.pairings.row(id) is some(pairing)
      and pairing.original.second_at(position) is some(second)
      and result.reports(map_of(state, id).to_export(second), pairing.export)
  }

  pairing = state.pairing(id)
  second = second_in(pairing.original, position)
  converted(map_of(state, id).to_export(second), pairing.export)
}

fn in_original(state: State, id: Str, position: Position) -> Converted {
  claim succeeds == (state.pairings.row(id) is some(pairing) and pairing.export.has(position))
  claim if succeeds {
    state.pairings.row(id) is some(pairing)
      and pairing.export.second_at(position) is some(second)
      and result.reports(map_of(state, id).to_original(second), pairing.original)
  }

  pairing = state.pairing(id)
  second = second_in(pairing.export, position)
  converted(map_of(state, id).to_original(second), pairing.original)
}

spec fn has_note(version: Version, first: Position, last: Int) -> Bool {
  version.has(first) and first.second <= last < version.episodes[first.episode - 1]
}

// Reads a scene note that a caller sent.
fn note_in(version: Version, first: Position, last: Int) -> Span {
  claim succeeds == has_note(version, first, last)
  claim if succeeds {
    version.second_at(first) == result.start
      and result.end - result.start == last - first.second + 1
      and result.end <= version.episodes.sum()
  }

  start = second_in(version, first)
  if last < first.second { fail error.bad_request("last can't be before second") }
  Span { start, end: second_in(version, Position { episode: first.episode, second: last }) + 1 }
}

fn note_in_export(state: State, id: Str, first: Position, last: Int) -> MovedNote {
  claim succeeds == (state.pairings.row(id) is some(it) and has_note(it.original, first, last))
  claim if succeeds {
    map = map_of(state, id)
    state.pairings.row(id) is some(it)
      and it.original.second_at(first) is some(start)
      and result.reports(
        List.filled_by(last - first.second + 1, i => map.to_export(start + i)),
        it.export,
      )
  }

  pairing = state.pairing(id)
  note = note_in(pairing.original, first, last)
  map = map_of(state, id)
  all = stretches.of_original(map, pairing.original, pairing.export)
  scene_notes.moved(stretches.conversions_in(all, note), pairing.export)
}

fn note_in_original(state: State, id: Str, first: Position, last: Int) -> MovedNote {
  claim succeeds == (state.pairings.row(id) is some(it) and has_note(it.export, first, last))
  claim if succeeds {
    map = map_of(state, id)
    state.pairings.row(id) is some(it)
      and it.export.second_at(first) is some(start)
      and result.reports(
        List.filled_by(last - first.second + 1, i => map.to_original(start + i)),
        it.original,
      )
  }

  pairing = state.pairing(id)
  note = note_in(pairing.export, first, last)
  map = map_of(state, id)
  all = stretches.of_export(map, pairing.original, pairing.export)
  scene_notes.moved(stretches.conversions_in(all, note), pairing.original)
}

fn to_export(_: Staff<Text>, request: Request, id: Str, wanted: Wanted) -> Response {
  database.read(request, state => match wanted.last {
    some(last) => Reply.respond(note_in_export(state, id, wanted.position(), last))
    none => Reply.respond(in_export(state, id, wanted.position()))
  })
}

fn to_original(_: Staff<Text>, request: Request, id: Str, wanted: Wanted) -> Response {
  database.read(request, state => match wanted.last {
    some(last) => Reply.respond(note_in_original(state, id, wanted.position(), last))
    none => Reply.respond(in_original(state, id, wanted.position()))
  })
}

// `first` and `last` are seconds of the episode, and `maps_to` is where `first` is in the other
// version.
data StretchView { episode: Int, first: Int, last: Int, status: Status, maps_to: Position? }
data MapView is Json { original: List<StretchView>, export: List<StretchView> }

// Whether it's this stretch, in positions that both versions have.
spec fn StretchView.shows(self, stretch: Stretch, own: Version, other: Version) -> Bool {
  count = stretch.span.end - stretch.span.start
  own.is_at(Position { episode: @episode, second: @first }, stretch.span.start)
    and @last == @first + count - 1
    and @last < own.episodes[@episode - 1]
    and Converted { status: @status, maps_to: @maps_to }.reports(stretch.conversion, other)
    and if @maps_to is some(start) { start.second + count <= other.episodes[start.episode - 1] }
}

fn view(stretch: Stretch, own: Version, other: Version) -> StretchView {
  claim if stretch.is_in_one_episode(own, other) { result.shows(stretch, own, other) }

  start = own.position_of(stretch.span.start)
  StretchView {
    episode: start.episode,
    first: start.second,
    last: start.second + stretch.span.length() - 1,
    status: status_of(stretch.conversion),
    maps_to: target_of(stretch.conversion, other),
  }
}

spec fn show_all(views: [StretchView], all: [Stretch], own: Version, other: Version) -> Bool {
  views.size == all.size and every i, stretch in all { views[i].shows(stretch, own, other) }
}

fn listing(state: State, id: Str) -> MapView {
  claim succeeds == (state.pairings.row(id) is not none)
  claim if succeeds and state.pairings.row(id) is some(it) {
    map = map_of(state, id)
    show_all(
      result.original,
      stretches.of_original(map, it.original, it.export),
      it.original,
      it.export,
    )
      and show_all(
        result.export,
        stretches.of_export(map, it.original, it.export),
        it.export,
        it.original,
      )
  }

  pairing = state.pairing(id)
  (original, export) = (pairing.original, pairing.export)
  map = map_of(state, id)
  MapView {
    original: stretches.of_original(map, original, export).map(it => view(it, original, export)),
    export: stretches.of_export(map, original, export).map(it => view(it, export, original)),
  }
}

fn show(_: Staff<Text>, request: Request, id: Str) -> MapView {
  database.read(request, state => listing(state, id))
}
