// The editors' routes for reading a pairing's time map.
import json { Json }
import server/http { Request, Staff }
import server/verbs { Verbs }
import ./pairings { second_in }
import ./state { database, State }
import ./stretches { Stretch }
import ./time_map { Conversion }
import ./version { Position, Version }

pub fn add_routes(edit router: http.Router<Text>) {
  router.read("GET /pairings/:id/map", show)
  router.read("GET /pairings/:id/to-export", to_export)
  router.read("GET /pairings/:id/to-original", to_original)
}

data Wanted is http.Query { episode: Int, second: Int }

fn Wanted.position(self) -> Position { Position { episode: @episode, second: @second } }

fn status_of(conversion: Conversion) -> Text {
  match conversion {
    :matched(_) => "matched"
    :removed => "removed"
    :added => "added"
    :uncertain => "uncertain"
  }
}

fn target_of(conversion: Conversion, other: Version) -> Position? {
  if conversion is :matched(second) { other.position_of(second) } else { none }
}

data Converted is Json { status: Text, maps_to: Position? }

fn converted(conversion: Conversion, other: Version) -> Converted {
  claim result.reports(conversion, other)

  Converted { status: status_of(conversion), maps_to: target_of(conversion, other) }
}

// Whether a reply reports this conversion, with any match as a position in `other`.
spec fn Converted.reports(self, conversion: Conversion, other: Version) -> Bool {
  match conversion {
    :matched(second) =>
      @status == "matched" and @maps_to is some(position) and other.is_at(position, second)
    :removed => @status == "removed" and @maps_to is none
    :added => @status == "added" and @maps_to is none
    :uncertain => @status == "uncertain" and @maps_to is none
  }
}

fn in_export(state: State, id: Str, position: Position) -> Converted {
  claim succeeds == (state.pairings.row(id) is some(pairing) and pairing.original.has(position))
  claim if succeeds {
    state.pairings.row(id) is some(pairing)
      and pairing.original.second_at(position) is some(second)
      and result.reports(time_map.of(state.survey(id)).to_export(second), pairing.export)
  }

  pairing = state.pairing(id)
  second = second_in(pairing.original, position)
  converted(time_map.of(state.survey(id)).to_export(second), pairing.export)
}

fn in_original(state: State, id: Str, position: Position) -> Converted {
  claim succeeds == (state.pairings.row(id) is some(pairing) and pairing.export.has(position))
  claim if succeeds {
    state.pairings.row(id) is some(pairing)
      and pairing.export.second_at(position) is some(second)
      and result.reports(time_map.of(state.survey(id)).to_original(second), pairing.original)
  }

  pairing = state.pairing(id)
  second = second_in(pairing.export, position)
  converted(time_map.of(state.survey(id)).to_original(second), pairing.original)
}

// A matched position converts there and back to itself, from either version.
pub proof fn there_and_back(state: State, id: Str, position: Position) {
  claim if in_export(state, id, position) returns there and there.status == "matched" {
    there.maps_to is some(target)
      and state.pairings.row(id) is some(pairing)
      and pairing.export.has(target)
      and if in_original(state, id, target) returns back { back.is_match(position) }
  }

  claim if in_original(state, id, position) returns there and there.status == "matched" {
    there.maps_to is some(target)
      and state.pairings.row(id) is some(pairing)
      and pairing.original.has(target)
      and if in_export(state, id, target) returns back { back.is_match(position) }
  }

  if state.pairings.row(id) is some(pairing)
      and state.survey(id) returns survey
      and time_map.of(survey) returns map {
    if pairing.original.second_at(position) is some(second) {
      time_map.there_and_back(map, second)
      prove every other: Position {
        if pairing.original.is_at(other, second) { other == position }
      } by {
        version.has_one_position(pairing.original, second, other, position)
      }
    }

    if pairing.export.second_at(position) is some(second) {
      time_map.there_and_back(map, second)
      prove every other: Position {
        if pairing.export.is_at(other, second) { other == position }
      } by {
        version.has_one_position(pairing.export, second, other, position)
      }
    }
  }
}

spec fn Converted.is_match(self, position: Position) -> Bool {
  @status == "matched" and @maps_to == position
}

fn to_export(_: Staff<Text>, request: Request, id: Str, wanted: Wanted) -> Converted {
  database.read(request, state => in_export(state, id, wanted.position()))
}

fn to_original(_: Staff<Text>, request: Request, id: Str, wanted: Wanted) -> Converted {
  database.read(request, state => in_original(state, id, wanted.position()))
}

// `first` and `last` are seconds of the episode, and `maps_to` is where `first` is in the other
// version.
data StretchView { episode: Int, first: Int, last: Int, status: Text, maps_to: Position? }
data MapView is Json { original: List<StretchView>, export: List<StretchView> }

fn view(stretch: Stretch, own: Version, other: Version) -> StretchView {
  start = own.position_of(stretch.span.start)
  StretchView {
    episode: start.episode,
    first: start.second,
    last: start.second + stretch.span.length() - 1,
    status: status_of(stretch.conversion),
    maps_to: target_of(stretch.conversion, other),
  }
}

fn show(_: Staff<Text>, request: Request, id: Str) -> MapView {
  database.read(request, state => {
    pairing = state.pairing(id)
    (original, export) = (pairing.original, pairing.export)
    map = time_map.of(state.survey(id))
    MapView {
      original: stretches.of_original(map, original, export).map(it => view(it, original, export)),
      export: stretches.of_export(map, original, export).map(it => view(it, export, original)),
    }
  })
}
