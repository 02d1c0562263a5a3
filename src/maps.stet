// The editors' routes for reading a pairing's time map.
import json { Json }
import server/http { Request, Staff }
import server/verbs { Verbs }
import ./pairings { second_in }
import ./state { database }
import ./stretches { Stretch }
import ./time_map { Conversion }
import ./version { Position, Version }

pub fn add_routes(edit router: http.Router<Text>) {
  router.read("GET /pairings/:id/map", show)
  router.read("GET /pairings/:id/to-export", to_export)
  router.read("GET /pairings/:id/to-original", to_original)
}

data Wanted is http.Query { episode: Int, second: Int }

fn Wanted.position(self) -> Position { Position { episode: @episode, second: @second } }

fn status_of(conversion: Conversion) -> Text {
  match conversion {
    :matched(_) => "matched"
    :removed => "removed"
    :added => "added"
    :uncertain => "uncertain"
  }
}

fn target_of(conversion: Conversion, other: Version) -> Position? {
  if conversion is :matched(second) { other.position_of(second) } else { none }
}

data Converted is Json { status: Text, maps_to: Position? }

fn converted(conversion: Conversion, other: Version) -> Converted {
  Converted { status: status_of(conversion), maps_to: target_of(conversion, other) }
}

fn to_export(_: Staff<Text>, request: Request, id: Str, wanted: Wanted) -> Converted {
  database.read(request, state => {
    pairing = state.pairing(id)
    second = second_in(pairing.original, wanted.position())
    converted(time_map.of(state.survey(id)).to_export(second), pairing.export)
  })
}

fn to_original(_: Staff<Text>, request: Request, id: Str, wanted: Wanted) -> Converted {
  database.read(request, state => {
    pairing = state.pairing(id)
    second = second_in(pairing.export, wanted.position())
    converted(time_map.of(state.survey(id)).to_original(second), pairing.original)
  })
}

// `first` and `last` are seconds of the episode, and `maps_to` is where `first` is in the other
// version.
data StretchView { episode: Int, first: Int, last: Int, status: Text, maps_to: Position? }
data MapView is Json { original: List<StretchView>, export: List<StretchView> }

fn view(stretch: Stretch, own: Version, other: Version) -> StretchView {
  start = own.position_of(stretch.span.start)
  StretchView {
    episode: start.episode,
    first: start.second,
    last: start.second + stretch.span.length() - 1,
    status: status_of(stretch.conversion),
    maps_to: target_of(stretch.conversion, other),
  }
}

fn show(_: Staff<Text>, request: Request, id: Str) -> MapView {
  database.read(request, state => {
    pairing = state.pairing(id)
    (original, export) = (pairing.original, pairing.export)
    map = time_map.of(state.survey(id))
    MapView {
      original: stretches.of_original(map, original, export).map(it => view(it, original, export)),
      export: stretches.of_export(map, original, export).map(it => view(it, export, original)),
    }
  })
}
