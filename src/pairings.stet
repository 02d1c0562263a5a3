// The routes for pairings, which editors set up and viewers choose from.
import error
import json { Json }
import server/http { Created, Reply, Request, Response, SignedIn, Staff }
import server/verbs { Verbs }
import ./inputs { WantedPage }
import ./mark { Tolerance }
import ./state { database, Pairing, Title }
import ./version { EpisodeLengths, Version }

pub fn add_routes(edit router: http.Router<Text>) {
  router.write("POST /pairings", create)
  router.read("GET /pairings", list)
  router.read("GET /pairings/:id", show)
  router.write("PUT /pairings/:id/tolerance", set_tolerance)

  // Deleting a full pairing takes about a second, which is all that a change usually gets.
  router.with(http.Options { cpu: 10s }, group => group.write("DELETE /pairings/:id", delete))
}

data NewPairing is Json {
  title: Title,
  original: EpisodeLengths,
  export: EpisodeLengths,
  tolerance: Tolerance = 0,
}

data PairingView is Json {
  id: Text,
  title: Text,
  original: EpisodeLengths,
  export: EpisodeLengths,
  tolerance: Tolerance,
}

fn view(id: Str, pairing: Pairing) -> PairingView {
  PairingView {
    id,
    title: pairing.title,
    original: pairing.original.episodes,
    export: pairing.export.episodes,
    tolerance: pairing.tolerance,
  }
}

fn create(editor: Staff<Text>, request: Request, new: NewPairing) -> Response {
  pairing = Pairing {
    title: new.title,
    original: Version { episodes: new.original },
    export: Version { episodes: new.export },
    tolerance: new.tolerance,
  }

  database.write(request, editor, (state, tx) => {
    id = tx.new_id()
    state.add_pairing(id, pairing)
    Created(view(id, pairing)).respond()
  })
}

data PairingPage { pairings: List<PairingView>, next: Text? }
PairingPage is Json { writes_null = true }

fn list(_: SignedIn<Text>, request: Request, wanted: WantedPage) -> PairingPage {
  database.read(request, state => {
    page = state.pairings.all().page(wanted.from, wanted.limit, (id, pairing) => view(id, pairing))
    PairingPage { pairings: page.items, next: page.next }
  })
}

fn show(_: SignedIn<Text>, id: Str) -> PairingView { view(id, database.state().pairing(id)) }

data NewTolerance is Json { tolerance: Tolerance }

fn set_tolerance(editor: Staff<Text>, request: Request, id: Str, new: NewTolerance) -> Response {
  database.write(request, editor, (state, _) => {
    state.set_tolerance(id, new.tolerance)
    http.empty(204)
  })
}

fn delete(editor: Staff<Text>, request: Request, id: Str) -> Response {
  database.write(request, editor, (state, _) => {
    if not state.pairings.has(id) { fail error.not_found() }
    state.remove_pairing(id)
    http.empty(204)
  })
}
