// The routes for pairings, which editors set up and viewers choose from.
import json { Json }
import server/http { Created, Reply, Request, Response, Staff }
import server/verbs { Verbs }
import ./state { database, Pairing, Title }
import ./version { EpisodeLengths, Version }

pub fn add_routes(edit router: http.Router<Text>) { router.write("POST /pairings", create) }

data NewPairing is Json { title: Title, original: EpisodeLengths, export: EpisodeLengths }
data PairingView is Json { id: Text, title: Text, original: EpisodeLengths, export: EpisodeLengths }

fn view(id: Str, pairing: Pairing) -> PairingView {
  PairingView {
    id,
    title: pairing.title,
    original: pairing.original.episodes,
    export: pairing.export.episodes,
  }
}

fn create(editor: Staff<Text>, request: Request, new: NewPairing) -> Response {
  pairing = Pairing {
    title: new.title,
    original: Version { episodes: new.original },
    export: Version { episodes: new.export },
  }

  database.write(request, editor, (state, tx) => {
    id = tx.new_id()
    state.pairings.insert(id, pairing)
    Created(view(id, pairing)).respond()
  })
}
