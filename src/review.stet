// The editors' routes for checking what viewers have said, and having a moment looked at again.
import json { Json }
import server/http { Request, Response, Staff }
import server/verbs { Verbs }
import ./inputs { second_in, WantedPage }
import ./mark { Standing }
import ./state { database, no_room }
import ./survey { Survey }
import ./version { Position, Second, Version }

pub fn add_routes(edit router: http.Router<Text>) {
  router.read("GET /pairings/:id/moments", list)
  router.write("POST /pairings/:id/questions", ask)
}

// In JSON, this is {"found":POSITION} or "missing".
type AnswerView = found(Position) | missing

// `aligned` is left out unless it differs from the answer in use.
data MomentView is Json {
  original: Position,
  standing: Text,
  answers: List<AnswerView>,
  aligned: Position?,
}

data MomentPage { moments: List<MomentView>, next: Text? }
MomentPage is Json { writes_null = true }

fn answers_in(standing: Standing, export: Version) -> List<AnswerView> {
  standing.answers().map(answer => match answer {
    :found(second) => AnswerView.found(export.position_of(second))
    :missing => AnswerView.missing
  })
}

// The moment's time in the aligned survey, if that isn't the one that was given.
fn moved_time(aligned: Survey, at: Second, given: Standing) -> Second? {
  time = aligned.marks[aligned.marks.partition_point(mark => mark.at < at)].standing.found()
  if time == given.found() { none } else { time }
}

fn list(_: Staff<Text>, request: Request, id: Str, wanted: WantedPage) -> MomentPage {
  database.read(request, state => {
    pairing = state.pairing(id)

    // A run reaches past the page, so this reads every moment. With no tolerance, none is moved.
    aligned = if pairing.tolerance > 0 { some(state.survey(id).aligned()) } else { none }
    page = state.marks.all().under(id).page(wanted.from, wanted.limit, ((_, at), standing) => {
      moved = if aligned is some(survey) { moved_time(survey, at, standing) } else { none }
      MomentView {
        original: pairing.original.position_of(at),
        standing: standing.label(),
        answers: answers_in(standing, pairing.export),
        aligned: moved.map(second => pairing.export.position_of(second)),
      }
    })

    MomentPage { moments: page.items, next: page.next }
  })
}

// Puts any moment in the queue, and discards the answers that it had.
fn ask(editor: Staff<Text>, request: Request, id: Str, moment: Position) -> Response {
  database.write(request, editor, (state, tx) => {
    at = second_in(state.pairing(id).original, moment)

    // A moment that's claimed already has its room.
    is_new = not state.marks.has((id, at)) and state.holder((id, at), tx.now) is none
    if is_new and not state.make_room(id, tx.now) { fail no_room() }
    state.reopen(id, at)
    http.empty(204)
  })
}
