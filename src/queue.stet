// The viewers' routes: seeing the open questions, claiming a moment and answering it.
import json { Json }
import server/http { Request, SignedIn }
import server/verbs { Verbs }
import ./pairings { PageSize }
import ./pieces { Reason }
import ./questions { Question }
import ./state { database, Pairing }
import ./version { Position }

pub fn add_routes(edit router: http.Router<Text>) {
  router.read("GET /pairings/:id/questions", list)
}

data Range { first: Position, last: Position }

// `look_in` is where to start looking in the export. It's left out if the neighbors leave no room.
data QuestionView is Json { original: Position, reason: Reason, look_in: Range? }

fn view(pairing: Pairing, question: Question) -> QuestionView {
  hint = question.look_in
  look_in = if hint.is_empty() {
    none
  } else {
    some(Range {
      first: pairing.export.position_of(hint.start),
      last: pairing.export.position_of(hint.end - 1),
    })
  }

  QuestionView {
    original: pairing.original.position_of(question.at),
    reason: question.reason,
    look_in,
  }
}

data Wanted is http.Query { skip: Size = 0, limit: PageSize = 50 }
data Queue is Json { open: Int, questions: List<QuestionView> }

fn list(_: SignedIn<Text>, request: Request, id: Str, wanted: Wanted) -> Queue {
  database.read(request, state => {
    pairing = state.pairing(id)
    open = questions.of(state.survey(id))
    page = open[min(wanted.skip, open.size)..].first_items(wanted.limit)
    Queue { open: open.size, questions: page.map(question => view(pairing, question)) }
  })
}
