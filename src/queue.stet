// The viewers' routes: seeing the open questions, claiming a moment and answering it.
import error
import json { Json }
import server/http { Request, Response, SignedIn }
import server/saved_state { Tx }
import server/verbs { Verbs }
import ./inputs { PageSize, second_in }
import ./mark { Answer, Report, Standing }
import ./pieces { Reason }
import ./questions { Question }
import ./state { Claim, database, no_room, Pairing, State }
import ./version { Position, Second }

const claim_lifetime = 30m

pub fn add_routes(edit router: http.Router<Text>) {
  router.read("GET /pairings/:id/questions", list)
  router.write("POST /pairings/:id/claim", claim_next)
  router.write("PUT /pairings/:id/claim", claim_chosen)
  router.write("DELETE /pairings/:id/claim", release)
  router.write("POST /pairings/:id/answers", submit)
}

data Range { first: Position, last: Position }

// `look_in` is where to start looking in the export.
data QuestionView is Json { original: Position, reason: Reason, look_in: Range }

fn view(pairing: Pairing, question: Question) -> QuestionView {
  QuestionView {
    original: pairing.original.position_of(question.at),
    reason: question.reason,
    look_in: Range {
      first: pairing.export.position_of(question.look_in.start),
      last: pairing.export.position_of(question.look_in.end - 1),
    },
  }
}

data Wanted is http.Query { skip: Size = 0, limit: PageSize = 50 }
data Queue is Json { open: Int, questions: List<QuestionView> }

fn list(_: SignedIn<Text>, request: Request, id: Str, wanted: Wanted) -> Queue {
  database.read(request, state => {
    pairing = state.pairing(id)
    open = open_questions(state, id)
    page = open[min(wanted.skip, open.size)..].first_items(wanted.limit)
    Queue { open: open.size, questions: page.map(question => view(pairing, question)) }
  })
}

fn open_questions(state: State, id: Str) -> List<Question> {
  claim if succeeds {
    every question in result { state.standing((id, question.at)) is :asked | :disputed(_) }
  }

  questions.of(state.survey(id).aligned())
}

// The question at this moment, if it's in the queue or the caller holds it.
fn question_at(state: State, tx: Tx, id: Str, at: Second) -> Question? {
  claim if succeeds and result is some(question) { question.at == at }

  if state.holder((id, at), tx.now) == tx.user_id {
    return questions.about(state.survey(id).aligned(), at)
  }

  open_questions(state, id).first_where(it => it.at == at)
}

// Why the caller can't claim this open question, if they can't.
fn refusal(state: State, tx: Tx, id: Str, question: Question, has_room: Bool) -> error.Error? {
  if state.holder((id, question.at), tx.now) is not none {
    return error.conflict("another viewer holds that moment", code: "claimed")
  }

  if state.marks.get((id, question.at)) is some(standing) and standing.has_heard(tx.user_id) {
    return error.conflict("that moment needs a different viewer", code: "already_answered")
  }

  if not has_room and not state.marks.has((id, question.at)) { return no_room() }
  none
}

data ClaimView is Json { question: QuestionView, expires: Moment }

fn grant(edit state: State, tx: Tx, id: Str, question: Question) -> Response {
  expires = tx.now + claim_lifetime
  state.hold(id, question.at, Claim { viewer: tx.user_id, expires })
  http.json_of(200, ClaimView { question: view(state.pairing(id), question), expires })
}

// A viewer who asks again keeps their moment, so a lost reply costs nothing.
fn claim_next(caller: SignedIn<Text>, request: Request, id: Str) -> Response {
  database.write(request, caller, (state, tx) => {
    own = if state.claimed_by(id, tx.user_id) is some(at) {
      question_at(state, tx, id, at)
    } else {
      none
    }

    _ = state.release(id, tx.user_id)
    has_room = state.make_room(id, tx.now)
    if own is some(same) and refusal(state, tx, id, same, has_room) is none {
      return grant(edit state, tx, id, same)
    }

    open = open_questions(state, id)
    question = open.first_where(it => refusal(state, tx, id, it, has_room) is none)
      else return http.empty(204)
    grant(edit state, tx, id, question)
  })
}

fn claim_chosen(caller: SignedIn<Text>, request: Request, id: Str, chosen: Position) -> Response {
  database.write(request, caller, (state, tx) => {
    at = second_in(state.pairing(id).original, chosen)
    question = question_at(state, tx, id, at)
      else fail error.conflict("that moment isn't in the queue", code: "not_asked")

    _ = state.release(id, tx.user_id)
    has_room = state.make_room(id, tx.now)
    if refusal(state, tx, id, question, has_room) is some(reason) { fail reason }
    grant(edit state, tx, id, question)
  })
}

fn release(caller: SignedIn<Text>, request: Request, id: Str) -> Response {
  database.write(request, caller, (state, tx) => {
    _ = error.found(state.release(id, tx.user_id))
    http.empty(204)
  })
}

// It names its moment, so that a late or repeated request can't answer the viewer's next claim.
data NewAnswer is Json { original: Position, export: Position?, missing: Bool = false }
data Receipt is Json { standing: Text }

fn NewAnswer.answer(self, pairing: Pairing) -> Answer {
  match (@export, @missing) {
    (some(position), false) => :found(second_in(pairing.export, position))
    (none, true) => :missing
    else => fail error.bad_request("give either an export time or missing: true")
  }
}

// Whether it has a time that the export has, or else says that the moment is missing.
spec fn NewAnswer.is_valid(self, pairing: Pairing) -> Bool {
  pairing.original.has(@original)
    and if @export is some(position) {
      not @missing and pairing.export.has(position)
    } else {
      @missing
    }
}

spec fn NewAnswer.says(self, answer: Answer, pairing: Pairing) -> Bool {
  match answer {
    :found(second) => @export is some(position) and pairing.export.is_at(position, second)
    :missing => @missing
  }
}

fn take_answer(edit state: State, tx: Tx, id: Str, new: NewAnswer) -> Standing {
  // A valid answer from a live claim's holder is never refused, and any other is.
  claim succeeds
    == ((old state).pairings.row(id) is some(pairing)
      and new.is_valid(pairing)
      and pairing.original.second_at(new.original) is some(at)
      and (old state).claims.row((id, at)) is some(held)
      and held.viewer == tx.user_id
      and tx.now < held.expires)

  // What was sent is added to the moment that it names, and the claim is used up.
  claim if succeeds {
    state.pairings.row(id) is some(pairing)
      and pairing.original.second_at(new.original) is some(at)
      and state.marks.row((id, at)) == result
      and state.claims.row((id, at)) is none
      and any report: Report {
        report.viewer == tx.user_id
          and new.says(report.answer, pairing)
          and result.extends((old state).standing((id, at)), report, pairing.tolerance)
      }
  }

  pairing = state.pairing(id)
  at = second_in(pairing.original, new.original)
  report = Report { viewer: tx.user_id, answer: new.answer(pairing) }
  if state.holder((id, at), tx.now) != tx.user_id {
    fail error.conflict("you don't hold a claim on that moment", code: "not_claimed")
  }

  state.claims.remove((id, at))
  state.record(id, at, report)
}

fn submit(caller: SignedIn<Text>, request: Request, id: Str, new: NewAnswer) -> Response {
  database.write(request, caller, (state, tx) => {
    standing = take_answer(edit state, tx, id, new)
    http.json_of(201, Receipt { standing: standing.label() })
  })
}
