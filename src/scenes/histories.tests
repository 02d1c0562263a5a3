// Rules that hold after any generated history of answers, editors' changes and crashes.
import server/scenarios { power_loss, start, TestClient, wait }
import ../main { with_server }
import ../mark { Tolerance }
import ./requests {
  add_moments, answer, answers_json, claim_next, create_pairing, leave, log_in, position,
  send_answer, set_tolerance, sign_up,
}
import ./setups { slip_twice, start_dispute }

with scenarios

type Helper = ann | bo | cem | dua | admin

// There are few of each, so that generated answers often meet, agree and cross.
table Sample | second: Int {
  first      | 0
  middle     | 300
  last       | 600
}

table Guess | second: Int? {
  early     | 50
  late      | 700
  later     | 702
  missing   | none
}

type Step =
  | answer(Helper, Sample, Guess)
  | answer_next(Helper, Guess)
  | reopen(Sample)
  | set_tolerance(Tolerance)
  | leave(Helper)
  | crash

type Steps = List<Step> where it.size <= 24

// The answers that have been acknowledged for each second, since it was last reopened.
type Ledger = Map<Int, List<Int?>>

fn sign_up_helpers() -> List<TestClient> {
  Helper.all.map(it => if it is :admin { log_in(it.name) } else { sign_up(it.name) })
}

// Sends an answer, and adds it to the ledger if it's acknowledged. It's only refused if the viewer
// has left, or doesn't hold the moment.
fn send_and_note(edit ledger: Ledger, viewer: TestClient, pairing: Str, second: Int, guess: Guess) {
  export = guess.second.map(found => position(1, found))
  status = send_answer(viewer, pairing, position(1, second), export).status()
  expect status is 201 | 401 | 409
  if status == 201 { ledger.get_or_insert(second, []).push(guess.second) }
}

fn take_step(edit ledger: Ledger, helpers: [TestClient], pairing: Str, step: Step) {
  match step {
    :answer(helper, sample, guess) => {
      viewer = helpers[Int(helper)]
      _ = viewer.put("{pairing}/claim", position(1, sample.second))
      send_and_note(edit ledger, viewer, pairing, sample.second, guess)
    }
    :answer_next(helper, guess) => {
      viewer = helpers[Int(helper)]
      claimed = viewer.post("{pairing}/claim", "")
      if claimed.status() == 200 {
        send_and_note(
          edit ledger,
          viewer,
          pairing,
          claimed.int_at("question.original.second"),
          guess,
        )
      }
    }
    :reopen(sample) => {
      add_moments(helpers[Int(Helper.admin)], pairing, [sample.second])
      ledger[sample.second] = []
    }
    :set_tolerance(tolerance) => {
      expect set_tolerance(helpers[Int(Helper.admin)], pairing, tolerance) == 204
    }
    :leave(helper) => if helper is not :admin { _ = leave(helpers[Int(helper)]) }
    :crash => {
      power_loss()
      start([])
    }
  }
}

test "the moments list just the answers acknowledged since each was reopened" (steps: Steps) {
  with_server(() => {
    helpers = sign_up_helpers()
    admin = helpers[Int(Helper.admin)]
    pairing = start_dispute(admin, helpers[Int(Helper.ann)])
    var ledger = Ledger.of_pairs([(0, [100]), (300, [400]), (600, [50])])

    for step in steps {
      take_step(edit ledger, helpers, pairing, step)
      page = admin.get("{pairing}/moments")
      expect page.int_at("moments.size") == ledger.size
      for i, second in ledger.keys().sorted() {
        expect page.json_at("moments.{i}.original") == position(1, second)
        expect page.json_at("moments.{i}.answers") == answers_json(ledger[second])
      }
    }
  })
}

test "whatever others do, a viewer who renews in time keeps their moment and can answer it" (
  steps: Steps,
  first: Guess,
  middle: Guess,
) {
  with_server(() => {
    (helpers, eda) = (sign_up_helpers(), sign_up("eda"))
    (admin, ann) = (helpers[Int(Helper.admin)], helpers[Int(Helper.ann)])
    pairing = create_pairing(admin, original: [601], export: [1000])
    var ledger = Ledger()
    for (second, guess) in [(0, first), (300, middle), (600, Guess.missing)] {
      _ = answer(ann, pairing, second, guess.second.map(found => position(1, found)))
      if guess is :missing { _ = answer(admin, pairing, second, none) }
    }

    // Depending on those, Eda gets a second opinion, a cut or a search for a hidden scene.
    moment = claim_next(eda, pairing)
    for i, step in steps {
      take_step(edit ledger, helpers, pairing, step)
      wait(20m)
      renewed = if i % 2 == 0 {
        eda.post("{pairing}/claim", "")
      } else {
        eda.put("{pairing}/claim", moment)
      }

      expect renewed.status() == 200 and renewed.json_at("question.original") == moment
    }

    expect send_answer(eda, pairing, moment, none).status() == 201
  })
}

// Each moment's standing and answers.
fn standings_of(editor: TestClient, pairing: Str) -> List<Text> {
  page = editor.get("{pairing}/moments")
  List.filled_by(page.int_at("moments.size"), i => {
    page.text_at("moments.{i}.standing") + page.json_at("moments.{i}.answers")
  })
}

test "a tolerance that's changed and set back leaves everything as it was" (
  steps: Steps,
  other: Tolerance,
) {
  with_server(() => {
    helpers = sign_up_helpers()
    admin = helpers[Int(Helper.admin)]
    pairing = slip_twice(admin, helpers[Int(Helper.ann)])
    var ledger = Ledger()
    for step in steps { take_step(edit ledger, helpers, pairing, step) }

    tolerance = admin.get(pairing).int_at("tolerance")
    routes = ["map", "questions", "moments"]
    replies = routes.map(route => admin.get("{pairing}/{route}").body)
    standings = standings_of(admin, pairing)
    expect set_tolerance(admin, pairing, other) == 204
    expect standings_of(admin, pairing) == standings

    expect set_tolerance(admin, pairing, tolerance) == 204
    expect routes.map(route => admin.get("{pairing}/{route}").body) == replies
  })
}
