// The requests that the scenes send, and ways to read the replies. A pairing goes by its path, and
// a plain second is in the first episode.
import json { Json }
import server/scenarios { anonymous, as_user, Reply, TestClient }
import ../version { Position }

// Everyone's password is their name and then " password". `password_of` borrows another's.
pub fn send_credentials(route: Str, name: Str, password_of: Str? = none) -> Reply {
  body = json.object().put("name", name).put("password", "{password_of else name} password")
  anonymous().post(route, body.finish())
}

pub fn sign_up(name: Str, password_of: Str? = none) -> TestClient {
  as_user(name).with_login(send_credentials("/join", name, password_of))
}

pub fn log_in(name: Str) -> TestClient {
  as_user(name).with_login(send_credentials("/login", name))
}

// Asks to delete the member's account.
pub fn leave(member: TestClient, password_of: Str? = none) -> Reply {
  body = json.object().put("password", "{password_of else member.name} password")
  member.call("DELETE", "/me", body.finish())
}

// PUT appoints the member, and DELETE dismisses them. Returns the status.
pub fn choose_editor(caller: TestClient, method: Str, name: Str) -> Int {
  caller.call(method, "/editors/{name.percent_encode()}", "").status()
}

pub fn position(episode: Int, second: Int) -> Text { json.encode(Position { episode, second }) }

pub const ezel = `{"title":"Ezel","original":[600],"export":[250,250]}`

data NewPairing is Json { title: Text, original: List<Int>, export: List<Int>, tolerance: Int? }

// Returns the new pairing's path. Its episodes are those of `ezel` unless they're given, and a
// tolerance is only sent if it's given.
pub fn create_pairing(
  editor: TestClient,
  original: [Int] = [600],
  export: [Int] = [250, 250],
  tolerance: Int? = none,
  title: Str = "Ezel",
) -> Text {
  body = json.encode(NewPairing { title, original, export, tolerance })
  "/pairings/{editor.post("/pairings", body).text_at("id")}"
}

pub fn set_tolerance(editor: TestClient, pairing: Str, tolerance: Int) -> Int {
  editor.put("{pairing}/tolerance", json.object().put("tolerance", tolerance).finish()).status()
}

// Puts these seconds of the first episode in the queue, and discards any answers that they had.
pub fn add_moments(editor: TestClient, pairing: Str, seconds: [Int]) {
  for second in seconds {
    expect editor.post("{pairing}/questions", position(1, second)).status() == 204
  }
}

// Each question's second and reason. They all have to be in the original's first episode.
pub fn queue_of(viewer: TestClient, pairing: Str) -> List<(Int, Text)> {
  page = viewer.get("{pairing}/questions")
  List.filled_by(page.int_at("open"), i => {
    expect page.int_at("questions.{i}.original.episode") == 1
    (page.int_at("questions.{i}.original.second"), page.text_at("questions.{i}.reason"))
  })
}

data LookIn is Json { first: Position, last: Position }

// Where the first question of a queue, or the question of a claim, says to look. "1:401 to 2:0" is
// from second 401 of the export's first episode to the start of its second.
pub fn look_in(reply: Reply) -> Text {
  question = if reply.contains(`"questions":`) { "questions.0" } else { "question" }
  LookIn { first, last } = json.decode_strict<LookIn>(reply.json_at("{question}.look_in"))
  "{first.episode}:{first.second} to {last.episode}:{last.second}"
}

// Returns the position that the viewer is given.
pub fn claim_next(viewer: TestClient, pairing: Str) -> Text {
  viewer.post("{pairing}/claim", "").json_at("question.original")
}

// With no `export`, the viewer says that the moment is missing.
pub fn send_answer(viewer: TestClient, pairing: Str, original: Str, export: Str?) -> Reply {
  rest = if export is some(found) { `"export":` + found } else { `"missing":true` }
  viewer.post("{pairing}/answers", "\{\"original\":{original},{rest}\}")
}

// Claims this second of the first episode and answers it. Returns the answer's standing.
pub fn answer(viewer: TestClient, pairing: Str, second: Int, export: Str?) -> Text {
  expect viewer.put("{pairing}/claim", position(1, second)).status() == 200
  send_answer(viewer, pairing, position(1, second), export).text_at("standing")
}

// The viewer finds each of these seconds of the original at that second of the export's `episode`,
// and is believed at once.
pub fn find_all(viewer: TestClient, pairing: Str, finds: [(Int, Int)], episode: Int = 1) {
  for (second, export) in finds {
    expect answer(viewer, pairing, second, position(episode, export)) == "accepted"
  }
}

// A moment's `answers`, from seconds of the export's first episode. A none is "missing".
pub fn answers_json(seconds: [Int?]) -> Text {
  entries = seconds.map(second => match second {
    some(found) => "\{\"found\":{position(1, found)}\}"
    none => json.quote("missing")
  })

  "[{entries.join(",")}]"
}

// Expects this of the moment that an editor's list has at `index`.
pub fn expect_listed(admin: TestClient, pairing: Str, index: Int, standing: Str, answers: [Int?]) {
  page = admin.get("{pairing}/moments")
  expect page.text_at("moments.{index}.standing") == standing
  expect page.json_at("moments.{index}.answers") == answers_json(answers)
}

// Converts a time by this route, or with `last` moves a scene note.
pub fn convert(
  editor: TestClient,
  route: Str,
  episode: Int,
  second: Int,
  last: Int? = none,
) -> Reply {
  rest = if last is some(end) { "&last={end}" } else { "" }
  editor.get("{route}?episode={episode}&second={second}{rest}")
}

pub fn to_export(
  editor: TestClient,
  pairing: Str,
  episode: Int,
  second: Int,
  last: Int? = none,
) -> Reply {
  convert(editor, "{pairing}/to-export", episode, second, last)
}

pub fn to_original(
  editor: TestClient,
  pairing: Str,
  episode: Int,
  second: Int,
  last: Int? = none,
) -> Reply {
  convert(editor, "{pairing}/to-original", episode, second, last)
}

// The reply for a scene note. Each place is its episode, and its first and last second.
pub fn note_json(status: Str, places: [(Int, Int, Int)]) -> Text {
  listed = places.map(
    ((episode, first, last)) => "\{\"episode\":{episode},\"first\":{first},\"last\":{last}\}"
  )
  "\{\"status\":\"{status}\",\"places\":[{listed.join(",")}]\}"
}
