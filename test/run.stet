// A check of the built server, for what a simulation can't show: real sockets and files, and
// the largest pairing that it accepts.
import exec
import json { Json }
import settings
import tasks
import unix
import web

data Login is Json { name: Text, password: Text }
data Joined is Json { token: Text }
data NewPairing is Json { title: Text, original: List<Int>, export: List<Int> }
data Pairing is Json { id: Text }
data Position is Json { episode: Int, second: Int }
data Question { original: Position }
data Queue is Json { open: Int }
data Claim is Json { question: Question }
data Answer is Json { original: Position, export: Position }
data Receipt is Json { standing: Text }
data Converted is Json { status: Text, maps_to: Position? }
data Place { episode: Int, first: Int, last: Int }
data MovedNote is Json { status: Text, places: List<Place> }
data TimeMap is Json { original: List<Converted> }
data Listed { aligned: Position? }
data MomentPage is Json { moments: List<Listed> }

// A version of the largest pairing has 200 episodes of six hours. Each has a sample every five
// minutes, and one at its last second.
const episode_count = 200
const episode_length = 21_600
const sample_spacing = 300
const samples_per_episode = episode_length / sample_spacing + 1
const max_moments = 100_000

const admin = Login { name: "admin", password: "a long password" }

// Starts the server, and waits until it says that it's ready.
fn start() -> exec.Child {
  program = settings.program("PROGRAM") else panic("PROGRAM isn't set")
  options = exec.Start {
    output: :pipe,
    error: :inherit,
    settings: [
      exec.EnvVar { name: "ADMIN_NAME", value: "admin" },
      exec.EnvVar { name: "ADMIN_PASSWORD", value: "a long password" },
    ],
    overrides: exec.any_environment(),
  }

  :started(server) = exec.start(program, options) else panic("the server didn't start")
  if Exec.stream(server, :output)?.next() is none { panic("the server didn't start") }
  server
}

fn status_of(api: web.Client, method: Str, path: Url, body: Str) -> Int {
  request = web.Request { method, body: :bytes("application/json", body.bytes) }
  :response(response) = api.send(path, request) else panic("the server didn't respond")
  response.status
}

fn choose(api: web.Client, id: Str, moment: Position) -> Int {
  status_of(api, "PUT", "/pairings/{id}/claim", json.encode(moment))
}

fn add(api: web.Client, id: Str, moment: Position) -> Int {
  status_of(api, "POST", "/pairings/{id}/questions", json.encode(moment))
}

fn answer_in_next_episode(api: web.Client, id: Str, original: Position, second: Int) {
  answer = Answer { original, export: Position { episode: original.episode + 1, second } }
  _ = api.post_json<Receipt>("/pairings/{id}/answers", json.encode(answer))
}

// The moments that fill the pairing. They lie between samples, so each is new, and they're in the
// last 100 episodes, since the other checks use the first few. They fill the first gap of each of
// those episodes, then the second gap of each, and so on.
fn filler(i: Int) -> Position {
  gap_length = sample_spacing - 1
  (gap, offset) = (i / gap_length, i % gap_length)
  Position { episode: episode_count - gap % 100, second: gap / 100 * sample_spacing + 1 + offset }
}

// Fills a pairing that has only its samples, and has a claim take the last room.
fn fill(api: web.Client, id: Str) {
  room = max_moments - episode_count * samples_per_episode
  added = tasks.map_index(room - 1, max_tasks: 64, i => add(api, id, filler(i)))
  if added.any(status => status != 204) { panic("a moment wasn't added") }

  // Each of these is found 10 seconds earlier than the last one's shift would put it, which leaves
  // cuts to look for at seconds 150 and 450.
  for i in 0..3 {
    sample = Position { episode: 3, second: i * sample_spacing }
    if choose(api, id, sample) != 200 { panic("a sample wasn't claimed") }
    answer_in_next_episode(api, id, sample, i * (sample_spacing - 10))
  }

  (first, second) = (Position { episode: 3, second: 150 }, Position { episode: 3, second: 450 })
  if choose(api, id, first) != 200 { panic("the last room was refused") }
  if add(api, id, second) != 409 { panic("the claim's room was taken") }
  answer_in_next_episode(api, id, first, 150)
  if choose(api, id, second) != 409 { panic("a full pairing gave out a new moment") }
}

// In the full pairing, the first episode's run takes in one more answer, which is 5 seconds late.
fn allow_for_slips(api: web.Client, id: Str) {
  status = status_of(api, "PUT", "/pairings/{id}/tolerance", `{"tolerance":5}`)
  if status != 204 { panic("the tolerance wasn't set") }

  start = Position { episode: 1, second: 0 }
  if add(api, id, start) != 204 or choose(api, id, start) != 200 { panic("it wasn't reopened") }
  answer_in_next_episode(api, id, start, 5)

  exact = Position { episode: 2, second: 0 }
  there = api.get_json<Converted>("/pairings/{id}/to-export?episode=1&second=0")
  listed = api.get_json<MomentPage>("/pairings/{id}/moments?limit=200").moments
  if there.maps_to != exact or listed[0].aligned != exact { panic("the answer wasn't aligned") }
}

// The longest note is a whole episode, and the original's first is the export's second.
fn move_longest_note(api: web.Client, id: Str) {
  there = api.get_json<MovedNote>("/pairings/{id}/to-export?episode=1&second=0&last=21599")
  back = api.get_json<MovedNote>("/pairings/{id}/to-original?episode=2&second=0&last=21599")
  for (moved, episode) in [(there, 2), (back, 1)] {
    whole = Place { episode, first: 0, last: 21_599 }
    if moved.status != "matched" or moved.places != [whole] { panic("the note wasn't moved") }
  }
}

fn main() {
  url = settings.url("URL") else panic("URL isn't set")
  var api = web.Client { site: web.site(url) }, server = start()
  token = api.post_json<Joined>("/login", json.encode(admin)).token
  api.auth = web.bearer_from_secret(copy token, url)

  episodes = List.filled(episode_count, episode_length)
  largest = NewPairing { title: "ş".repeat(200), original: episodes, export: episodes }
  id = api.post_json<Pairing>("/pairings", json.encode(largest)).id

  // The first episode's samples are all found in the export's second episode.
  for _ in 0..samples_per_episode {
    original = api.post_json<Claim>("/pairings/{id}/claim", `{}`).question.original
    answer_in_next_episode(api, id, original, original.second)
  }

  _ = exec.stop(server, :kill, 0s)
  server = start()
  open = api.get_json<Queue>("/pairings/{id}/questions").open
  if open != (episode_count - 1) * samples_per_episode { panic("answers were lost") }

  there = api.get_json<Converted>("/pairings/{id}/to-export?episode=1&second=12345")
  back = api.get_json<Converted>("/pairings/{id}/to-original?episode=2&second=12345")
  if there.maps_to != (Position { episode: 2, second: 12_345 }) { panic("to-export is wrong") }
  if back.maps_to != (Position { episode: 1, second: 12_345 }) { panic("to-original is wrong") }

  stretches = api.get_json<TimeMap>("/pairings/{id}/map").original
  if stretches.count(it => it.status == "uncertain") != 199 { panic("the map is wrong") }
  fill(api, id)
  allow_for_slips(api, id)
  move_longest_note(api, id)
  _ = api.request("/pairings/{id}", web.Request { method: "DELETE" })

  // On Windows, :term is a kill.
  stopped = exec.stop(server, :term, 10s)
  if stopped is not :exited(0) and Process.system() is not :windows {
    panic("the server didn't stop cleanly")
  }
}
