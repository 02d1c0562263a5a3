// A check of the built server, for what a simulation can't show: real sockets and files.
import exec
import json { Json }
import settings
import unix
import web

data Login is Json { name: Text, password: Text }
data Joined is Json { token: Text }
data Pairing is Json { id: Text }

const admin = Login { name: "admin", password: "a long password" }

// Starts the server, and waits until it says that it's ready.
fn start() -> exec.Child {
  program = settings.program("PROGRAM") else panic("PROGRAM isn't set")
  options = exec.Start {
    output: :pipe,
    error: :inherit,
    settings: [
      exec.EnvVar { name: "ADMIN_NAME", value: "admin" },
      exec.EnvVar { name: "ADMIN_PASSWORD", value: "a long password" },
    ],
    overrides: exec.any_environment(),
  }

  :started(server) = exec.start(program, options) else panic("the server didn't start")
  if Exec.stream(server, :output)?.next() is none { panic("the server didn't start") }
  server
}

fn main() {
  url = settings.url("URL") else panic("URL isn't set")
  var api = web.Client { site: web.site(url) }, server = start()
  token = api.post_json<Joined>("/login", json.encode(admin)).token
  api.auth = web.bearer_from_secret(copy token, url)
  pairing =
    api.post_json<Pairing>("/pairings", `{"title":"Ezel","original":[600],"export":[250,250]}`)

  _ = exec.stop(server, :kill, 0s)
  server = start()
  if api.get_json<Pairing>("/pairings/{pairing.id}") != pairing { panic("the pairing is lost") }

  // On Windows, :term is a kill.
  stopped = exec.stop(server, :term, 10s)
  if stopped is not :exited(0) and Process.system() is not :windows {
    panic("the server didn't stop cleanly")
  }
}
