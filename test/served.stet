// Helpers for the scripts that drive the built server. Each is run in an empty folder, with
// PROGRAM, PORT and URL set.
import exec
import json { Json }
import settings
import unix
import web

const password = "a long password"

data Session is Json { token: Text }
data Book is Json { id: Text }
data Rechecked is Json { pages: List<Int> }

// Starts the server, and waits until it says that it's ready.
pub fn start() -> exec.Child {
  program = settings.program("PROGRAM") else panic("PROGRAM isn't set")
  options = exec.Start {
    output: :pipe,
    error: :inherit,
    env: [
      exec.Variable { name: "COORDINATOR_NAME", value: "meera" },
      exec.Variable { name: "COORDINATOR_PASSWORD", value: password },
    ],
    overrides: exec.any_environment(),
  }

  :started(server) = exec.start(program, options) else panic("the server didn't start")
  if Exec.stream(server, :output)?.next() is none { panic("the server didn't start") }
  server
}

pub fn stop(server: exec.Child) {
  // On Windows, :term is a kill.
  stopped = exec.stop(server, :term, 10s)
  if stopped is not :exited(0) and Process.system() is not :windows {
    panic("the server didn't stop cleanly")
  }
}

pub fn log_in(name: Str) -> web.Client {
  url = settings.url("URL") else panic("URL isn't set")
  var client = web.Client { site: web.site(url) }
  login = json.object().put("name", name).put("password", password).finish()
  client.auth = web.bearer_from_secret(client.post_json<Session>("/login", login).token, url)
  client
}

pub fn send(client: web.Client, method: Literal, path: Url, body: Str) -> web.Response {
  client.request(path, web.Request { method, body: :bytes("application/json", body.bytes) })
}

pub fn hire(coordinator: web.Client, name: Str, duty: Str) -> web.Client {
  person = json.object()
    .put("name", name)
    .put("password", password)
    .object("duties", json.object().put(duty, true))
  _ = send(coordinator, "POST", "/people", person.finish())
  log_in(name)
}

pub fn plan_book(coordinator: web.Client, chapters: [(Int, Int)]) -> Text {
  headings = chapters.map(((first, last)) => {
    pages = json.object().put("first", first).put("last", last)
    json.object().put("title", "Cats").object("pages", pages).finish()
  })

  plan =
    `{"title":"Cats","subject":"Science","table":"english","chapters":[` + headings.join(",") + "]}"
  json.decode<Book>(send(coordinator, "POST", "/books", plan).body).id
}

pub fn recheck(coordinator: web.Client, id: Str) -> List<Int> {
  reply = coordinator.request("/books/{id}/recheck", web.Request { method: "POST", timeout: 10m })
  json.decode<Rechecked>(reply.body).pages
}
