// What the scripts share. Each starts in an empty folder, with PROGRAM, PORT and URL set.
import exec
import json { Json }
import settings
import web

data Session is Json { token: Text }

// Starts the server, and waits until it says that it's ready.
pub fn start() -> exec.Child {
  program = settings.program("PROGRAM") else panic("PROGRAM isn't set")
  options = exec.Start {
    output: :pipe,
    settings: [
      exec.EnvVar { name: "ADMIN_NAME", value: "admin" },
      exec.EnvVar { name: "ADMIN_PASSWORD", value: "a long password" },
    ],
    overrides: exec.any_environment(),
  }

  :started(server) = exec.start(program, options) else panic("the server didn't start")
  if Exec.stream(server, :output)?.next() is none { panic("the server didn't start") }
  server
}

pub fn log_in() -> web.Client {
  url = settings.url("URL") else panic("URL isn't set")
  var api = web.Client { site: web.site(url), timeout: 60s }
  login = json.object().put("name", "admin").put("password", "a long password").finish()
  api.auth = web.bearer_from_secret(api.post_json<Session>("/login", login).token, url)
  api
}

pub fn put(api: web.Client, kind: Str, id: Str, body: json.Whole) {
  _ = api.request("/{kind}/{id}", web.Request { method: "PUT", body: :json(body) })
}

pub fn timed_get(api: web.Client, path: Url) -> Text {
  began = Clock.monotonic()
  body = api.get_json<json.RawJson>(path).text()
  Console.print("{Str(path)} took {Clock.monotonic() - began}")
  body
}

pub fn check(holds: Bool, what: Str) {
  if not holds { panic("expected that {what}") }
}
