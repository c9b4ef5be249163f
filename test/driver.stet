// What the scripts share. Each starts in an empty folder, with PROGRAM, PORT and URL set.
import exec
import json { Json }
import settings
import web

data Session is Json { token: Text }

// Starts the server, and waits until it says that it's ready.
pub fn start() -> exec.Child {
  program = settings.program("PROGRAM") else panic("PROGRAM isn't set")
  options = exec.Start {
    output: :pipe,
    settings: [
      exec.EnvVar { name: "ADMIN_NAME", value: "admin" },
      exec.EnvVar { name: "ADMIN_PASSWORD", value: "a long password" },
    ],
    overrides: exec.any_environment(),
  }

  :started(server) = exec.start(program, options) else panic("the server didn't start")
  if Exec.stream(server, :output)?.next() is none { panic("the server didn't start") }
  server
}

pub fn stop(server: exec.Child) {
  check(exec.stop(server, :term, 10s) is :exited(0), "the server stops cleanly")
}

pub fn log_in() -> web.Client {
  url = settings.url("URL") else panic("URL isn't set")
  var api = web.Client { site: web.site(url), timeout: 60s }
  login = json.object().put("name", "admin").put("password", "a long password").finish()
  api.auth = web.bearer_from_secret(api.post_json<Session>("/login", login).token, url)
  api
}

pub fn put(api: web.Client, kind: Str, name: Str, body: json.Whole) {
  _ = api.request("/{kind}/{name}", web.Request { method: "PUT", body: :json(body) })
}

pub fn timed_get(api: web.Client, path: Url) -> Text {
  began = Clock.monotonic()
  body = api.get_json<json.RawJson>(path).text()
  Console.print("{Str(path)} took {Clock.monotonic() - began}")
  body
}

pub fn check(holds: Bool, what: Str) {
  if not holds { panic("expected that {what}") }
}

// Ids and titles are as long as they can be.
pub fn id(number: Int) -> Text { number.zero_pad(64) }
fn with_title() -> json.Writer { json.object().put("title", "t".repeat(200)) }

pub fn put_skill(api: web.Client, skill: Str, needed: [Text]) {
  put(api, "skills", skill, with_title().put("prerequisites", needed).finish())
}

// `used` has each skill with its points.
pub fn put_exercise(api: web.Client, exercise: Str, used: List<(Text, Int)>) {
  put(api, "exercises", exercise, with_title().put("skills", Map.of_pairs(used)).finish())
}

pub data Assignment is Json { exercise: Text, date: Text }

pub fn put_class(api: web.Client, class: Str, learners: [Text], assignment: Assignment? = none) {
  body = with_title().put("learners", learners).put("assignment", assignment)
  put(api, "classes", class, body.finish())
}

pub fn post_attempt(api: web.Client, learner: Str, exercise: Str, date: Str, passed: Bool) {
  attempt = json.object().put("exercise", exercise).put("date", date).put("passed", passed)
  _ = api.post("/learners/{learner}/attempts", :json(attempt.finish()))
}
