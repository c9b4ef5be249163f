// Runs the built server with the largest curriculum and history that it allows, and kills it to see
// that they're on the disk. It starts in an empty folder, with PROGRAM, PORT and URL set.
import exec
import json { Json }
import settings
import tasks
import web

const skill_count = 1_000
const exercise_count = 5_000
const attempt_count = 20_000
const date = "2026-06-01"

data Session is Json { token: Text }

// Starts the server, and waits until it says that it's ready.
fn start() -> exec.Child {
  program = settings.program("PROGRAM") else panic("PROGRAM isn't set")
  options = exec.Start {
    output: :pipe,
    settings: [
      exec.EnvVar { name: "ADMIN_NAME", value: "admin" },
      exec.EnvVar { name: "ADMIN_PASSWORD", value: "a long password" },
    ],
    overrides: exec.any_environment(),
  }

  :started(server) = exec.start(program, options) else panic("the server didn't start")
  if Exec.stream(server, :output)?.next() is none { panic("the server didn't start") }
  server
}

// The ids are as long as they can be. Skills sort against the order in which they're learned, which
// makes unlocking them take the longest.
fn skill_id(level: Int) -> Text { (skill_count - level).zero_pad(64) }
fn exercise_id(number: Int) -> Text { number.zero_pad(64) }

fn put(api: web.Client, kind: Str, id: Str, body: json.Whole) {
  _ = api.request("/{kind}/{id}", web.Request { method: "PUT", body: :json(body) })
}

// Each skill needs the 20 before it, and each exercise uses ten skills that are far apart.
fn add_curriculum(api: web.Client) {
  title = "t".repeat(200)
  for level in 0..skill_count {
    needed = List.filled_by(min(level, 20), i => skill_id(level - 1 - i))
    put(
      api,
      "skills",
      skill_id(level),
      json.object().put("title", title).put("prerequisites", needed).finish(),
    )
  }

  _ = tasks.map_index(exercise_count, 16, number => {
    used = Map.of_pairs(List.filled_by(10, i => (skill_id((number + 97 * i) % skill_count), 100)))
    put(
      api,
      "exercises",
      exercise_id(number),
      json.object().put("title", title).put("skills", used).finish(),
    )
  })
}

fn attempt(number: Int, passed: Bool) -> Text {
  json.object()
    .put("exercise", exercise_id(number % exercise_count))
    .put("date", date)
    .put("passed", passed)
    .finish()
}

fn timed_get(api: web.Client, path: Url) -> Text {
  began = Clock.monotonic()
  body = api.get_json<json.RawJson>(path).text()
  Console.print("{Str(path)} took {Clock.monotonic() - began}")
  body
}

fn check(holds: Bool, what: Str) {
  if not holds { panic("expected that {what}") }
}

fn main() {
  url = settings.url("URL") else panic("URL isn't set")
  var api = web.Client { site: web.site(url), timeout: 60s }, server = start()
  login = json.object().put("name", "admin").put("password", "a long password").finish()
  api.auth = web.bearer_from_secret(api.post_json<Session>("/login", login).token, url)
  add_curriculum(api)

  // Ann fails everything, and Bo passes everything.
  _ = tasks.map_index(
    attempt_count,
    16,
    i => api.post("/learners/ann/attempts", :json(attempt(i, false))).status,
  )
  _ = tasks.map_index(
    exercise_count,
    16,
    i => api.post("/learners/bo/attempts", :json(attempt(i, true))).status,
  )

  scores = timed_get(api, "/learners/ann/skills?date={date}")
  check(scores.count(`"struggling"`) == skill_count, "Ann struggles with every skill")
  check(
    timed_get(api, "/learners/ann/next?date={date}").contains(`"nothing"`),
    "Ann's exercises are locked",
  )
  check(
    timed_get(api, "/learners/bo/next?date={date}").contains("Every skill is mastered"),
    "Bo has finished",
  )
  check(
    timed_get(api, "/curriculum").count(`"title"`) == skill_count + exercise_count,
    "it's all there",
  )

  // The last skill gets harder, so Bo has a choice to be made among every exercise.
  put(api, "skills", skill_id(skill_count - 1), `{"title":"Harder","mastery_exercises":100}`)
  check(timed_get(api, "/learners/bo/next?date=2026-07-01").contains(`"review"`), "Bo reviews")

  // The scores survive a kill, and a replay under what is by now an old revision.
  _ = exec.stop(server, :kill, 0s)
  server = start()
  revision = skill_count + exercise_count
  check(
    timed_get(api, "/learners/ann/skills?date={date}&revision={revision}") == scores,
    "a replay agrees",
  )

  _ = api.request("/learners/ann", web.Request { method: "DELETE" })
  check(
    timed_get(api, "/learners/ann/skills").count(`"not_started"`) == skill_count,
    "Ann is erased",
  )
  check(exec.stop(server, :term, 10s) is :exited(0), "the server stops cleanly")
}
