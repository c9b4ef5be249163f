// Runs the built server with the largest curriculum, history and classes that it allows, and kills
// it to see that they're on the disk.
import exec
import json
import tasks
import web
import ./driver { check, put, start, timed_get }

const skill_count = 1_000
const exercise_count = 5_000
const attempt_count = 20_000
const class_count = 1_000
const date = "2026-06-01"
const assigned_date = "2026-06-02"

// The ids are as long as they can be. Skills sort against the order in which they're learned.
fn skill_id(level: Int) -> Text { (skill_count - level).zero_pad(64) }
fn exercise_id(number: Int) -> Text { number.zero_pad(64) }

// Each skill needs the 20 before it, and each exercise uses ten skills that are far apart.
fn add_curriculum(api: web.Client) {
  title = "t".repeat(200)
  for level in 0..skill_count {
    needed = List.filled_by(min(level, 20), i => skill_id(level - 1 - i))
    put(
      api,
      "skills",
      skill_id(level),
      json.object().put("title", title).put("prerequisites", needed).finish(),
    )
  }

  _ = tasks.map_index(exercise_count, 16, number => {
    used = Map.of_pairs(List.filled_by(10, i => (skill_id((number + 97 * i) % skill_count), 100)))
    put(
      api,
      "exercises",
      exercise_id(number),
      json.object().put("title", title).put("skills", used).finish(),
    )
  })
}

fn attempt(number: Int, passed: Bool) -> Text {
  json.object()
    .put("exercise", exercise_id(number % exercise_count))
    .put("date", date)
    .put("passed", passed)
    .finish()
}

// Every class has Ann, Bo and 98 others, and an assignment.
fn add_classes(api: web.Client) {
  learners = List.filled_by(98, i => i.zero_pad(64)) + ["ann", "bo"]
  assignment = json.object().put("exercise", exercise_id(0)).put("date", assigned_date)
  class = json.object()
    .put("title", "t".repeat(200))
    .put("learners", learners)
    .object("assignment", assignment)
    .finish()
  _ = tasks.map_index(class_count, 16, number => put(api, "classes", "{number}", class))
  put(api, "classes", "0", class)
  is_refused = {
    put(api, "classes", "one-more", class)
    false
  } catch e {
    e.code == "409"
  }

  check(is_refused, "there's no room for another class")
}

// Only Bo has the prerequisites, so each of the others passes over a thousand assignments.
fn ask_about_assignments(api: web.Client) {
  check(
    timed_get(api, "/learners/bo/next?date={assigned_date}").contains(`"kind":"assigned"`),
    "Bo has an assignment",
  )
  check(
    timed_get(api, "/classes/0/report?date={assigned_date}").count(`"kind":"assigned"`) == 1,
    "nobody else has one",
  )
  check(
    timed_get(api, "/classes/0/lesson?date={assigned_date}").contains(`"learners":["bo"]`),
    "Bo has a group",
  )
}

fn main() {
  var server = start()
  api = driver.log_in()
  add_curriculum(api)

  // Ann fails everything, and Bo passes everything.
  _ = tasks.map_index(
    attempt_count,
    16,
    i => api.post("/learners/ann/attempts", :json(attempt(i, false))).status,
  )
  _ = tasks.map_index(
    exercise_count,
    16,
    i => api.post("/learners/bo/attempts", :json(attempt(i, true))).status,
  )

  scores = timed_get(api, "/learners/ann/skills?date={date}")
  check(scores.count(`"struggling"`) == skill_count, "Ann struggles with every skill")
  check(
    timed_get(api, "/learners/ann/next?date={date}").contains(`"nothing"`),
    "Ann's exercises are locked",
  )
  check(
    timed_get(api, "/learners/bo/next?date={date}").contains("Every skill is mastered"),
    "Bo has finished",
  )
  check(
    timed_get(api, "/curriculum").count(`"title"`) == skill_count + exercise_count,
    "it's all there",
  )

  add_classes(api)
  check(
    timed_get(api, "/classes/0/report?date={date}").count(`"stuck":["ann"]`) == skill_count,
    "Ann is stuck on every skill",
  )
  check(
    timed_get(api, "/classes/0/lesson?date={date}").contains(`"ann","bo"]`),
    "both are unplaced",
  )

  // The last skill gets harder, so Bo has a choice to be made among every exercise.
  put(api, "skills", skill_id(skill_count - 1), `{"title":"Harder","mastery_exercises":100}`)
  check(timed_get(api, "/learners/bo/next?date=2026-07-01").contains(`"review"`), "Bo reviews")

  // The scores survive a kill, and a replay under what is by now an old revision.
  _ = exec.stop(server, :kill, 0s)
  server = start()
  revision = skill_count + exercise_count
  check(
    timed_get(api, "/learners/ann/skills?date={date}&revision={revision}") == scores,
    "a replay agrees",
  )

  ask_about_assignments(api)
  check(timed_get(api, "/classes").count(`"ann"`) == class_count, "Ann is in every class")
  began = Clock.monotonic()
  _ = api.request("/learners/ann", web.Request { method: "DELETE" })
  Console.print("Deleting Ann took {Clock.monotonic() - began}")
  check(not timed_get(api, "/classes").contains(`"ann"`), "Ann is in no class")
  check(
    timed_get(api, "/learners/ann/skills").count(`"not_started"`) == skill_count,
    "Ann is erased",
  )
  check(exec.stop(server, :term, 10s) is :exited(0), "the server stops cleanly")
}
