// Runs the built server with the largest curriculum, history and classes that it allows, and kills
// it to see that they're on the disk.
import exec
import tasks
import web
import ./driver {
  Assignment, check, id, post_attempt, put, put_class, put_exercise, put_skill, start, timed_get,
}

const skill_count = 1_000
const exercise_count = 5_000
const attempt_count = 20_000
const class_count = 1_000
const date = "2026-06-01"
const assigned_date = "2026-06-02"

// Skills sort against the order in which they're learned.
fn skill_id(level: Int) -> Text { id(skill_count - level) }

// Each skill needs the 20 before it, and each exercise uses ten skills that are far apart.
fn add_curriculum(api: web.Client) {
  for level in 0..skill_count {
    put_skill(api, skill_id(level), List.filled_by(min(level, 20), i => skill_id(level - 1 - i)))
  }

  _ = tasks.map_index(exercise_count, 16, number => {
    used = List.filled_by(10, i => (skill_id((number + 97 * i) % skill_count), 100))
    put_exercise(api, id(number), used)
  })
}

// The attempts go through the exercises in turn.
fn add_attempts(api: web.Client, learner: Str, count: Size, passed: Bool) {
  _ = tasks.map_index(
    count,
    16,
    i => post_attempt(api, learner, id(i % exercise_count), date, passed),
  )
}

// Every class has Ann, Bo and 98 others, and an assignment.
fn add_classes(api: web.Client) {
  learners = List.filled_by(98, id) + ["ann", "bo"]
  assignment = Assignment { exercise: id(0), date: assigned_date }
  _ = tasks.map_index(class_count, 16, number => put_class(api, "{number}", learners, assignment))
  put_class(api, "0", learners, assignment)
  is_refused = {
    put_class(api, "one-more", learners, assignment)
    false
  } catch e {
    e.code == "409"
  }

  check(is_refused, "there's no room for another class")
}

// Only Bo has the prerequisites, so each of the others passes over a thousand assignments.
fn ask_about_assignments(api: web.Client) {
  check(
    timed_get(api, "/learners/bo/next?date={assigned_date}").contains(`"kind":"assigned"`),
    "Bo has an assignment",
  )
  check(
    timed_get(api, "/classes/0/report?date={assigned_date}").count(`"kind":"assigned"`) == 1,
    "nobody else has one",
  )
  check(
    timed_get(api, "/classes/0/lesson?date={assigned_date}").contains(`"learners":["bo"]`),
    "Bo has a group",
  )
}

fn main() {
  var server = start()
  api = driver.log_in()
  add_curriculum(api)

  // Ann fails everything, and Bo passes everything.
  add_attempts(api, "ann", attempt_count, passed: false)
  add_attempts(api, "bo", exercise_count, passed: true)

  scores = timed_get(api, "/learners/ann/skills?date={date}")
  check(scores.count(`"struggling"`) == skill_count, "Ann struggles with every skill")
  check(
    timed_get(api, "/learners/ann/next?date={date}").contains(`"nothing"`),
    "Ann's exercises are locked",
  )
  check(
    timed_get(api, "/learners/bo/next?date={date}").contains("Every skill is mastered"),
    "Bo has finished",
  )
  check(
    timed_get(api, "/curriculum").count(`"title"`) == skill_count + exercise_count,
    "it's all there",
  )

  add_classes(api)
  check(
    timed_get(api, "/classes/0/report?date={date}").count(`"stuck":["ann"]`) == skill_count,
    "Ann is stuck on every skill",
  )
  check(
    timed_get(api, "/classes/0/lesson?date={date}").contains(`"ann","bo"]`),
    "both are unplaced",
  )

  // The last skill gets harder, so Bo has a choice to be made among every exercise.
  put(api, "skills", skill_id(skill_count - 1), `{"title":"Harder","mastery_exercises":100}`)
  check(timed_get(api, "/learners/bo/next?date=2026-07-01").contains(`"review"`), "Bo reviews")

  // The scores survive a kill, and a replay under what is by now an old revision.
  _ = exec.stop(server, :kill, 0s)
  server = start()
  revision = skill_count + exercise_count
  check(
    timed_get(api, "/learners/ann/skills?date={date}&revision={revision}") == scores,
    "a replay agrees",
  )

  ask_about_assignments(api)
  check(timed_get(api, "/classes").count(`"ann"`) == class_count, "Ann is in every class")
  began = Clock.monotonic()
  _ = api.request("/learners/ann", web.Request { method: "DELETE" })
  Console.print("Deleting Ann took {Clock.monotonic() - began}")
  check(not timed_get(api, "/classes").contains(`"ann"`), "Ann is in no class")
  check(
    timed_get(api, "/learners/ann/skills").count(`"not_started"`) == skill_count,
    "Ann is erased",
  )
  driver.stop(server)
}
