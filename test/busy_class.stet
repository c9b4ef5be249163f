// Times a report and a lesson for 100 learners of 2,000 attempts each, with 200 skills and 1,000
// exercises. Each should take under two seconds from `stet build`. The times are only printed,
// since they're about twice that build's under `stet test`.
import exec
import json
import tasks
import web
import ./driver { check, put, timed_get }

const skill_count = 200
const exercise_count = 1_000
const learner_count = 100
const attempts_each = 2_000

// The ids are as long as they can be.
fn id(number: Int) -> Text { number.zero_pad(64) }

// Each skill needs up to so many of those after it.
fn put_skills(api: web.Client, prerequisites: Size) {
  for number in reverse 0..skill_count {
    needed = List.filled_by(min(skill_count - 1 - number, prerequisites), i => id(number + 1 + i))
    skill = json.object().put("title", "A skill").put("prerequisites", needed)
    put(api, "skills", id(number), skill.finish())
  }
}

// Each uses ten skills that are far apart.
fn put_exercises(api: web.Client) {
  _ = tasks.map_index(exercise_count, 16, number => {
    used = List.filled_by(10, i => (id((number + 20 * i) % skill_count), 100 - (number + i) % 11))
    exercise = json.object().put("title", "t".repeat(200)).put("skills", Map.of_pairs(used))
    put(api, "exercises", id(number), exercise.finish())
  })
}

// Failures take the most work, so everyone fails every exercise on two days.
fn add_attempts(api: web.Client) {
  _ = tasks.map_index(learner_count, 64, learner => {
    for i in 0..attempts_each {
      attempt = json.object()
        .put("exercise", id(i % exercise_count))
        .put("date", "2026-06-0{1 + i / exercise_count}")
        .put("passed", false)
      _ = api.post("/learners/{id(learner)}/attempts", :json(attempt.finish()))
    }
  })
}

fn ask_about_class(api: web.Client) {
  report = timed_get(api, "/classes/busy/report?date=2026-06-03")
  check(report.count(`"skill":`) == skill_count, "every skill is a gap")
  check(not report.contains(`"stuck":[]`), "everyone is stuck")
  lesson = timed_get(api, "/classes/busy/lesson?date=2026-06-03&groups=10")
  check(lesson.contains(id(learner_count - 1)), "the lesson has the last learner")
}

fn main() {
  server = driver.start()
  api = driver.log_in()
  put_skills(api, 0)
  put_exercises(api)
  add_attempts(api)
  learners = List.filled_by(learner_count, id)
  put(api, "classes", "busy", json.object().put("title", "Busy").put("learners", learners).finish())

  // With no prerequisites, every exercise is one to choose among.
  ask_about_class(api)

  // With the most, each failure is blamed on nearly every skill.
  put_skills(api, 20)
  ask_about_class(api)
  check(exec.stop(server, :term, 10s) is :exited(0), "the server stops cleanly")
}
